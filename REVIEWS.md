# Reviews

## 2027-01-08, after Prune

**No bug found.** The built page was tried in Chromium, by mouse, keys and simulated fingers.

- **The rules.** A separate model, written from README.md, agreed with the page on 788 seasons and about 1,550 orders, starting from 38 random trees, with Prune, Undo and reloads among them. Two orders were aimed at a vacant branch's fork, and went to the twig whose wood begins there, as README.md allows.
- **Prune.** A double click on each of the 31 branches, double taps that slip, a pinch, a flight's branch pruned and regrown, and replays with only a trunk left or with nothing for a giraffe to eat.
- **Doing it twice.** Double clicks and taps on End season and on dialogs' buttons, in season 40 too, and a held Enter. E and Ctrl+Z behind each dialog.
- **Saves.** Two tabs, a frozen tab, the Back button after another tab had played, storage that's full, and saves that were cut short, overfull or edited.
- **The rest.** Eleven sizes from 320 to 2,560 pixels wide, and about 2,500 random presses, drags and keys, with no error.

### For the owner to decide

Each of these was seen, and none breaks a rule in README.md.

1. **One press can take half the tree, and a reload makes that final.** Prune on a full tree's left bough takes 15 branches. The hint speaks only of "a branch", and nothing shows beforehand what else will go. After a reload, or a move in another tab, Undo can't bring them back. Should the picture show what will go, or should Undo outlast a reload?
2. **A slow or sloppy double press prunes twice.** With Prune, two clicks 0.65 s apart on twig 12's wood took twigs 12 and 11. At 390 pixels wide, a double tap on twig 12 that slipped 30 pixels down and left took branch 6 and twig 11 too. Undo mends both. Are half a second and 20 pixels enough?
3. **Prune turns a flight of aphids away.** With a flight bound for twig 16, prune it and grow it again, and no flight comes. Is that wanted?
4. **A save that's cut short loses the best count too.** The player is told that the game couldn't be read, and the next move saves a best of 0. Should the best count be kept apart from the game?

### What's called proved

Two slips, each made in a scratch copy, left every claim proved, so README.md now says less about each:

- With `Tree.grown_sites` giving only the trunk, every flight is bound for the trunk alone. The claim on a flight's size counts the branches by that same function. The visitors' tests do catch it.
- With New tree calling `switch_to(new_game())` itself, a game is thrown away without asking. The claim guards only `start_over`.

A save whose spent sugar is edited to 0 opens with 1,230 sugar in place of 20, so README.md now lists sugar among what an edited save can give.

## 2027-01-08, a second look

**Three bugs found,** all in the page and none in the rules. Each was seen on the built page in Chromium, and none loses anything that Undo or a reload can't bring back at once.

### Bugs, worst first

1. **A double press that closes a dialog also uses the tool on the branch behind it.**
   - **Input:** in a new game at 768 by 1,024 pixels, choose Prune, tap New tree, and tap Cancel twice, 0.1 s apart.
   - **Right answer:** the tree is as it was. The player has just chosen to keep it, and aimed at no branch.
   - **What it did:** it pruned the right bough and limb 3, and saved that, with no word of it. On a full tree, 15 branches went. Undo mends it only until the season ends or the page is reloaded.
   - **Also seen by mouse.** At 1,280 by 800, it prunes branch 8 and its twigs from a full tree. At 1,920 by 1,080, in a new game with the Branch tool, a double click on Cancel or on Plant grows limb 4, and leaves 24 sugar of 30. A double click outside the Ledger or How to play prunes the twig that's there. The first review tried double presses on dialogs' buttons, but this shows only where a branch lies behind the press.
2. **Every leaf vanishes when the browser's graphics restart.**
   - **Input:** open a full tree with the canvas drawn on the GPU, and have the browser lose and restore it, as it does when a graphics driver resets. Here, Chromium ran with `--enable-gpu --use-angle=swiftshader --enable-unsafe-swiftshader --ignore-gpu-blocklist --enable-gpu-rasterization`, and was sent the DevTools command `Browser.crashGpuProcess`.
   - **Right answer:** the picture comes back whole, with the tree's 186 leaves.
   - **What it did:** all came back but the leaves, so the tree looked stripped while the notes said "Leaves 6/6". It was still bare in the next season. A reload brought them back.
3. **Plant another can do nothing at all.**
   - **Input:** end season 40, press New tree during the replay, and leave the question unanswered until the replay ends. The count opens on top, and at 1,280 by 800 hides the question wholly. Press Plant another.
   - **Right answer:** a new tree, since the count has been shown.
   - **What it did:** nothing, and nothing on a second press. Look at the tree uncovers the old question, whose Plant does work.

### For the owner to decide

- **A double click with Shed can strip two branches.** The first click drops the leaves under the pointer, and the second then means a neighbor. On a full tree with aphids everywhere, 33 of 93 double clicks on a leaf shed two branches. README.md promises a single order only for Prune. Should Shed have that too?

### What else was tried, with nothing wrong

- **Older versions.** Twenty whole games without Prune, about 5,000 orders, gave the same save and outlook in every season as a build from before Prune. All 41 saves of a game played on a build from before aphids opened, with the right season and sugar.
- **Visitors.** In those games, every flight was of its full size, and 80 of 160 seasons from 5 to 12 brought a band.
- **The canvas's words.** On 180 random full trees at 320, 390 and 1,280 pixels wide, every branch that the outlook named had its label, clear of the others and of the emblems. In 45 replays with two giraffes, the scales, sugar and seeds agreed with the outlook and the ledger.
- **Touch.** Taps on a scrolled page, and on one that a pinch had zoomed. Fingers were simulated.
- **Keys.** After the focused button has gone, with Caps Lock or other modifiers, and on the number pad.
- **The rest.** Sorting the ledger, the Ledger or How to play left open as the game ends, storage that the browser forbids, dark mode, forced colors and large text.

What README.md calls proved wasn't checked again.
