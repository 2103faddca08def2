# Reviews

## 2027-01-08, after Prune

**No bug found.** The built page was tried in Chromium, by mouse, keys and simulated fingers.

- **The rules.** A separate model, written from README.md, agreed with the page on 788 seasons and about 1,550 orders, starting from 38 random trees, with Prune, Undo and reloads among them. Two orders were aimed at a vacant branch's fork, and went to the twig whose wood begins there, as README.md allows.
- **Prune.** A double click on each of the 31 branches, double taps that slip, a pinch, a flight's branch pruned and regrown, and replays with only a trunk left or with nothing for a giraffe to eat.
- **Doing it twice.** Double clicks and taps on End season and on dialogs' buttons, in season 40 too, and a held Enter. E and Ctrl+Z behind each dialog.
- **Saves.** Two tabs, a frozen tab, the Back button after another tab had played, storage that's full, and saves that were cut short, overfull or edited.
- **The rest.** Eleven sizes from 320 to 2,560 pixels wide, and about 2,500 random presses, drags and keys, with no error.

### For the owner to decide

Each of these was seen, and none breaks a rule in README.md.

1. **One press can take half the tree, and a reload makes that final.** Prune on a full tree's left bough takes 15 branches. The hint speaks only of "a branch", and nothing shows beforehand what else will go. After a reload, or a move in another tab, Undo can't bring them back. Should the picture show what will go, or should Undo outlast a reload?
2. **A slow or sloppy double press prunes twice.** With Prune, two clicks 0.65 s apart on twig 12's wood took twigs 12 and 11. At 390 pixels wide, a double tap on twig 12 that slipped 30 pixels down and left took branch 6 and twig 11 too. Undo mends both. Are half a second and 20 pixels enough?
3. **Prune turns a flight of aphids away.** With a flight bound for twig 16, prune it and grow it again, and no flight comes. Is that wanted?
4. **A save that's cut short loses the best count too.** The player is told that the game couldn't be read, and the next move saves a best of 0. Should the best count be kept apart from the game?

### What's called proved

Two slips, each made in a scratch copy, left every claim proved, so README.md now says less about each:

- With `Tree.grown_sites` giving only the trunk, every flight is bound for the trunk alone. The claim on a flight's size counts the branches by that same function. The visitors' tests do catch it.
- With New tree calling `switch_to(new_game())` itself, a game is thrown away without asking. The claim guards only `start_over`.

A save whose spent sugar is edited to 0 opens with 1,230 sugar in place of 20, so README.md now lists sugar among what an edited save can give.
