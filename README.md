# Rent Paid in Nectar

A game on a canvas. You are an acacia with forty seasons in which to set seed. Leaves make sugar, giraffes eat leaves, and four rival ant colonies want your branches. Where you put thorns and nectar decides who moves in. From season 13, aphids come for the guards' branches. Hermits keep them off, and the Shed tool gets rid of them. If you'd rather cut your losses, Prune takes a branch off, and you can grow it again.

Choose a tool and press a branch, or with any but Prune, drag across several. The notes beside the tree say just what the season will bring, and follow each purchase. Then end the season and watch. By keyboard, 1 to 9 choose a tool, the arrows choose a branch, Enter uses the tool, E ends the season, S skips its replay and Ctrl+Z undoes. The game is saved in the browser.

    stet run --watch       # serves the page
    stet test --scripts    # runs the tests, which need Node 22.15 or later, and Chromium
    stet prove             # proves the claims

It's written in Stet, whose pages are experimental.

## Questions that the brief left open

- **What becomes of the branches that grow from a pruned one?** They go with it, and so does all that's on them, since no branch can hang in the air. Prune's hint says so, and the picture shows no preview. One Undo brings them all back, but not after a reload.
- **Can the trunk be pruned?** No. A tree always has a trunk, and there'd be nothing to grow it again from.
- **What if a flight of aphids is bound for a pruned branch?** That part of the flight doesn't come, even if the branch is grown again that season, since a flight is bound only for grown branches. The rest of it, the band and the giraffes still come.
- **What's a double click, for Prune and Shed?** A press with the same tool, by mouse or finger, within half a second and 20 pixels of the last, while the branch that was pruned is still gone, or the one that was shed is still bare. It does nothing, unless it goes on to drag more than 20 pixels, when Shed takes the branches that it crosses from there. With the other tools, every quick press counts.
- **What if a dialog is closed by a double press?** A press that begins within half a second and 20 pixels of where the closing one was let go does nothing, whatever lies there, and even if it goes on to drag. A dialog that's closed by a key holds up no press.
- **What if New tree's question is still open when the count opens?** It goes away, as if cancelled, even if it was another tab that ended the game. The Ledger and How to play stay open under the count.
- **Does a tie outweigh?** No. Six stings against six leaves cost the tree one leaf.
- **What if nothing stings?** A giraffe also goes when there's no leaf left within its reach.
- **Can a colony that has died out come back?** Yes. A wandering band climbs the trunk and walks to the branch where it has the greatest advantage. It slips past rivals on its way, which ants running to a giraffe can't do.
- **Who wins a tie between two challengers?** Guards, then nippers, then hermits, then borers.
- **Where does a band settle if its advantage is tied?** On the branch that's the most forks from the ground, and of those, the rightmost.
- **Where do seeds come from?** From buds, which are bought with sugar. A bud takes two seasons, so none is sold in the fortieth.
- **Is a bud sold on a nipper's branch?** Yes, since they may be evicted before it opens. If they won't be, the outlook says so, and the order can be undone.
- **Is rent due after the last season?** Yes. It counts as rent paid, but can't change the seeds.
- **Which branch does a press mean?** The one whose own part is painted on top there: its wood, emblem, label, marks, aphids, thorns, drops, blossom or leaves. Anywhere else, it's the one whose wood is nearest. Hovering shows which. A leaf counts as a plain oval, parts that sway, throb or unfold count as they are at rest, and the ants, a label's line and the pointer's glow don't count. The Branch tool, and a drag after its first press, go by the nearest wood alone. A drag has to begin on a branch.
- **What if the chosen place has nothing to grow from?** A reload, an Undo, a pinch or another tab can bring that about. The choice moves down toward the trunk, to the first place that has, and stays there when the wood grows back.
- **What does the page say when there's nothing to point to?** With no + in the picture, the Branch tool's hint and its refusal on a grown branch say that the tree is full, or that nippers bite off every shoot that's left. While the first calf's dashed box is empty, the advice leaves it out.
- **Which branches does the outlook name?** All that the flight is bound for, a band's new home, and any branch that's the only one to be taken by a colony, or gained or lost by aphids. Several are counted instead, and shown by their marks. The labels stay through the replay.
- **What changes on a small screen?** The canvas's words stop shrinking at 9 pixels. The giraffes' warnings and the replay's counts of seeds are then shorter, and the tools take two rows, or three on the narrowest phones.
- **What does a second finger do?** It makes the touch a pinch, wherever on the page it lands, and a pinch zooms the page. Whatever the first finger bought is taken back: the tree, the sugar, the save and Undo are as they were before the touch. No finger buys until they have all lifted, and nor do the keys or a mouse while one is on the canvas. A season that has ended meanwhile, or another tab's move, stands.
- **What does reduced motion change?** The wind, the rain and the ants hold still, and ending a season goes straight to its result, as Skip does. A double click or a held key still ends just one.

## The rules

The tree starts with 30 sugar. A branch costs 6, a leaf 3, a thorn 3 and a bud 10. A drop of nectar costs 1, and 1 more to refill after each season. A branch holds six leaves, three thorns, three drops and one blossom. Only this season's orders can be undone.

**Shed** is free. A branch with aphids drops them and all its leaves, and keeps everything else. Nothing is refunded, and those leaves don't count as eaten. A branch without aphids can't be shed. A drag sheds each branch that it crosses, and a double click sheds only once.

**Prune** is free. The branch is gone at once, with its leaves, thorns, drops, blossom, ants and aphids. Nothing is refunded, its ants don't move elsewhere, its leaves don't count as eaten, and no more rent is due on it. Its place is an ordinary shoot, which can be grown again in the same season, bare and vacant, at the usual price and by the usual rules. A drag prunes only the branch where it begins, and a double click prunes only once.

The trunk forks into 2 boughs, and those into 4 limbs, 8 branches and 16 twigs, each numbered from the left. These rules call them all branches. Two are **joined** if they meet at a fork, so a branch is joined to the one that it grows from, to its twin, and to the two that grow from it. Hanging side by side doesn't count.

| Colony | Stings per ant | Ants that a branch holds | Strength per ant on 0, 1, 2 or 3 drops | Habit |
|-|-|-|-|-|
| Guards | 2, or 1 if their own branch has aphids | 1, and 2 for each thorn that has a drop | 1, 2, 4, 12 | Farm aphids |
| Nippers | 1 | 2, and 1 for each thorn, up to one more than the drops | 1, 3, 3, 3 | Destroy blossoms, and stop new branches |
| Hermits | 1 | 1, or 2 with a thorn, or 3 with three | 3, 1, 1, 1 | Keep aphids off every branch that's joined to theirs |
| Borers | 0 | 2 | 2, 1, 1, 1 | Cost 1 sugar a branch, but add half to its seeds |

A giraffe stands on the left, in the middle or on the right, and **reaches** the branches there whose tips are low enough. None reaches twigs 8 and 9.

| Giraffe | Left | Middle | Right |
|-|-|-|-|
| A calf (330 cm) reaches | limb 1, branch 1, twigs 1 and 2 | the trunk, both boughs, limbs 2 and 3 | limb 4, branch 8, twigs 15 and 16 |
| A cow (430 cm) also reaches | branches 2 and 3, twig 3 | branches 4 and 5 | branches 6 and 7, twig 14 |
| A bull (535 cm) also reaches | twigs 4 to 6 | twigs 7 and 10 | twigs 11 to 13 |

Odd seasons are rainy, and bring one giraffe at most. Even ones are dry, and may bring two. Each goes to a side of its own, where it could reach a leaf when the season began. From the second year, about half the seasons bring a band of 3 to 7 ants. Herds, giraffes and bands all grow with the years.

From season 13, every season brings a **flight of aphids**, bound for one branch, for two from season 21, and for three from season 29. They're different grown branches, all equally likely, or every branch if there are too few. They're drawn with the other visitors, before the player spends. From season 13 too, a season that would have had no band brings a band of hermits, which a dry branch lures.

A branch has aphids or it hasn't. It **suits** them if guards hold it, it has a leaf, and hermits hold no branch that's joined to it.

When a season ends:

1. Each branch goes to the strongest colony, counting its ants there and half of those on each joined branch. Tenants win a tie. Ants then breed or dwindle by up to two, toward what the branch holds. New tenants breed from nothing, and their old branches lose no ants.
2. A band may move in. Its advantage at a branch is its strength on that nectar, less the tenants'. It takes the branch where that's greatest, other than its own colony's, and leaves if it has no advantage anywhere. Ants that don't fit are lost.
3. Aphids die on every branch that doesn't suit them. The survivors spread to each joined branch that suits them, and no farther. Then the flight settles on those of its branches that suit it. Aphids on a branch that a giraffe goes on to strip stay until this step comes again.
4. Each giraffe in turn eats from the top down. Ants within reach sting at once. All the other stinging ants take the shortest way into its reach, over their own and vacant branches, and run one branch for every six leaves eaten. They stay home if rivals bar every way. They sting a second giraffe as freshly as the first.
5. Buds open, and flowers set a seed for each leaf that's left on their branch.
6. A leaf makes 1 sugar in the rains, and two leaves make 1 in a dry season. Each branch with borers or aphids costs 1 of that. The bark makes 4, which neither can touch. If there's too little for both, borers drink first, so the outlook charges aphids with only what the tree would gain without them. Nectar is refilled from the trunk outward, and from the left, and what can't be paid for dries up.

Halves are always rounded down. The top two verdicts begin at 900 and 1,100 seeds.

Aphids and the flight are saved. A save from before there were aphids opens with none, and keeps its best count and the visitors that were on their way. Its later seasons follow these rules. A save with aphids beside hermits opens too, though no play leads there, and they die at their next step unless the hermits have gone.

These must always hold:

- Aphids appear only where a flight was bound, or on a branch joined to one where they survived that season's step.
- Only guards' branches ever have aphids, and never one that's joined to a hermits' branch.
- The outlook and the replay, aphids included, are of the season that really passes.
- Pruning never costs or returns sugar, and never changes the seeds already set.
- Undo after Prune brings back exactly the game that was there.
- A player who never prunes plays just the same game as before there was Prune.
- A press that closes a dialog does only what that dialog offered, even if it's doubled.
- One double click or double tap never sheds or prunes twice.
- The chosen place is always a grown branch, or a shoot on one.

## What's proved

These are proved of every order and every season, which the page plays by `Game.spend` and `Game.pass_season`.

- **A branch belongs to at most one colony.** It goes to the strongest, with ties and breeding as above. A band settles just where the rules say, or is turned away. Fights and bands change nothing but a branch's ants.
- **Ants travel only along connected wood.** Every branch but the trunk grows from another, and is joined just as above. After a season, a colony is only on a branch that it held, one joined to a branch that it held, or the one that its band took. New tenants have a way there on grown wood: a band from the trunk, and others from their own branch next door.
- **All stinging ants with a clear way to a giraffe come, by the shortest one.** A clear way goes from joined branch to joined branch, on grown wood that no rival holds. They sting as often, and arrive as late, as the rules say, so guards whose own branch has aphids sting once. No branch's ants are counted twice.
- **A giraffe leaves when its stings outweigh the leaves within reach.** It takes no bite after that, and goes no sooner unless those leaves are all gone. It reaches just the branches in the table, and takes the highest leaves first. Each bite costs one leaf, and nothing else is harmed.
- **Aphids die, spread and settle just as above.** They appear only where the flight was bound, or on a branch joined to one that had them before the season and still has. A new game has none, and no order brings any. After every season, only guards' branches have them, and never one that's joined to a hermits' branch. No order changes that.
- **A season takes the six steps in order, and does nothing else to the tree.** Every giraffe that was on its way browses. Seeds and sugar are in the amounts above, counting only the leaves that the giraffes leave. As much nectar is refilled as there is sugar for, in the order above. The season's line in the ledger agrees with the leaves lost, the seeds set, the sugar made and the rent paid.
- **Sugar is whole, and can't be spent before it is made.** In any game, even a saved one, all the sugar is the first 30 or was made in a season of the ledger.
- **An order is accepted exactly when the rules allow it.** It then gives what was ordered, at its price, and one that's refused changes nothing. Shed takes just the leaves and the aphids, and neither costs nor refunds anything. Only Prune can change the visitors, or a branch other than the one chosen.
- **Prune takes just a branch and those that grow from it.** Until the game is over, it's accepted on every grown branch but the trunk. It never costs or returns sugar, or changes the seeds or the ledger. Every other branch stays just as it was, so no ants move, and a branch that's grown again is bare and vacant. The same visitors still come, except that the flight is no longer bound for a branch that has gone.
- **Visitors keep to their limits** when they're drawn, at the start of seasons 2 to 40.
  - There are no more giraffes than the weather allows, each at its own side with something to eat. If enough sides have a leaf that a calf could reach, a dry season always brings a giraffe, and two from year 9, and the rains bring one from year 8.
  - No band comes in the first year, and one always comes from season 13. A band has 3 or 4 ants, and one more from each of years 3, 6 and 9.
  - No flight comes before season 13. A flight is bound only for different grown branches, and for no more than the rules say. That it's bound for no fewer is only tested.
- **A game lasts forty seasons.** Ending a season can't hang, and can't crash unless the stack runs out.
- **A choice that's moved down the tree** stops at the first place that's a grown branch or a shoot on one. That the page moves it whenever it should is only tested.
- **The advice that it's the last chance to buy buds** is chosen for every tree in season 39, and in no other. The advice speaks of the dashed box just when it's season 1 and the giraffe can reach a grown branch. That the notes show these, and that the box is drawn round those branches, is only tested.
- **Starting over needs the player's yes,** unless the page has found that the final count was shown. That it finds this rightly, and that New tree and Plant another both go through this check, is only tested.

The proofs leave out three things:

- The page around the rules, but for those last three points. So which branch a press means, Undo, saving, the outlook and the picture are only tested.
- Two columns of the colonies' table, "ants that a branch holds" and "strength per ant". The proofs take those figures from the code.
- Hangs and crashes, anywhere but in ending a season.

## What's checked as it runs

A saved game is checked when it's read. It's set aside if it has:

- sugar that's overspent, fractional or not accounted for by its ledger
- more than forty seasons, or one that did better than a full tree could
- no trunk, a branch in the air or an overfull branch
- more than two giraffes on their way
- aphids on a branch that guards don't hold
- a flight that's bound for more than three branches, for one twice or for one that hasn't grown

The player is then told, and gets a new tree, and the best count is kept if it can still be read. A save that's cut short may lose it. This guards against damage, and not against cheating: someone who edits a save within those limits can still give themselves sugar, leaves or seeds.

## What's only tested

- How many ants a branch holds, and their strength, in every cell of the colonies' table.
- The sapling and its first calf, and which reason is given for a refusal.
- That bands come before season 13, that the extra ones after it are hermits, that a flight is bound for as many branches as it should be, that they're equally likely, how often visitors come within the limits above, and how giraffes grow with the years.
- That the outlook and the replay are of the season that really passes, aphids included. Page tests check this after every event.
- That no question waits behind the count, and that the chosen place is a grown branch or a shoot on one. Page tests check these after every event too.
- That seasons 1 to 12 play as they did before there were aphids, in six games, and that a real save from then still opens.
- That a player who never prunes plays as before there was Prune, by the totals of five whole games.
- That Undo after Prune brings back exactly the game that was there, that a drag prunes only once, and that a double click or a double tap sheds or prunes only once.
- That a double press which closes a dialog does nothing more, for every dialog, by mouse or finger, over branches, buttons or another dialog.
- The balance. Take a simple player who pays one drop a branch and evicts freeloaders. Over eight games, it sets at least a quarter more seeds if it sheds and refills each branch that has aphids, and a quarter more again if it also dries a branch for each band of hermits. That last player sets at least a quarter more than one who pays nothing, never evicts or pays three drops everywhere.
- That a press on a visible part of a branch means that branch. A test checks thousands of the canvas's own pixels.
- That a touch with two or more fingers leaves the game as it was. The tests see the browser take over a pinch, but can't read the zoom.
- That the Branch tool's hint and refusal speak of a + just when the tree has one.
- That the figures on the scales, the emblems and the Leaves tool's marks are the game's own, and that the scales tip toward the heavier end.
- That the aphids, their marks and the labels are on the right branches, that labels cover neither each other nor an emblem, and that the canvas's words are 9 pixels or more at 390 pixels wide.
- That the whole picture comes back by itself when the browser's graphics restart. test/graphics_restart.mjs crashes Chromium's GPU process twice in a new game, and compares every pixel of the page.
- The rest of the page: its figures, words and drawing, reduced motion, the pointer and keys, undo, saving, the best count, and two tabs on one game. The tests read chosen pixels of the canvas, but not its focus ring. The page has been tried only in Chromium, and its touches only with simulated fingers.

## The code

site/src/rules/ has the rules and their claims, with no vars or views. site/src/picture/ draws a scene and turns a season's report into a replay. Each part that can be pressed has its hit test beside its drawing, and `Scene.site_at` has to follow the layers of `draw_scene`. Words are painted through the port `Lettering`, where tests read them. In site/src/, session.stet has the state, stray_presses.stet stops a second press from landing behind a dialog, and the other files have the controls and the words.

The page uses Stet's look, icons, dialog, tooltips, shortcuts, undo and data_table. It leaves out three parts that might have fitted:

- **zoomable,** because the whole tree always fits the canvas, and the drags and arrow keys that it would take are how the game is played.
- **toasts,** because a sweep can be refused many times in a second, so refusals share one line above the tools.
- **tabs,** because the outlook and the branch in hand have to be read together.
