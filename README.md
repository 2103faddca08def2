# Rent Paid in Nectar

This is a game for the browser. You are an acacia with forty seasons in which to set as many seeds as you can. Leaves make sugar, giraffes eat leaves, and four rival ant colonies want your branches. Some ants guard you and some are freeloaders, and where you put thorns and nectar decides who moves in.

To start it, run this with Node 22.15 or later, and open the address that it prints.

    stet run --watch

## How to play

Choose a tool and press a branch, or drag across several. The outlook beside the tree says what the season will bring, and follows each order that you give. When you like what it says, end the season and watch its replay. After the fortieth, a count of your seeds gives the verdict.

On a keyboard, 1 to 9 choose a tool, the arrows choose a place and Enter uses the tool there. E ends the season, S skips its replay and Ctrl+Z undoes an order.

### A first season

1. Open a new game. You have 30 sugar, and the outlook warns, "A giraffe calf on the left eats 1 of 6 leaves before 6 stings drive it off." The branch in the calf's dashed box is limb 1, where guards live.
2. Choose **Thorn** and press limb 1, which leaves 27 sugar.
3. Choose **Nectar** and press limb 1, which leaves 26. There's now room for more guards, and the outlook reads:

   > A giraffe calf on the left gets nothing: 8 stings against 6 leaves.
   >
   > Guards take limb 2.
   >
   > You make 27 sugar, and pay 4 in nectar.

4. Press **End season**. After the replay you have 49 sugar, and the advice begins, "Leaves are your income".

From there, grow branches, fill them with leaves and keep guards on them. Only seeds count in the end, so leave time to buy buds.

## The rules

Halves are always rounded down. The sentences in bold must always hold, however the game is changed.

### The tree

The trunk forks into 2 boughs, and those into 4 limbs, 8 branches and 16 twigs, each numbered from the left. These rules call them all branches. A place on a branch where another could grow is a *shoot*.

Two branches are *joined* if they meet at a fork. So a branch is joined to the one that it grows from, to its twin, and to the two that grow from it. Hanging side by side doesn't count.

A branch holds six leaves, three thorns, three drops of nectar and one blossom, which is a bud or a flower.

### The tools

The tree starts with 30 sugar. Sugar is counted in whole units, and can't be spent before it's made.

| Key | Tool | Price | What it does |
|-|-|-|-|
| 1 | Branch | 6 | It grows a shoot into a bare, vacant branch. |
| 2 | Leaves | 3 a leaf | It fills a branch with leaves, as far as the sugar goes. |
| 3 | Thorn | 3 | It adds a hollow thorn, which houses ants. |
| 4 | Nectar | 1 | It adds a drop. Refilling that costs 1 after each season, which is the *rent*. |
| 5 | Dry up | free | It takes a drop away. |
| 6 | Bud | 10 | It adds a bud, which takes two seasons to set seed. |
| 7 | Look | free | It only shows a branch's notes. |
| 8 | Shed | free | It drops a branch's aphids and all its leaves, and keeps everything else. |
| 9 | Prune | free | It cuts off a branch at once, with all that's on it and all that grows from it. |

No bud is sold in the fortieth season. One is sold on a nippers' branch, since they may be evicted before it opens, and the outlook says if they won't be.

A branch without aphids can't be shed, and the trunk can't be pruned. Shed refunds nothing, and **pruning never costs or returns sugar, or changes the seeds already set.** Leaves that are shed or pruned don't count as eaten.

Prune's hint says what will go, but the picture shows no preview. A pruned branch's ants don't move elsewhere, and no more rent is due on it. Its place is an ordinary shoot, which can be grown again in the same season.

Only this season's orders can be undone, and not after a reload. **One Undo after Prune brings back exactly the game that was there.**

### The ants

A branch belongs to at most one colony, whose ants are its *tenants*.

| Colony | Stings per ant | Ants that a branch holds | Strength per ant on 0, 1, 2 or 3 drops | Habit |
|-|-|-|-|-|
| Guards | 2, or 1 if their own branch has aphids | 1, and 2 for each thorn that has a drop | 1, 2, 4, 12 | They farm aphids. |
| Nippers | 1 | 2, and 1 for each thorn, up to one more than the drops | 1, 3, 3, 3 | They destroy their branch's blossom, and nothing can grow from it. |
| Hermits | 1 | 1, or 2 with a thorn, or 3 with three | 3, 1, 1, 1 | They keep aphids away. |
| Borers | 0 | 2 | 2, 1, 1, 1 | They drink sugar, but add half to their branch's seeds. |

### The visitors

A season's visitors are drawn as it begins, before you spend. Odd seasons are rainy and even ones are dry, and there are four to a year.

*Giraffes* grow taller and more frequent with the years. A rainy season brings one at most, and a dry one may bring two. Each goes to a side of its own, where it could reach a leaf when the season began. If enough sides have a leaf that a calf could reach, a dry season always brings one, and two from year 9, and the rains bring one from year 8.

A giraffe *reaches* the branches on its side whose tips are low enough. None reaches twigs 8 and 9.

| Giraffe | Left | Middle | Right |
|-|-|-|-|
| A calf (330 cm) reaches | limb 1, branch 1, twigs 1 and 2 | the trunk, both boughs, limbs 2 and 3 | limb 4, branch 8, twigs 15 and 16 |
| A cow (430 cm) also reaches | branches 2 and 3, twig 3 | branches 4 and 5 | branches 6 and 7, twig 14 |
| A bull (535 cm) also reaches | twigs 4 to 6 | twigs 7 and 10 | twigs 11 to 13 |

A wandering *band* of ants comes in about half the seasons from the second year on, so a colony that has died out can come back. It has 3 or 4 ants, and one more from each of years 3, 6 and 9. From season 13, a season that would have had no band brings a band of hermits, which a dry branch lures.

A *flight* of aphids comes in every season from the 13th. It's bound for one branch, for two from season 21, and for three from season 29. They're different grown branches, all equally likely, or every branch if there are too few. If you prune one of them, that part of the flight doesn't come, even if you grow the branch again. All the other visitors still come.

### When a season ends

1. The colonies contest the tree. Each branch goes to the strongest, counting its ants there and half of those on each joined branch. Tenants win a tie, and challengers that tie are ranked guards, nippers, hermits and then borers. Ants then breed or dwindle by up to two, toward what the branch holds. New tenants breed from nothing, and their old branches lose no ants.
2. Any band climbs the trunk, and slips past its rivals. Its advantage at a branch is its strength on that nectar, less the tenants'. It takes the branch where that's greatest, other than its own colony's, and leaves if it has no advantage anywhere. In a tie it takes the branch that's the most forks from the ground, and of those, the rightmost. Ants that don't fit are lost.
3. Aphids move. A branch has them or it hasn't, and it *suits* them if guards hold it, it has a leaf, and hermits hold no branch that's joined to it. They die on every branch that doesn't suit them. The survivors spread to each joined branch that suits them, and no farther. Then the flight settles on those of its branches that suit it. If a giraffe goes on to strip a branch, its aphids stay until this step comes again. **Aphids appear in no other way. Only guards' branches ever have them, and never one that's joined to a hermits' branch.**
4. Each giraffe in turn eats from the top down, until its stings outweigh the leaves within reach or none are left there. A tie doesn't outweigh, so six stings against six leaves cost the tree one leaf. Ants within reach sting at once. All the other stinging ants take the shortest way into its reach, over their own and vacant branches, and run one branch for every six leaves eaten. They stay home if rivals bar every way. They sting a second giraffe as freshly as the first.
5. Buds open, and flowers set a seed for each leaf that's left on their branch.
6. The tree makes sugar and pays its rent. A leaf makes 1 in the rains, and two leaves make 1 in a dry season. Each branch with borers or aphids costs 1 of that, and the bark makes 4, which neither can touch. If there's too little for both, borers drink first, so the outlook charges aphids with only what the tree would gain without them. Nectar is then refilled from the trunk outward, and from the left, and what can't be paid for dries up.

Rent is due after the last season too. It counts as rent paid, but can't change the seeds. The verdict gets better at 1, 300, 700, 900 and 1,100 seeds.

### Presses

A press means the branch whose own part is painted on top there: its wood, emblem, label, marks, aphids, thorns, drops, blossom or leaves. Anywhere else, it means the one whose wood is nearest. Hovering shows which. A leaf counts as a plain oval, and parts that sway, throb or unfold count as they are at rest. The ants, a label's line and the glow behind the chosen place don't count. The Branch tool goes by the nearest wood alone.

A drag has to begin on a branch, and then goes by the nearest wood. It uses the tool once on each branch that it crosses, except that Prune takes only the branch where the drag begins.

A press is *doubled* by another, of a mouse or a finger, that begins within half a second and 20 pixels of it. With most tools both presses count, but three things happen only once:

- **A double press never sheds or prunes twice.** The second press does nothing if it's with the same tool, and the branch is still gone or still bare. Each ignored press starts the half second again. If it goes on to drag more than 20 pixels, Shed takes the branches that it crosses from there.
- **A press that closes a dialog does only what that dialog offered, even if it's doubled.** The second press does nothing, whatever lies there, and even if it goes on to drag. Here the time and the distance are counted from where the closing press was let go, and an ignored press doesn't start them again. A dialog that's closed by a key holds up no press.
- A double click on End season ends just one season, and so does a held key.

A second finger makes a touch a *pinch*, wherever on the page it lands, and a pinch zooms the page. Whatever the first finger bought is taken back, so the tree, the sugar, the save and Undo are as they were before the touch. A season that has ended meanwhile, or another tab's move, stands. No finger buys until they have all lifted, and nor do the keys or a mouse while one is on the canvas.

### What the page shows

**The outlook and the replay, aphids included, are of the season that really passes.** The outlook names all the branches that the flight is bound for, a band's new home, and any branch that's the only one to be taken by a colony, or gained or lost by aphids. Several are counted instead, and shown by their marks. The named branches have labels in the picture, which stay through the replay.

The *chosen place* is the one that glows, and that the notes describe. **It's always a grown branch, or a shoot on one.** If a reload, an Undo, a pinch or another tab leaves it with nothing to grow from, it moves down toward the trunk, to the first place that has. It stays there when the wood grows back.

When the picture has no +, the Branch tool's hint and its refusal on a grown branch say that the tree is full, or that nippers bite off every shoot that's left. While the first calf's dashed box is empty, the advice leaves it out.

New tree asks before it throws a game away, unless the count has been shown. If the count opens while that question is unanswered, the question goes away as if cancelled, even if it was another tab that ended the game. The Ledger and How to play stay open under the count.

On a small screen, the canvas's words stop shrinking at 9 pixels. The giraffes' warnings and the replay's counts of seeds are then shorter, and the tools take two rows, or three on the narrowest phones.

With reduced motion, the wind, the rain and the ants hold still, and ending a season goes straight to its result, as Skip does.

### Saves

The whole game and your best count are saved in the browser, and its tabs all play the same game.

A save from before there were aphids opens with none, and keeps its best count and the visitors that were on their way. Its later seasons follow these rules. A save with aphids beside hermits opens too, though no play leads there, and they die at their next step unless the hermits have gone.

A save is checked whenever it's read, and is set aside if it has any of these:

- sugar that's overspent, fractional or not accounted for by its ledger
- more than forty seasons, or one that did better than a full tree could
- no trunk, a branch in the air or an overfull branch
- more than two giraffes on their way
- aphids on a branch that guards don't hold
- a flight that's bound for more than three branches, for one twice or for one that hasn't grown

You are then told, and get a new tree. The best count is kept if it can still be read, so a save that's cut short may lose it. This guards against damage, and not against cheating: someone who edits a save within those limits can still give themselves sugar, leaves or seeds.

## What's proved

These are proved of every order and every season, which the page plays by `Game.spend` and `Game.pass_season`.

- An order is accepted exactly when the rules allow it. It then gives what was ordered, at its price, and one that's refused changes nothing.
- Only Prune can change the visitors or another branch. It takes just a branch and those that grow from it, turns away just their part of the flight, and never changes the sugar, the seeds or the ledger.
- Sugar is whole, and is never spent before it's made. In any game, even a saved one, all the sugar is the first 30 or was made in a season of the ledger.
- A season takes the six steps in order, and does nothing else to the tree. Its seeds, sugar and rent are in the amounts above, and its line in the ledger agrees with them and with the leaves lost.
- A branch belongs to at most one colony. Contests, breeding and bands go just as steps 1 and 2 say, and change nothing but a branch's ants.
- Ants travel only along connected wood. New tenants have a way there on grown wood, a band from the trunk and others from their own branch next door.
- Aphids die, spread and settle just as step 3 says. A new game has none, and no order brings any or leaves them where they can't be.
- Every giraffe that was on its way browses, reaches just the branches in the table, and eats and leaves just as step 4 says. Each bite costs one leaf, and nothing else is harmed.
- All stinging ants with a clear way to a giraffe come, by the shortest one. They sting as often, and arrive as late, as the rules say, and no branch's ants are counted twice.
- The visitors of seasons 2 to 40 keep to their limits. There are no more giraffes and no fewer than the rules say, each at its own side with something to eat. A band is of the right size, never comes in the first year and always comes from season 13. A flight is bound for the right number of different grown branches.
- A game lasts forty seasons. Ending a season can't hang, and can't crash unless the stack runs out.

Three things are proved of the page, each with a part that's only tested.

- A chosen place that moves down stops at the first place that's a grown branch or a shoot on one. That the page moves it whenever it should is only tested.
- The advice that it's the last chance to buy buds is chosen in season 39, and in no other. The advice speaks of the dashed box just when it's season 1 and the giraffe can reach a grown branch. That the notes show these, and that the box is drawn round those branches, is only tested.
- Starting over needs the player's yes, unless the page has found that the count was shown. That it finds this rightly, and that New tree and Plant another both go through this check, is only tested.

Nothing else about the page is proved, and nor is anything about hangs or crashes outside the ending of a season.

## What's only tested

- The proofs take two columns of the colonies' table from the code, "ants that a branch holds" and "strength per ant". Tests check every cell of them.
- Tests check the sapling and its first calf, the first season above, and which reason is given for a refusal. They also compare eleven played games with recorded totals.
- Tests check the visitors' chances: how often they come, how giraffes grow, that the extra bands are hermits, and that a flight's branches are equally likely.
- After every event, the page's tests check that the outlook and the replay are of the season that really passes, that no question waits behind the count, and that the chosen place has something to grow from.
- The rules on presses, drags, double presses and pinches are tested by mouse and by finger, and for every dialog. One test checks thousands of the canvas's own pixels against the branch that a press there means. The tests see the browser take over a pinch, but can't read the zoom.
- Tests read back the figures on the scales, the emblems and the Leaves tool's marks, and see the scales tip toward the heavier end. They check that aphids, marks and labels are on the right branches, that labels cover neither each other nor an emblem, and that the canvas's words are 9 pixels or more at 390 pixels wide. They don't read its focus ring.
- The picture comes back whole when the browser's graphics restart. test/graphics_restart.mjs crashes Chromium's GPU process twice in a new game, and compares every pixel of the page.
- The rest of the page is tested too: its words and hints, the keys, reduced motion, Undo, the best count, two tabs on one game, and saves, among them a real one from before there were aphids.
- The balance is tested over eight games, with a simple player who pays one drop a branch and evicts freeloaders. It sets at least a quarter more seeds if it sheds and refills each branch that has aphids, and a quarter more again if it also dries a branch for each band of hermits. That last player sets at least a quarter more than one who pays nothing, never evicts or pays three drops everywhere.

The page has been tried only in Chromium, and its touches only with simulated fingers.

## The code

The game is written in Stet, whose pages are experimental.

    stet test --scripts    # runs the tests, which need Chromium
    stet prove             # proves the claims

site/src/rules/ has the rules and their claims, with no vars or views. A claim's own figures, its spec functions and the tests' slow models are kept apart from the code that they check, so that one slip can't change both.

site/src/picture/ draws a scene, and turns a season's report into a replay. Each part that can be pressed has its hit test beside its drawing, and `Scene.site_at` has to follow the layers of `draw_scene`. Words are painted through the port `Lettering`, where tests read them.

The page is in site/src/, and starts from app.stet. Each part of its state or its input has a file:

| File | What it has |
|-|-|
| session.stet | the game, whose every change goes through `replace_game` |
| saving.stet | the save, and which game to follow when another tab changes it |
| orders.stet | giving an order, its refusal and Undo |
| tools.stet | the tools, and the one in hand |
| chosen_place.stet | the chosen place |
| playback.stet | the replay that's running, and the game that's shown meanwhile |
| new_tree.stet | New tree's question |
| pointer.stet | presses and drags, and how each tool takes them |
| double_presses.stet | what a double press is, and the guard on Shed and Prune |
| stray_presses.stet | the guard on a double press that closes a dialog |
| pinch.stet | counting fingers, and taking back what the first one bought |
| keys.stet | the keyboard |

The other files have the views and their words. Draw any new dialog with `Modal`, from modal.stet, so that it's guarded against stray presses.

Tests are beside the file that they're about, and pruning.tests and shedding.tests follow those tools through the whole page. They share the page's steps in helpers.tests, trees and games in rules/helpers.tests, simple players in rules/gardeners.tests, and names such as `limb(1)` in rules/places.tests.

The page uses Stet's look, icons, dialog, tooltips, shortcuts, undo and data_table. It leaves out three parts that might have fitted:

- It doesn't use zoomable, because the whole tree always fits the canvas, and the drags and arrow keys that it would take are how the game is played.
- It doesn't use toasts, because a drag can be refused many times in a second, so refusals share one line above the tools.
- It doesn't use tabs, because the outlook and the chosen place's notes have to be read together.
