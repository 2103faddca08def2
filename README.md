# Rent Paid in Nectar

A game on a canvas. You are an acacia with forty seasons in which to set seed. Leaves make sugar, giraffes eat leaves, and four rival ant colonies want your branches. Where you put thorns and nectar decides who moves in.

Choose a tool and press a branch, or drag across several. The notes beside the tree say just what the season will bring, and follow each purchase. Then end the season and watch. By keyboard, 1 to 7 choose a tool, the arrows choose a branch, Enter uses the tool, E ends the season, S skips its replay and Ctrl+Z undoes. The game is saved in the browser.

    stet run --watch    # serves the page
    stet test           # runs the tests, which need Node 22.15 or later, and Chromium
    stet prove          # proves the claims

It's written in Stet, whose pages are experimental.

## Questions that the brief left open

- **Does a tie outweigh?** No. Six stings against six leaves cost the tree one leaf.
- **What if nothing stings?** A giraffe also goes when there's no leaf left within its reach.
- **Can a colony that has died out come back?** Yes. A wandering band climbs the trunk and walks to the branch where it has the greatest advantage. It slips past rivals on its way, which ants running to a giraffe can't do.
- **Where do seeds come from?** From buds, which are bought with sugar. A bud takes two seasons, so none is sold in the fortieth.

## The rules

A branch costs 6 sugar, a leaf 3, a thorn 3 and a bud 10. A drop of nectar costs 1, and 1 more to refill after each season. A branch holds six leaves, three thorns, three drops and one blossom. Only this season's orders can be undone.

| Colony | Stings per ant | Ants that a branch holds | Strength per ant on 0, 1, 2 or 3 drops | Habit |
|-|-|-|-|-|
| Guards | 2 | 1, and 2 for each thorn that has a drop | 1, 2, 4, 12 | |
| Nippers | 1 | 2, and 1 for each thorn, up to one more than the drops | 1, 3, 3, 3 | Destroy blossoms, and stop new branches |
| Hermits | 1 | 1, or 2 with a thorn, or 3 with three | 3, 1, 1, 1 | |
| Borers | 0 | 2 | 2, 1, 1, 1 | Cost 1 sugar a branch, but add half to its seeds |

When a season ends:

1. Each branch goes to the strongest colony, counting its ants there and half of those on each joined branch. Tenants win a tie. Ants then breed or dwindle by up to two, and a band may move in.
2. Each giraffe eats from the top down, on its side of the tree. Ants within reach sting at once, and the rest run one branch for every six leaves eaten.
3. Buds open, and flowers set a seed for each leaf on their branch.
4. A leaf makes 1 sugar in the rains, and two leaves make 1 in a dry season. The bark makes 4. Nectar is refilled from the trunk outward, and what can't be paid for dries up.

Halves are always rounded down.

## What's proved

- **A branch belongs to at most one colony.** Its type has room for only one.
- **Ants travel only along connected wood.** Every branch grows from another. After a season, a colony is only on a branch that it held, one joined to a branch that it held, or the one that its band took, and the way from the trunk to any branch is grown wood. Ants that run to a giraffe go from joined branch to joined branch, on grown wood that no rival holds.
- **A giraffe leaves when its stings outweigh the leaves within reach.** It takes no bite after that, and goes no sooner unless those leaves are all gone. It harms nothing beyond its reach. No branch's ants are counted twice.
- **Sugar is whole, and can't be spent before it is made.** An order costs exactly the price of what the tree gains, and one that's refused changes nothing. As much nectar is refilled as there is sugar for, and each season's line in the ledger agrees with the sugar made and the rent paid.
- **A game lasts forty seasons.**

## What's only tested

- What those claims build on: which branches are joined, which a giraffe can reach, how many stings ants give and when they arrive, and which orders are refused.
- Strength, ties and breeding, the sugar that leaves make, the count of seeds, and the drawing of visitors.
- The balance. A simple player who pays one drop a branch and evicts freeloaders sets over twice the seeds of one who pays nothing, never evicts or pays three drops everywhere.
- All of the page: its figures, words and drawing, the pointer and keys, undo, saving, and two tabs on one game. The tests read chosen pixels of the canvas, but not the words painted on it. The page has been tried only in Chromium.

## The code

site/src/rules/ has the rules and their claims, with no vars or views. site/src/picture/ draws a scene and turns a season's report into a replay. In site/src/, session.stet has the state, and the other files have the controls and the words.

The page uses Stet's look, icons, dialog, tooltips, shortcuts, undo and data_table. It leaves out three parts that might have fitted:

- **zoomable,** because the whole tree always fits the canvas, and the drags and arrow keys that it would take are how the game is played.
- **toasts,** because a sweep can be refused many times in a second, so refusals share one line above the tools.
- **tabs,** because the outlook and the branch in hand have to be read together.
