import ../rules/browsing { browse }
import ../rules/giraffe { Giraffe }
import ../rules/helpers { held, tree_of }

test "a giraffe flinches if stings drive it off, and not if it has just run out of leaves" {
  (branch, flinches) =
    each((held(:guards, 1, leaves: 3), true), (held(:borers, 1, leaves: 3), false))
  var tree = tree_of([(3, branch)])
  visit = browse(edit tree, Giraffe { stature: :calf, side: :left })
  expect (Encounter(visit, length_of_visit(visit)).pose().flinch < 0.0) == flinches
}
