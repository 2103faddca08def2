// A giraffe, and the part of the tree that it can reach.
import ./tree { Tree }
import ./wood { Site, all_sites, tip }

// `reach` is in centimeters above the ground.
pub table Stature | reach: Int {
  calf            | 330
  cow             | 430
  bull            | 535
}

// Where a giraffe stands. It can reach from `from` up to `to`, in centimeters right of the trunk.
pub table Side | from: Int | to: Int {
  left         | -450      | -150
  middle       | -150      | 150
  right        | 150       | 450
}

pub data Giraffe { stature: Stature, side: Side }

// What the centimeters have to come to, as README.md lists it.
spec fn smallest_to_reach(side: Side, site: Site) -> Stature? {
  match (side, site) {
    (:left, 3 | 7 | 15 | 16) => :calf
    (:left, 8 | 9 | 17) => :cow
    (:left, 18 | 19 | 20) => :bull
    (:middle, 0 | 1 | 2 | 4 | 5) => :calf
    (:middle, 10 | 11) => :cow
    (:middle, 21 | 24) => :bull
    (:right, 6 | 14 | 29 | 30) => :calf
    (:right, 12 | 13 | 28) => :cow
    (:right, 25 | 26 | 27) => :bull
    else => none
  }
}

pub fn Giraffe.can_reach(self, site: Site) -> Bool {
  claim result == (smallest_to_reach(@side, site) is some(least) and Int(@stature) >= Int(least))

  place = tip(site)
  @side.from <= place.x < @side.to and place.height <= @stature.reach
}

pub fn Giraffe.leaves_in_reach(self, tree: Tree) -> Int {
  claim result >= 0
  claim result == all_sites().filter(site => @can_reach(site)).sum(site => tree.leaves_at(site))

  all_sites().sum(site => if @can_reach(site) { tree.leaves_at(site) } else { 0 })
}

expect Stature.all.map(stature => stature.reach) == [330, 430, 535]
