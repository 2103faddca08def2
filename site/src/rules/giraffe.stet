// A giraffe, and the part of the tree that it can reach.
import ./tree { Tree }
import ./wood { Site, all_sites, tip }

// `reach` is in centimeters above the ground.
pub table Stature | reach: Int {
  calf            | 330
  cow             | 430
  bull            | 535
}

// Where a giraffe stands. It can reach from `from` up to `to`, in centimeters right of the trunk.
pub table Side | from: Int | to: Int {
  left         | -450      | -150
  middle       | -150      | 150
  right        | 150       | 450
}

pub data Giraffe { stature: Stature, side: Side }

pub fn Giraffe.can_reach(self, site: Site) -> Bool {
  place = tip(site)
  @side.from <= place.x < @side.to and place.height <= @stature.reach
}

pub fn Giraffe.leaves_in_reach(self, tree: Tree) -> Int {
  claim result >= 0

  all_sites().sum(site => if @can_reach(site) { tree.leaves_at(site) } else { 0 })
}
