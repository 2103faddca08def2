// How much of each branch is drawn. This trails the real tree, so that wood and leaves unfold.
import ../rules/tree { Tree }
import ../rules/wood { all_sites, site_count }

pub data Growth {
  wood: List<F64> = List.filled(site_count, 0.0),
  leaves: List<F64> = List.filled(site_count, 0.0),
}

pub fn Growth.follow(edit self, tree: Tree, seconds: F64) {
  for site in all_sites() {
    @wood[site] = if tree.has(site) { min(@wood[site] + seconds * 4.0, 1.0) } else { 0.0 }
    @leaves[site] = min(@leaves[site] + seconds * 18.0, F64(tree.leaves_at(site)))
  }
}
