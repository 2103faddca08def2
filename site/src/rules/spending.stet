// What the tree can do with its sugar.
import ./ants { Colony, max_nectar, max_thorns }
import ./purse { Purse, Sugar }
import ./tree { Branch, Tree, max_leaves }
import ./wood { Site, parent, stems_from, trunk }

// The price of `leaves` is for each leaf. `dry_up` takes a drop away, `shed` drops a
// branch's aphids along with its leaves, and `prune` cuts off a branch with all that's on it.
pub table Order | price: Sugar {
  branch        | 6
  leaves        | 3
  thorn         | 3
  nectar        | 1
  dry_up        | 0
  bud           | 10
  shed          | 0
  prune         | 0
}

pub type Refusal =
  | nothing_to_grow_from
  | already_grown
  | nipped
  | no_branch
  | full_of_leaves
  | full_of_thorns
  | full_of_nectar
  | already_dry
  | already_in_blossom
  | no_aphids
  | is_trunk
  | too_little_sugar
  | too_late_to_ripen
  | game_over

// The site has room for the order, and there's sugar for it.
pub spec fn is_allowed(tree: Tree, sugar: Int, order: Order, site: Site) -> Bool {
  branch = tree.sites[site] else {
    can_sprout = tree.has(parent(site)) and tree.colony_at(parent(site)) != Colony.nippers
    return order == :branch and can_sprout and sugar >= 6
  }

  match order {
    :branch => false
    :leaves => branch.leaves < 6 and sugar >= 3
    :thorn => branch.thorns < 3 and sugar >= 3
    :nectar => branch.nectar < 3 and sugar >= 1
    :dry_up => branch.nectar > 0
    :bud => branch.blossom is none and sugar >= 10
    :shed => branch.has_aphids
    :prune => site != 0
  }
}

// The site has gained or lost what was ordered, and nothing else.
pub spec fn is_delivered(order: Order, sugar: Int, before: Branch?, after: Branch?) -> Bool {
  was = before else return after == Branch {}
  if order == :prune { return after is none }
  now = after else return false
  if order == :shed { return now == Branch { ..was, leaves: 0, has_aphids: false } }
  now.leaves == (if order == :leaves { min(6, was.leaves + sugar / 3) } else { was.leaves })
    and now.thorns == was.thorns + (if order == :thorn { 1 } else { 0 })
    and now.nectar
      == was.nectar + (match order {
        :nectar => 1
        :dry_up => -1
        else => 0
      })
    and now.blossom == (if order == :bud { some(:bud) } else { was.blossom })
    and now.tenants == was.tenants
    and now.has_aphids == was.has_aphids
}

// Every other site is as it was, but for those that stem from a pruned branch, which are empty.
pub spec fn spares_the_rest(order: Order, site: Site, before: Tree, after: Tree) -> Bool {
  every other: Site {
    if order == :prune and stems_from(other, site) {
      after.sites[other] is none
    } else {
      other == site or after.sites[other] == before.sites[other]
    }
  }
}

// Why this order can't be carried out, if it can't.
pub fn refusal(tree: Tree, sugar: Sugar, order: Order, site: Site) -> Refusal? {
  claim (result is none) == is_allowed(tree, sugar, order, site)

  if misfit(tree, order, site) is some(reason) { return reason }
  if sugar < order.price { :too_little_sugar } else { none }
}

// Why this order makes no sense at this site, however much sugar there is.
pub fn misfit(tree: Tree, order: Order, site: Site) -> Refusal? {
  branch = tree.sites[site] else {
    if order != :branch { return :no_branch }
    if not tree.has(parent(site)) { return :nothing_to_grow_from }
    return if tree.colony_at(parent(site)) == Colony.nippers { :nipped } else { none }
  }

  match order {
    :branch => :already_grown
    :leaves if branch.leaves == max_leaves => :full_of_leaves
    :thorn if branch.thorns == max_thorns => :full_of_thorns
    :nectar if branch.nectar == max_nectar => :full_of_nectar
    :dry_up if branch.nectar == 0 => :already_dry
    :bud if branch.blossom is not none => :already_in_blossom
    :shed if not branch.has_aphids => :no_aphids
    :prune if site == trunk => :is_trunk
    else => none
  }
}

// What it would cost to build a site up from nothing.
pub spec fn worth(site: Branch?) -> Int {
  branch = site else return 0
  blossom = if branch.blossom is none { 0 } else { 10 }
  6 + 3 * branch.leaves + 3 * branch.thorns + branch.nectar + blossom
}

// An order for leaves fills the branch, or buys as many as there is sugar for.
pub fn carry_out(edit tree: Tree, edit purse: Purse, order: Order, site: Site) {
  claim fails == (refusal(old tree, (old purse).sugar(), order, site) is not none)
  claim if fails { identical(tree, old tree) and identical(purse, old purse) }

  // The tree pays for exactly what it gains, and an order never makes sugar.
  claim purse.spent - (old purse).spent
    == max(0, worth(tree.sites[site]) - worth((old tree).sites[site]))
  claim purse.made == (old purse).made
  claim if succeeds {
    is_delivered(order, (old purse).sugar(), (old tree).sites[site], tree.sites[site])
  }

  // An order changes its own site and no other, unless it cuts that off too. It moves no ants.
  claim if succeeds { tree.sites[site] != (old tree).sites[site] }
  claim if succeeds { spares_the_rest(order, site, old tree, tree) }
  claim order == :prune or tree.sites[site]?.tenants == (old tree).sites[site]?.tenants

  if refusal(tree, purse.sugar(), order, site) is some(reason) { fail reason }
  var branch = tree.sites[site] else Branch {}
  count = if order == :leaves {
    min(max_leaves - branch.leaves, purse.sugar() / order.price)
  } else {
    1
  }

  match order {
    :branch => {}
    :leaves => branch.leaves += count
    :thorn => branch.thorns += 1
    :nectar => branch.nectar += 1
    :dry_up => branch.nectar -= 1
    :bud => branch.blossom = :bud
    :shed => branch = Branch { ..branch, leaves: 0, has_aphids: false }
    :prune => {
      tree.cut_off(site)
      return
    }
  }

  purse.spend(count * order.price)
  tree.set(site, branch)
}
