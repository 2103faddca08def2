// What the tree can do with its sugar.
import ./ants { Colony, max_nectar, max_thorns }
import ./purse { Purse, Sugar }
import ./tree { Branch, Tree, max_leaves }
import ./wood { Site, parent }

// The price of `leaves` is for each leaf. `less_nectar` takes a drop away, and `shed` drops a
// branch's aphids along with its leaves.
pub table Order | price: Sugar {
  branch        | 6
  leaves        | 3
  thorn         | 3
  nectar        | 1
  less_nectar   | 0
  bud           | 10
  shed          | 0
}

pub type Refusal =
  | nothing_to_grow_from
  | already_grown
  | nipped
  | no_branch
  | full_of_leaves
  | full_of_thorns
  | full_of_nectar
  | already_dry
  | already_in_blossom
  | no_aphids
  | too_little_sugar
  | too_late_to_ripen
  | game_over

// The site has room for the order, and there's sugar for it.
pub spec fn is_allowed(tree: Tree, sugar: Int, order: Order, site: Site) -> Bool {
  branch = tree.sites[site] else {
    can_sprout = tree.has(parent(site)) and tree.colony_at(parent(site)) != Colony.nippers
    return order == :branch and can_sprout and sugar >= 6
  }

  match order {
    :branch => false
    :leaves => branch.leaves < 6 and sugar >= 3
    :thorn => branch.thorns < 3 and sugar >= 3
    :nectar => branch.nectar < 3 and sugar >= 1
    :less_nectar => branch.nectar > 0
    :bud => branch.blossom is none and sugar >= 10
    :shed => branch.has_aphids
  }
}

// The site has gained or lost what was ordered, and nothing else.
pub spec fn is_delivered(order: Order, sugar: Int, before: Branch?, after: Branch?) -> Bool {
  was = before else return after == Branch {}
  now = after else return false
  if order == :shed { return now == Branch { ..was, leaves: 0, has_aphids: false } }
  now.leaves == (if order == :leaves { min(6, was.leaves + sugar / 3) } else { was.leaves })
    and now.thorns == was.thorns + (if order == :thorn { 1 } else { 0 })
    and now.nectar
      == was.nectar + (match order {
        :nectar => 1
        :less_nectar => -1
        else => 0
      })
    and now.blossom == (if order == :bud { some(:bud) } else { was.blossom })
    and now.tenants == was.tenants
    and now.has_aphids == was.has_aphids
}

// Why this order can't be carried out, if it can't.
pub fn refusal(tree: Tree, sugar: Sugar, order: Order, site: Site) -> Refusal? {
  claim (result is none) == is_allowed(tree, sugar, order, site)

  if misfit(tree, order, site) is some(reason) { return reason }
  if sugar < order.price { :too_little_sugar } else { none }
}

// Why this order makes no sense at this site, however much sugar there is.
pub fn misfit(tree: Tree, order: Order, site: Site) -> Refusal? {
  branch = tree.sites[site] else {
    if order != :branch { return :no_branch }
    if not tree.has(parent(site)) { return :nothing_to_grow_from }
    return if tree.colony_at(parent(site)) == Colony.nippers { :nipped } else { none }
  }

  match order {
    :branch => :already_grown
    :leaves if branch.leaves == max_leaves => :full_of_leaves
    :thorn if branch.thorns == max_thorns => :full_of_thorns
    :nectar if branch.nectar == max_nectar => :full_of_nectar
    :less_nectar if branch.nectar == 0 => :already_dry
    :bud if branch.blossom is not none => :already_in_blossom
    :shed if not branch.has_aphids => :no_aphids
    else => none
  }
}

// What it would cost to build a site up from nothing.
pub spec fn worth(site: Branch?) -> Int {
  branch = site else return 0
  blossom = if branch.blossom is none { 0 } else { 10 }
  6 + 3 * branch.leaves + 3 * branch.thorns + branch.nectar + blossom
}

// An order for leaves fills the branch, or buys as many as there is sugar for.
pub fn carry_out(edit tree: Tree, edit purse: Purse, order: Order, site: Site) {
  claim fails == (refusal(old tree, (old purse).sugar(), order, site) is not none)
  claim if fails { identical(tree, old tree) and identical(purse, old purse) }

  // The tree pays for exactly what it gains, and an order never makes sugar.
  claim purse.spent - (old purse).spent
    == max(0, worth(tree.sites[site]) - worth((old tree).sites[site]))
  claim purse.made == (old purse).made
  claim if succeeds {
    is_delivered(order, (old purse).sugar(), (old tree).sites[site], tree.sites[site])
  }

  // An order changes its own site and no other, and moves no ants.
  claim if succeeds { tree.sites[site] != (old tree).sites[site] }
  claim every other: Site {
    other == site or tree.sites[other] == (old tree).sites[other]
  }

  claim tree.sites[site]?.tenants == (old tree).sites[site]?.tenants

  if refusal(tree, purse.sugar(), order, site) is some(reason) { fail reason }
  var branch = tree.sites[site] else Branch {}
  count = if order == :leaves {
    min(max_leaves - branch.leaves, purse.sugar() / order.price)
  } else {
    1
  }

  match order {
    :branch => {}
    :leaves => branch.leaves += count
    :thorn => branch.thorns += 1
    :nectar => branch.nectar += 1
    :less_nectar => branch.nectar -= 1
    :bud => branch.blossom = :bud
    :shed => branch = Branch { ..branch, leaves: 0, has_aphids: false }
  }

  purse.spend(count * order.price)
  tree.set(site, branch)
}
