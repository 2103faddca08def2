// The line above the tools.
import ./rules/game { Game }
import ./rules/spending { Refusal, misfit }
import ./rules/tree { Tree }
import ./rules/wood { all_sites }
import ./tools { Tool }
import ./words { explain }

pub type Hint = refused(Refusal) | unreadable_save | game_over | purpose(Tool)

// The first of these that applies is the one that shows.
pub fn choose_hint(refusal: Refusal?, is_save_unreadable: Bool, game: Game, tool: Tool) -> Hint {
  if refusal is some(reason) { return :refused(reason) }
  if is_save_unreadable { return :unreadable_save }
  if game.is_over() { return :game_over }
  :purpose(tool)
}

pub fn Hint.is_warning(self) -> Bool { self is :refused(_) | :unreadable_save }

pub fn Hint.words(self, tree: Tree) -> Text {
  says_to_press_a_plus = self is :purpose(:branch) | :refused(:already_grown)
  if says_to_press_a_plus and why_nothing_can_grow(tree) is some(reason) { return reason }
  match self {
    :refused(refusal) => explain(refusal)
    :unreadable_save =>
      "Your saved game couldn't be read. Your next move will save this tree in its place."
    :game_over => explain(:game_over)
    :purpose(tool) => purpose(tool)
  }
}

table purpose(tool: Tool) -> Str {
  :branch => "Press a + to grow a branch. It starts bare, with room for six leaves."
  :leaves => "Fill a branch with leaves. Each makes 1 sugar in the rains, and ½ in a dry season."
  :thorn  => "Add a hollow thorn to house more ants. Guards fill it only if it comes with nectar."
  :nectar => "Add a drop, which costs 1 now and 1 every season. Two or three drops favor guards."
  :dry_up => "Take a drop away to cut your rent. A dry branch favors hermits and borers."
  :bud    => "A bud opens this season. At the end of the next, it sets a seed per leaf on its branch."
  :look   => "Press a branch to see who lives there, and who wants to."
  :shed   => "Rid a branch of its aphids by dropping all its leaves. Nothing is refunded."
  :prune  => "Cut off a branch, with all that's on it and all that grows from it. Nothing is refunded."
}

// What's said in place of "Press a +", if the picture has none.
fn why_nothing_can_grow(tree: Tree) -> Text? {
  reasons = all_sites().map(site => misfit(tree, :branch, site))
  if reasons.has(none) { return none }
  if reasons.has(:nipped) {
    "Nippers bite off every shoot that's left. Evict them first."
  } else {
    "The tree is full, with no shoot left to grow."
  }
}
