// The place that the keys act on, the notes describe and the picture lights up.
import ./rules/wood { Site, all_sites, parent }
import ./session
import ./tools

// It starts on limb 1, which the first calf is after.
const first_site: Site = 3

var last_chosen = first_site

// If that has nothing to grow from, the choice moves down to the first place that has.
pub live site = session.game.tree.foothold(@last_chosen)

// It's always a grown branch, or a shoot on one.
tested claim session.game.tree.has(@site) or session.game.tree.has(parent(@site))

// The places that can be chosen. A shoot is one only for the tool that grows it.
pub live choices = all_sites().filter(it => {
  session.game.tree.has(if tools.in_hand == :branch { parent(it) } else { it })
})

pub fn choose(site: Site) { @last_chosen = site }

pub fn reset() { @last_chosen = first_site }

// A choice that has moved down stays there, even if the game's next change brings the wood back.
pub fn settle() { @last_chosen = @site }
