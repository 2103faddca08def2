// The notes beside the picture: the season to come, the chosen place and the four colonies.
import ./advice { advice }
import ./chosen_place
import ./outlook { outlook }
import ./picture/geometry { Point }
import ./picture/livery { color_of, emblem }
import ./playback
import ./rules/ants { Colony, max_nectar, max_thorns }
import ./rules/contest { strength }
import ./rules/tree { Branch, Tree, max_leaves }
import ./rules/wood { Site }
import ./words { character, colony_name, site_title }

pub view Notes() {
  <aside class="notes">
    if playback.forecast is some(report) {
      <section class="outlook">
        <h2>
          if playback.replay is none { "If the season ends now" } else { "As the season passes" }
        </h2>
        <ul>
          for i, line in outlook(playback.shown, report) key i {
            <li class="tone-{line.tone.name}">{line.words}</li>
          }
        </ul>
        if advice(playback.shown) is some(words) { <p class="advice">{words}</p> }
      </section>
    }
    <Inspector tree={playback.shown.tree} site={chosen_place.site}/>
    <Colonies tree={playback.shown.tree}/>
  </aside>
}

view Inspector(tree: Tree, site: Site) {
  <section class="inspector" aria-live="polite">
    <h2>{site_title(site)}</h2>
    if tree.sites[site] is some(branch) {
      <dl>
        <div><dt>"Leaves"</dt><dd>"{branch.leaves}/{max_leaves}"</dd></div>
        <div><dt>"Thorns"</dt><dd>"{branch.thorns}/{max_thorns}"</dd></div>
        <div><dt>"Nectar"</dt><dd>"{branch.nectar}/{max_nectar}"</dd></div>
        <div><dt>"Blossom"</dt><dd>{branch.blossom?.name else "none"}</dd></div>
      </dl>
      <p class="tenancy">{tenancy(branch)}</p>
      if branch.has_aphids {
        <p class="aphids">"It has aphids, so its guards sting only once."</p>
      }
      <p class="rivals">
        "Strength here:"
        rivals = Colony.all.filter(colony => strength(tree, site, colony) > 0)
        if rivals.is_empty() { " none" }
        for colony in rivals {
          <b style.color={color_of(colony)}>"{colony.name} {strength(tree, site, colony)}"</b>
        }
      </p>
    } else {
      <p>"This shoot hasn't grown yet."</p>
    }
  </section>
}

fn tenancy(branch: Branch) -> Text {
  tenants = branch.tenants else return "No ants live here."
  room = tenants.colony.room(branch.thorns, branch.nectar)
  "Held by {tenants.colony.name}: {tenants.ants.with_noun("ant", "ants")}, with room for {room}."
}

view Colonies(tree: Tree) {
  <section class="colonies">
    <h2>"Your tenants"</h2>
    <ul>
      for colony in Colony.all {
        <li>
          <Emblem colony={colony}/>
          <b>{colony_name(colony)}</b>
          <span class="holdings">{tree.branches_held(colony).with_noun("branch", "branches")}</span>
          <small>{character(colony)}</small>
        </li>
      }
    </ul>
  </section>
}

view Emblem(colony: Colony) {
  corners = emblem(colony, Point(13, 13), 10).map(it => "{it.x.to_fixed(1)},{it.y.to_fixed(1)}")

  <svg viewBox="0 0 26 26" aria-hidden="true">
    <polygon points={corners.join(" ")} fill={color_of(colony)}/>
  </svg>
}
