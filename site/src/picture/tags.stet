// Labels that name branches. Each goes where it hides the least, with a line to its branch's tip.
import browser
import math { tau }
import ../rules/tree { Tree }
import ../rules/wood { Site, all_sites, parent }
import ../words { site_name }
import ./acacia { blossom_places, drop_place, thorn_place }
import ./geometry { Point, Print, along, is_in_view, tip_of }
import ./marks { challenger_place, missing_leaves_place }
import ./pests { aphid_mark_place, aphid_places }
import ./shapes { Pen, line, write }

// Its pill runs between two `ends`, and is the same in any font so that a press can find it.
pub data Tag { site: Site, ends: List<Point>, radius: F64, is_chosen: Bool = false }

fn Tag.center(self) -> Point { @ends[0].toward(@ends[1], 0.5) }

// Something that a label would hide, and how much that would matter.
data Sight { center: Point, radius: F64, worth: F64 }

const vital = 100.0

// Room is left for aphids and marks that aren't showing, since they come and go under the labels.
fn sights_of(site: Site, tree: Tree, print: Print) -> List<Sight> {
  if not tree.has(parent(site)) { return [] }
  var parts = List.filled_by(3, n => along(site, 0.25 + F64(n) * 0.25)), marks = List<Point>()
  if tree.sites[site] is some(branch) {
    for n in 0..branch.thorns { parts.push(thorn_place(site, n)) }
    for n in 0..branch.nectar { parts.push(drop_place(site, n)) }
    if branch.blossom is not none { parts.extend(blossom_places(site)) }
    marks = aphid_places(site, print)
      + [challenger_place(site), aphid_mark_place(site, print), missing_leaves_place(site)]
  }

  [Sight { center: tip_of(site), radius: 16.0 * print.swell(), worth: vital }]
    + marks.map(center => Sight { center, radius: 11.0 * print.swell(), worth: 6 })
    + parts.map(center => Sight { center, radius: 9, worth: 1.5 })
}

fn Tag.overlap(self, center: Point, radius: F64) -> F64 {
  // A label is level, so most things can be ruled out by their height alone.
  if (center.y - @ends[0].y).abs() >= @radius + radius { return 0 }
  max(@radius + radius - center.distance_to_line(@ends[0], @ends[1]), 0.0)
}

fn Tag.touches(self, other: Tag) -> Bool {
  other.ends.any(end => @overlap(end, other.radius) > 0.0)
    or @ends.any(end => other.overlap(end, @radius) > 0.0)
}

// Returns none if the canvas is too small to show the label at all.
fn place_tag(site: Site, placed: [Tag], tree: Tree, print: Print) -> Tag? {
  (tip, size) = (tip_of(site), print.size(14))
  (half, radius) = ((0.31 * F64(site_name(site).size) - 0.4) * size, 0.7 * size)
  var choices = List<Tag>()
  for gap in [18.0, 32.0, 50.0, 72.0, 100.0] {
    for n in 0..16 {
      (angle, distance) = (F64(n) * tau / 16.0, radius + gap * print.swell())
      center = tip.step(angle, distance).plus(angle.cos() * half, 0)
      ends: List<Point> = [center.plus(-half, 0), center.plus(half, 0)]
      if ends.all(end => is_in_view(end, radius)) { choices.push(Tag { site, ends, radius }) }
    }
  }

  reach = 2.0 * (half + radius) + 120.0 * print.swell()
  near = all_sites()
    .flat_map(other => sights_of(other, tree, print))
    .filter(it => it.center.distance_to(tip) < reach)
  choices.min_by(tag => {
    tip.distance_to_line(tag.ends[0], tag.ends[1])
      + near.sum(it => it.worth * tag.overlap(it.center, it.radius))
      + F64(placed.count(other => tag.touches(other))) * vital * tag.radius
  })
}

pub fn place_tags(named: [Site], tree: Tree, print: Print) -> List<Tag> {
  var tags = List<Tag>()
  for site in named {
    if tags.any(it => it.site == site) { continue }
    if place_tag(site, tags, tree, print) is some(tag) { tags.push(tag) }
  }

  tags
}

// The chosen place is labeled last, so that the others don't move as the pointer does.
pub fn with_chosen_place(named: [Tag], site: Site, tree: Tree, print: Print) -> List<Tag> {
  others = named.filter(it => it.site != site)
  tag = named.first_where(it => it.site == site)
    else place_tag(site, named, tree, print)
    else return others
  others + [Tag { ..tag, is_chosen: true }]
}

pub fn tag_at(tags: [Tag], point: Point) -> Site? {
  tags.last_where(tag => point.is_within(tag.ends, margin: tag.radius))?.site
}

const tag_ink = "#2b1d12"

// The lines are drawn apart from the pills, so that they can pass behind the emblems and marks.
pub fn draw_tag_lines(pen: Pen, tags: [Tag], print: Print) {
  for tag in tags {
    tip = tip_of(tag.site)
    line(
      pen,
      [tag.center(), tip.step(tip.angle_to(tag.center()), 11)],
      2.5 * print.swell(),
      "#1c130b",
    )
  }
}

pub fn draw_tags(pen: Pen, tags: [Tag], print: Print) {
  for tag in tags {
    line(pen, tag.ends, tag.radius * 2.0, tag_ink)
    if tag.is_chosen { line(pen, tag.ends, tag.radius * 2.0 - 3.0, "#ffe6a3") }
    write(
      pen,
      site_name(tag.site),
      tag.center(),
      print.size(14),
      if tag.is_chosen { tag_ink } else { "white" },
    )
  }
}
