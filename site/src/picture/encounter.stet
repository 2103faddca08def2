// One moment of a giraffe's visit. It strolls in, feeds, flinches if it's outweighed, and goes.
import browser
import ../rules/browsing { Visit, next_bite }
import ../rules/swarm { leaves_per_branch_run, stings_after }
import ../rules/tree { Tenants }
import ../rules/wood { Site, all_sites }
import ./beast { Pose }
import ./geometry { Point, Print, blend, scatter, tip_of }
import ./insects { Column, draw_ant, draw_column, draw_patrol }
import ./marks { center_of }
import ./shapes { Pen, label, line, polygon }

// In seconds.
const arrival = 1.3
const sniffing = 0.6
const reaction = 0.9
const departure = 0.9

const offstage = 1300.0

// A long meal is shown faster, so that no visit drags.
fn length_of_meal(visit: Visit) -> F64 { min(0.2 + F64(visit.bites.size) * 0.2, 3.2) }

pub fn length_of_visit(visit: Visit) -> F64 {
  arrival + sniffing + length_of_meal(visit) + reaction + departure
}

pub type Encounter { pub readonly visit: Visit, first_stop: Site, time: F64 }

pub fn Encounter.new(visit: Visit, time: F64) -> Encounter {
  // If all the leaves that drew it have been shed or pruned, it still comes to its own side.
  first_stop = next_bite(visit.found, visit.giraffe)
    else visit.found.grown_sites().last_where(site => visit.giraffe.can_reach(site))
    else all_sites().first_where(site => visit.giraffe.can_reach(site))
    else panic("Every side has a place that a calf can reach.")
  Encounter { visit, first_stop, time }
}

// How many leaves it has eaten, counting the part of the one that it's chewing.
fn Encounter.progress(self) -> F64 {
  ((@time - arrival - sniffing) / length_of_meal(@visit)).clamp(0, 1) * F64(@visit.bites.size)
}

pub fn Encounter.eaten(self) -> Int { @progress().floor().to_int_clamped(0, @visit.bites.size) }

// The stings so far, and the leaves that are still within reach.
pub fn Encounter.weights(self) -> (Int, Int) {
  (if @time < arrival { 0 } else { stings_after(@visit.swarm, @eaten()) }, @visit.leaves - @eaten())
}

// The mouth is at the average of the nearest few bites, so that it glides from branch to branch.
fn Encounter.mouthful(self) -> Point {
  if @visit.bites.is_empty() { return tip_of(@first_stop) }
  places = List.filled_by(30, n => {
    bite = (@progress() - 1.5 + F64(n) / 10.0).to_int_clamped(0, @visit.bites.size - 1)
    tip_of(@visit.bites[bite])
  })

  Point(places.sum(it => it.x) / 30.0, places.sum(it => it.y) / 30.0)
}

// A giraffe faces the trunk, unless that would put its body out of the picture.
fn Encounter.facing(self) -> F64 {
  x = tip_of(@first_stop).x
  outward = if x < 0.0 { -1.0 } else { 1.0 }
  if x.abs() + F64(@visit.giraffe.stature.reach) * 0.6 < 540.0 { -outward } else { outward }
}

pub fn Encounter.pose(self) -> Pose {
  (facing, height) = (@facing(), F64(@visit.giraffe.stature.reach))
  since_meal = @time - arrival - sniffing - length_of_meal(@visit)
  is_stung = since_meal > 0.0 and @visit.stings() > @visit.leaves_left()
  flinch = if is_stung { (@time * 24.0).sin() * 0.2 - 0.3 } else { 0.0 }
  feeding = @mouthful().plus(-facing * 14.0, -10)
  head_up = -height * 0.97
  if since_meal > reaction {
    // It turns on the spot, which swings its mouth round by about its own height.
    distance = height + offstage * ((since_meal - reaction) / departure).pow(2)
    mouth = Point(feeding.x - facing * distance, head_up)
    return Pose { mouth, height, facing: -facing, flinch }
  }

  to_go = max(1.0 - @time / arrival, 0.0)
  y = blend(feeding.y, head_up, min(to_go * 2.5, 1.0))
  Pose { mouth: Point(feeding.x - facing * offstage * to_go * to_go, y), height, facing, flinch }
}

// Each party runs its route, and then boils over the branch and the giraffe's face.
pub fn Encounter.draw_swarm(self, pen: Pen) {
  pose = @pose()
  face = pose.mouth.plus(-pose.facing * pose.height * 0.07, -pose.height * 0.02)
  for party in @visit.swarm {
    (colony, ants, route) = (party.colony, party.ants, party.route)
    if @eaten() < party.delay() {
      progress = @progress() / F64(leaves_per_branch_run)
      draw_column(pen, Column { colony, ants, route, progress }, @time)
      continue
    }

    draw_patrol(pen, route[route.size - 1], Tenants { colony, ants }, @time * 7.0 + F64(route[0]))
    if not (arrival < @time < length_of_visit(@visit) - departure) { continue }
    for n in 0..ants {
      quirk = scatter(route[0] * 8 + n)
      angle = @time * (3.0 + quirk * 4.0) + F64(n) * 2.0
      at = face.plus(angle.cos() * quirk * pose.height * 0.08, angle.sin() * pose.height * 0.025)
      draw_ant(pen, colony, at, angle + 1.6, @time)
    }
  }
}

// A seesaw with the stings on one end and the leaves on the other.
pub fn Encounter.draw_scales(self, pen: Pen, print: Print) {
  (stings, leaves) = @weights()
  pivot = Point(center_of(@visit.giraffe.side), 42)
  tilt = F64((leaves - stings).clamp(-1, 1)) * 0.09 + F64((leaves - stings).clamp(-10, 10)) * 0.01
  polygon(pen, [pivot, pivot.plus(12, 20), pivot.plus(-12, 20)], "#47301f")
  line(pen, [pivot.step(tilt, -105), pivot.step(tilt, 105)], 5, "#47301f")
  arm = 72.0 * print.swell()
  label(
    pen,
    stings.with_noun("sting", "stings"),
    pivot.step(tilt, -arm).plus(0, -21),
    "#cf3a22",
    print,
  )
  label(
    pen,
    leaves.with_noun("leaf", "leaves"),
    pivot.step(tilt, arm).plus(0, -21),
    "#2f6b2a",
    print,
  )
}
