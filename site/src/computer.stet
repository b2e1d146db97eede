// How the computer picks a shot. It sketches where each player might put their remaining pegs,
// tries some shots in its head, and takes the one that leaves it furthest ahead.
import json { Json }
import random { Rng }

import ./band { Band }
import ./game { Game }
import ./point { Point, half_length, half_width }
import ./shot { Lane, Shot, as_seen_by, longest_reach, nearest_lane, on_rail, rail_half_length }
import ./side { Side }
import ./surface { Surface }
import ./vector { Vector }

// Each level makes this many plans, tweaks each this many times, and tries this many shots at each
// of its rival's pegs. They all drift as much as a person does.
pub table Level | title: Str | plans: Size | tweaks: Size | attacks: Size {
  rookie        | "Rookie"   | 1           | 12           | 0
  regular       | "Regular"  | 2           | 40           | 1
  shark         | "Shark"    | 4           | 160          | 6
}

pub Level is Json

// The most promising shots are each tried several more times, with drift.
const finalists = 8
const rehearsals = 8

// Places for a player's remaining pegs.
type Plan = List<Point>

type Position { game: Game, side: Side, own_plans: List<Plan>, rival_plans: List<Plan> }

pub fn choose_shot(game: Game, side: Side, level: Level, surface: Surface, seed: Int) -> Shot {
  require game.turn() == side

  var rng = random.new(seed)
  plans = make_plans(game, side, level, edit rng)
  position = Position {
    game,
    side,
    own_plans: plans.flat_map(with_one_left_out),
    rival_plans: make_plans(game, side.other(), level, edit rng),
  }

  shots = placements(plans, side, edit rng) + attacks(game, side, level, edit rng)
  ranked = shots.map(shot => (shot, position.lead_after(shot))).sorted_by(((_, lead)) => -lead)

  var best = ranked[0].0, best_total = Int.min_value()
  for (shot, _) in ranked[..min(finalists, ranked.size)] {
    var total = 0
    for _ in 0..rehearsals {
      total += position.lead_after(surface.disturb(shot, edit rng))
    }

    if total > best_total { (best, best_total) = (shot, total) }
  }

  best
}

// A token that's in both bands adds the same to each outlook, and so drops out of the lead.
fn Position.lead_after(self, shot: Shot) -> Int {
  var after = copy @game
  _ = after.shoot(shot)
  outlook(after, @side, @own_plans) - outlook(after, @side.other(), @rival_plans)
}

// Mostly what a player could still enclose, and partly what they already do, since plans go wrong.
fn outlook(game: Game, side: Side, plans: [Plan]) -> Int {
  pegs = game.survivors(side)
  now = enclosed_value(game, pegs, [])
  hoped =
    plans.map(plan => enclosed_value(game, pegs, plan)).max() else panic("every level makes a plan")
  now + 3 * hoped
}

fn enclosed_value(game: Game, pegs: [Point], planned: [Point]) -> Int {
  band = Band.around(pegs + planned)
  game.tokens.sum(token => if band.encloses(token.center) { token.value } else { 0 })
}

fn make_plans(game: Game, side: Side, level: Level, edit rng: Rng) -> List<Plan> {
  List.filled_by(level.plans, _ => make_plan(game, side, level.tweaks, edit rng))
}

// Starts anywhere, and keeps each change that improves the plan.
fn make_plan(game: Game, side: Side, tweaks: Size, edit rng: Rng) -> Plan {
  pegs = game.survivors(side)
  var plan = List.filled_by(game.pegs_in_hand(side), _ => safe_place(edit rng))
  if plan.is_empty() { return plan }

  var best = merit(game, pegs, plan)
  for _ in 0..tweaks {
    var tweaked = plan
    tweaked[rng.below(plan.size)] = safe_place(edit rng)
    tweaked_merit = merit(game, pegs, tweaked)
    if tweaked_merit >= best { (plan, best) = (tweaked, tweaked_merit) }
  }

  plan
}

fn merit(game: Game, pegs: [Point], plan: Plan) -> F64 {
  F64(enclosed_value(game, pegs, plan)) - plan.sum(exposure)
}

// What it costs, in points, to leave a peg where it could be knocked off.
fn exposure(peg: Point) -> F64 {
  room = min(half_length - peg.x.abs(), half_width - peg.y.abs())
  F64(max(120 - room, 0)) / 60.0
}

fn safe_place(edit rng: Rng) -> Point {
  (x, y) = (half_length - 30, half_width - 30)
  Point { x: rng.between(-x, x), y: rng.between(-y, y) }
}

// What's left of a plan once any one of its pegs has been played.
fn with_one_left_out(plan: Plan) -> List<Plan> {
  List.filled_by(plan.size, i => plan[..i] + plan[i + 1..])
}

// For each planned place, a straight shot, and another in case that one is blocked.
fn placements(plans: [Plan], side: Side, edit rng: Rng) -> List<Shot> {
  var shots = List<Shot>()
  for target in plans.flat_map(plan => plan) {
    for lane in [nearest_lane(F64(target.y * side.forward)), any_lane(edit rng)] {
      shots.push(Shot.nearest(lane, travel_to(target, side, lane)))
    }
  }

  shots
}

fn attacks(game: Game, side: Side, level: Level, edit rng: Rng) -> List<Shot> {
  var shots = List<Shot>()
  for target in game.survivors(side.other()) {
    for _ in 0..level.attacks {
      lane = any_lane(edit rng)
      travel = travel_to(target, side, lane)
      follow_through = (F64(longest_reach) - travel.length()) * (0.3 + 0.7 * rng.float())
      shots.push(Shot.nearest(lane, travel + travel.unit() * follow_through))
    }
  }

  shots
}

fn any_lane(edit rng: Rng) -> Lane { rng.between(-rail_half_length, rail_half_length) }

fn travel_to(target: Point, side: Side, lane: Lane) -> Vector {
  as_seen_by(side, Vector.to(target) - on_rail(side, lane))
}
