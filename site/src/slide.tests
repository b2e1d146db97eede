import random

import ./model { distance }
import ./samples { at, lively_game, lively_shot }
import ./shot { Forward }

fn outcome(pegs: [Point?], side: Side, shot: Shot) -> List<Point?> {
  centers_of(Slide(pegs, side, shot).bodies_at(1.0), pegs.size + 1)
}

test "a peg that meets nothing stops where it was aimed" {
  shot = Shot { lane: 100, forward: 306, sideways: -40 }
  expect outcome([], :red, shot) == [at(-200, 60)]
  expect outcome([], :blue, shot) == [at(200, -60)]
}

test "a peg survives on the very edge, and is lost just past it" {
  expect outcome([], :red, Shot { lane: 0, forward: 956, sideways: 350 }) == [at(450, 350)]
  expect outcome([], :red, Shot { lane: 0, forward: 957 }) == [none]
  expect outcome([], :red, Shot { lane: 0, forward: 500, sideways: -351 }) == [none]
}

// They touch after 454, with 400 to go. The thud leaves them 60 each, and they part by 100.
test "a square hit shoves a peg along, and all but stops the shooter" {
  expect outcome([at(0, 0)], :red, Shot { lane: 0, forward: 854 }) == [at(110, 0), at(-42, 0)]
}

test "a hard hit knocks a peg off, through another" {
  after = outcome([at(380, 0), none, at(440, 0)], :red, Shot { lane: 0, forward: 1200 })
  expect after.map(peg => peg is not none) == [true, false, false, true]
}

test "a peg that's stopped short of the board is seen to be lost" {
  slide = Slide([at(-440, 0)], :red, Shot { lane: 0, forward: 214 })
  expect slide.bodies_at(1.0).map(body => body.is_lost) == [false, true]
}

test "a glancing hit sends the pegs to either side, and a near miss does nothing" {
  expect outcome([at(0, 30)], :red, Shot { lane: 0, forward: 700 }) == [at(43, 61), at(40, -109)]
  expect outcome([at(0, 53)], :red, Shot { lane: 0, forward: 706 }) == [at(0, 53), at(200, 0)]
}

test "pegs in a tight cluster never pass through each other, or gain energy" (
  cells: Set<u8>,
  aim: i8,
  forward: Forward,
) {
  var places = Set<Point>()
  for cell in cells {
    places.add(at(Int(cell % 3) * 52 - 300, Int(cell / 3 % 3) * 52 - 52))
  }

  var pegs = List<Point?>()
  for place in places { pegs.push(place) }
  shot = Shot { lane: 0, forward, sideways: Int(aim) * 3 }
  slide = Slide(pegs, :red, shot)
  expect slide.legs.size < 200

  for step in 0..=50 {
    bodies = slide.bodies_at(F64(step) / 50.0).filter(body => not body.is_lost)
    expect bodies.sum(body => body.velocity.dot(body.velocity))
      <= shot.travel().dot(shot.travel()) + 0.001
    for i, a in bodies {
      for b in bodies[..i] { expect (a.place - b.place).length() > 51.5 }
    }
  }
}

test "every slide ends, even if pegs start on top of each other" (
  pegs: [Point?; 9],
  side: Side,
  shot: Shot,
) {
  expect Slide(pegs, side, shot).legs.size < 200
}

test "pegs that are wedged together don't rattle" {
  expect Slide([at(0, 4), at(11, 2), at(0, 1)], :blue, Shot { lane: 0, forward: 444 }).legs.size
    < 200
}

// They touch with 20 to go, which shoves the peg by 5.5.
test "a peg that stops on the very brink is seen to fall" {
  slide = Slide([at(445, 0)], :red, Shot { lane: 0, forward: 919 })
  expect centers_of(slide.bodies_at(1.0), 2) == [none, at(394, 0)]
  expect slide.bodies_at(1.0).map(body => body.is_lost) == [true, false]
}

test "a peg that's nudged toward the edge either stays or is seen to fall" {
  for x in 440..=450 {
    for forward in 880..1000 {
      bodies = Slide([at(x, 0)], :red, Shot { lane: 0, forward }).bodies_at(1.0)
      expect (x, forward, bodies[0].is_lost) == (x, forward, centers_of(bodies, 2)[0] is none)
    }
  }
}

// The proofs take a knock's word for which pegs met. These tests hold the knocks to the geometry.
fn lively_slide(seed: Int, taken: u8) -> Slide {
  game = lively_game(seed, taken % 10)
  var rng = random.new(seed +% 1)
  Slide(game.pegs, game.owner(game.pegs.size), lively_shot(game, edit rng))
}

// Pegs touch at 52, but can start a little closer, since they rest at whole numbers.
const closest = 50.0

fn is_clear_of_edges(place: Vector) -> Bool { place.x.abs() < 450.499 and place.y.abs() < 350.499 }

test "a peg changes course only by touching another, and falls only off the paper" (
  seed: Int,
  taken: u8,
) {
  legs = lively_slide(seed, taken).legs
  for i in 1..legs.size {
    (last, leg) = (legs[i - 1], legs[i])
    expect last.start <= leg.start <= 1.0

    var struck = List<Body>()
    if leg.incident is :knock((a, b), _, _) {
      struck = leg.bodies.filter(body => (body.id == a or body.id == b) and not body.is_lost)
      expect struck.size == 2 and closest < distance(struck[0].place, struck[1].place) < 52.001
    }

    for j, body in leg.bodies {
      before = last.bodies[j]
      elapsed = if before.is_lost { 0.0 } else { leg.start - last.start }
      expect distance(body.place, before.place + before.velocity * elapsed) < 0.001
      expect body.velocity == before.velocity or struck.has(body) or leg.start == 1.0
      expect body.is_lost == before.is_lost or (body.is_lost and not is_clear_of_edges(body.place))
    }
  }
}

test "a peg in play never overlaps another, and never comes back from beyond an edge" (
  seed: Int,
  taken: u8,
) {
  slide = lively_slide(seed, taken)
  var have_arrived = Set<Size>()
  for step in 0..=100 {
    bodies = slide.bodies_at(F64(step) / 100.0).filter(body => not body.is_lost)
    for i, body in bodies {
      if is_clear_of_edges(body.place) { have_arrived.add(body.id) }
      if have_arrived.has(body.id) {
        expect body.place.x.abs() < 450.501 and body.place.y.abs() < 350.501
      }

      for other in bodies[..i] { expect distance(body.place, other.place) > closest }
    }
  }
}

test "a shot that passes clear of a peg leaves it alone, and goes where it was aimed" (
  peg: Point,
  side: Side,
  shot: Shot,
) {
  (x, y) = (-506 * side.forward, shot.lane * side.forward)
  (along_x, along_y) = (shot.forward * side.forward, shot.sideways * side.forward)
  off_line = (along_x * (peg.y - y) - along_y * (peg.x - x)).abs()
  if F64(off_line) <= 52.001 * F64(along_x).hypot(F64(along_y)) { return }
  expect outcome([peg], side, shot) == [peg, Point.on_board(x + along_x, y + along_y)]
}
