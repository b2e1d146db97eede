// Works out all that follows from one shot.
//
// Drag takes the same share of every peg's speed, so all the pegs slow down in step. Measured by
// `progress`, which runs from 0 to 1, each one then moves steadily between knocks. That lets us
// solve for each knock in turn, and the outcome doesn't depend on the frame rate.
import ./point { Point, half_length, half_width }
import ./shot { Shot, as_seen_by, on_rail, peg_radius }
import ./side { Side }
import ./vector { Vector, rounds_back }

part slide_proofs

// The share of their closing speed with which two pegs part.
const bounce = 0.25

// The pegs are heavy, and the table soaks up this share of the momentum in a knock.
// With much less, knocking pegs off is always the best play, and games end with no bands.
const thud = 0.7

// Pegs that close more slowly than this only brush, so that a cluster can't rattle for ever.
const gentlest_knock = 0.25

// A lost peg stays where it left the board, with the velocity that it had there.
pub data Body { key id: Size, place: Vector, velocity: Vector = Vector {}, is_lost: Bool = false }

// A knock names the two pegs that met.
pub type Incident = launch | knock(ids: (Size, Size), place: Vector, speed: F64) | fall

// The pegs just after an incident. They keep these velocities until the next leg starts.
pub data Leg { start: F64, incident: Incident, bodies: List<Body> }

pub type Slide { pub readonly legs: List<Leg> }
  claim @legs.size > 0

// A peg's id is its index in `pegs`, where none is one that's already lost. The new peg is the
// next.
pub fn Slide.new(pegs: [Point?], side: Side, shot: Shot) -> Slide {
  // Every moment shows each peg once, apart from those that were already lost.
  claim every progress: F64 { are_all_shown(result.bodies_at(progress), pegs) }

  // A peg that nothing hits never stirs.
  claim every progress: F64 {
    every body in result.bodies_at(progress) {
      is_knocked(body.id, result.legs) or is_as_it_was(body, pegs)
    }
  }

  // Each peg ends up on the board, or is seen to fall.
  claim every body in result.bodies_at(1.0) { not is_stranded(body) }

  launched = Body {
    id: pegs.size,
    place: on_rail(side, shot.lane),
    velocity: as_seen_by(side, shot.travel()),
  }

  var legs: List<Leg> = [Leg { start: 0.0, incident: :launch, bodies: at_rest(pegs) + [launched] }]
  while legs[legs.size - 1].next() is some(leg) {
    invariant legs.size > 0 and is_faithful(legs, pegs) and legs[legs.size - 1].start < 1.0

    proof stays_faithful(legs, leg, pegs)
    legs.push(leg)
  }

  if legs[legs.size - 1].last_fall() is some(leg) {
    // Like any other leg, this one leaves the untouched pegs alone.
    proof stays_faithful(legs, leg, pegs)
    legs.push(leg)
  }

  slide = Slide { legs }
  prove every progress: F64 { is_true_to(slide.bodies_at(progress), pegs, slide.legs) } by {
    is_faithful_throughout(slide, pegs, progress)
  }

  proof ends_on_the_last_leg(slide)
  slide
}

// There's one body for the new peg and one for each on the table, in order.
pub spec fn are_all_shown(bodies: [Body], pegs: [Point?]) -> Bool {
  are_in_order(bodies)
    and (every body in bodies { body.id == pegs.size or pegs.get(body.id) is some(some(_)) })
    and (any body in bodies { body.id == pegs.size })
    and every id, peg in pegs {
      peg is none or any body in bodies { body.id == id }
    }
}

pub spec fn are_in_order(bodies: [Body]) -> Bool {
  every j in 0..bodies.size {
    every i in 0..j { bodies[i].id < bodies[j].id }
  }
}

pub spec fn is_knocked(id: Int, legs: [Leg]) -> Bool {
  any leg in legs { hits(leg.incident, id) }
}

spec fn hits(incident: Incident, id: Int) -> Bool {
  incident is :knock((a, b), _, _) and (a == id or b == id)
}

// This doesn't restrict the new peg.
pub spec fn is_as_it_was(body: Body, pegs: [Point?]) -> Bool {
  some(some(center)) = pegs.get(body.id) else return true
  identical(body, Body { id: body.id, place: Vector.to(center) })
}

pub fn at_rest(pegs: [Point?]) -> List<Body> {
  claim are_in_order(result)
  claim every body in result {
    pegs.get(body.id) is some(some(_)) and is_as_it_was(body, pegs)
  }

  claim every id, peg in pegs {
    peg is none or any body in result { body.id == id }
  }

  var bodies = List<Body>()
  for id, peg in pegs {
    if peg is some(center) { bodies.push(Body { id, place: Vector.to(center) }) }
  }

  bodies
}

// Where the pegs would be if they stopped dead now. It's none for each that's off the board.
pub fn centers_of(bodies: [Body], peg_count: Size) -> List<Point?> {
  claim result.size == peg_count
  claim if are_in_order(bodies) and every body in bodies { body.id < peg_count } {
    are_seen_at(result, bodies)
  }

  List.filled_by(peg_count, id => {
    body = try bodies.first_where(body => body.id == id and not body.is_lost)
    body.place.nearest_point()
  })
}

// Each peg is at the point nearest to its body, and is lost if its body is or it has none.
pub spec fn are_seen_at(pegs: [Point?], bodies: [Body]) -> Bool {
  (every body in bodies {
    body.id < pegs.size
      and pegs[body.id] == if body.is_lost { none } else { body.place.nearest_point() }
  })
    and every id, peg in pegs {
      peg is none or any body in bodies { body.id == id }
    }
}

pub fn Slide.bodies_at(self, progress: F64) -> List<Body> {
  leg = @legs.last_where(leg => leg.start <= progress) else @legs[0]
  leg.bodies_at(progress)
}

fn Leg.bodies_at(self, progress: F64) -> List<Body> {
  @bodies.map(body => if body.is_lost or body.is_still() {
    body
  } else {
    Body { ..body, place: body.place + body.velocity * (progress - @start) }
  })
}

fn Body.is_still(self) -> Bool { @velocity.x == 0.0 and @velocity.y == 0.0 }

// Something that will happen to the bodies at these indexes, unless something else happens first.
type Threat = meet(Size, Size) | leave(Size)

fn Leg.next(self) -> Leg? {
  claim if result is some(leg) {
    follows(leg.bodies, @bodies, leg.incident) and leg.start < 1.0
  }

  (delay, threat) = try threats(@bodies).min_by(((delay, _)) => delay)
  start = @start + delay
  if not (start < 1.0) { return none }

  var bodies = @bodies_at(start)
  incident = match threat {
    :meet(a, b) => collide(edit bodies, a, b)
    :leave(index) => {
      bodies[index].is_lost = true
      Incident.fall
    }
  }

  Leg { start, incident, bodies }
}

// A peg can stop off the board without having crossed an edge. The new one can be stopped short by
// one that's sitting on the line, and any can run out of speed just as it gets to the brink.
fn Leg.last_fall(self) -> Leg? {
  claim if result is some(leg) {
    follows(leg.bodies, @bodies, leg.incident) and leg.start == 1.0
  }

  claim every body in (result else self).bodies_at(1.0) { not is_stranded(body) }

  bodies = @bodies_at(1.0)
  if not bodies.any(is_stranded) { return none }
  Leg {
    start: 1.0,
    incident: :fall,
    bodies: bodies.map(body => if body.is_lost or is_stranded(body) {
      Body { ..body, is_lost: true }
    } else {
      Body { id: body.id, place: body.place }
    }),
  }
}

fn is_stranded(body: Body) -> Bool { not body.is_lost and body.place.nearest_point() is none }

fn threats(bodies: [Body]) -> List<(F64, Threat)> {
  claim every (_, threat) in result {
    if threat is :leave(index) { index < bodies.size and not bodies[index].is_still() }
  }

  var found = List<(F64, Threat)>()
  for i, body in bodies {
    if body.is_lost { continue }
    if time_to_edge(body.place.x, body.velocity.x, half_length) is some(delay) {
      found.push((delay, :leave(i)))
    }

    if time_to_edge(body.place.y, body.velocity.y, half_width) is some(delay) {
      found.push((delay, :leave(i)))
    }

    for j, other in bodies[..i] {
      if not other.is_lost and time_to_meet(body, other) is some(delay) {
        found.push((delay, :meet(i, j)))
      }
    }
  }

  found
}

// A peg survives for as long as its center would round to a place on the board.
fn time_to_edge(place: F64, speed: F64, limit: Int) -> F64? {
  if speed == 0.0 { return none }
  edge = (F64(limit) + 0.5).copysign(speed)
  max((edge - place) / speed, 0.0)
}

// Solves for when the centers are one peg's width apart.
fn time_to_meet(a: Body, b: Body) -> F64? {
  gap = b.place - a.place
  approach = a.velocity - b.velocity
  closing = approach.dot(gap)
  if closing <= gentlest_knock * gap.length() { return none }

  clearance = gap.dot(gap) - 4.0 * peg_radius * peg_radius
  discriminant = closing * closing - approach.dot(approach) * clearance
  if discriminant <= 0.0 { return none }
  max((closing - discriminant.sqrt()) / approach.dot(approach), 0.0)
}

// The pegs weigh the same, and push each other only along the line between their centers.
fn collide(edit bodies: List<Body>, a: Size, b: Size) -> Incident {
  normal = (bodies[b].place - bodies[a].place).unit()
  (speed_a, speed_b) = (bodies[a].velocity.dot(normal), bodies[b].velocity.dot(normal))
  speed = speed_a - speed_b
  average = (speed_a + speed_b) / 2.0

  // A gentle touch between two fast pegs makes only a gentle thud.
  together = average - thud * average.clamp(-speed / 2.0, speed / 2.0)
  bodies[a].velocity += normal * (together - bounce * speed / 2.0 - speed_a)
  bodies[b].velocity += normal * (together + bounce * speed / 2.0 - speed_b)
  :knock((bodies[a].id, bodies[b].id), bodies[a].place + normal * peg_radius, speed)
}
