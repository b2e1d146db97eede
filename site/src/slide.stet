// Works out all that follows from one shot.
//
// Drag takes the same share of every peg's speed, so all the pegs slow down in step. Measured by
// `progress`, which runs from 0 to 1, each one then moves steadily between knocks. That lets us
// solve for each knock in turn, and the outcome doesn't depend on the frame rate.
import ./point { Point, half_length, half_width }
import ./shot { Shot, as_seen_by, on_rail, peg_radius }
import ./side { Side }
import ./vector { Vector }

// The share of their closing speed with which two pegs part.
const bounce = 0.25

// The pegs are heavy, and the table soaks up this share of the momentum in a knock.
// With much less, knocking pegs off is always the best play, and games end with no bands.
const thud = 0.7

// Pegs that close more slowly than this only brush, so that a cluster can't rattle for ever.
const gentlest_knock = 0.25

// A lost peg stays where it left the board, with the velocity that it had there.
pub data Body { key id: Size, place: Vector, velocity: Vector = Vector {}, is_lost: Bool = false }

pub type Incident = launch | knock(place: Vector, speed: F64) | fall

// The pegs just after an incident. They keep these velocities until the next leg starts.
pub data Leg { start: F64, incident: Incident, bodies: List<Body> }

pub type Slide { pub readonly legs: List<Leg> }

// A peg's id is its index in `pegs`, where none is one that's already lost. The new peg is the
// next.
pub fn Slide.new(pegs: [Point?], side: Side, shot: Shot) -> Slide {
  launched = Body {
    id: pegs.size,
    place: on_rail(side, shot.lane),
    velocity: as_seen_by(side, shot.travel()),
  }

  var legs: List<Leg> = [Leg { start: 0.0, incident: :launch, bodies: at_rest(pegs) + [launched] }]
  while legs[legs.size - 1].next() is some(leg) { legs.push(leg) }
  if legs[legs.size - 1].last_fall() is some(leg) { legs.push(leg) }
  Slide { legs }
}

pub fn at_rest(pegs: [Point?]) -> List<Body> {
  var bodies = List<Body>()
  for id, peg in pegs {
    if peg is some(center) { bodies.push(Body { id, place: Vector.to(center) }) }
  }

  bodies
}

pub fn Slide.bodies_at(self, progress: F64) -> List<Body> {
  leg = @legs.last_where(leg => leg.start <= progress) else @legs[0]
  leg.bodies_at(progress)
}

// This is none if the peg ends up off the board.
pub fn Slide.resting_place(self, id: Int) -> Point? {
  body = try @bodies_at(1.0).first_where(body => body.id == id and not body.is_lost)
  body.place.nearest_point()
}

fn Leg.bodies_at(self, progress: F64) -> List<Body> {
  @bodies.map(body => if body.is_lost {
    body
  } else {
    Body { ..body, place: body.place + body.velocity * (progress - @start) }
  })
}

// Something that will happen to the bodies at these indexes, unless something else happens first.
type Threat = meet(Size, Size) | leave(Size)

fn Leg.next(self) -> Leg? {
  (delay, threat) = try threats(@bodies).min_by(((delay, _)) => delay)
  start = @start + delay
  if start >= 1.0 { return none }

  var bodies = @bodies_at(start)
  incident = match threat {
    :meet(a, b) => collide(edit bodies, a, b)
    :leave(index) => {
      bodies[index].is_lost = true
      Incident.fall
    }
  }

  Leg { start, incident, bodies }
}

// A peg can stop off the board without having crossed an edge. The new one can be stopped short by
// one that's sitting on the line, and any can run out of speed just as it gets to the brink.
fn Leg.last_fall(self) -> Leg? {
  bodies = @bodies_at(1.0)
  if not bodies.any(is_stranded) { return none }
  Leg {
    start: 1.0,
    incident: :fall,
    bodies: bodies.map(body => Body { ..body, is_lost: body.is_lost or is_stranded(body) }),
  }
}

fn is_stranded(body: Body) -> Bool { not body.is_lost and body.place.nearest_point() is none }

fn threats(bodies: [Body]) -> List<(F64, Threat)> {
  var found = List<(F64, Threat)>()
  for i, body in bodies {
    if body.is_lost { continue }
    if time_to_edge(body.place.x, body.velocity.x, half_length) is some(delay) {
      found.push((delay, :leave(i)))
    }

    if time_to_edge(body.place.y, body.velocity.y, half_width) is some(delay) {
      found.push((delay, :leave(i)))
    }

    for j, other in bodies[..i] {
      if not other.is_lost and time_to_meet(body, other) is some(delay) {
        found.push((delay, :meet(i, j)))
      }
    }
  }

  found
}

// A peg survives for as long as its center would round to a place on the board.
fn time_to_edge(place: F64, speed: F64, limit: Int) -> F64? {
  if speed == 0.0 { return none }
  edge = (F64(limit) + 0.5).copysign(speed)
  max((edge - place) / speed, 0.0)
}

// Solves for when the centers are one peg's width apart.
fn time_to_meet(a: Body, b: Body) -> F64? {
  gap = b.place - a.place
  approach = a.velocity - b.velocity
  closing = approach.dot(gap)
  if closing <= gentlest_knock * gap.length() { return none }

  clearance = gap.dot(gap) - 4.0 * peg_radius * peg_radius
  discriminant = closing * closing - approach.dot(approach) * clearance
  if discriminant <= 0.0 { return none }
  max((closing - discriminant.sqrt()) / approach.dot(approach), 0.0)
}

// The pegs weigh the same, and push each other only along the line between their centers.
fn collide(edit bodies: List<Body>, a: Size, b: Size) -> Incident {
  normal = (bodies[b].place - bodies[a].place).unit()
  (speed_a, speed_b) = (bodies[a].velocity.dot(normal), bodies[b].velocity.dot(normal))
  speed = speed_a - speed_b
  average = (speed_a + speed_b) / 2.0

  // A gentle touch between two fast pegs makes only a gentle thud.
  together = average - thud * average.clamp(-speed / 2.0, speed / 2.0)
  bodies[a].velocity += normal * (together - bounce * speed / 2.0 - speed_a)
  bodies[b].velocity += normal * (together + bounce * speed / 2.0 - speed_b)
  :knock(bodies[a].place + normal * peg_radius, speed)
}
