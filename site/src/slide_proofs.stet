part of slide

// These are the same pegs, and none that's at rest has changed unless the incident hit it.
spec fn follows(after: [Body], before: [Body], incident: Incident) -> Bool {
  after.size == before.size and every i, body in before {
    after[i].id == body.id
      and (not is_settled(body) or hits(incident, body.id) or identical(after[i], body))
  }
}

spec fn is_settled(body: Body) -> Bool {
  not body.is_lost
    and identical(body.velocity, Vector {})
    and body.place.nearest_point() is not none
}

spec fn is_true_to(bodies: [Body], pegs: [Point?], legs: [Leg]) -> Bool {
  are_all_shown(bodies, pegs)
    and every body in bodies { is_knocked(body.id, legs) or is_as_it_was(body, pegs) }
}

spec fn is_faithful(legs: [Leg], pegs: [Point?]) -> Bool {
  every leg in legs { is_true_to(leg.bodies, pegs, legs) }
}

proof fn stays_true(
  after: [Body],
  before: [Body],
  incident: Incident,
  pegs: [Point?],
  legs: [Leg],
) {
  require is_true_to(before, pegs, legs) and follows(after, before, incident)
  require every body in before { not hits(incident, body.id) or is_knocked(body.id, legs) }
  claim is_true_to(after, pegs, legs)

  prove every i, body in after { is_knocked(body.id, legs) or is_as_it_was(body, pegs) } by {
    prove is_knocked(before[i].id, legs) or is_as_it_was(before[i], pegs)
    if pegs.get(body.id) is some(some(center)) { rounds_back(center) }
  }
}

proof fn stays_faithful(legs: [Leg], leg: Leg, pegs: [Point?]) {
  require legs.size > 0 and is_faithful(legs, pegs)
  require follows(leg.bodies, legs[legs.size - 1].bodies, leg.incident)
  claim is_faithful(legs + [leg], pegs)

  longer = legs + [leg]
  stays_true(leg.bodies, legs[legs.size - 1].bodies, leg.incident, pegs, longer)
}

proof fn is_faithful_throughout(slide: Slide, pegs: [Point?], progress: F64) {
  require is_faithful(slide.legs, pegs)
  claim is_true_to(slide.bodies_at(progress), pegs, slide.legs)

  leg = slide.legs.last_where(leg => leg.start <= progress) else slide.legs[0]
  stays_true(leg.bodies_at(progress), leg.bodies, :launch, pegs, slide.legs)
}

proof fn ends_on_the_last_leg(slide: Slide) {
  last = slide.legs[slide.legs.size - 1]
  claim if last.start <= 1.0 { identical(slide.bodies_at(1.0), last.bodies_at(1.0)) }
}

pub proof fn leaves_the_rest(bodies: [Body], before: [Point?], after: [Point?], legs: [Leg]) {
  require after.size == before.size + 1 and are_seen_at(after, bodies)
  require are_all_shown(bodies, before)
  require every body in bodies { is_knocked(body.id, legs) or is_as_it_was(body, before) }
  claim every id, peg in before { is_knocked(id, legs) or after[id] == peg } by {
    if peg is some(center) and bodies.first_where(body => body.id == id) is some(body) {
      rounds_back(center)
    }
  }
}

pub proof fn are_seen_at_rest(pegs: [Point?]) {
  bodies = at_rest(pegs)
  seen = centers_of(bodies, pegs.size)
  claim seen == pegs

  prove every id, peg in pegs { seen[id] == peg } by {
    if peg is some(center) and bodies.first_where(body => body.id == id) is some(body) {
      rounds_back(center)
    }
  }
}
