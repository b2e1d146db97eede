// How true the table runs. Without some drift, any peg could be knocked off at will, and a long
// shot would be no riskier than a short one.
import json { Json }
import math { tau }
import random

import ./shot { Shot }
import ./vector { Vector }

// `drift` is the most that a peg can miss by, as a share of how far it's sent.
pub table Surface | title: Str | drift: F64 {
  worn            | "Worn"     | 0.09
  polished        | "Polished" | 0.0
}

pub Surface is Json

pub fn Surface.spread(self, shot: Shot) -> F64 { @drift * shot.travel().length() }

// The shot that really happens when this one is aimed.
pub fn Surface.disturb(self, shot: Shot, edit rng: random.Rng) -> Shot {
  claim result.lane == shot.lane
  claim if self == :polished { result == shot }

  if @drift == 0.0 { return shot }
  miss = Vector.at_angle(tau * rng.float()) * (@spread(shot) * rng.float().sqrt())
  Shot.nearest(shot.lane, shot.travel() + miss)
}
