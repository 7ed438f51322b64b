// How fast the replay plays.
import json { Json }

// Each second of watching plays `factor` seconds of the ride.
pub table ReplaySpeed | factor: Int {
  normal              | 1
  double              | 2
  quadruple           | 4
}

pub ReplaySpeed is Json
