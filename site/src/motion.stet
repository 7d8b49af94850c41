// Where things are drawn while a move plays out. The game itself has already moved on.
import ./beach { Beach, Roller }
import ./moves { Step }

const haul_seconds = 0.8
const carry_seconds = 0.28
const rewind_seconds = 0.22

// In rows a second, each second. It's the same for every roller, so none overtakes another.
const acceleration = 30.0

// A lane and a row that needn't be whole.
pub data Spot { lane: F64, row: F64 }

pub fn spot_of(roller: Roller) -> Spot { Spot { lane: F64(roller.lane), row: F64(roller.row) } }

pub data Pose { sterns: List<F64>, rollers: List<Spot> }

pub fn pose_of(beach: Beach) -> Pose {
  Pose { sterns: beach.boats.map(boat => F64(boat.stern)), rollers: beach.rollers.map(spot_of) }
}

// Things glide from `from` to `via`, and then loose rollers roll on to `to`.
pub data Motion { from: Pose, via: Pose, to: Pose, glide_seconds: F64, elapsed: F64 = 0.0 }

pub fn motion_of(step: Step) -> Motion {
  Motion {
    from: pose_of(step.before),
    via: pose_of(step.shifted),
    to: pose_of(step.after),
    glide_seconds: if step.move is :haul(_) { haul_seconds } else { carry_seconds },
  }
}

pub fn rewinding(from: Pose, beach: Beach) -> Motion {
  Motion { from, via: pose_of(beach), to: pose_of(beach), glide_seconds: rewind_seconds }
}

pub fn Motion.seconds(self) -> F64 {
  var longest_roll = 0.0
  for i, spot in @via.rollers {
    longest_roll = max(longest_roll, spot.row - @to.rollers[i].row)
  }

  @glide_seconds + (2.0 * longest_roll / acceleration).sqrt()
}

// Hulls and rollers share one easing, so a roller has gone half as far as its hull in every frame.
pub fn Motion.pose(self) -> Pose {
  share = eased(min(@elapsed / @glide_seconds, 1.0))
  rolling_seconds = max(@elapsed - @glide_seconds, 0.0)
  rolled = acceleration * rolling_seconds * rolling_seconds / 2.0
  Pose {
    sterns: List.filled_by(@to.sterns.size, i => between(@from.sterns[i], @via.sterns[i], share)),
    rollers: List.filled_by(@to.rollers.size, i => {
      (from, via) = (@from.rollers[i], @via.rollers[i])
      Spot {
        lane: between(from.lane, via.lane, share),
        row: between(from.row, via.row, share) - min(rolled, via.row - @to.rollers[i].row),
      }
    }),
  }
}

fn eased(share: F64) -> F64 { share * share * (3.0 - 2.0 * share) }

fn between(from: F64, to: F64, share: F64) -> F64 { from + (to - from) * share }
