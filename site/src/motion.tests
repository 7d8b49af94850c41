import ./random_beaches { random_beach }
import ./rolling { settled }
import ./solver { possible_steps }

fn pose_at(step: Step, seconds: F64) -> Pose {
  Motion { ..motion_of(step), elapsed: seconds }.pose()
}

fn is_near(a: F64, b: F64) -> Bool { (a - b).abs() < 0.000_001 }

fn expect_shows(pose: Pose, beach: Beach) {
  for b, boat in beach.boats { expect is_near(pose.sterns[b], F64(boat.stern)) }
  for r, log in beach.rollers {
    expect is_near(pose.rollers[r].row, F64(log.row))
      and is_near(pose.rollers[r].lane, F64(log.lane))
  }
}

test "a move is shown from where things were to where they end up" (seed: u32) {
  for step in possible_steps(settled(random_beach(seed))) {
    expect_shows(pose_at(step, 0.0), step.before)
    expect_shows(pose_at(step, motion_of(step).seconds()), step.after)
  }
}

test "in every frame of any haul, a loaded log has gone half as far as its hull" (seed: u32) {
  beach = settled(random_beach(seed))
  for step in possible_steps(beach).filter(it => it.move is :haul(_)) {
    for frame in 0..=16 {
      pose = pose_at(step, haul_seconds * F64(frame) / 16.0)
      for b, boat in beach.boats {
        for r, log in beach.rollers {
          if not boat.rests_on(log) { continue }
          expect is_near(
            pose.sterns[b] - F64(boat.stern),
            2.0 * (pose.rollers[r].row - F64(log.row)),
          )
        }
      }
    }
  }
}
