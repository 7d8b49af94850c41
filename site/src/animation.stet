// Plays a move out on the screen, a frame at a time. motion.stet works out each frame.
import ./beach { Beach }
import ./motion { Motion, Pose, pose_of }

var motion: Motion? = none

pub live is_moving = @motion is not none

// Where to draw the things on this beach just now.
pub fn pose(beach: Beach) -> Pose { @motion?.pose() else pose_of(beach) }

pub fn show(take next: Motion) {
  @motion = if Window.matches_media("(prefers-reduced-motion: reduce)") { none } else { next }
}

pub fn stop() { @motion = none }

task animate {
  run while @is_moving

  var last_frame = await Window.next_frame()
  loop {
    now = await Window.next_frame()
    if edit @motion is some(current) {
      current.elapsed += (now - last_frame) / 1000.0
      if current.elapsed >= current.seconds() { @motion = none }
    }

    last_frame = now
  }
}
