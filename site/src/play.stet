// The game in progress, and what the page is showing of it.
import ./carry { is_pinned }
import ./game { Game }
import ./levels { levels }
import ./motion { Motion, Spot, motion_of, pose_of }
import ./moves { Move, Refusal }
import ./words

pub type Notice = advice | news(Text) | refused(Refusal)

pub var level_number = 0
pub var game = new_game(0)
pub var notice = Notice.advice
pub var held: Int? = none
var motion: Motion? = none

pub live level = levels[@level_number]
pub live beach = @game.beach
pub live is_moving = @motion is not none
pub live pose = @motion?.pose() else pose_of(@beach)

fn new_game(number: Int) -> Game { Game(levels[number].beach(), levels[number].limit()) }

// A move that's made while the last is still being shown cuts that one short.
pub fn make(move: Move, carried_from: Spot? = none) {
  @held = none
  step = @game.play(move) catch refusal {
    @notice = :refused(refusal)
    return
  }

  @notice = :news(words.report(step))
  var next = motion_of(step)
  if move is :carry(roller, _, _) and carried_from is some(spot) {
    next.from.rollers[roller] = spot
  }

  show(next)
}

pub fn pick_up(roller: Int) {
  if is_pinned(@beach, @beach.rollers[roller]) {
    @notice = :refused(:hitch(:pinned))
  } else {
    @held = roller
  }
}

pub fn put_back() { @held = none }

fn show(take next: Motion) {
  @motion = if Window.matches_media("(prefers-reduced-motion: reduce)") { none } else { next }
}

task animate {
  run while @is_moving

  var last_frame = await Window.next_frame()
  loop {
    now = await Window.next_frame()
    if edit @motion is some(current) {
      current.elapsed += (now - last_frame) / 1000.0
      if current.elapsed >= current.seconds() { @motion = none }
    }

    last_frame = now
  }
}
