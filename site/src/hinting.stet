// Answers the Hint button. A search that turns out to be long goes on in a worker.
import worker
import ./game { Game }
import ./hint { hint_for }
import ./play { Notice }
import ./solver { few_positions, most_positions }
import ./words

pub fn ask() {
  play.put_back()

  // No search on the twelve is long enough to need a worker.
  most = if play.level_number is none { few_positions } else { most_positions }
  next = hint_notice(play.game, most) else return
  play.tell(if next == :cannot_see { :looking } else { next })
}

// Whatever changes the game changes the notice too, which stops this.
task look_further {
  run while play.notice == :looking
  restart on play.game

  current = play.game
  found = await worker.run(() => hint_notice(current, most_positions) else Notice.opening)
  play.tell(found else :news(words.no_worker))
}

fn hint_notice(current: Game, most: Int) -> Notice? {
  hint = hint_for(current, most: most) catch _ { return :cannot_see }
  :hinted(try hint)
}
