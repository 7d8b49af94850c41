// The game in progress: its moves, its Undo and Redo, and which beach it's on.
import extra/undo
import ./animation
import ./carry { is_pinned }
import ./game { Game, replay }
import ./hint { Hint }
import ./levels { Level, levels, own_level }
import ./motion { Pose, Spot, motion_of, rewinding }
import ./moves { Move, Refusal }
import ./progress
import ./sound { play_effect }
import ./words

pub type Notice = opening | news(Text) | refused(Refusal) | looking | hinted(Hint) | cannot_see

pub var level = levels[0]
pub var game = new_game(levels[0])
pub var notice = Notice.opening
pub var held: Int? = none

// The boat whose lane the side view shows.
pub var watched = 0

// The boat whose next haul is outlined.
pub var previewed: Int? = none

var history = undo.History<Game>.new()

// It's none on a beach of your own.
pub live level_number = levels.find(@level)
pub live beach = @game.beach
pub live outcome = @game.outcome()
pub live is_at_standstill = @game.is_at_standstill()
pub live can_undo = @history.can_undo()
pub live can_redo = @history.can_redo()
pub live pose = animation.pose(@beach)

// The storm waits until the last move has been shown.
pub live has_storm_come = @outcome != :playing and not animation.is_moving
pub live storm = if @has_storm_come { 1.0 } else { F64(@game.moves.size) / F64(@game.limit) }

// The game is always one of the beach that's named above it, whatever Undo or a reload brings back.
tested claim @game.start == @level.beach() and @game.limit == @level.limit()

fn new_game(chosen: Level) -> Game { Game(chosen.beach(), chosen.limit()) }

// A move that's made while the last is still being shown cuts that one short.
pub fn make(move: Move, carried_from: Spot? = none) {
  @held = none
  if move is :haul(boat) { watch(boat) }
  before = @game
  step = @game.play(move) catch refusal {
    refuse(refusal)
    return
  }

  @history.record(before)
  save()
  @notice = :news(words.report(step))
  var next = motion_of(step)
  if move is :carry(roller, _, _) and carried_from is some(spot) {
    next.from.rollers[roller] = spot
  }

  animation.show(next)
  sound_off(move)
}

fn sound_off(move: Move) {
  play_effect(if move is :haul(_) { :haul } else { :carry })
  if @outcome == :won { play_effect(:win) }
  if @outcome == :lost { play_effect(:loss) }
}

fn refuse(refusal: Refusal) {
  @notice = :refused(refusal)
  play_effect(:refusal)
}

pub fn pick_up(index: Int) {
  roller = @beach.rollers[index]
  if @outcome != :playing {
    refuse(:game_over)
  } else if is_pinned(@beach, roller) {
    refuse(:hitch(:pinned))
  } else {
    @held = index
  }
}

pub fn watch(boat: Int) {
  @watched = boat
  @previewed = boat
}

pub fn stop_previewing() { @previewed = none }

pub fn put_back() { @held = none }

pub fn tell(take next: Notice) { @notice = next }

pub fn undo_move() {
  from = @pose
  if not @history.undo(edit @game) { return }
  jump(from, :news(words.undone))
  save()
}

pub fn redo_move() {
  from = @pose
  if not @history.redo(edit @game) { return }
  jump(from, :news(words.redone))
  save()
}

pub fn restart() {
  if @game.moves.is_empty() { return }
  start_again()
  save()
}

// This can be undone like a move.
fn start_again() {
  from = @pose
  @history.record(replace(edit @game, new_game(@level)))
  jump(from, :opening)
}

fn jump(from: Pose, take next_notice: Notice) {
  @held = none
  @notice = next_notice
  animation.show(rewinding(from, @beach))
}

fn save() {
  progress.save_game(@level, @game.moves)
  if @outcome == :won { progress.record_win(@level, @game.moves.size) }
}

// A beach's game goes on from where it was left, in this tab or another, unless it's over.
pub fn open(chosen: Level) {
  // Opening a beach never writes a game, so it can't erase one, whatever another tab is doing.
  claim progress.save_game never called

  progress.read_games_again()
  if chosen.source != @level.source or saved_game(chosen) != @game { resume(chosen) }
  progress.return_to(chosen)
  if @outcome != :playing {
    progress.put_away(chosen)
    start_again()
  }
}

// This shows a beach's game just as it was left, even if it's over, and saves nothing.
pub fn resume(chosen: Level) {
  @level = chosen
  resumed = saved_game(chosen)
  @history.clear()
  for count in 0..resumed.moves.size { @history.record(resumed.rewound_to(count)) }
  @game = resumed
  @watched = 0
  @previewed = none
  @held = none
  animation.stop()
  @notice = :opening
}

fn saved_game(chosen: Level) -> Game {
  replay(chosen.beach(), chosen.limit(), progress.saved_moves(chosen))
}

// A beach of your own can be renamed or deleted while it's open, in this tab or another.
task follow_shelf {
  restart on progress.own_beaches

  :built(own) = @level.source else return
  kept = progress.find_own(own) else return resume(levels[0])
  @level.name = kept.name

  // Two tabs can keep one layout at once, in different orders of placing. Saved moves go by the one
  // that's kept.
  if kept.challenge() != own { resume(own_level(kept.name, kept.challenge(), @level.par)) }
}
