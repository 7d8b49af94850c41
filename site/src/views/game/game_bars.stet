// The game's bars, above and below the beach.
import icons { Icon }
import ../../hinting
import ../../input/game_pointer
import ../../play
import ../../sound
import ../../words
import ../bars { Advice, BottomBar, IconButton, Status, TopBar }

pub view GameTopBar(on.browse, on.help) {
  <TopBar title={words.title(play.level_number, play.level.name)} on.browse={on.browse()}>
    <Countdown/>
    <IconButton label="Mute" aria-pressed={sound.is_muted} on.click={sound.toggle_muting()}>
      <Icon name={if sound.is_muted { icons.volume_x } else { icons.volume_2 }}/>
    </IconButton>
    <IconButton label="How to play" data-tip-keys="?" on.click={on.help()}>
      <Icon name={icons.circle_question_mark}/>
    </IconButton>
  </TopBar>
}

// There's a pip for each move. The gold ones are those that a perfect game would use.
view Countdown() {
  live left = play.game.moves_left()

  <div class="countdown" class.urgent={@left <= 2 and play.outcome != :won}>
    <div class="pips" aria-hidden="true">
      for move in 0..play.game.limit {
        <i class.spent={move < play.game.moves.size} class.par={move < play.level.par}></i>
      }
    </div>
    <p class="moves-left">
      <strong>"{@left}"</strong>if @left == 1 { " move left" } else { " moves left" }
    </p>
  </div>
}

pub view GameBottomBar() {
  live message = match play.notice {
    _ if not game_pointer.marked_places.is_empty() => words.lay_the_log
    _ if play.held is not none => words.nowhere_to_lay
    :opening => words.game_opening(play.beach)
    :looking => words.looking_for_hint
    :cannot_see => words.hint_cannot_see
    :hinted(hint) => words.suggestion(play.beach, hint)
    :news(text) => text
    :refused(refusal) => words.excuse(refusal)
  }

  <BottomBar>
    <Status message={@message} is_refusal={play.held is none and play.notice is :refused(_)}>
      // This is always drawn, since a screen reader only hears changes to a region that was there.
      <div aria-live="polite">
        if play.is_at_standstill {
          <Advice class="standstill">{words.standstill}</Advice>
        }
      </div>
      if not play.is_at_standstill { <Advice>{play.level.advice}</Advice> }
    </Status>
    <Tools/>
  </BottomBar>
}

view Tools() {
  <div class="tools">
    <button
      data-tip="Take back a move"
      data-tip-keys="Z"
      disabled={not play.can_undo}
      on.click={play.undo_move()}
    >
      <Icon name={icons.undo_2}/>"Undo"
    </button>
    <button
      data-tip="Make it again"
      data-tip-keys="Y"
      disabled={not play.can_redo}
      on.click={play.redo_move()}
    >
      <Icon name={icons.redo_2}/>"Redo"
    </button>
    <button
      data-tip="Start this beach again"
      data-tip-keys="R"
      disabled={play.game.moves.is_empty()}
      on.click={play.restart()}
    >
      <Icon name={icons.rotate_ccw}/>"Restart"
    </button>
    <button
      data-tip="Show the best move"
      data-tip-keys="H"
      disabled={play.outcome == :won}
      on.click={hinting.ask()}
    >
      <Icon name={icons.lightbulb}/>"Hint"
    </button>
  </div>
}
