// The bars above and below the beach.
import icons { Icon }
import ../builder { Tool }
import ../hinting
import ../input/game_pointer
import ../opening
import ../play
import ../sound
import ../words
import ./builder/builder_bars { LanePicker, Workbench }

pub view TopBar(on.browse, on.help) {
  <header>
    <Heading title={words.title(play.level_number, play.level.name)} on.browse={on.browse()}/>
    <Countdown/>
    <button
      class="icon"
      aria-label="Mute"
      aria-pressed={sound.is_muted}
      data-tip="Mute"
      on.click={sound.toggle_muting()}
    >
      <Icon name={if sound.is_muted { icons.volume_x } else { icons.volume_2 }}/>
    </button>
    <button
      class="icon"
      aria-label="How to play"
      data-tip="How to play"
      data-tip-keys="?"
      on.click={on.help()}
    >
      <Icon name={icons.circle_question_mark}/>
    </button>
  </header>
}

view Heading(title: Str, on.browse) {
  <h1>"Boats on Rollers"</h1>
  <button class="chooser" aria-haspopup="dialog" on.click={on.browse()}>
    <Icon name={icons.map}/>
    <span>{title}</span>
    <Icon name={icons.chevron_down}/>
  </button>
}

// There's a pip for each move. The gold ones are those that a perfect game would use.
view Countdown() {
  live left = play.game.moves_left()

  <div class="countdown" class.urgent={@left <= 2 and play.outcome != :won}>
    <div class="pips" aria-hidden="true">
      for move in 0..play.game.limit {
        <i class.spent={move < play.game.moves.size} class.par={move < play.level.par}></i>
      }
    </div>
    <p class="moves-left">
      <strong>"{@left}"</strong>if @left == 1 { " move left" } else { " moves left" }
    </p>
  </div>
}

pub view BottomBar() {
  live message = match play.notice {
    _ if not game_pointer.marked_places.is_empty() =>
      "Lay the log on a marked place, or drop it anywhere and let it roll."
    _ if play.held is not none => "There's nowhere else to lay this log."
    :opening => words.opening(play.beach)
    :looking => "Looking for a hint…"
    :cannot_see => "Hint can't see that far."
    :hinted(hint) => words.suggestion(play.beach, hint)
    :news(text) => text
    :refused(refusal) => words.excuse(refusal)
  }

  <footer>
    <div class="words">
      <p role="status" class.refused={play.held is none and play.notice is :refused(_)}>
        {@message}
      </p>
      // This is always drawn, since a screen reader only hears changes to a region that was there.
      <div aria-live="polite">
        if play.is_at_standstill {
          <p class="advice standstill">"Nothing can be moved. Take back a move, or restart."</p>
        }
      </div>
      if not play.is_at_standstill { <p class="advice">{play.level.advice}</p> }
    </div>
    <div class="tools">
      <button
        data-tip="Take back a move"
        data-tip-keys="Z"
        disabled={not play.can_undo}
        on.click={play.undo_move()}
      >
        <Icon name={icons.undo_2}/>"Undo"
      </button>
      <button
        data-tip="Make it again"
        data-tip-keys="Y"
        disabled={not play.can_redo}
        on.click={play.redo_move()}
      >
        <Icon name={icons.redo_2}/>"Redo"
      </button>
      <button
        data-tip="Start this beach again"
        data-tip-keys="R"
        disabled={play.game.moves.is_empty()}
        on.click={play.restart()}
      >
        <Icon name={icons.rotate_ccw}/>"Restart"
      </button>
      <button
        data-tip="Show the best move"
        data-tip-keys="H"
        disabled={play.outcome == :won}
        on.click={hinting.ask()}
      >
        <Icon name={icons.lightbulb}/>"Hint"
      </button>
    </div>
  </footer>
}

pub view BuilderTopBar(on.browse) {
  <header>
    <Heading title="Builder" on.browse={on.browse()}/>
    <LanePicker/>
    <button
      class="icon"
      aria-label="Back to the game"
      data-tip="Back to the game"
      on.click={builder.set_open(false)}
    >
      <Icon name={icons.x}/>
    </button>
  </header>
}

table directions(tool: Tool, lanes: Int) -> Str {
  :place(:boat) | _ => "Press where her stern should go, or use the arrow keys and Enter."
  :place(:log)  | _ => "Press the first lane that it should lie across. It can go under a hull."
  :place(:post) | 1 => "A post stands between two lanes, so add a lane first."
  :place(:post) | _ => "Press the line between two lanes."
  :move         | _ => "Drag a boat, a log or a post, or press it and then press where it should go."
  :remove       | _ => "Press a boat, a log or a post to take it away."
}

pub view BuilderBottomBar() {
  live message = match builder.notice {
    _ if builder.held is some(piece) => "Where should {words.piece_label(builder.draft, piece)} go?"
    :opening => "Build a beach of your own."
    :news(text) => text
    :refused(flaw) => words.objection(flaw)
  }

  <footer>
    <div class="words">
      <p role="status" class.refused={builder.held is none and builder.notice is :refused(_)}>
        {@message}
      </p>
      <p class="advice">{directions(builder.tool, builder.draft.lanes)}</p>
    </div>
    <Workbench/>
  </footer>
}

// This stands in for the game while a large beach is checked, so that no move goes to the wrong
// one.
pub view Waiting(on.browse) {
  <header><Heading title="Beaches" on.browse={on.browse()}/></header>
  <div class="waiting">
    <p role="status">"Checking the beach…"</p>
    <button on.click={opening.stop()}>"Stop"</button>
  </div>
}
