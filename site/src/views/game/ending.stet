// What's shown once the storm has come. It isn't a modal dialog, so that the beach can still be
// seen.
import icons { Icon }
import ../../input/game_pointer
import ../../levels { levels }
import ../../opening
import ../../play
import ../../words
import ../stars { Stars }

pub view Ending(on.browse) {
  // A short drag by touch can be followed by a click, which mustn't land on a button here.
  <section
    class="ending"
    class.lost={play.outcome == :lost}
    style.pointer-events={if game_pointer.on_plan.is_click_due { "none" } else { "auto" }}
    aria-label="Result"
  >
    if play.outcome == :won { <Won on.browse={on.browse()}/> } else { <Lost/> }
  </section>
}

view Won(on.browse) {
  live moves = play.game.moves.size

  <div class="award"><Stars count={play.level.stars_for(@moves)}/></div>
  <h2>"High and dry"</h2>
  <p>{words.win_summary(@moves, play.level.par)}</p>
  <div class="choices">
    if play.level_number is some(number) and number + 1 < levels.size {
      <button class="primary" autofocus on.click={opening.choose_level(number + 1)}>
        "Next beach"<Icon name={icons.arrow_right}/>
      </button>
    } else {
      <button class="primary" autofocus on.click={on.browse()}>"See all beaches"</button>
    }
    <button on.click={play.restart()}>"Play it again"</button>
  </div>
}

view Lost() {
  <h2>"The storm is here"</h2>
  <p>{words.loss_summary(play.beach)}</p>
  <div class="choices">
    <button class="primary" autofocus on.click={play.restart()}>"Try again"</button>
    <button on.click={play.undo_move()}>"Take back a move"</button>
  </div>
}
