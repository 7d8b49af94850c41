// The bars above and below the beach.
import ../play
import ../words

pub view BottomBar() {
  live message = match play.notice {
    _ if play.held is not none =>
      "Lay the log on a marked place, or drop it anywhere and let it roll."
    :advice => play.level.advice
    :news(text) => text
    :refused(refusal) => words.excuse(refusal)
  }

  <footer>
    <p role="status" class.refused={play.held is none and play.notice is :refused(_)}>{@message}</p>
  </footer>
}
