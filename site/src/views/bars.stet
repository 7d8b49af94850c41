// The bars above and below the beach.
import ../play
import ../words

pub view BottomBar() {
  live message = match play.notice {
    :advice => play.level.advice
    :news(text) => text
    :refused(refusal) => words.excuse(refusal)
  }

  <footer>
    <p role="status" class.refused={play.notice is :refused(_)}>{@message}</p>
  </footer>
}
