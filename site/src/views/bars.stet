// The bars above and below the beach, which the game and the builder each fill in.
import icons { Icon }
import ../opening
import ../words

pub view TopBar(title: Str, children: view(), on.browse) {
  <header>
    <h1>"Boats on Rollers"</h1>
    <button class="chooser" aria-haspopup="dialog" on.click={on.browse()}>
      <Icon name={icons.map}/>
      <span>{title}</span>
      <Icon name={icons.chevron_down}/>
    </button>
    children()
  </header>
}

pub view IconButton(label: Str, children: view(), ...button) {
  <button class="icon" aria-label={label} data-tip={label} ...>children()</button>
}

pub view BottomBar(children: view()) { <footer>children()</footer> }

// Its children go on the line below.
pub view Status(message: Str, is_refusal: Bool, children: view()) {
  <div class="words">
    <p role="status" class.refused={is_refusal}>{message}</p>
    children()
  </div>
}

pub view Advice(children: view(), ...p) {<p class="advice" ...>children()</p>}

// This stands in for the game while a large beach is checked, so that no move goes to the wrong
// one.
pub view Waiting(on.browse) {
  <TopBar title="Beaches" on.browse={on.browse()}/>
  <div class="waiting">
    <p role="status">{words.checking_beach}</p>
    <button on.click={opening.stop()}>"Stop"</button>
  </div>
}
