// The dialog for choosing a level.
import browser
import icons { Icon }
import router
import widgets/dialog
import widgets/toasts
import ../beach { Beach, rows, tide_mark }
import ../builder
import ../levels { Level, levels, own_level }
import ../link { Shared, fragment_for }
import ../opening
import ../play
import ../progress
import ../shelf { Kept }
import ../words
import ./stars { Stars }

pub view Beaches(on.close) {
  <dialog.Dialog class="beaches" aria-label="Beaches" on.close={on.close()}>
    <header>
      <h2>"Beaches"</h2>
      <p class="total">"{progress.total_stars} of {3 * levels.size} stars"</p>
      <button class="icon" aria-label="Close" on.click={on.close()}><Icon name={icons.x}/></button>
    </header>
    <ol>
      for number, level in levels key number {
        <Entry
          number={number}
          level={level}
          on.choose={opening.choose_level(number)}
          on.close={on.close()}
        />
      }
    </ol>
    <header class="yours">
      <h2>"Your beaches"</h2>
      <button
        id="build-a-beach"
        class="primary"
        on.click={
          builder.set_open(true)
          on.close()
        }
      >
        <Icon name={icons.hammer}/>"Build a beach"
      </button>
    </header>
    if progress.own_beaches.is_empty() {
      <p class="none">
        "The beaches that you build, and those that friends send you, are kept here."
      </p>
    } else {
      <ol class="own" aria-label="Your beaches">
        for at, kept in progress.own_beaches key at {
          <OwnEntry
            key={kept.challenge().saved_name() + kept.name}
            kept={kept}
            on.close={on.close()}
          />
        }
      </ol>
    }
  </dialog.Dialog>
}

fn link_to(kept: Kept) -> Text {
  path = router.url.cut('#').0.cut('?').0
  "{window.origin}{path}#{fragment_for(Shared { name: kept.name, challenge: kept.challenge() })}"
}

view OwnEntry(kept: Kept, on.close) {
  // A link that the browser wouldn't copy is shown, so that it can be copied by hand.
  var uncopied: Text? = none

  action copy_link() {
    skip if running

    link = link_to(kept)
    if await Clipboard.write(link) { toasts.show(words.link_copied) } else { @uncopied = link }
  }

  <Entry
    number={none}
    level={own_level(kept.name, kept.challenge(), kept.par)}
    on.choose={opening.choose_own(kept)}
    on.close={on.close()}
  >
    <button class="small" aria-label="Copy link to {kept.name}" on.click={copy_link()}>
      "Copy link"
    </button>
    <button class="small" aria-label="Delete {kept.name}" on.click={ask_to_delete(kept)}>
      "Delete"
    </button>
    if @uncopied is some(link) {
      <label>"Copy this link" <input readonly autofocus value={link}/></label>
    }
  </Entry>
}

action ask_to_delete(kept: Kept) {
  skip if running

  detail = "Its best score and its game will go too."
  if await dialog.confirm(
    "Delete {kept.name}?",
    detail: detail,
    accept: "Delete",
    is_destructive: true,
  ) {
    progress.delete(kept.challenge())
    Window.focus("build-a-beach")
  }
}

view Entry(number: Int?, level: Level, on.choose, on.close, children: view()) {
  <li>
    <Card
      number={number}
      level={level}
      on.choose={
        on.choose()
        on.close()
      }
    />
    <div class="actions">
      <button
        class="small"
        aria-label="Build on a copy of {level.name}"
        on.click={
          builder.open_on_copy(level.beach())
          on.close()
        }
      >
        "Build on a copy"
      </button>
      children()
    </div>
  </li>
}

view Card(number: Int?, level: Level, on.choose) {
  live is_current = level.source == play.level.source

  <button
    class="plain level"
    aria-current={@is_current}
    autofocus={@is_current}
    on.click={on.choose()}
  >
    <Thumbnail beach={level.beach()}/>
    <strong>{words.title(number, level.name)}</strong>
    <span class="record">
      <Stars count={progress.stars(level)}/>
      <small>
        if progress.best(level) is some(moves) {
          "Best {moves}, par {level.par}"
        } else {
          "Par {level.par}"
        }
      </small>
    </span>
    if number is none {
      <small class="storm">"Storm in {level.limit().with_noun("move", "moves")}"</small>
    }
  </button>
}

// A row is 10 units long, and a lane is 16 wide.
view Thumbnail(beach: Beach) {
  <svg viewBox="-16 0 {10 * rows + 16} 72" aria-hidden="true">
    <rect class="wet" width={10 * tide_mark} height="72"/>
    <rect class="dry" x={10 * tide_mark} width={10 * (rows - tide_mark)} height="72"/>
    <rect class="water" x="-16" width="16" height="72"/>
    <g transform="translate(0 {36 - 8 * beach.lanes})">
      for i, roller in beach.rollers key i {
        <path
          class="timber"
          d="M {10 * roller.row + 5} {16 * roller.lane + 1} v {16 * roller.span - 2}"
        />
      }

      for i, boat in beach.boats key i {
        side = 10 * boat.length - 12
        <path
          class="hull paint-{i}"
          d="M {10 * boat.stern + 1} {16 * boat.lane + 4} h {side} l 10 4 l -10 4 h {-side} z"
        />
      }

      for i, post in beach.posts key i {
        <circle cx={10 * post.row + 5} cy={16 * post.lane} r="2.5"/>
      }
    </g>
  </svg>
}
