// The builder's bars, above and below the beach.
import icons { Icon }
import ../../beach { most_lanes }
import ../../builder { Tool, tool_name, tools }
import ../../design { Kind }
import ../../words
import ../bars { Advice, BottomBar, IconButton, Status, TopBar }

pub view BuilderTopBar(on.browse) {
  <TopBar title="Builder" on.browse={on.browse()}>
    <LanePicker/>
    <IconButton label="Back to the game" on.click={builder.set_open(false)}>
      <Icon name={icons.x}/>
    </IconButton>
  </TopBar>
}

view LanePicker() {
  <div class="lanes" role="group" aria-label="Lanes">
    <span aria-hidden="true">"Lanes"</span>
    for count in 1..=most_lanes {
      <button
        aria-label={count.with_noun("lane", "lanes")}
        aria-pressed={builder.draft.lanes == count}
        on.click={builder.make(:set_lanes(count))}
      >
        "{count}"
      </button>
    }
  </div>
}

table directions(tool: Tool, lanes: Int) -> Str {
  :place(:boat) | _ => "Press where her stern should go, or use the arrow keys and Enter."
  :place(:log)  | _ => "Press the first lane that it should lie across. It can go under a hull."
  :place(:post) | 1 => "A post stands between two lanes, so add a lane first."
  :place(:post) | _ => "Press the line between two lanes."
  :move         | _ => "Drag a boat, a log or a post, or press it and then press where it should go."
  :remove       | _ => "Press a boat, a log or a post to take it away."
}

pub view BuilderBottomBar() {
  live message = match builder.notice {
    _ if builder.held is some(piece) => words.where_to(builder.draft, piece)
    :opening => words.builder_opening
    :news(text) => text
    :refused(flaw) => words.objection(flaw)
  }

  <BottomBar>
    <Status message={@message} is_refusal={builder.held is none and builder.notice is :refused(_)}>
      <Advice>{directions(builder.tool, builder.draft.lanes)}</Advice>
    </Status>
    <Workbench/>
  </BottomBar>
}

view Workbench() {
  <div class="workbench">
    <div role="group" aria-label="Tools">
      for at, tool in tools key at {
        <button aria-pressed={builder.tool == tool} on.click={builder.choose(tool)}>
          {tool_name(tool)}
        </button>
      }
      <span class="length">
        if builder.tool is :place(kind) and kind != :post { <LengthPicker key={kind} kind={kind}/> }
      </span>
    </div>
    <div>
      <button disabled={not builder.can_undo} on.click={builder.undo_edit()}>
        <Icon name={icons.undo_2}/>"Undo"
      </button>
      <button disabled={not builder.can_redo} on.click={builder.redo_edit()}>
        <Icon name={icons.redo_2}/>"Redo"
      </button>
      <button disabled={builder.draft.pieces.is_empty()} on.click={builder.clear()}>
        <Icon name={icons.eraser}/>"Clear"
      </button>
      <CheckButton/>
      <button
        class="primary"
        disabled={builder.answer is not some(:rated(_))}
        on.click={builder.set_naming(true)}
      >
        "Keep"
      </button>
    </div>
  </div>
}

// It's one button, so that it keeps the focus as a check starts and ends.
view CheckButton() {
  live is_checking = builder.check_draft.running

  <button on.click={if @is_checking { builder.stop_checking() } else { builder.check_draft() }}>
    <Icon name={if @is_checking { icons.square } else { icons.check }}/>
    if @is_checking { "Stop" } else { "Check" }
  </button>
}

view LengthPicker(kind: Kind) {
  <select
    aria-label="Length"
    value={builder.length_of(kind)}
    on.change={builder.set_length(kind, value)}
  >
    for length in kind.shortest..=kind.longest {
      <option value="{length}">"{length} long"</option>
    }
  </select>
}
