// The draft in the builder, and what the page is showing of it.
import storage
import worker
import extra/undo
import ./beach { Beach }
import ./design { Design, Edit, Flaw, Kind, Piece, design_of }
import ./rating { Verdict, rate }
import ./words

pub type Tool = place(Kind) | move | remove

pub const tools: List<Tool> = [:place(:boat), :place(:log), :place(:post), :move, :remove]

pub table tool_name(tool: Tool) -> Str {
  :place(:boat) => "Boat"
  :place(:log)  => "Log"
  :place(:post) => "Post"
  :move         => "Move"
  :remove       => "Remove"
}

pub type Notice = opening | news(Text) | refused(Flaw)

pub var tool = Tool.place(:boat)
pub var notice = Notice.opening

// The piece that's being moved, by its position in the draft.
pub var held: Int? = none

// What Check said of the draft. Any change to the draft discards it.
pub var answer: Verdict? = none

// Whether the dialog that keeps the draft is open.
pub var is_naming = false

// How long the next piece of each kind will be.
var lengths = Map.of(Kind.all, kind => (kind, if kind == :boat { 4 } else { 1 }))
var history = undo.History<Design>.new()

// Every tab has the same draft, but each remembers for itself whether it's in the builder.
live saved_draft = storage.slot("draft", Design.empty(), on.outside_change: follow_other_tab())
live saved_is_open = storage.slot("building", false, area: :session)

pub live draft = @saved_draft.value
pub live beach = @draft.beach()
pub live is_open = @saved_is_open.value
pub live can_undo = @history.can_undo()
pub live can_redo = @history.can_redo()

tested claim if @answer is some(:rated(rated)) { rated.design == @draft }

pub fn set_open(is_wanted: Bool) {
  if is_wanted == @is_open { return }
  @saved_is_open.set(is_wanted)
  start_afresh(:opening)
}

pub fn open_on_copy(original: Beach) {
  copied = design_of(original) catch _ { panic("a beach is past the builder's limits") }
  set_open(true)
  step_to(copied, words.copy_made)
}

pub fn choose(next: Tool) {
  @tool = next
  @held = none
}

pub fn hold(piece: Int?) { @held = piece }

pub fn set_naming(is_wanted: Bool) { @is_naming = is_wanted }

pub fn length_of(kind: Kind) -> Int { @lengths[kind] }

pub fn set_length(kind: Kind, length: Int) { @lengths[kind] = length }

// What a press on this square would do.
pub fn edit_at(lane: Int, row: Int) -> Edit? {
  match @tool {
    :place(kind) => :place(Piece { kind, lane, row, length: length_of(kind) })
    :move => :move(try @held, lane, row)
    :remove => none
  }
}

pub fn make(change: Edit) {
  @held = none
  next = @draft.after(change) catch flaw {
    @notice = :refused(flaw)
    return
  }

  step_to(next, words.edit_report(@draft, change, next))
}

pub fn clear() { step_to(Design.empty(), words.draft_cleared) }

fn step_to(next: Design, report: Str) {
  if next == @draft { return }
  @history.record(@draft)
  show(next, report)
}

pub fn undo_edit() {
  var design = copy @draft
  if @history.undo(edit design) { show(design, words.undone) }
}

pub fn redo_edit() {
  var design = copy @draft
  if @history.redo(edit design) { show(design, words.redone) }
}

fn show(next: Design, report: Str) {
  save_draft(next)
  start_afresh(:news(report))
}

fn save_draft(next: Design) { @saved_draft.set(next) }

// Undo would otherwise wipe out the other tab's work.
fn follow_other_tab() {
  @history.clear()
  start_afresh(:news(words.draft_changed_elsewhere))
}

fn start_afresh(take next: Notice) {
  check_draft.stop()
  @answer = none
  @is_naming = false
  @held = none
  @notice = next
}

pub action check_draft() {
  skip if running

  design = @draft
  @held = none
  @notice = :news(words.checking_draft)
  @answer = await worker.run(() => rate(design))
  @notice = :news(@answer.map(words.finding) else words.no_worker)
}

pub fn stop_checking() { start_afresh(:news(words.check_stopped)) }
