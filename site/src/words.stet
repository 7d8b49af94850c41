// What the page reports as things happen, in its status line, its result and its toasts, and what
// it calls each piece and place. Labels, dialogs and the builder's directions are written in their
// views, and each beach's advice is in levels.stet.
import ./beach { Beach, Roller, Side, most_lanes }
import ./design { Design, Edit, Flaw, Kind }
import ./haul { Snag }
import ./hint { Hint }
import ./moves { Refusal, Step }
import ./rating { Verdict, highest_par }

// In the game and in the builder.
pub const undone = "You think better of it."
pub const redone = "You were right the first time."
pub const no_worker = "The search couldn't be started. Try again when you're online."

// In the game.
pub const lay_the_log = "Lay the log on a marked place, or drop it anywhere and let it roll."
pub const nowhere_to_lay = "There's nowhere else to lay this log."
pub const looking_for_hint = "Looking for a hint…"
pub const hint_cannot_see = "Hint can't see that far."
pub const standstill = "Nothing can be moved. Take back a move, or restart."

// In the builder.
pub const builder_opening = "Build a beach of your own."
pub const copy_made = "Here's your copy. Undo brings back the draft that you had."
pub const draft_cleared = "The beach is bare again."
pub const draft_changed_elsewhere = "The draft was changed in another tab."
pub const checking_draft = "Checking…"
pub const check_stopped = "You stopped the check."

// On opening, sharing or saving a beach.
pub const checking_beach = "Checking the beach…"
pub const bad_link = "That link doesn't hold a beach that can be played."
pub const bad_beach = "That beach can't be played."
pub const link_copied = "Link copied."
pub const not_saved = "Your changes couldn't be saved on this device."

const boat_names: List<Text> = ["Puffin", "Selkie", "Marigold", "Tern"]

pub fn boat_name(boat: Int) -> Text { boat_names[boat] }

fn listed(names: [Text]) -> Text {
  last = names.last() else return ""
  if names.size == 1 { last } else { "{names[..names.size - 1].join(", ")} and {last}" }
}

// A beach of your own has no number.
pub fn title(number: Int?, name: Str) -> Text {
  if number is some(index) { "{index + 1}. {name}" } else { name }
}

pub fn game_opening(beach: Beach) -> Text {
  fleet = if beach.boats.size == 1 { boat_name(0) } else { "every boat" }
  "A storm is coming. Haul {fleet} clear of the tide mark."
}

pub fn win_summary(moves: Int, par: Int) -> Text {
  if moves == par {
    "You did it in {moves.with_noun("move", "moves")}, and nobody could do it in fewer."
  } else {
    "You did it in {moves} moves. It can be done in {par}."
  }
}

pub fn loss_summary(beach: Beach) -> Text {
  var names = List<Text>()
  for b, boat in beach.boats {
    if not boat.is_safe() { names.push(boat_name(b)) }
  }

  "You're out of moves, and {who_is(names)} still below the tide mark."
}

fn who_is(names: [Text]) -> Text {
  "{listed(names)} {if names.size == 1 { "is" } else { "are" }}"
}

pub fn report(step: Step) -> Text {
  match step.move {
    :haul(leader) => haul_report(step, leader)
    :carry(roller, _, _) => carry_report(step, roller)
  }
}

fn haul_report(step: Step, leader: Int) -> Text {
  var dragged = List<Text>(), saved = List<Text>()
  for b, boat in step.after.boats {
    if b != leader and boat != step.before.boats[b] { dragged.push(boat_name(b)) }
    if boat.is_safe() and not step.before.boats[b].is_safe() { saved.push(boat_name(b)) }
  }

  dropped = step.dropped_count()
  var text = "{boat_name(leader)} rolls up the beach"
  text.add(if dragged.is_empty() { "." } else { ", and takes {listed(dragged)} with her." })
  if dropped > 0 {
    text.add(" {dropped.with_noun("log drops", "logs drop")} out behind.")
  }

  if not saved.is_empty() { text.add(" {who_is(saved)} safe!") }

  text
}

fn carry_report(step: Step, roller: Int) -> Text {
  "The log comes to rest {catcher(step.after, step.after.rollers[roller])}."
}

// People count lanes and rows from 1.
fn whereabouts(place: Roller) -> Text {
  lanes = if place.span == 1 {
    "lane {place.lane + 1}"
  } else {
    "lanes {place.lane + 1} to {place.lane + place.span}"
  }

  "in {lanes}, row {place.row + 1}"
}

pub fn log_label(roller: Roller) -> Text { "log {whereabouts(roller)}" }

pub fn place_label(beach: Beach, place: Roller) -> Text {
  "{catcher(beach, place)}, {whereabouts(place)}"
}

// What holds a loose roller in this place.
fn catcher(beach: Beach, place: Roller) -> Text {
  if place.row == 0 { return "at the water's edge" }
  below = place.at(place.row - 1)
  if beach.boats.find_where(boat => boat.rests_on(below)) is some(boat) {
    return "at {boat_name(boat)}'s bow"
  }

  if below.hits_any(beach.posts) { "against a post" } else { "against another log" }
}

pub fn suggestion(beach: Beach, hint: Hint) -> Text {
  match hint {
    :make(:haul(boat)) => "Haul {boat_name(boat)}."
    :make(:carry(index, lane, row)) => {
      roller = beach.rollers[index]
      "Take the {log_label(roller)}. Lay it {place_label(beach, Roller { ..roller, lane, row })}."
    }
    :take_back(moves) =>
      "It can't be done from here in time. Take back {moves.with_noun("move", "moves")}."
  }
}

pub fn excuse(refusal: Refusal) -> Text {
  match refusal {
    :snag(snag) => snag_excuse(snag)
    :hitch(:pinned) => "That log has a boat's weight on it. Get her past the tide mark first."
    :hitch(:no_room) => "There's no room for the log there."
    :changes_nothing => "That would leave the logs just as they are."
    :no_such_thing => "There's nothing there to move."
    :game_over => "The storm is here, and the work is over."
  }
}

table half_name(side: Side) -> Str {
  :aft  => "back"
  :fore => "front"
}

fn snag_excuse(snag: Snag) -> Text {
  match snag {
    :tips(boat, side) =>
      "{boat_name(boat)} would tip, with no log under her {half_name(side)} half."
    :boat_at_wall(boat) => "{boat_name(boat)} would hit the sea wall."
    :boat_meets_boat(_) => "One boat would run into another."
    :roller_at_wall(_) => "A log would jam against the sea wall."
    :roller_meets_post(_) => "A long log would jam against a post."
    :roller_meets_stern(_, boat) => "A log would jam against {boat_name(boat)}'s stern."
  }
}

pub fn finding(answer: Verdict) -> Text {
  match answer {
    :rated(rated) => "Par {rated.par}."
    :faulty(:no_boat_in_danger) => "Add a boat that's below the tide mark."
    :faulty(:tips(boat, side)) => snag_excuse(:tips(boat, side))
    :faulty(:would_roll) => "A loose log would roll. Lay it against something."
    :faulty(:unwinnable) => "It can't be won in {highest_par} moves."
    :faulty(:too_big) => "This beach is too big to check. Try fewer logs."
  }
}

fn piece_place(design: Design, at: Int) -> Text {
  piece = design.pieces[at]
  match piece.kind {
    :boat => "in lane {piece.lane + 1}, rows {piece.row + 1} to {piece.row + piece.length}"
    :log => whereabouts(piece.roller())
    :post => square_place(:post, piece.lane, piece.row)
  }
}

fn square_place(kind: Kind, lane: Int, row: Int) -> Text {
  across = if kind == :post { "between lanes {lane} and {lane + 1}" } else { "in lane {lane + 1}" }
  "{across}, row {row + 1}"
}

pub fn square_label(kind: Kind, lane: Int, row: Int) -> Text {
  "Put it {square_place(kind, lane, row)}"
}

pub fn piece_label(design: Design, at: Int) -> Text {
  kind = design.pieces[at].kind
  name = if kind == :boat { boat_name(design.number_of(at)) } else { "the {kind.name}" }
  "{name} {piece_place(design, at)}"
}

pub fn where_to(design: Design, at: Int) -> Text { "Where should {piece_label(design, at)} go?" }

pub fn edit_report(before: Design, change: Edit, after: Design) -> Text {
  match change {
    :set_lanes(count) => "The beach has {count.with_noun("lane", "lanes")}."
    :place(_) => "You put {piece_label(after, before.pieces.size)}."
    :move(at, _, _) => "You put {piece_label(after, at)}."
    :remove(at) => "You take away {piece_label(before, at)}."
  }
}

pub fn objection(flaw: Flaw) -> Text {
  match flaw {
    :lane_count => "A beach has 1 to {most_lanes} lanes."
    :too_many(kind) => "A beach can't have more than {kind.most} {kind.name}s."
    :wrong_length(kind) => "A {kind.name} is {kind.shortest} to {kind.longest} spaces long."
    :off_the_beach(:post) => "That would leave a post off the beach. It needs a lane on each side."
    :off_the_beach(kind) => "That would leave a {kind.name} off the beach."
    :overlap(kind) => "Two {kind.name}s would overlap."
    :log_across_post => "That would leave a log across a post."
  }
}
