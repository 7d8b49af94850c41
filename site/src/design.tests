import random
import ./designs { boat, built, lee_shore, log, post, random_edit }
import ./helpers { chart_of }
import ./levels { levels }

test "logs may go under hulls, and nothing rolls" {
  design = lee_shore().after(:place(log(1, 13, span: 2))).after(:place(post(1, 2)))
  expect chart_of(design.beach()) == """
    ...AaaAAa...|...
     o          |
    ....bbBBbb..|...
    """
}

test "boats go by the order placed, which moving one doesn't change" {
  moved = lee_shore().after(:move(0, 1, 10))
  expect chart_of(moved.beach()) == "...|..||........\n\n....bbBBbbaaaaaa"
  expect chart_of(moved.after(:remove(0)).beach()) == "...|..||........\n\n....aaAAaa......"
}

test "an edit is refused with its reason" {
  design = lee_shore().after(:place(post(1, 12))).after(:place(log(1, 14, span: 2)))
  expect design.after(:set_lanes(5)) fails :lane_count
  expect design.after(:set_lanes(1)) fails :off_the_beach(:boat)
  expect built(2, [post(1, 1)]).after(:set_lanes(1)) fails :off_the_beach(:post)
  expect design.after(:place(boat(1, 9, 11))) fails :overlap(:boat)
  expect design.after(:place(boat(1, 10, 11))) fails :wrong_length(:boat)
  expect design.after(:place(boat(1, 15, 17))) fails :off_the_beach(:boat)
  expect design.after(:place(log(2, 14))) fails :overlap(:log)
  expect design.after(:place(log(2, 1, span: 2))) fails :off_the_beach(:log)
  expect design.after(:place(post(1, 12))) fails :overlap(:post)
  expect design.after(:place(post(1, 14))) fails :log_across_post
  expect design.after(:move(8, 0, 11)) fails :log_across_post
}

test "a copy of each of the twelve is that very beach" {
  for level in levels { expect design_of(level.beach()).beach() == level.beach() }
}

// A post is given the square on each side of it.
fn squares(piece: Piece) -> List<(Int, Int)> {
  match piece.kind {
    :boat => List.filled_by(piece.length, i => (piece.lane, piece.row + i))
    :log => List.filled_by(piece.length, i => (piece.lane + i, piece.row))
    :post => [(piece.lane - 1, piece.row), (piece.lane, piece.row)]
  }
}

// A slow model, written from README.md. It gives every reason that applies.
fn every_flaw(lanes: Int, pieces: [Piece]) -> List<Flaw> {
  var flaws = List<Flaw>()
  if lanes is not 1..=4 { flaws.push(:lane_count) }
  for i, piece in pieces {
    kind = piece.kind
    most = if kind == :log { 8 } else { 4 }
    if pieces.count(it => it.kind == kind) > most { flaws.push(:too_many(kind)) }
    if (kind, piece.length) is not (:boat, 3..=7) | (:log, 1..=4) | (:post, 1) {
      flaws.push(:wrong_length(kind))
    }

    if squares(piece).any(((lane, row)) => lane < 0 or lane >= lanes or row is not 0..=15) {
      flaws.push(:off_the_beach(kind))
    }

    for j, other in pieces {
      shared = squares(piece).count(square => squares(other).has(square))
      if i != j and other.kind == kind and shared > if kind == :post { 1 } else { 0 } {
        flaws.push(:overlap(kind))
      }

      if kind == :log and other.kind == :post and shared == 2 { flaws.push(:log_across_post) }
    }
  }

  flaws
}

fn as_asked(design: Design, change: Edit) -> (Int, List<Piece>) {
  (lanes, pieces) = (design.lanes, design.pieces)
  match change {
    :set_lanes(count) => (count, pieces)
    :place(piece) => (lanes, pieces + [piece])
    :move(at, lane, row) =>
      (lanes, pieces[..at].list() + [Piece { ..pieces[at], lane, row }] + pieces[at + 1..])
    :remove(at) => (lanes, pieces[..at].list() + pieces[at + 1..])
  }
}

test "random edits are made or refused just as the model says, and meet every reason" {
  var reasons = Set<Flaw>()
  for seed in 0..40 {
    var rng = random.new(seed), design = Design.empty()
    for _ in 0..300 {
      change = random_edit(edit rng, design)
      (lanes, pieces) = as_asked(design, change)
      design = design.after(change) catch flaw {
        expect every_flaw(lanes, pieces).has(flaw)
        reasons.add(flaw)
        continue
      }

      expect every_flaw(lanes, pieces).is_empty()
      expect design.lanes == lanes and design.pieces == pieces
    }
  }

  expect reasons.size == 13
}
