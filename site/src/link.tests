import random
import ./challenge { SpareMoves }
import ./design { Design }
import ./designs { lee_shore, random_edit, sparing }

fn lee_shore_link(spare_moves: SpareMoves) -> Text {
  fragment_for(Shared { name: "Lee Shore", challenge: sparing(spare_moves, lee_shore()) })
}

test "a link gives back its name, its spare moves, and its pieces in their order" (
  seed: u32,
  typed: Text,
  spare_moves: SpareMoves,
) {
  var rng = random.new(seed), design = Design.empty()
  for _ in 0..rng.below(300) {
    design = design.after(random_edit(edit rng, design)) catch _ { continue }
  }

  name: Name = Name.of(typed) else "Åse's <b> & 100% #1?"
  shared = Shared { name, challenge: sparing(spare_moves, design) }
  expect read_fragment(fragment_for(shared)) == shared
}

// These were worked out by other code. People have links like them, so they have to go on opening.
test "a link has the form that it has always had" {
  expect lee_shore_link(4) == "beach=AgcAAAMGAAEEBgEAAwEBAAYBAQAHAQEBBgEBAQcBTGVlIFNob3JlwDWULQ"
  expect lee_shore_link(7) == "beach=AAcCBwAAAwYAAQQGAQADAQEABgEBAAcBAQEGAQEBBwFMZWUgU2hvcmXUdxPw"
}

test "a link that's cut short, or has any character changed, added or dropped, is refused" {
  link = lee_shore_link(each(0, 4, 8))
  for at in 0..link.size {
    expect read_fragment(link[..at]) is none
    expect read_fragment(link[..at] + link[at + 1..]) is none
    for mark in "ABQZagz019-_=%é".chars {
      changed = "{link[..at]}{mark}{link[at + 1..]}"
      expect changed == link or read_fragment(changed) is none
      expect read_fragment("{link[..=at]}{mark}{link[at + 1..]}") is none
    }
  }
}

fn forged(design: [u8], name: [u8]) -> Shared? {
  var bytes = concat([design, name])
  bytes.put_be32(crc32(0, bytes))
  read_fragment("beach=" + codec.base64_url(bytes))
}

test "a link that passes a limit is refused, even if its checksum is right" {
  expect forged([4, 1, 0, 0, 0, 7], "x".repeat(24)) is not none
  expect forged([4, 1, 0, 0, 0, 7], "x".repeat(25)) is none
  expect forged([4, 1, 0, 0, 0, 7], " ") is none
  expect forged([4, 1, 0, 0, 0, 7], [255]) is none
  expect forged([5, 1, 0, 0, 0, 7], "x") is none
  expect forged([4, 9, 0, 0, 0, 7], "x") is none
  expect forged([4, 1, 3, 0, 0, 7], "x") is none
  expect forged([4, 1, 0, 4, 0, 7], "x") is none
  expect forged([4, 1, 0, 0, 10, 7], "x") is none
  expect forged([4, 1, 0, 0, 0, 8], "x") is none

  // Four spare moves are never written out.
  for spare_moves in 0..256 {
    read_back = forged([0, u8(spare_moves), 4, 1, 0, 0, 0, 7], "x")
    expect (read_back is none) == (spare_moves == 4 or spare_moves > 8)
  }

  for count in [8, 9] {
    var design: List<u8> = [1, u8(count)]
    for row in 0..count { design.extend([1, 0, u8(row), 1]) }
    expect (forged(design, "x") is none) == (count == 9)
  }
}
