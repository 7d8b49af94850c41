// The beaches that a player has kept.
import json { Json }
import unicode
import ./challenge { Challenge, SpareMoves, are_the_same, usual_spare_moves }
import ./design { Design, same_layouts_win_alike }
import ./levels { Level, own_level }
import ./rating { RatedChallenge }
import ./winning { has_par }

pub type Name = Text where it.char_count() <= 24 and not unicode.trim(it).is_empty()

// This `par` is only for the list of beaches. It may have been tampered with, so no game uses it.
pub data Kept { name: Name, design: Design, par: Size, spare_moves: SpareMoves = usual_spare_moves }
Kept is Json

pub fn Kept.challenge(self) -> Challenge {
  Challenge { design: @design, spare_moves: @spare_moves }
}

pub data Shelf { beaches: List<Kept> = [] }

fn Shelf.position_of(self, challenge: Challenge) -> Int? {
  @beaches.find_where(kept => kept.challenge().is_same_as(challenge))
}

pub fn Shelf.find(self, challenge: Challenge) -> Kept? { @beaches[try @position_of(challenge)] }

// The level to play, if this beach is here. It has the par that was just found.
pub fn Shelf.level_for(self, rated: RatedChallenge) -> Level? {
  spec wanted = rated.challenge
  claim if result is some(level) { has_par(level.beach(), level.par) }
  claim if result is some(level) {
    level.par == rated.par
      and level.spare_moves() == wanted.spare_moves
      and level.limit() == rated.par + wanted.spare_moves
  }

  claim (result is not none) == any kept in @beaches { are_the_same(kept.challenge(), wanted) }

  kept = try @find(rated.challenge)
  proof same_layouts_win_alike(kept.design, wanted.design)
  own_level(kept.name, kept.challenge(), rated.par)
}

// A beach that's already here keeps its own order of pieces, which its saved moves go by.
pub fn Shelf.keep(edit self, name: Name, rated: RatedChallenge) {
  spec wanted = rated.challenge
  spec added = Kept { name, design: wanted.design, par: rated.par, spare_moves: wanted.spare_moves }
  claim any kept in @beaches { kept.name == name and are_the_same(kept.challenge(), wanted) }

  claim if any kept in old @beaches { are_the_same(kept.challenge(), wanted) } {
    @beaches.size == old @beaches.size
  } else {
    @beaches == old @beaches + [added]
  }

  claim @beaches.size >= old @beaches.size and every at, was in old @beaches {
    @beaches[at].challenge() == was.challenge()
      and (@beaches[at] == was or are_the_same(was.challenge(), wanted))
  }

  if @position_of(rated.challenge) is some(at) {
    @beaches[at].name = name
    @beaches[at].par = rated.par
  } else {
    Challenge { design, spare_moves } = rated.challenge
    @beaches.push(Kept { name, design, par: rated.par, spare_moves })
  }
}

// A beach as it's saved, by itself. Those that are kept at the same moment can share a `place`.
pub data Shelved { kept: Kept, place: Size }
Shelved is Json { is_saved = true }

// A beach keeps the place that it has, and a new one goes last. `saved` is by saved name.
pub fn place_for(challenge: Challenge, saved: Map<Text, Shelved>) -> Size {
  if saved.get(challenge.saved_name()) is some(it) { return it.place }
  (saved.values().map(it => it.place).max() else 0) + 1
}

// This shelf's beaches stay in their order, and the others follow. A beach that's in both is as
// `saved` has it.
pub fn Shelf.along_with(self, saved: Map<Text, Shelved>) -> Shelf {
  var others = copy saved, beaches = List<Kept>()
  for kept in @beaches {
    beaches.push(others.swap_remove(kept.challenge().saved_name())?.kept else kept)
  }

  for name in others.keys().sorted_by(name => (others[name].place, name)) {
    beaches.push(others[name].kept)
  }

  Shelf { beaches }
}
