// What earlier versions of the page saved: one text for all the scores, one for the games and one
// for the beaches. They're read where they lie, since a tab that copied them could write over
// another's newer work. Only a deletion changes them.
import json { Json }
import storage
import ./challenge { Challenge, are_the_same }
import ./moves { Move }
import ./scores { Scores }
import ./shelf { Kept, Shelf }

data EarlierScores { best: Map<Text, Int> = Map() }
EarlierScores is Json

fn EarlierScores.remove(edit self, name: Str) {
  claim @best.get(name) is none
  claim every other: Text {
    if other != name { @best.get(other) == (old @best).get(other) }
  }

  _ = @best.swap_remove(name)
}

// `level` and `moves` are the game that was played last, and `set_aside` has the other games.
pub data EarlierGames {
  level: Text = "",
  moves: List<Move> = [],
  set_aside: Map<Text, List<Move>> = Map(),
}

EarlierGames is Json

fn EarlierGames.moves_on(self, name: Str) -> List<Move> {
  if name == @level { @moves } else { @set_aside.get(name) else [] }
}

fn EarlierGames.remove(edit self, name: Str) {
  claim @moves_on(name).is_empty()
  claim every other: Text {
    if other != name { @moves_on(other) == (old self).moves_on(other) }
  }

  if name == @level { @moves.clear() } else { _ = @set_aside.swap_remove(name) }
}

pub data EarlierShelf { beaches: List<Kept> = [] }
EarlierShelf is Json

pub fn EarlierShelf.remove(edit self, challenge: Challenge) {
  claim every kept: Kept {
    @beaches.has(kept)
      == ((old @beaches).has(kept) and not are_the_same(kept.challenge(), challenge))
  }

  @beaches.retain(kept => not kept.challenge().is_same_as(challenge))
}

live score_slot = storage.slot("scores", EarlierScores {})
live game_slot = storage.slot("attempt", EarlierGames {})
live shelf_slot = storage.slot("beaches", EarlierShelf {})

pub live scores = Scores { best: @score_slot.value.best }
pub live shelf = Shelf { beaches: @shelf_slot.value.beaches }
pub live last_played = @game_slot.value.level

pub fn moves_on(name: Str) -> List<Move> { @game_slot.value.moves_on(name) }

// Takes out one of your own beaches, with its score and its game.
pub fn remove(challenge: Challenge) {
  name = challenge.saved_name()
  @shelf_slot.change(it => it.remove(challenge))
  @score_slot.change(it => it.remove(name))
  @game_slot.change(it => it.remove(name))
}
