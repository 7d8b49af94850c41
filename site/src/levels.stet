// The beaches, in the order that they're played. chart.stet explains the drawings.
import ./beach { Beach }
import ./challenge { Challenge, SpareMoves, usual_spare_moves }
import ./chart { read_chart }
import ./game { Game, no_win_is_under_par }
import ./winning { has_par }

// The twelve are drawn below, and a player's own come from the builder.
pub type Source = chart(Text) | built(Challenge)

// `par` is the fewest moves that save the fleet. A level that's renamed needs its `first_name`.
pub data Level { name: Text, first_name: Text? = none, advice: Text, par: Size, source: Source }

// What scores and games are saved under. It never changes, since players' browsers already have it.
pub fn Level.saved_name(self) -> Text {
  if @source is :built(own) { own.saved_name() } else { @first_name else @name }
}

pub fn Level.beach(self) -> Beach {
  match @source {
    :chart(chart) => read_chart(chart) else panic("a level's chart is wrong")
    :built(own) => own.design.beach()
  }
}

pub fn own_level(name: Str, challenge: Challenge, par: Size) -> Level {
  advice = "This is one of your beaches. It can be won in {par.with_noun("move", "moves")}."
  Level { name, advice, par, source: :built(challenge) }
}

pub fn Level.spare_moves(self) -> SpareMoves {
  claim if @source is :chart(_) { result == 4 }

  if @source is :built(own) { own.spare_moves } else { usual_spare_moves }
}

pub fn Level.limit(self) -> Size { @par + @spare_moves() }

pub fn Level.stars_for(self, moves: Int) -> Int {
  claim 1 <= result <= 3 and (result == 3) == (moves <= @par)
  claim (result == 1) == (2 * (moves - @par) > @spare_moves())

  if moves <= @par { 3 } else if moves <= @par + @spare_moves() / 2 { 2 } else { 1 }
}

// No game goes past its beach's limit, and none is lost before it.
pub proof fn storm_comes_on_time(level: Level, game: Game) {
  require game.limit == level.limit()
  claim game.moves.size <= level.par + level.spare_moves()
  claim if game.outcome() == :lost { game.moves.size == level.par + level.spare_moves() }
}

// Three stars are given exactly for a win in par, whatever the spare moves.
pub proof fn three_stars_are_for_par(level: Level, game: Game) {
  require game.outcome() == :won and has_par(game.start, level.par)
  claim (level.stars_for(game.moves.size) == 3) == (game.moves.size == level.par)

  no_win_is_under_par(game, level.par)
}

pub const levels: List<Level> = [
  Level {
    name: "First Drops",
    advice: "Press the boat to haul it. When a log drops out behind, carry it round to the bow.",
    par: 5,
    source: :chart(".aAaA|.........."),
  },
  Level {
    name: "Side by Side",
    advice: "A long log can lie under two hulls. Haul either boat, and both of them go.",
    par: 6,
    source: :chart("""
      .AaAa|..........
       | | |
      .BbBbB..........
      """),
  },
  Level {
    name: "Lend a Log",
    advice: "Once a boat is past the tide mark, you can take the logs from under it.",
    par: 8,
    source: :chart("""
      ..||.aaAaaA.....
        ||
      .bBBb...........
      """),
  },
  Level {
    name: "Hand-Me-Downs",
    advice: "What drops out of one boat rolls down to the next. Leave room at the top for both.",
    par: 6,
    source: :chart("AaAa..BBbB......"),
  },
  Level {
    name: "The Mooring Post",
    advice: "A long log can't get past a post, but a short one slips by.",
    par: 8,
    source: :chart("""
      |AaAa...........
      ||         o
      |BbBb...........
      """),
  },
  Level {
    name: "Three's Company",
    advice: "A post has caught a spare log, and the big boat could lend two more.",
    par: 9,
    source: :chart("""
      ...aaAaAa.|.....
           |   o|
      .bBBb|....|.....
        ||
      .cCCc...........
      """),
  },
  Level {
    name: "Not Yet",
    advice: "A log that goes under too early is a log that you can't have later.",
    par: 8,
    source: :chart("""
      ..aAaA|.........
         | |
      .BbBb|..........
      """),
  },
  Level {
    name: "Nose to Tail",
    advice: "Two boats share a lane, and the one in front has a long way to go.",
    par: 8,
    source: :chart("""
      ..aAaAbBbB......
         | |   |
      ..cCcC|..|......
      """),
  },
  Level {
    name: "Parting Ways",
    advice: "The posts will let nothing long through, so these two can't go together.",
    par: 10,
    source: :chart("""
      .|.|aAaA........
       | | |   o o
      .BbBb||.........
      """),
  },
  Level {
    name: "Odd One Out",
    advice: "One boat is on her own, and she has the short logs that the others need.",
    par: 11,
    source: :chart("""
      .aAaA|..........
        | ||    o
      .bBbB|..........

      ..cCcC..........
      """),
  },
  Level {
    name: "Six Logs",
    first_name: "Five Logs",
    advice: "Four boats, six logs, and the wind is getting up.",
    par: 12,
    source: :chart("""
      .|aAaaAa........
       | |  |
      .BbBB.|.........

      ..CcCc..........
        | |
      .dDdD...........
      """),
  },
  Level {
    name: "All Hands",
    advice: "Get the whole fleet onto the same logs, and bring it home as one.",
    par: 10,
    source: :chart("""
      ...aAAa.........
          ||
      ...bBBb|........
             |
      .cCcC..|........
        | |  |
      .dDdD..|........
      """),
  },
]
