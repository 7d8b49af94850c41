// The beaches that a player has kept.
import json { Json }
import unicode
import ./design { Design, has_same_layout, same_layouts_win_alike }
import ./levels { Level, own_level }
import ./rating { Rated }
import ./winning { has_par }

pub type Name = Text where it.char_count() <= 24 and not unicode.trim(it).is_empty()

// This `par` is only for the list of beaches. It may have been tampered with, so no game uses it.
pub data Kept { name: Name, design: Design, par: Size }
Kept is Json

pub data Shelf { beaches: List<Kept> = [] }
Shelf is Json

fn Shelf.position_of(self, design: Design) -> Int? {
  @beaches.find_where(kept => kept.design.has_layout_of(design))
}

pub fn Shelf.find(self, design: Design) -> Kept? { @beaches[try @position_of(design)] }

// The level to play, if this layout is here. It has the par that was just found.
pub fn Shelf.level_for(self, rated: Rated) -> Level? {
  claim if result is some(level) { has_par(level.beach(), level.par) }
  claim (result is not none) == any kept in @beaches { has_same_layout(kept.design, rated.design) }

  kept = try @find(rated.design)
  proof same_layouts_win_alike(kept.design, rated.design)
  own_level(kept.name, kept.design, rated.par)
}

// A beach that's already here keeps its own order of pieces, which its saved moves go by.
pub fn Shelf.keep(edit self, name: Name, rated: Rated) {
  claim any kept in @beaches {
    kept.name == name and has_same_layout(kept.design, rated.design)
  }

  claim if any kept in old @beaches { has_same_layout(kept.design, rated.design) } {
    @beaches.size == old @beaches.size
  } else {
    @beaches == old @beaches + [Kept { name, design: rated.design, par: rated.par }]
  }

  claim @beaches.size >= old @beaches.size and every at, was in old @beaches {
    @beaches[at].design == was.design
      and (@beaches[at] == was or has_same_layout(was.design, rated.design))
  }

  if @position_of(rated.design) is some(at) {
    @beaches[at].name = name
    @beaches[at].par = rated.par
  } else {
    @beaches.push(Kept { name, design: rated.design, par: rated.par })
  }
}

pub fn Shelf.remove(edit self, design: Design) {
  claim every kept: Kept {
    @beaches.has(kept) == ((old @beaches).has(kept) and not has_same_layout(kept.design, design))
  }

  @beaches.retain(kept => not kept.design.has_layout_of(design))
}
