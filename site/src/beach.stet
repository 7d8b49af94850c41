// What stands and lies on a beach. A lane runs uphill from the water and is cut into rows, with
// row 0 at the water's edge. A hull lies along one lane, and a roller, which is what this code
// calls a log, lies across one lane or several.

pub const rows = 16

// The first row that the storm can't reach.
pub const tide_mark = 8

pub data Boat { lane: Int, stern: Int, length: Int }

// A roller lies across `span` lanes, of which `lane` is the first.
pub data Roller { lane: Int, span: Int, row: Int }

// A post stands on the line between `lane` and the lane before it, so hulls and short rollers pass
// it by.
pub data Post { lane: Int, row: Int }

pub type Side = aft | fore

pub data Beach { lanes: Int, posts: List<Post>, boats: List<Boat>, rollers: List<Roller> }
  where is_orderly(lanes, posts, boats, rollers)

// Whether everything is on the beach, and no two things are in one place.
pub fn is_orderly(lanes: Int, posts: [Post], boats: [Boat], rollers: [Roller]) -> Bool {
  boats.all(boat => boat.is_within(lanes))
    and rollers.all(roller => roller.is_within(lanes) and not roller.hits_any(posts))
    and colliding_boat(boats) is none
    and colliding_roller(rollers) is none
}

pub fn colliding_boat(boats: [Boat]) -> Int? {
  for later, boat in boats {
    if boats[..later].any(other => other.overlaps(boat)) { return later }
  }

  none
}

pub fn colliding_roller(rollers: [Roller]) -> Int? {
  for later, roller in rollers {
    if rollers[..later].any(other => other.overlaps(roller)) { return later }
  }

  none
}

// The first row ahead of the hull.
pub fn Boat.bow(self) -> Int { @stern + @length }

pub fn Boat.is_safe(self) -> Bool { @stern >= tide_mark }

pub fn Boat.is_within(self, lanes: Int) -> Bool {
  0 <= @lane < lanes and 0 <= @stern and @length > 0 and @bow() <= rows
}

pub fn Boat.overlaps(self, other: Boat) -> Bool {
  @lane == other.lane and @stern < other.bow() and other.stern < @bow()
}

pub fn Boat.rests_on(self, roller: Roller) -> Bool {
  roller.crosses(@lane) and @stern <= roller.row < @bow()
}

// A hull of odd length has a middle row, and a roller there is on neither side.
pub fn Boat.has_roller(self, side: Side, rollers: [Roller]) -> Bool {
  rollers.any(
    roller => @rests_on(roller) and match side {
      :aft => roller.row - @stern < @length / 2
      :fore => @bow() - roller.row <= @length / 2
    }
  )
}

// A side of the hull's middle that has no roller under it.
pub fn Boat.bare_side(self, rollers: [Roller]) -> Side? {
  if not @has_roller(:fore, rollers) { return :fore }
  if not @has_roller(:aft, rollers) { return :aft }
  none
}

pub fn Roller.crosses(self, lane: Int) -> Bool { @lane <= lane < @lane + @span }

pub fn Roller.is_within(self, lanes: Int) -> Bool {
  0 <= @lane and @span > 0 and @lane + @span <= lanes and 0 <= @row < rows
}

pub fn Roller.overlaps(self, other: Roller) -> Bool {
  @row == other.row and @lane < other.lane + other.span and other.lane < @lane + @span
}

pub fn Roller.hits_any(self, posts: [Post]) -> Bool {
  posts.any(post => post.row == @row and @lane < post.lane < @lane + @span)
}

pub fn Roller.moved(self, by_rows: Int) -> Roller { Roller { ..self, row: @row + by_rows } }

pub fn Beach.is_loaded(self, roller: Roller) -> Bool { @boats.any(boat => boat.rests_on(roller)) }

pub fn Beach.is_fleet_safe(self) -> Bool { @boats.all(boat => boat.is_safe()) }
