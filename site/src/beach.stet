// What stands and lies on a beach. A lane runs uphill from the water and is cut into rows, with
// row 0 at the water's edge. A hull lies along one lane, and a roller, which is what this code
// calls a log, lies across one lane or several.

pub const rows = 16
pub const most_lanes = 4

// The first row that the storm can't reach.
pub const tide_mark = 8

pub type Row = Int where 0 <= it < rows
pub type Lane = Int where 0 <= it < most_lanes
pub type Length = Int where 1 <= it <= rows
pub type Span = Int where 1 <= it <= most_lanes

pub data Boat { lane: Lane, stern: Row, length: Length }

// A roller lies across `span` lanes, of which `lane` is the first.
pub data Roller { lane: Lane, span: Span, row: Row }

// A post stands on the line between `lane` and the lane before it, so hulls and short rollers pass
// it by.
pub data Post { lane: Lane, row: Row }

pub type Side = aft | fore

pub type Beach {
  pub readonly lanes: Int,
  pub readonly posts: List<Post>,
  pub readonly boats: List<Boat>,
  pub readonly rollers: List<Roller>,
}
  claim is_orderly(@lanes, @posts, @boats, @rollers)

pub fn Beach.new(lanes: Int, posts: [Post], boats: [Boat], rollers: [Roller]) -> Beach {
  proved require is_orderly(lanes, posts, boats, rollers)

  Beach { lanes, posts: posts.list(), boats: boats.list(), rollers: rollers.list() }
}

pub fn Beach.put_roller(edit self, index: Int, place: Roller) {
  proved require 0 <= index < @rollers.size
  proved require place.is_within(@lanes) and not place.hits_any(@posts)
  proved require every i, other in @rollers { i == index or not other.overlaps(place) }

  @rollers[index] = place
}

// Whether everything is on the beach, and no two things are in one place.
pub fn is_orderly(lanes: Int, posts: [Post], boats: [Boat], rollers: [Roller]) -> Bool {
  boats.all(boat => boat.is_within(lanes))
    and rollers.all(roller => roller.is_within(lanes) and not roller.hits_any(posts))
    and colliding_boat(boats) is none
    and colliding_roller(rollers) is none
}

pub fn colliding_boat(boats: [Boat]) -> Int? {
  claim (result is none) == every i, a in boats {
    every j, b in boats { i == j or not a.overlaps(b) }
  }

  for later, boat in boats {
    if boats[..later].any(other => other.overlaps(boat)) { return later }
  }

  none
}

pub fn colliding_roller(rollers: [Roller]) -> Int? {
  claim (result is none) == every i, a in rollers {
    every j, b in rollers { i == j or not a.overlaps(b) }
  }

  for later, roller in rollers {
    if rollers[..later].any(other => other.overlaps(roller)) { return later }
  }

  none
}

// The first row ahead of the hull.
pub fn Boat.bow(self) -> Int { @stern + @length }

pub fn Boat.is_safe(self) -> Bool { @stern >= tide_mark }

pub fn Boat.is_within(self, lanes: Int) -> Bool { @lane < lanes and @bow() <= rows }

pub fn Boat.overlaps(self, other: Boat) -> Bool {
  @lane == other.lane and @stern < other.bow() and other.stern < @bow()
}

pub fn Boat.rests_on(self, roller: Roller) -> Bool {
  roller.crosses(@lane) and @stern <= roller.row < @bow()
}

// A hull of odd length has a middle row, and a roller there is on neither side.
pub fn Boat.has_roller(self, side: Side, rollers: [Roller]) -> Bool {
  rollers.any(
    roller => @rests_on(roller) and match side {
      :aft => roller.row - @stern < @length / 2
      :fore => @bow() - roller.row <= @length / 2
    }
  )
}

// A side of the hull's middle that has no roller under it.
pub fn Boat.bare_side(self, rollers: [Roller]) -> Side? {
  if not @has_roller(:fore, rollers) { return :fore }
  if not @has_roller(:aft, rollers) { return :aft }
  none
}

pub fn Roller.crosses(self, lane: Int) -> Bool { @lane <= lane < @lane + @span }

pub fn Roller.is_within(self, lanes: Int) -> Bool { @lane + @span <= lanes }

pub fn Roller.overlaps(self, other: Roller) -> Bool {
  @row == other.row and @lane < other.lane + other.span and other.lane < @lane + @span
}

pub fn Roller.hits_any(self, posts: [Post]) -> Bool {
  posts.any(post => post.row == @row and @lane < post.lane < @lane + @span)
}

pub fn Roller.at(self, row: Row) -> Roller { Roller { ..self, row } }

pub fn Beach.is_loaded(self, roller: Roller) -> Bool { @boats.any(boat => boat.rests_on(roller)) }

pub fn Beach.is_fleet_safe(self) -> Bool { @boats.all(boat => boat.is_safe()) }

// Whether the roller at `index` could be put in this place without touching anything else.
pub fn Beach.has_room_for(self, index: Int, place: Roller) -> Bool {
  claim result
    == (place.is_within(@lanes)
      and not place.hits_any(@posts)
      and not @is_loaded(place)
      and every i, other in @rollers { i == index or not other.overlaps(place) })

  if not place.is_within(@lanes) or place.hits_any(@posts) or @is_loaded(place) { return false }
  for i, other in @rollers {
    if i != index and other.overlaps(place) { return false }
  }

  true
}

// A line of posts along the water's edge catches whatever gets as far as row 0.
pub fn Beach.would_roll(self, index: Int, place: Roller) -> Bool {
  place.row > 0 and not @is_loaded(place) and @has_room_for(index, place.at(place.row - 1))
}
