// Works out everything that has to move when one boat is hauled.
import ./beach { Beach, Boat, Roller }
import ./laws { Group }

// How far a haul moves a hull, and how far it moves a roller.
pub const hull_travel = 2
pub const roller_travel = 1

// Each list says, by position on the beach, whether that boat or roller moves.
pub data Convoy { boats: List<Bool>, rollers: List<Bool> }

// A moving hull drives the rollers under it, and those that its bow is about to reach.
pub fn drives(boat: Boat, roller: Roller) -> Bool {
  roller.crosses(boat.lane) and boat.stern <= roller.row < boat.bow() + hull_travel
}

// A moving roller shoves one that lies against its uphill side.
pub fn shoves(lower: Roller, upper: Roller) -> Bool {
  upper.row == lower.row + 1 and lower.at(upper.row).overlaps(upper)
}

pub fn convoy_of(beach: Beach, leader: Int) -> Convoy {
  proved require 0 <= leader < beach.boats.size
  claim result.fits(beach) and result.boats[leader]

  // Whatever is pushed or carried moves, and nothing else does.
  claim every r, roller in beach.rollers { result.rollers[r] == result.pushes(beach, roller) }
  claim every b, boat in beach.boats {
    result.boats[b] == (b == leader or result.carries(beach, boat))
  }

  claim result.group().could_go_alone(beach, leader) and result.is_least(beach, leader)
  claim terminates

  var convoy = Convoy {
    boats: List.filled_by(beach.boats.size, b => b == leader),
    rollers: List.filled(beach.rollers.size, false),
  }

  loop {
    decreases convoy.boats.count(it => not it) + convoy.rollers.count(it => not it)
    invariant every r, roller in beach.rollers {
      if convoy.rollers[r] { convoy.pushes(beach, roller) }
    }

    invariant every b, boat in beach.boats {
      if convoy.boats[b] { b == leader or convoy.carries(beach, boat) }
    }

    if convoy.next_roller(beach) is some(r) {
      convoy.rollers[r] = true
    } else if convoy.next_boat(beach) is some(b) {
      convoy.boats[b] = true
    } else {
      return convoy
    }
  }
}

pub spec fn Convoy.fits(self, beach: Beach) -> Bool {
  @boats.size == beach.boats.size and @rollers.size == beach.rollers.size
}

pub spec fn Convoy.group(self) -> Group { Group { boats: @boats, logs: @rollers } }

pub spec fn Convoy.is_least(self, beach: Beach, leader: Int) -> Bool {
  every group: Group {
    if group.could_go_alone(beach, leader) { group.includes(@group()) }
  }
}

fn Convoy.next_roller(self, beach: Beach) -> Int? {
  proved require @fits(beach)

  for r, roller in beach.rollers {
    if not @rollers[r] and @pushes(beach, roller) { return r }
  }

  none
}

fn Convoy.next_boat(self, beach: Beach) -> Int? {
  proved require @fits(beach)

  for b, boat in beach.boats {
    if not @boats[b] and @carries(beach, boat) { return b }
  }

  none
}

pub fn Convoy.pushes(self, beach: Beach, roller: Roller) -> Bool {
  proved require @fits(beach)
  claim result
    == ((any b, boat in beach.boats { @boats[b] and drives(boat, roller) })
      or (any r, other in beach.rollers { @rollers[r] and shoves(other, roller) }))

  for b, boat in beach.boats {
    if @boats[b] and drives(boat, roller) { return true }
  }

  for r, other in beach.rollers {
    if @rollers[r] and shoves(other, roller) { return true }
  }

  false
}

pub fn Convoy.carries(self, beach: Beach, boat: Boat) -> Bool {
  proved require @fits(beach)

  for r, roller in beach.rollers {
    if @rollers[r] and boat.rests_on(roller) { return true }
  }

  false
}
