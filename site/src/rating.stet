// Checks a design, and finds its par.
import ./beach { Beach, Boat, Side }
import ./challenge { Challenge, SpareMoves }
import ./design { Design, same_layouts_win_alike }
import ./laws { is_at_rest, is_balanced }
import ./rolling { next_to_roll }
import ./solver { most_positions, shortest_rescue }
import ./winning { alike_beaches_rest_alike, can_win, has_par }

pub const highest_par = 15

// Why a design gets no par. The numbers are positions in its beach's lists.
pub type Fault = no_boat_in_danger | tips(boat: Int, bare: Side) | would_roll | unwinnable | too_big

// Other modules can only get one from `rate`, so they can't make up a par.
pub type Rated { pub readonly design: Design, pub readonly par: Size }
  claim 1 <= @par <= 15 and has_par(@design.beach(), @par)

// One of your own beaches, with its true par. It's all that's needed to keep it or to play it.
pub type RatedChallenge { pub readonly challenge: Challenge, pub readonly par: Size }
  claim 1 <= @par <= 15 and has_par(@challenge.design.beach(), @par)

pub fn Rated.with_spare_moves(self, spare_moves: SpareMoves) -> RatedChallenge {
  claim result.challenge == Challenge { design: @design, spare_moves } and result.par == @par

  RatedChallenge { challenge: Challenge { design: @design, spare_moves }, par: @par }
}

pub type Verdict = rated(Rated) | faulty(Fault)

pub fn rate(design: Design, most: Int = most_positions) -> Verdict {
  claim if result is :rated(rated) { rated.design == design }
  claim if fault_at_rest(design.beach()) is some(fault) {
    result == :faulty(fault)
  } else {
    result is :rated(_) | :faulty(:unwinnable | :too_big)
  }

  claim if result == :faulty(:unwinnable) {
    every moves in 0..=15 { not can_win(design.beach(), moves) }
  }

  if fault_at_rest(design.beach()) is some(fault) { return :faulty(fault) }

  // The order of the pieces breaks the search's ties, and so could decide whether it's too big.
  start = design.sorted().beach()
  proof same_layouts_win_alike(design, design.sorted())
  proof alike_beaches_rest_alike(design.beach(), start)
  rescue = shortest_rescue(start, highest_par, most: most) catch _ { return :faulty(:too_big) }

  moves = rescue else return :faulty(:unwinnable)
  :rated(Rated { design, par: moves.size })
}

fn fault_at_rest(beach: Beach) -> Fault? {
  spec all_stand = every boat in beach.boats { stands(boat, beach) }
  spec all_are_safe = every boat in beach.boats { boat.stern >= 8 }
  claim (result == :no_boat_in_danger) == all_are_safe
  claim if result is some(:tips(b, _)) {
    0 <= b < beach.boats.size
      and not stands(beach.boats[b], beach)
      and every boat in beach.boats[..b] { stands(boat, beach) }
  }

  claim (result is some(:tips(_, _))) == not all_stand
  claim if all_stand and not all_are_safe {
    if is_at_rest(beach) { result is none } else { result == :would_roll }
  }

  if beach.is_fleet_safe() { return :no_boat_in_danger }
  for b, boat in beach.boats {
    if not boat.is_safe() and boat.bare_side(beach.rollers) is some(side) { return :tips(b, side) }
  }

  if next_to_roll(beach) is none { none } else { :would_roll }
}

spec fn stands(boat: Boat, beach: Beach) -> Bool {
  boat.stern >= 8 or is_balanced(boat, beach.rollers)
}
