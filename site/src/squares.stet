// The laws take the game's word for what's on the beach, and for two things being in one place.
// This proves those words in terms of the squares that things cover. None of it is compiled.
import ./beach { Boat, Post, Roller, is_orderly }

spec fn hull_covers(boat: Boat, lane: Int, row: Int) -> Bool {
  lane == boat.lane and 0 <= row - boat.stern < boat.length
}

spec fn log_covers(log: Roller, lane: Int, row: Int) -> Bool {
  row == log.row and 0 <= lane - log.lane < log.span
}

spec fn is_on_the_beach(lanes: Int, lane: Int, row: Int) -> Bool {
  0 <= lane < lanes and 0 <= row < 16
}

pub proof fn hulls_overlap_if_they_share_a_square(a: Boat, b: Boat) {
  claim a.overlaps(b) == any lane: Int {
    any row: Int { hull_covers(a, lane, row) and hull_covers(b, lane, row) }
  }

  row = max(a.stern, b.stern)
  prove if a.overlaps(b) { hull_covers(a, a.lane, row) and hull_covers(b, a.lane, row) }
}

pub proof fn logs_overlap_if_they_share_a_square(a: Roller, b: Roller) {
  claim a.overlaps(b) == any lane: Int {
    any row: Int { log_covers(a, lane, row) and log_covers(b, lane, row) }
  }

  lane = max(a.lane, b.lane)
  prove if a.overlaps(b) { log_covers(a, lane, a.row) and log_covers(b, lane, a.row) }
}

pub proof fn log_hits_a_post_if_it_covers_both_sides(log: Roller, posts: [Post]) {
  claim log.hits_any(posts) == any post in posts {
    log_covers(log, post.lane - 1, post.row) and log_covers(log, post.lane, post.row)
  }
}

pub proof fn hull_is_within_if_all_its_squares_are(boat: Boat, lanes: Int) {
  claim boat.is_within(lanes) == every lane: Int {
    every row: Int {
      if hull_covers(boat, lane, row) { is_on_the_beach(lanes, lane, row) }
    }
  }

  prove hull_covers(boat, boat.lane, boat.stern + boat.length - 1)
}

pub proof fn log_is_within_if_all_its_squares_are(log: Roller, lanes: Int) {
  claim log.is_within(lanes) == every lane: Int {
    every row: Int {
      if log_covers(log, lane, row) { is_on_the_beach(lanes, lane, row) }
    }
  }

  prove log_covers(log, log.lane + log.span - 1, log.row)
}

// Every Beach is orderly, and that asks for no more than this.
pub proof fn orderly_means(lanes: Int, posts: [Post], boats: [Boat], logs: [Roller]) {
  spec hulls_fit = every i, boat in boats {
    boat.is_within(lanes) and every j, other in boats { i == j or not boat.overlaps(other) }
  }

  spec logs_fit = every i, log in logs {
    log.is_within(lanes)
      and not log.hits_any(posts)
      and every j, other in logs { i == j or not log.overlaps(other) }
  }

  claim is_orderly(lanes, posts, boats, logs) == (hulls_fit and logs_fit)
}
