// Beaches that nobody designed, with lengths, piles and crowds that the twelve don't have.
import random { Rng }
import ./beach { Beach, Boat, Post, Roller, is_orderly, most_lanes, rows }

// Most boats get a log under each half, or few could be hauled. Loose logs lie anywhere, so they
// may be about to roll.
pub fn random_beach(seed: Int) -> Beach {
  var rng = random.new(seed)
  lanes = rng.between(1, most_lanes)
  var boats = List<Boat>(), logs = List<Roller>(), posts = List<Post>()
  for _ in 0..rng.between(1, 4) {
    length = rng.between(1, 8)
    boat = Boat { lane: rng.below(lanes), stern: rng.between(0, rows - length), length }
    boats.push(boat)
    for row in [boat.stern + (length - 1) / 2 - rng.below(2), boat.bow() - rng.below(2)] {
      logs.push(log_across(edit rng, lanes, boat.lane, row.clamp(0, rows - 1)))
    }

    logs.push(log_across(edit rng, lanes, boat.lane, boat.stern + rng.below(length)))
  }

  for _ in 0..rng.below(4) {
    (lane, row) = (rng.below(lanes), rng.below(rows))
    logs.push(log_across(edit rng, lanes, lane, row))
  }

  for _ in 0..rng.below(2 * lanes - 1) {
    posts.push(Post { lane: rng.between(1, lanes - 1), row: rng.below(rows) })
  }

  with_what_fits(lanes, posts, boats, logs)
}

fn log_across(edit rng: Rng, lanes: Int, lane: Int, row: Int) -> Roller {
  first = if rng.chance(0.6) { lane } else { rng.between(0, lane) }
  last = if rng.chance(0.6) { lane } else { rng.between(lane, lanes - 1) }
  Roller { lane: first, span: last - first + 1, row }
}

fn with_what_fits(lanes: Int, posts: [Post], boats: [Boat], logs: [Roller]) -> Beach {
  var kept_boats = List<Boat>(), kept_logs = List<Roller>()
  for boat in boats {
    if not kept_boats.any(other => other.overlaps(boat)) { kept_boats.push(boat) }
  }

  for log in logs {
    if not log.hits_any(posts) and not kept_logs.any(other => other.overlaps(log)) {
      kept_logs.push(log)
    }
  }

  if not is_orderly(lanes, posts, kept_boats, kept_logs) { panic("the beach is disorderly") }
  Beach(lanes, posts, kept_boats, kept_logs)
}
