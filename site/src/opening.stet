// The ways into a beach. One of your own is checked first, since its par could have been made up.
import router
import worker
import widgets/toasts
import ./builder
import ./challenge { Challenge, SpareMoves }
import ./design { Design }
import ./link { Shared, read_fragment }
import ./play
import ./progress
import ./rating { Rated, Verdict, rate }
import ./shelf { Kept, Name }
import ./solver { few_positions }
import ./words

const bad_link = "That link doesn't hold a beach that can be played."

pub live is_waiting = resume_own.running or open_own.running or receive.running

task resume {
  name = progress.last_played
  play.resume_level(name)
  kept = progress.own_beaches.first_where(it => it.challenge().saved_name() == name) else return
  resume_own(kept.challenge())
}

task watch_address {
  restart on router.fragment()

  if not router.fragment().is_empty() { follow_link(router.fragment()) }
}

fn follow_link(fragment: Str) {
  // The beach is taken out of the address, or a reload would open it again.
  router.replace(Href.on_this_site(router.url.cut('#').0) else "/")
  shared = read_fragment(fragment) else return complain(bad_link)
  builder.set_open(false)
  receive(shared)
}

pub fn choose_level(number: Int) {
  make_way()
  play.open_level(number)
}

pub fn choose_own(kept: Kept) {
  make_way()
  open_own(kept.challenge())
}

pub fn keep(name: Name, rated: Rated, spare_moves: SpareMoves) {
  progress.keep(name, rated, spare_moves)
  play.open_own(rated, spare_moves)

  // If storage is full, the draft is the only copy that would outlast a reload.
  if progress.are_beaches_saved { builder.clear() }
  make_way()
}

pub fn stop() {
  resume_own.stop()
  open_own.stop()
  receive.stop()
}

fn make_way() {
  stop()
  builder.set_open(false)
}

action resume_own(challenge: Challenge) {
  restart if running

  if await check_kept(challenge) is some(rated) { play.resume_own(rated, challenge.spare_moves) }
}

action open_own(challenge: Challenge) {
  restart if running

  if await check_kept(challenge) is some(rated) { play.open_own(rated, challenge.spare_moves) }
}

// The beach that was played last goes on opening meanwhile, in case this one gets no par.
action receive(shared: Shared) {
  restart if running

  challenge = shared.challenge
  rated = await check_or_complain(challenge.design, bad_link) else return
  progress.keep(progress.find_own(challenge)?.name else shared.name, rated, challenge.spare_moves)
  resume_own.stop()
  open_own.stop()
  play.open_own(rated, challenge.spare_moves)
}

// This also puts right the par that's listed, if it was wrong.
fn check_kept(challenge: Challenge) -> Rated? {
  rated = try await check_or_complain(challenge.design, "That beach can't be played.")
  kept = try progress.find_own(challenge)
  if kept.par != rated.par { progress.keep(kept.name, rated, kept.spare_moves) }
  rated
}

fn check_or_complain(design: Design, complaint: Str) -> Rated? {
  var verdict: Verdict? = rate(design, most: few_positions)
  if verdict == :faulty(:too_big) { verdict = await worker.run(() => rate(design)) }
  if verdict is some(:rated(rated)) { return rated }
  complain(if verdict is none { words.no_worker } else { complaint })
  none
}

fn complain(text: Str) { toasts.show(text, kind: :error, duration: 15s) }
