// The ways into a beach: a reload, the list, a link, and keeping a draft. One of your own is
// checked first, since its par could have been made up.
import router
import worker
import widgets/toasts
import ./builder
import ./challenge { Challenge }
import ./levels { levels }
import ./link { Shared, read_fragment }
import ./play
import ./progress
import ./rating { RatedChallenge, Verdict, rate }
import ./shelf { Kept, Name }
import ./solver { few_positions }
import ./words

// A reload resumes a beach, and every other way opens it. play.stet says how they differ.
type Entry = open | resume

pub live is_waiting = enter_kept.running or receive.running

// If the last beach was one of your own, beach 1 stands in until that's been checked.
task return_to_last {
  name = progress.last_played
  play.resume(levels.first_where(it => it.saved_name() == name) else levels[0])
  kept = progress.own_beaches.first_where(it => it.challenge().saved_name() == name) else return
  enter_kept(kept.challenge(), :resume)
}

task watch_address {
  restart on router.fragment()

  if not router.fragment().is_empty() { follow_link(router.fragment()) }
}

fn follow_link(fragment: Str) {
  // The beach is taken out of the address, or a reload would open it again.
  router.replace(Href.on_this_site(router.url.cut('#').0) else "/")
  shared = read_fragment(fragment) else return complain(words.bad_link)
  builder.set_open(false)
  receive(shared)
}

pub fn choose_level(number: Int) {
  make_way()
  play.open(levels[number])
}

pub fn choose_own(kept: Kept) {
  make_way()
  enter_kept(kept.challenge(), :open)
}

pub fn keep_draft(name: Name, rated: RatedChallenge) {
  keep_and_open(name, rated)

  // If storage is full, the draft is the only copy that would outlast a reload.
  if progress.are_beaches_saved { builder.clear() }
  make_way()
}

pub fn stop() {
  enter_kept.stop()
  receive.stop()
}

fn make_way() {
  stop()
  builder.set_open(false)
}

// This also puts right the par that's listed, if it was wrong.
action enter_kept(challenge: Challenge, entry: Entry) {
  restart if running

  rated = await check_or_complain(challenge, words.bad_beach) else return
  kept = progress.find_own(challenge) else return
  if kept.par != rated.par { progress.keep(kept.name, rated) }
  enter(rated, entry)
}

// A kept beach that's being checked goes on opening meanwhile, in case this one gets no par.
action receive(shared: Shared) {
  restart if running

  rated = await check_or_complain(shared.challenge, words.bad_link) else return
  keep_and_open(progress.find_own(shared.challenge)?.name else shared.name, rated)
}

fn keep_and_open(name: Name, rated: RatedChallenge) {
  progress.keep(name, rated)
  enter_kept.stop()
  enter(rated, :open)
}

fn enter(rated: RatedChallenge, entry: Entry) {
  level = progress.level_for(rated) else return
  match entry {
    :open => play.open(level)
    :resume => play.resume(level)
  }
}

fn check_or_complain(challenge: Challenge, complaint: Str) -> RatedChallenge? {
  design = challenge.design
  var verdict: Verdict? = rate(design, most: few_positions)
  if verdict == :faulty(:too_big) { verdict = await worker.run(() => rate(design)) }
  if verdict is some(:rated(rated)) { return rated.with_spare_moves(challenge.spare_moves) }
  complain(if verdict is none { words.no_worker } else { complaint })
  none
}

fn complain(text: Str) { toasts.show(text, kind: :error, duration: 15s) }
