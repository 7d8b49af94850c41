// The ways into a beach. One of your own is checked first, since its par could have been made up.
import worker
import widgets/toasts
import ./builder
import ./design { Design }
import ./play
import ./progress
import ./rating { Rated, rate }
import ./shelf { Kept, Name }
import ./solver { few_positions }
import ./words

// Why a beach is being opened.
type Errand = resume | choose

pub live is_waiting = check_and_open.running

task resume {
  name = progress.last_attempt().level
  play.resume_level(name)
  if progress.own_beaches.first_where(kept => kept.design.saved_name() == name) is some(kept) {
    check_and_open(kept.design, :resume)
  }
}

pub fn choose_level(number: Int) {
  make_way()
  play.open_level(number)
}

pub fn choose_own(kept: Kept) {
  make_way()
  check_and_open(kept.design, :choose)
}

pub fn keep(name: Name, rated: Rated) {
  progress.keep(name, rated)
  play.open_own(rated)

  // If storage is full, the draft is the only copy that would outlast a reload.
  if progress.are_beaches_saved { builder.clear() }
  make_way()
}

pub fn stop() { check_and_open.stop() }

fn make_way() {
  stop()
  builder.set_open(false)
}

action check_and_open(design: Design, errand: Errand) {
  restart if running

  var verdict = rate(design, most: few_positions)
  if verdict == :faulty(:too_big) {
    verdict = await worker.run(() => rate(design)) else return complain(words.no_worker)
  }

  :rated(rated) = verdict else return complain("That beach can't be played.")
  if progress.find_own(design) is some(kept) and kept.par != rated.par {
    progress.keep(kept.name, rated)
  }

  match errand {
    :resume => play.resume_own(rated)
    :choose => play.open_own(rated)
  }
}

fn complain(text: Str) { toasts.show(text, kind: :error, duration: 15s) }
