// Keeps one value for each beach in the browser, each under a key of its own. A browser has no lock
// on its storage, so two tabs that rewrote one shared text at once would lose one of the changes.
import json { Json }
import storage
import widgets/toasts
import ./words

// A value's key is `prefix` and then its beach's saved name.
pub helper per_beach<T: Json + Copy + Equal + Owned>(prefix: Str) {
  var stored = read_all<T>(prefix)

  // What the browser has refused lasts until a reload, and is tried again at each save.
  var unsaved = Map<Text, T?>()

  live other_tabs = storage.watch(prefix, on.outside_change: read_again())

  pub live all = overlaid(@stored, @unsaved)
  pub live is_saved = @unsaved.is_empty()

  // With none, it removes the value.
  pub fn set(name: Str, value: T?) {
    @unsaved[name] = value
    for waiting, next in replace(edit @unsaved, Map()) {
      if Storage.set(:local, prefix + waiting, next.map(it => json.encode(it))) {
        put(edit @stored, waiting, next)
      } else {
        @unsaved[waiting] = next
      }
    }

    if not @is_saved { warn() }
  }

  // What another tab has saved since takes the place of what this one couldn't.
  pub fn read_again() {
    (was, now) = (replace(edit @stored, read_all<T>(prefix)), @stored)
    @unsaved.retain((name, _) => now.get(name) == was.get(name))
  }
}

// A text that can't be read is left out.
fn read_all<T: Json + Copy + Owned>(prefix: Str) -> Map<Text, T> {
  var found = Map<Text, T>()
  for key in Storage.keys(:local) {
    name = key.strip_prefix(prefix) else continue
    text = Storage.get(:local, key) else continue
    if json.try_decode<T>(text) is some(value) { found[name] = value }
  }

  found
}

fn overlaid<T: Copy + Owned>(values: Map<Text, T>, changes: Map<Text, T?>) -> Map<Text, T> {
  var result = values
  for name, change in changes { put(edit result, name, change) }
  result
}

fn put<T: Copy + Owned>(edit values: Map<Text, T>, name: Str, value: T?) {
  if value is some(it) { values[name] = it } else { _ = values.swap_remove(name) }
}

// The wait keeps a run of failures from filling the window with toasts.
action warn() {
  skip if running

  toasts.show(words.not_saved, kind: :error, duration: 15s)
  await sleep(15s)
}
