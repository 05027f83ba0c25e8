// Keeps the saved game in the browser. It's over a megabyte, so it's kept as a file, which is
// written in the background.
import widgets/toasts
import ../logbook { Entry }
import ../world { World }

const key = "game"

var has_told_of_failure = false

// Gives the saved world and its ledger's rows. If there's a save that can't be read, it says so.
pub fn reopen() -> (World, List<Entry>)? {
  saved = match await Storage.get_file(key) {
    :found(file) => await Files.read_bytes(file)
    :missing => return none
    :failed(_) => none
  }

  if saved is some(contents) and world.reopen(contents) is some(game) { return game }
  toasts.show(
    "Your saved game couldn't be read, so this is a new one.",
    kind: :warning,
    duration: 12s,
  )
  none
}

pub fn save(valley: World, entries: [Entry]) {
  store(Files.from_bytes(key, "application/octet-stream", world.save_of(valley, entries)))
}

// The browser stores a tab's files in the order that it was given them.
action store(file: File) {
  overlap if running

  if await Storage.set_file(key, file) or @has_told_of_failure { return }
  @has_told_of_failure = true
  toasts.show(
    "Your game couldn't be saved. You can play on, but a reload may lose it.",
    kind: :warning,
    duration: 12s,
  )
}
