// Keeps the saved game in the browser. It's over a megabyte, so it's kept as a file, which is
// written in the background. The browser makes a tab's writes in the order that they're asked for.
import widgets/toasts
import ../logbook { Entry }
import ../world { World }

const key = "game"

var has_told_of_failure = false

// Gives the saved world and its ledger's rows. If there's a save that can't be read, it says so.
pub fn reopen() -> (World, List<Entry>)? {
  saved = match await Storage.get_file(key) {
    :found(file) => await Files.read_bytes(file)
    :missing => return none
    :failed(_) => none
  }

  if saved is some(contents) and world.reopen(contents) is some(game) { return game }
  warn("Your saved game couldn't be read, so this is a new one.")
  none
}

pub fn save(valley: World, entries: [Entry]) {
  store(Files.from_bytes(key, "application/octet-stream", world.save_of(valley, entries)))
}

action store(file: File) {
  overlap if running

  if await Storage.set_file(key, file) or @has_told_of_failure { return }
  @has_told_of_failure = true
  warn("Your game couldn't be saved. You can play on, but a reload may lose it.")
}

pub action clear() {
  overlap if running

  if not await Storage.set_file(key, none) {
    warn("Your saved game couldn't be cleared, so a reload may bring it back.")
  }
}

fn warn(text: Str) { toasts.show(text, kind: :warning, duration: 12s) }
