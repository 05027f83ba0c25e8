// Tells the player what the river has done, and keeps the record of the floods.
import widgets/toasts
import ./lookout
import ../logbook { Entry, News }
import ../model/crossing { Crossing }

const great_flood = 7

pub var entries: List<Entry> = []

pub fn forget() { @entries = [] }

pub fn announce(news: News) {
  match news {
    :fell(site) => announce_fall(site)
    :flood_passed(entry) => announce_flood(entry)
  }
}

// A great flood can take a dozen piers at once, and a notice for each would hide the river. The map
// marks them all.
action announce_fall(site: Crossing) {
  skip if running

  text = "A pier has fallen at {site.title}."
  if await toasts.show_with_button(text, "Look", kind: :error, duration: 4s) { lookout.visit(site) }
}

fn announce_flood(entry: Entry) {
  @entries.push(entry)
  toasts.show(
    entry.summary(),
    kind: if entry.bridges_open == 7 { :success } else { :info },
    duration: 12s,
  )
  if entry.flood == great_flood {
    toasts.show(
      "That was the great flood. {logbook.score(@entries)} The river goes on.",
      duration: 30s,
    )
  }
}
