// Tells the player what the river has done, and keeps the record of the floods.
import widgets/toasts
import ./lookout
import ../logbook { Entry, News }
import ../model/crossing { Crossing }

const great_flood = 7

pub var entries: List<Entry> = []

// Where each pier has fallen since the last notice of a fall went up.
var untold: List<Crossing> = []

pub fn forget() {
  @entries = []
  @untold = []
}

pub fn recall(saved: [Entry]) { @entries = saved }

// Drops all that has come since the low water after so many floods.
pub fn go_back_to(floods_past: Int) {
  @entries.retain(entry => entry.flood <= floods_past)
  @untold = []
  announce_falls.stop()
}

pub fn announce(news: News) {
  match news {
    :fell(site) => {
      @untold.push(site)
      announce_falls()
    }
    :flood_passed(entry) => announce_flood(entry)
  }
}

// A great flood can take a dozen piers at once, and a notice for each would hide the river. So
// those that fall while one notice is showing share the next.
action announce_falls() {
  skip if running

  while not @untold.is_empty() {
    sites = replace(edit @untold, [])
    text = logbook.fall_notice(sites)
    if await toasts.show_with_button(text, "Look", kind: :error, duration: 4s) {
      lookout.visit(sites[0])
    }
  }
}

fn announce_flood(entry: Entry) {
  @entries.push(entry)
  toasts.show(
    entry.summary(),
    kind: if entry.bridges_open == 7 { :success } else { :info },
    duration: 12s,
  )
  if entry.flood == great_flood {
    toasts.show(
      "That was the great flood. {logbook.score(@entries)} The river goes on.",
      duration: 30s,
    )
  }
}
