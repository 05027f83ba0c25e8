// Tells the player what the river has done, and keeps the record of the floods.
import widgets/toasts
import ./lookout
import ../logbook { Entry, News }
import ../model/crossing { Crossing }

const great_flood = 7

pub var entries: List<Entry> = []

// Where each pier has fallen since the last notice of a fall went up.
var untold: List<Crossing> = []

pub fn forget() {
  @entries = []
  @untold = []
  announce_passing.stop()
  announce_score.stop()
}

pub fn recall(saved: [Entry]) { @entries = saved }

// Drops all that has come since the low water after so many floods.
pub fn go_back_to(floods_past: Int) {
  @entries.retain(entry => entry.flood <= floods_past)
  @untold = []
  announce_falls.stop()
  announce_passing.stop()

  // The score can still be showing once the flood after it has passed.
  if floods_past < great_flood { announce_score.stop() }
}

pub fn announce(news: News) {
  match news {
    :fell(site) => {
      @untold.push(site)
      announce_falls()
    }
    :flood_passed(entry) => announce_flood(entry)
  }
}

// A great flood can take a dozen piers at once, and a notice for each would hide the river. So
// those that fall while one notice is showing share the next.
action announce_falls() {
  skip if running

  while not @untold.is_empty() {
    sites = replace(edit @untold, [])
    text = logbook.fall_notice(sites)
    if await toasts.show_with_button(text, "Look", kind: :error, duration: 4s) {
      lookout.visit(sites[0])
    }
  }
}

fn announce_flood(entry: Entry) {
  @entries.push(entry)
  announce_passing(entry)
  if entry.flood == great_flood { announce_score() }
}

// Only a notice with a button goes when its action is stopped. So these two have blank ones, which
// the style sheet hides.
action announce_passing(entry: Entry) {
  restart if running

  kind: toasts.Kind = if entry.bridges_open == 7 { :success } else { :info }
  _ = await toasts.show_with_button(entry.summary(), "", kind: kind, duration: 12s)
}

action announce_score() {
  restart if running

  text = "That was the great flood. {logbook.score(@entries)} The river goes on."
  _ = await toasts.show_with_button(text, "", duration: 30s)
}
