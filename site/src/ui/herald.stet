// Tells the player what the river has done, and keeps the record of the floods.
import widgets/toasts
import ./lookout
import ../logbook { Entry, News }

pub var entries: List<Entry> = []

pub fn forget() { @entries = [] }

pub action announce(news: News) {
  overlap if running

  match news {
    :fell(site) => {
      text = "A pier has fallen at {site.title}."
      if await toasts.show_with_button(text, "Look", kind: :error, duration: 6s) {
        lookout.visit(site)
      }
    }
    :flood_passed(entry) => {
      @entries.push(entry)
      toasts.show(
        entry.summary(),
        kind: if entry.bridges_open == 7 { :success } else { :info },
        duration: 12s,
      )
      if entry.flood == 7 {
        toasts.show(
          "That was the great flood. {logbook.score(@entries)} The river goes on.",
          duration: 0s,
        )
      }
    }
  }
}
