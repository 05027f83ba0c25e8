// The keyboard's shortcuts, and which dialog is open.
import widgets/shortcuts { Command }
import widgets/toasts
import ./game
import ./lookout
import ./tools
import ../model/crossing { Crossing }
import ../orders { Tool }

pub type Sheet = guide | ledger | inspection

pub var open_sheet: Sheet? = none

pub fn show(sheet: Sheet?) { @open_sheet = sheet }

pub type Action =
  | pick_up(Tool)
  | go(Int)
  | bring_flood
  | try_again
  | pace(game.Pace)
  | toggle_scour
  | next_layer
  | open(Sheet)

pub live all: List<Command<Action>> = [
  Command { id: :pick_up(:pier), label: "Set piers", keys: "1" },
  Command { id: :pick_up(:rock), label: "Tip rock", keys: "2" },
  Command { id: :pick_up(:lift), label: "Lift rock", keys: "3" },
  Command { id: :go(-1), label: "Go upstream", keys: "a" },
  Command { id: :go(1), label: "Go downstream", keys: "d" },
  Command { id: :bring_flood, label: "Bring the flood", keys: "f" },
  Command { id: :pace(:paused), label: "Pause", keys: "p" },
  Command { id: :pace(:fast), label: "Hurry", keys: "h" },
  Command { id: :toggle_scour, label: "Show or hide the deepest digging", keys: "x" },
  Command { id: :next_layer, label: "Show the digging's next view", keys: "v" },
  Command { id: :open(:inspection), label: "Inspect the last flood", keys: "i" },
  Command { id: :try_again, label: "Try this flood again", keys: "t" },
  Command { id: :open(:ledger), label: "Open the ledger", keys: "l" },
]

var listener = shortcuts.Listener()

pub fn press(event: KeyEvent) {
  chosen = @listener.press(event, @all) else return
  match chosen {
    :pick_up(tool) => tools.pick_up(tool)
    :go(by) => if Crossing.all.get(Int(lookout.chosen) + by) is some(site) { lookout.visit(site) }
    :bring_flood => game.give(:bring_flood)
    :try_again => game.ask_to_try_again()
    :pace(pace) => game.toggle_pace(pace)
    :toggle_scour => lookout.show_scour(not lookout.shows_scour)
    :next_layer => lookout.show_next_layer(game.latest.inspection)
    :open(:inspection) if game.latest.inspection is none => {
      toasts.show("There's no flood to inspect yet.", duration: 3s)
    }
    :open(sheet) => show(sheet)
  }
}
