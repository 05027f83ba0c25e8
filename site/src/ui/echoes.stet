// The first half of a double click or tap can close a dialog or a notice, or open a dialog. The
// second half then falls on something that the player never aimed at, so it's dropped here.
// Stet's own guard against that looks after controls, and lets a canvas hear the press.
import browser

// This is from the end of one press to the start of the next.
const longest_wait = 700ms

// These are how many pixels the second press may be from the first.
const mouse_slack = 10.0
const finger_slack = 40.0

data Press { target: browser.Element, x: F64, y: F64 }

var last: Press? = none
var is_echo = false

// These listen at the window, as events come down, so they cover every control of the page.
task swallow {
  window.on_pointerdown(event => begin(event), capture: true)
  window.on_pointerup(event => end(event), capture: true)
  window.on_mousedown(event => if @is_echo { drop(event) }, capture: true)

  // A click that's made by a key has no count.
  window.on_click(event => if @is_echo and event.detail > 0 { drop(event) }, capture: true)
  await until false
}

fn begin(event: browser.PointerEvent) {
  target = event.target_element else return
  @is_echo = @last is some(first) and first.is_doubled_by(event) and first.has_given_way_to(target)
  if @is_echo {
    drop(event)
  } else {
    @last = Press { target, x: event.client_x, y: event.client_y }
  }
}

fn end(event: browser.PointerEvent) {
  if @is_echo { drop(event) } else { wait_for_second_press() }
}

// This is a timer and not a reading of the clock, since a new game can keep the page busy for a
// while. A browser hands over a press that came meanwhile before it runs a timer.
action wait_for_second_press() {
  restart if running

  await sleep(longest_wait)
}

fn drop(event: Event) {
  event.prevent_default()
  event.stop_immediate_propagation()
}

fn Press.is_doubled_by(self, event: browser.PointerEvent) -> Bool {
  slack = if event.pointer_type == "mouse" { mouse_slack } else { finger_slack }
  wait_for_second_press.running and (event.client_x - @x).hypot(event.client_y - @y) <= slack
}

// Whether what was pressed has gone, or is now behind a dialog.
fn Press.has_given_way_to(self, other: browser.Element) -> Bool {
  not @target.is_connected or (other.closest("dialog") is some(top) and not top.contains(@target))
}
