// The loop that steps the world 60 times a second, and has it drawn on each frame.
import browser
import widgets/dialog
import widgets/toasts
import ./commands
import ./easel { Easel }
import ./herald
import ./keeper
import ./lookout
import ../metronome { Metronome }
import ../model/river { step_seconds }
import ../orders { Order }
import ../survey { Survey }
import ../world { World }

pub table Pace | rate: F32 {
  paused       | 0
  steady       | 1
  fast         | 3
}

pub var pace = Pace.steady
pub var latest = Survey {}

// What the player has asked for since the last frame.
var queued_orders: List<Order> = []
var is_starting_over = false
var is_going_back = false

pub fn give(order: Order) {
  @queued_orders.push(order)
  if order is :bring_flood and @pace == :paused { @pace = :steady }
}

pub action ask_to_start_over() {
  skip if running

  is_sure = await dialog.confirm(
    "Start over?",
    detail: "This game and its save will be gone for good.",
    accept: "Start a new game",
    is_destructive: true,
  )

  if not is_sure { return }
  @is_starting_over = true
  keeper.clear()
  commands.show(none)
}

pub action ask_to_try_again() {
  skip if running

  if not @latest.can_try_again {
    refuse_to_go_back()
    return
  }

  is_sure = await dialog.confirm(
    "Try this flood again?",
    detail: "You'll go back to just before it began, and all that has happened since will be undone.",
    accept: "Go back",
    is_destructive: true,
  )

  if not is_sure { return }
  @is_going_back = true
  @pace = :paused
}

fn refuse_to_go_back() {
  toasts.show("A flood can be tried again once it has passed, until the next begins.")
}

pub fn toggle_pace(to: Pace) {
  @pace = if @pace == to { :steady } else { to }
}

// The world isn't on the GPU, so it outlasts one that's lost.
task play {
  var valley = await open_game(), pictures = Easel()
  var last_frame = await Window.next_frame(), beat = Metronome()
  loop {
    now = await Window.next_frame()
    seconds = seconds_between(last_frame, now)
    last_frame = now

    if replace(edit @is_going_back, false) { go_back(edit valley, edit pictures) }
    if replace(edit @is_starting_over, false) { start_over(edit valley) }
    for order in replace(edit @queued_orders, []) { carry_out(edit valley, order) }

    steps = if is_held() { 0 } else { beat.advance(seconds * @pace.rate) }
    for _ in 0..steps { take_a_step(edit valley) }

    @latest = world.survey_of(valley)
    lookout.give_up_withdrawn_layer(@latest.inspection)
    if easel.aspect() is some(aspect) { lookout.step(seconds, aspect) }
    easel.draw(edit pictures, valley, @latest, beat.time(), F32(steps) * step_seconds)
  }
}

fn open_game() -> World {
  (valley, entries) = await keeper.reopen() else return world.new()
  herald.recall(entries)

  // Any order that came while the save was being read was given blind.
  @queued_orders = []
  @pace = :paused
  toasts.show("Your game is back at its last save, and is paused.", duration: 12s)
  valley
}

// Frames are timed in milliseconds. A hidden tab gets none, so the gap is limited.
fn seconds_between(last_frame: F64, now: F64) -> F32 { F32(min(now - last_frame, 100.0) / 1000.0) }

// The river waits while the player reads, or decides whether to go back.
fn is_held() -> Bool {
  commands.open_sheet is some(:guide | :inspection) or ask_to_try_again.running
}

fn go_back(edit valley: World, edit pictures: Easel) {
  // The pictures have foam and wreckage from the time that's undone.
  pictures.wipe()

  // An order that was still queued when the question was asked may have brought the next flood.
  floods_past = world.try_again(edit valley) else {
    refuse_to_go_back()
    return
  }

  herald.go_back_to(floods_past)
  keeper.save(valley, herald.entries)
}

fn start_over(edit valley: World) {
  valley = world.new()
  herald.forget()
}

fn carry_out(edit valley: World, order: Order) {
  was_flooding = world.is_flooding(valley)
  if world.obey(edit valley, order) is some(refusal) { toasts.show(refusal.reason, duration: 3s) }
  save_if_turned(valley, was_flooding)
}

fn take_a_step(edit valley: World) {
  was_flooding = world.is_flooding(valley)
  for news in world.step(edit valley) { herald.announce(news) }
  save_if_turned(valley, was_flooding)
}

// The game is saved at the very step or order with which a flood begins or has passed.
fn save_if_turned(valley: World, was_flooding: Bool) {
  if world.is_flooding(valley) != was_flooding { keeper.save(valley, herald.entries) }
}
