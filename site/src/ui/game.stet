// The loop that steps the world 60 times a second, and draws it on each frame.
import browser
import gpu
import widgets/dialog
import widgets/toasts
import ./commands
import ./herald
import ./keeper
import ./lookout
import ./tools
import ../draw/scene { Canvases, Scene, Viewpoint }
import ../metronome { Metronome }
import ../model/river { step_seconds }
import ../orders { Order }
import ../survey { Survey }
import ../world { World }

pub type Picture = plan | overview | section

pub table Pace | rate: F32 {
  paused       | 0
  steady       | 1
  fast         | 3
}

pub var pace = Pace.steady
pub var has_gpu: Bool? = none
pub var latest = Survey {}

// These wait for the next frame.
var waiting: List<Order> = []
var is_starting_over = false
var is_going_back = false

// This counts the GPUs that the page has had, since a scene is no use on the next one.
var gpu_number = 0
var canvases = Map<Picture, HTMLCanvasElement>()

pub fn give(order: Order) {
  @waiting.push(order)
  if order is :bring_flood and @pace == :paused { @pace = :steady }
}

pub action ask_to_start_over() {
  skip if running

  is_sure = await dialog.confirm(
    "Start over?",
    detail: "This game and its save will be gone for good.",
    accept: "Start a new game",
    is_destructive: true,
  )

  if not is_sure { return }
  @is_starting_over = true
  keeper.clear()
  commands.show(none)
}

pub action ask_to_try_again() {
  skip if running

  if not @latest.can_try_again {
    refuse_to_go_back()
    return
  }

  is_sure = await dialog.confirm(
    "Try this flood again?",
    detail: "You'll go back to just before it began, and all that has happened since will be undone.",
    accept: "Go back",
    is_destructive: true,
  )

  if not is_sure { return }
  @is_going_back = true
  @pace = :paused
}

fn refuse_to_go_back() {
  toasts.show("A flood can be tried again once it has passed, until the next begins.")
}

pub fn toggle_pace(to: Pace) {
  @pace = if @pace == to { :steady } else { to }
}

pub fn mount(picture: Picture, canvas: HTMLCanvasElement) { @canvases[picture] = canvas }

fn all_canvases() -> Canvases? {
  Canvases {
    plan: try @canvases.get(:plan),
    overview: try @canvases.get(:overview),
    section: try @canvases.get(:section),
  }
}

// A browser may take its GPU away, as after a long sleep, and then have none for a while.
task find_gpu {
  loop {
    @has_gpu = await gpu.start()
    if @has_gpu == true {
      @gpu_number += 1
      await gpu.lost()
      @has_gpu = none
    }

    await sleep(2s)
  }
}

// The world isn't on the GPU, so it outlasts one that's lost.
task play {
  var valley = await open_game(), drawn: (Int, Scene)? = none
  var last_frame = await Window.next_frame(), beat = Metronome()
  loop {
    now = await Window.next_frame()

    // A hidden tab gets no frames, so the gap is limited.
    seconds = F32(min(now - last_frame, 100.0) / 1000.0)
    last_frame = now
    if replace(edit @is_going_back, false) {
      go_back(edit valley)

      // The scene has foam and wreckage from the time that's undone.
      drawn = none
    }

    carry_out_orders(edit valley)

    // The river waits while the player reads, or decides whether to go back.
    is_held = commands.open_sheet is some(:guide | :inspection) or ask_to_try_again.running
    steps = if is_held { 0 } else { beat.advance(seconds * @pace.rate) }
    for _ in 0..steps {
      was_flooding = world.is_flooding(valley)
      for news in world.step(edit valley) { herald.announce(news) }
      save_if_turned(valley, was_flooding)
    }

    @latest = world.survey_of(valley)
    lookout.give_up_withdrawn_layer(@latest.inspection)
    targets = all_canvases() else continue
    lookout.step(seconds, aspect_of(targets.plan))
    if @has_gpu != true { continue }
    if drawn?.0 != @gpu_number { drawn = (@gpu_number, Scene()) }
    eye = Viewpoint {
      view: lookout.lens.view(),
      site: lookout.chosen,
      time: beat.time(),
      elapsed: F32(steps) * step_seconds,
      aim: tools.aim,
      shows_scour: lookout.shows_scour,
      layer: lookout.layer,
    }

    if edit drawn is some(current) { current.1.draw(targets, valley, @latest, eye) }
  }
}

fn open_game() -> World {
  (valley, entries) = await keeper.reopen() else return world.new()
  herald.recall(entries)

  // Any order that came while the save was being read was given blind.
  @waiting = []
  @pace = :paused
  toasts.show("Your game is back at its last save, and is paused.", duration: 12s)
  valley
}

fn go_back(edit valley: World) {
  // An order that was still on its way when the question was asked may have brought the next flood.
  floods_past = world.try_again(edit valley) else {
    refuse_to_go_back()
    return
  }

  herald.go_back_to(floods_past)
  keeper.save(valley, herald.entries)
}

fn carry_out_orders(edit valley: World) {
  if replace(edit @is_starting_over, false) {
    valley = world.new()
    herald.forget()
  }

  for order in replace(edit @waiting, []) {
    was_flooding = world.is_flooding(valley)
    if world.obey(edit valley, order) is some(refusal) { toasts.show(refusal.reason, duration: 3s) }
    save_if_turned(valley, was_flooding)
  }
}

// The game is saved at the very step or order with which a flood begins or has passed.
fn save_if_turned(valley: World, was_flooding: Bool) {
  if world.is_flooding(valley) != was_flooding { keeper.save(valley, herald.entries) }
}

fn aspect_of(canvas: HTMLCanvasElement) -> F32 {
  F32(max(canvas.client_width, 1)) / F32(max(canvas.client_height, 1))
}
