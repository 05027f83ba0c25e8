// Turns the uneven time between frames into whole steps of the river.
import ./model/river { step_seconds }

// The shaders' clock goes round once an hour, since an F32 would grow too coarse for them.
const steps_an_hour = 60 * 60 * 60

// Starting part of the way through a step keeps a 60 Hz screen's jitter from dropping one.
pub type Metronome { unspent: F32 = step_seconds / 4, steps: Int = 0 }

pub fn Metronome.new() -> Metronome { Metronome {} }

// Returns how many steps fall due in this much more time.
pub fn Metronome.advance(edit self, seconds: F32) -> Int {
  due = ((@unspent + seconds) / step_seconds).to_int_clamped(0, 1000)
  @unspent += seconds - F32(due) * step_seconds
  @steps = (@steps + due) % steps_an_hour
  due
}

pub fn Metronome.time(self) -> F32 { F32(@steps) * step_seconds }

test "a second is 60 steps on any screen" {
  rate = each(10, 60, 144)
  var metronome = Metronome(), steps = 0
  for _ in 0..rate { steps += metronome.advance(1 / F32(rate)) }
  expect steps == 60 and metronome.time().is_near(1, 0.001)
}
