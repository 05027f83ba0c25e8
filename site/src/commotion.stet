// Splashes and fallen piers. They change nothing in the river, and are only kept to be drawn.
import shading { Vec2, vec2 }
import ./haulage { Load }
import ./model/crossing { Crossing }
import ./model/river { Collapse }

pub const splash_seconds: F32 = 1.2

// A wreck lies through the rest of its flood, and a little beyond.
pub const wreck_seconds: F32 = 40

// `radius` is in cells, and each `age` is in seconds.
pub data Splash { at: Vec2, radius: F32, age: F32 = 0 }

// `footing` is the height of the pier's base, in meters.
pub data Wreck { site: Crossing, at: Vec2, footing: F32, age: F32 = 0 }

pub data Commotion { splashes: List<Splash> = [], wrecks: List<Wreck> = [] }

pub fn Commotion.splash(edit self, at: Vec2, radius: F32) { @splashes.push(Splash { at, radius }) }

pub fn Commotion.splash_rock(edit self, at: Vec2) { @splash(at, 5) }

pub fn Commotion.step(edit self, seconds: F32, collapses: [Collapse], landed: [Load]) {
  for edit splash in @splashes { splash.age += seconds }
  for edit wreck in @wrecks { wreck.age += seconds }
  @splashes.retain(splash => splash.age < splash_seconds)
  @wrecks.retain(wreck => wreck.age < wreck_seconds)

  for collapse in collapses {
    at = vec2(F32(collapse.site.column), F32(collapse.pier.row))
    @wrecks.push(Wreck { site: collapse.site, at, footing: F32(collapse.pier.footing) / 1000 })
    @splash(at, 11)
  }

  for load in landed { @splash_rock(load.at) }
}

// How far it has toppled, from 0 to 1. It's slow to start.
pub fn Wreck.fall(self) -> F32 { shading.saturate(@age / 1.3).powi(2) }

// How much of it still shows, from 0 to 1.
pub fn Wreck.showing(self) -> F32 { shading.smoothstep(wreck_seconds, wreck_seconds - 4, @age) }
