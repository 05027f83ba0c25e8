// All that the page can do to the river, or ask of it. This module runs as Wasm, which is several
// times as fast as JavaScript here. A World stays inside it, and the page gets plain copies.
import ./model/river { River }
import ./model/weather { Weather }
import ./texels

pub unique type World { river: River }

export fn new() -> World { World { river: River() } }

export fn step(edit world: World) { _ = world.river.step() }

export fn weather_of(world: World) -> Weather { world.river.weather }

export fn ground_texels(world: World) -> List<F32> { texels.of_ground(world.river) }

export fn flow_texels(world: World) -> List<F32> { texels.of_flow(world.river) }
