// What the weather does to the whole picture: the shadows of clouds, the gloom of a storm, and
// rain.
import graphics as g
import shading { Rgb, Rgba, Vec2, fract, mix, noise, rgb, smoothstep, srgb, vec2, white }
import ./paint { Shot, square_random }

pub fn draw(edit pass: g.RenderPass, shot: Shot) {
  rain = shot.weather.rain()
  pass.fill_with_alpha(
    :multiply,
    pixel => daylight(pixel.position_2d(), pixel.uv, rain, shot).opaque(),
  )
  if rain > 0 {
    pass.fill_with_alpha(:alpha, pixel => rainfall(pixel.uv, rain, shot))
  }
}

fn daylight(at: Vec2, uv: Vec2, rain: F32, shot: Shot) -> Rgb {
  blown = at * 0.022 - vec2(0.03, 0.012) * shot.time
  cloud = smoothstep(0.56, 0.75, noise(blown) * 0.75 + noise(blown * 3.1) * 0.25)
  vignette = 1 - (uv - vec2(0.5, 0.5)).length_squared() * 0.5
  white.mix(rgb(0.8, 0.82, 0.9), rain) * white.mix(rgb(0.72, 0.76, 0.86), cloud) * vignette
}

// Each narrow lane of the window has its own drops, which fall at a slant.
fn rainfall(uv: Vec2, rain: F32, shot: Shot) -> Rgba {
  on_screen = uv * shot.view.size / shot.view.size.y
  lane = (on_screen.x - on_screen.y * 0.3) * 110
  fall = on_screen.y * 9 - shot.time * 14 + square_random(vec2(lane, 0)) * 9
  is_falling = square_random(vec2(lane, fall), 1) < rain * 0.1
  streak = smoothstep(0.25, 0.05, (fract(lane) - 0.5).abs()) * smoothstep(0.4, 1, fract(fall))
  srgb(0xdce8f5).with_alpha(if is_falling { streak * 0.2 } else { 0 })
}
