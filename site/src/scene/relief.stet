// A picture of the basins' shapes, which makes whatever ice fills them look round. Its red is how
// much of a stripe's colour shows, and its green is how much the surface shines.
import gpu
import graphics { Sampler, Texture, create_texture_by_drawing }
import shading {
  Camera2d, Quad, Rgb, Rgba, Vec2, exp, fract, noise, rgb, smoothstep, transparent, vec2,
}
import ../rules/basins { Step }
import ../rules/land
import ../rules/village { Mountain, Village }

const texels_per_cell = 2

pub fn of(village: Village) -> Texture {
  (mountain, steps) = (village.mountain, gpu.Buffer.of(basins.terrace_steps(village)))
  create_texture_by_drawing(
    land.width * texels_per_cell,
    land.height * texels_per_cell,
    transparent,
    (edit pass) => {
      pass.camera = Camera2d { top_left: Vec2.zero(), size: land.size }
      pass.fill(pixel => gully(mountain, pixel.position_2d()))
      pass.draw_quads(
        steps,
        :replace,
        step => Quad.rectangle(step.center, step.half_size * 2, 0),
        (pixel, step) => terrace(step, pixel.position_2d()),
      )
    },
    sampler: Sampler { repeats: false, mipmaps: false },
  )
}

fn gully(mountain: Mountain, at: Vec2) -> Rgb {
  across = fract(basins.gully_at(mountain, at)) * 2 - 1
  streak = exp(-((across + 0.42) * 5.5).powi(2)) * (0.15 + noise(at * vec2(0.2, 0.09)) * 0.6)
  rgb(1 - smoothstep(-0.1, 0.9, across) * 0.4, streak + across.powi(8) * 0.42, 0)
}

fn terrace(step: Step, at: Vec2) -> Rgba? {
  if not step.holds(at) { return none }
  from = (at - step.center) / step.half_size
  ribs = noise(at * vec2(0.8, 0.1))
  rgb(
    1 - smoothstep(-0.2, 1, from.y) * (0.3 + ribs * 0.4),
    smoothstep(-0.4, -0.85, from.y) * 0.7,
    0,
  ).opaque()
}
