// Snowflakes, chimney smoke and the sparkle of the frost. They have no state, since the time alone
// says where each is.
import gpu
import graphics { RenderPass }
import shading {
  Quad, Rgba, Vec2, abs, fract, modulo, random, rgb, saturate, sin, smoothstep, sqrt, vec2,
}
import ../rules/land
import ../rules/sun
import ../rules/world { World }
import ./chalets { Facade }
import ./light { Light }

// The snow falls through as many rows as a window can show, with the land at its smallest.
const snowy_rows = land.height * 3 / 2
const flake_count = 4500
const puffs_per_chimney = 7
const sparkle_ticks = 150

// `rank` runs from 0 to 1, and only the heaviest snow has the flakes whose rank is high.
data Flake { start: Vec2, size: F32, rank: F32 }
data Puff { chimney: Vec2, phase: F32 }
data Sparkle { at: Vec2, radius: F32 }

pub type Weather { flakes: gpu.Buffer<Flake>, puffs: gpu.Buffer<Puff> }

pub fn Weather.new(facades: [Facade]) -> Weather {
  flakes = List.filled_by(flake_count, k => Flake {
    start: vec2(random(3 * k) * 2 - 0.5, random(3 * k + 1)) * vec2(land.width, snowy_rows),
    size: 0.6 + random(3 * k + 2).powi(2),
    rank: F32(k) / flake_count,
  })

  warm = facades.filter(facade => facade.style != :chapel and facade.hue < 0.6)
  puffs = warm.flat_map(facade => List.filled_by(puffs_per_chimney, k => Puff {
    chimney: facade.foot + facade.chimney(),
    phase: F32(k) / puffs_per_chimney + facade.hue,
  }))

  Weather { flakes: gpu.Buffer.of(flakes), puffs: gpu.Buffer.of(puffs) }
}

pub fn Weather.draw(self, edit pass: RenderPass, world: World, light: Light) {
  pass.draw_quads(
    @puffs,
    :alpha,
    puff => puff.quad(light),
    (pixel, puff) => soft_dot(pixel.uv, (1 - puff.age(light)).powi(2) * 0.45, light),
  )
  pass.draw_quads(
    gpu.Buffer.of(sparkles(world)),
    :alpha,
    sparkle => Quad.square(sparkle.at, sparkle.radius),
    (pixel, _) => star(pixel.uv),
  )

  (heaviness, top) = (snowfall(world, light), pass.camera.top_left.y)
  pass.draw_quads(
    @flakes,
    :alpha,
    flake => flake.quad(heaviness, top, light),
    (pixel, _) => soft_dot(pixel.uv, 0.9, light),
  )
}

// It snows a little on winter nights, when the flakes can't be mistaken for drops, and hard as
// summer ends.
fn snowfall(world: World, light: Light) -> F32 {
  match world.season {
    :winter(_) | :last_night => (1 - light.day) * 0.25
    :spring(_, _) => (1 - light.day) * 0.25 * saturate(1 - light.thaw * 20)
    :summer(_) => smoothstep(1, 0.85, light.thaw) * (0.2 + sqrt(light.thaw))
  }
}

// A flake that has fallen out of sight begins again at the row that's at the window's `top`.
fn Flake.quad(self, heaviness: F32, top: F32, light: Light) -> Quad {
  y = top + modulo(@start.y + light.seconds * @size * 16 - top, snowy_rows)
  x = @start.x + y * 0.15 + sin(light.seconds * 0.9 + @start.y) * 5
  Quad.square(vec2(x, y), @size * saturate((heaviness - @rank) * 30))
}

fn Puff.age(self, light: Light) -> F32 { fract(@phase + light.seconds * 0.16) }

fn Puff.quad(self, light: Light) -> Quad {
  age = @age(light)
  Quad.square(@chimney + vec2(age * 10 + sin(@phase * 40) * 3, -24) * age, 2 + age * 6)
}

// The night's new band glitters for a moment as it freezes.
fn sparkles(world: World) -> List<Sparkle> {
  (layers, age) = (world.water.ice.layers, sun.time_of_day(world.tick) - sun.frost)
  if world.season is not :winter(_) or not 0 <= age < sparkle_ticks { return [] }

  band = layers.filter(layer => layer.night == layers.last()?.night)
  band.filter_map(layer => layer.puddle.cells.first()).map(cell => {
    peak = 0.25 + random(cell.index()) * 0.5
    Sparkle {
      at: cell.center(),
      radius: 8 * smoothstep(0.25, 0, abs(F32(age) / sparkle_ticks - peak)),
    }
  })
}

fn soft_dot(uv: Vec2, opacity: F32, light: Light) -> Rgba {
  (light.ambient() + 0.35).with_alpha(smoothstep(0.5, 0.15, (uv - 0.5).length()) * opacity)
}

fn star(uv: Vec2) -> Rgba {
  rgb(0.9, 0.97, 1).with_alpha(smoothstep(0.7, 0.4, sqrt(abs(uv.x - 0.5)) + sqrt(abs(uv.y - 0.5))))
}
