// What spring adds to the picture: melted drops leaping back to their pans, and the flowers that
// come up where they lay.
import gpu
import graphics { RenderPass }
import shading { Quad, Rgb, Rgba, Vec2, abs, cos, rgb, saturate, srgb, vec2, white }
import ../rules/land { Cell }
import ../rules/sun
import ../rules/water { Echo, leap_ticks }
import ../rules/world { World }
import ./brush { Brush, line, paint_each }
import ./light { Light }

// How much of the snow has gone, from 0 to 1. It comes back in summer's last night.
pub fn progress(world: World) -> F32 {
  match world.season {
    :winter(_) | :last_night => 0
    // After a silent winter there's no ice to go by, and the snow goes by dawn.
    :spring(0, dawn) => saturate(1 - F32(dawn - world.tick) / (sun.ticks_per_day - sun.frost))
    :spring(layers, _) => 1 - F32(world.water.ice.layers.size) / F32(layers)
    :summer(ends_at) => saturate(F32(ends_at - world.tick) / 450)
  }
}

pub data Leap { head: Vec2, tail: Vec2, color: Rgb }

pub fn Leap.of(echo: Echo, world: World) -> Leap {
  (from, to) = (echo.from.center(), world.water.pans[echo.note.pan].mouth().center())
  flown = 1 - F32(echo.lands_at - world.tick) / leap_ticks
  Leap {
    head: arc(from, to, flown),
    tail: arc(from, to, max(flown - 0.06, 0)),
    color: srgb(echo.note.pitch.color),
  }
}

// The arc goes high enough that the drop comes down into the pan from above.
fn arc(from: Vec2, to: Vec2, flown: F32) -> Vec2 {
  height = 20 + abs(to.y - from.y) * 0.5
  from.mix(to, flown) - vec2(0, height * 4 * flown * (1 - flown))
}

fn Leap.paint(self, at: Vec2, light: Light) -> Rgba {
  behind = (at - @head).length() / ((@tail - @head).length() + 5)
  body = line(at, @tail, @head) - 2.3 * (1 - behind)
  var brush = Brush { pixel: light.pixel }
  brush.fill(body - 0.6, white, 0.85)
  brush.fill(body, @color)
  brush.paint
}

pub fn draw_leaps(edit pass: RenderPass, world: World, light: Light) {
  paint_each(
    edit pass,
    gpu.Buffer.of(world.water.echoes.map(echo => Leap.of(echo, world))),
    light,
    leap => Quad.square(leap.head, (leap.tail - leap.head).length() + 4),
    Leap.paint,
  )
}

// A flower opens as the thaw goes on from `opens_at`.
data Flower { at: Vec2, color: Rgb, opens_at: F32 }

pub type Meadow { flowers: List<Flower> = [] }

pub fn Meadow.new() -> Meadow { Meadow {} }

pub fn is_fertile(cell: Cell) -> Bool { shading.random(cell.index()) < 0.3 }

// All of a spring's flowers are sown at once, each to open when the ice on it has melted.
pub fn Meadow.follow(edit self, world: World) {
  layer_count = world.winter_ice.size
  if layer_count == 0 { @flowers.clear() }
  if not @flowers.is_empty() { return }

  for k, layer in world.winter_ice {
    if layer.puddle.cells.last() is some(cell) and is_fertile(cell) {
      color = srgb(layer.puddle.note.pitch.color)
      @flowers.push(Flower { at: cell.center(), color, opens_at: 1 - F32(k) / F32(layer_count) })
    }
  }
}

pub fn Meadow.draw(self, edit pass: RenderPass, light: Light) {
  paint_each(
    edit pass,
    gpu.Buffer.of(@flowers),
    light,
    flower => Quad.square(flower.at, 6),
    Flower.paint,
  )
}

fn Flower.paint(self, place: Vec2, light: Light) -> Rgba {
  size = saturate((light.thaw - min(@opens_at, 0.97)) * 35) + 0.001
  at = (place - @at) / size
  var brush = Brush { pixel: light.pixel / size }
  brush.fill(line(at, Vec2.zero(), vec2(0.6, 5)) - 0.3, rgb(0.03, 0.12, 0.03))
  brush.fill(at.length() - 2 - cos(at.y.atan2(at.x + 0.001) * 5 + @at.x) * 0.45, @color * 1.3)
  brush.fill(at.length() - 0.7, rgb(1.2, 1.1, 0.7))
  brush.paint
}
