// Charts of the ice for shaders to read. They have one texel for each cell of the land, in the
// colour of the note that lies there.
import gpu
import graphics { Frame, RenderPass, Texture }
import shading { Rgb, Rgba, Vec2, srgb, transparent, vec2 }
import ../rules/ice { Ice, Layer }
import ../rules/land
import ../rules/trickles { Puddle }
import ../rules/village { Village }
import ./relief

// `sharp` has the day's puddles as well as what's `frozen`, and `soft` is a blur of it.
pub data Chart { relief: Texture, frozen: Texture, sharp: Texture, soft: Texture }

// Ice grows and melts only at its newest end. So the older layers stay on the GPU, in batches, and
// only the last few are sent for each frame.
pub type Charter { relief: Texture, batches: List<Batch> = [] }

const batch_size = 200

data Dab { at: Vec2, color: Rgb }
data Batch { dabs: gpu.Buffer<Dab>, newest: Layer }

pub fn Charter.new(village: Village) -> Charter { Charter { relief: relief.of(village) } }

pub fn Charter.follow(edit self, ice: Ice) {
  while @batches.last() is some(batch) and ice.layers.get(@batched() - 1) != batch.newest {
    _ = @batches.pop()
  }

  while @batched() + batch_size <= ice.layers.size {
    layers = ice.layers[@batched()..@batched() + batch_size]
    @batches.push(Batch { dabs: dabs_of_layers(layers), newest: layers[batch_size - 1] })
  }
}

fn Charter.batched(self) -> Int { @batches.size * batch_size }

pub fn Charter.chart(self, edit frame: Frame, ice: Ice) -> Chart {
  frozen = frame.render_to_texture(land.width, land.height, transparent, (edit pass) => {
    for batch in @batches { draw_dabs(edit pass, batch.dabs) }
    draw_dabs(edit pass, dabs_of_layers(ice.layers[@batched()..]))
  })

  sharp = frame.render_to_texture(land.width, land.height, transparent, (edit pass) => {
    pass.fill_with_alpha(:replace, pixel => frozen.load(pixel.column(), pixel.row()))
    draw_dabs(edit pass, gpu.Buffer.of(ice.puddles.flat_map(dabs_of)))
  })

  soft = frame.render_to_texture(land.width, land.height, transparent, (edit pass) => {
    pass.fill_with_alpha(:replace, pixel => blurred(sharp, pixel.position_2d(), vec2(0.6, 0.5)))
  })

  Chart { relief: @relief, frozen, sharp, soft }
}

fn dabs_of(puddle: Puddle) -> List<Dab> {
  color = srgb(puddle.note.pitch.color)
  puddle.cells.map(cell => Dab { at: cell.center(), color })
}

fn dabs_of_layers(layers: [Layer]) -> gpu.Buffer<Dab> {
  gpu.Buffer.of(layers.flat_map(layer => dabs_of(layer.puddle)))
}

fn draw_dabs(edit pass: RenderPass, dabs: gpu.Buffer<Dab>) {
  pass.draw_points(dabs, :replace, dab => (dab.at, dab.color.opaque()))
}

// A window can show more than the land, and there's no ice out there.
pub fn read(chart: Texture, at: Vec2) -> Rgba {
  is_on_land = 0 <= at.x <= land.width and 0 <= at.y <= land.height
  if is_on_land { chart.sample(at / land.size) } else { transparent }
}

pub fn blurred(chart: Texture, at: Vec2, reach: Vec2) -> Rgba {
  mirrored = vec2(reach.x, -reach.y)
  falling = read(chart, at + reach) + read(chart, at - reach)
  rising = read(chart, at + mirrored) + read(chart, at - mirrored)
  (falling + rising) / 4
}
