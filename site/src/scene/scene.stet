// Draws the world, from far to near.
import browser
import gpu
import graphics { Frame, RenderPass }
import shading { Camera2d, Rgb, Rgba, Vec2, black, modulo, transparent }
import ../rules/village { Ledge, Mountain }
import ../rules/world { World }
import ./brush { paint_each }
import ./chalets { Facade }
import ./chart { Chart, Charter }
import ./drawn_pans { DrawnPans }
import ./drips { Bead, Spike, Thread }
import ./figures { Figure }
import ./guides
import ./hillside
import ./light { Light }
import ./pines { Pine }
import ./sky
import ./stripes
import ./thaw { Meadow }
import ./weather { Weather }

pub type Scene {
  mountain: Mountain,
  streets: gpu.Buffer<Ledge>,
  rock_shelves: gpu.Buffer<Ledge>,
  facades: gpu.Buffer<Facade>,
  pines: gpu.Buffer<Pine>,
  icicles: gpu.Buffer<Spike>,
  charter: Charter,
  meadow: Meadow,
  weather: Weather,
  seconds: F32 = 0,
}

pub fn Scene.new(world: World) -> Scene {
  village = world.village
  facades = village.houses.map(Facade.of)
  Scene {
    mountain: village.mountain,
    streets: gpu.Buffer.of(village.streets),
    rock_shelves: gpu.Buffer.of(village.rock_shelves),
    facades: gpu.Buffer.of(facades),
    pines: gpu.Buffer.of(pines.plant(village)),
    icicles: gpu.Buffer.of(world.eave_icicles.map(Spike.of)),
    charter: Charter(village),
    meadow: Meadow(),
    weather: Weather(facades),
  }
}

// Catches up with the world, after `seconds` of real time.
pub fn Scene.follow(edit self, world: World, seconds: F32) {
  // The clock wraps each hour, before an F32 gets too coarse to animate by.
  @seconds = modulo(@seconds + seconds, 3600)
  @charter.follow(world.water.ice)
  @meadow.follow(world)
}

pub fn Scene.draw(
  self,
  canvas: HTMLCanvasElement,
  world: World,
  drawn_pans: DrawnPans,
  chosen_pan: Size?,
  camera: Camera2d,
) {
  var frame = Frame.new(canvas)
  light = Light(world.tick, @seconds, camera.size.y / F32(frame.height), thaw.progress(world))

  // The land is painted in its own colours first, so that one shader can light all of it.
  land = frame.render_to_texture(frame.width, frame.height, transparent, (edit pass) => {
    pass.camera = camera
    @paint_land(edit pass, light)
  })

  ice = @charter.chart(edit frame, world.water.ice)
  (seed, beads) = (@mountain.seed, drips.beads_of(world))
  frame.render_to_screen(black, (edit pass) => {
    pass.camera = camera
    pass.fill(pixel => lit(pixel.sample(land, pixel.uv), pixel.position_2d(), ice, light, seed))
    @weather.draw(edit pass, world, light)
    @draw_drips(edit pass, world, ice, light)
    paint_beads(edit pass, beads.filter(bead => not bead.is_in_front), light)
    if world.held is not none and world.season is :winter(_) {
      guides.draw(edit pass, world, light)
    }

    paint_villagers(edit pass, world, light)
    thaw.draw_leaps(edit pass, world, light)
    drawn_pans.draw(edit pass, light, chosen_pan)
    paint_beads(edit pass, beads.filter(bead => bead.is_in_front), light)
  })
}

// The land's paint in this moment's light, with the sky behind it and the ice in front.
fn lit(paint: Rgba, at: Vec2, ice: Chart, light: Light, seed: F32) -> Rgb {
  sunlight = light.sun_color() * stripes.sunshine(ice, at, light)
  var color = paint.rgb() * (light.ambient() + sunlight + stripes.glow(ice, at))
  if paint.a < 0.999 { color += sky.color_at(at, light, seed) * (1 - paint.a) }

  glaze = stripes.paint(ice, at, light)
  color * (1 - glaze.a) + glaze.rgb() + light.shafts(at)
}

fn Scene.draw_drips(self, edit pass: RenderPass, world: World, ice: Chart, light: Light) {
  pass.draw_quads(
    @icicles,
    :premultiplied,
    spike => spike.quad(),
    (pixel, spike) => {
      spike.paint(pixel.position_2d(), light, stripes.sunshine(ice, spike.tip(), light))
    },
  )

  fed = gpu.Buffer.of(world.fed_icicles.map(Spike.of))
  pass.draw_quads(
    fed,
    :premultiplied,
    spike => spike.quad(),
    (pixel, spike) => {
      spike.paint(pixel.position_2d(), light, light.sunshine(spike.tip()))
    },
  )

  threads = gpu.Buffer.of(world.water.trickles.flat_map(drips.threads_of))
  paint_each(edit pass, threads, light, Thread.quad, Thread.paint)
}

fn Scene.paint_land(self, edit pass: RenderPass, light: Light) {
  mountain = @mountain
  pass.fill_with_alpha(
    :replace,
    pixel => hillside.paint_mountain(mountain, pixel.position_2d(), light),
  )
  paint_each(edit pass, @streets, light, hillside.ledge_quad, hillside.paint_street)
  paint_each(edit pass, @pines, light, Pine.quad, Pine.paint)
  paint_each(edit pass, @rock_shelves, light, hillside.ledge_quad, hillside.paint_shelf)
  @meadow.draw(edit pass, light)
  paint_each(edit pass, @facades, light, Facade.quad, Facade.paint)
}

fn paint_beads(edit pass: RenderPass, beads: [Bead], light: Light) {
  paint_each(edit pass, gpu.Buffer.of(beads), light, Bead.quad, Bead.paint)
}

fn paint_villagers(edit pass: RenderPass, world: World, light: Light) {
  figures = gpu.Buffer.of(world.villagers.map(Figure.of))
  paint_each(edit pass, figures, light, Figure.quad, Figure.paint)
}
