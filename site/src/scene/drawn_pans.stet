// The pans as they're drawn, with their splashes. They follow the world's pans in real time.
import gpu
import graphics { RenderPass }
import shading { Vec2 }
import ../rules/land { Cell }
import ../rules/pans { Pan }
import ../rules/world { Strike, World }
import ./brush { paint_each }
import ./kitchenware { Look }
import ./light { Light }
import ./splashes { Splash }

// `tick` is the world's, as of the last frame.
pub type DrawnPans { pub readonly looks: List<Look>, splashes: List<Splash> = [], tick: Int }

pub fn DrawnPans.new(world: World) -> DrawnPans {
  DrawnPans { looks: world.water.pans.map(Look.of), tick: world.tick }
}

pub fn DrawnPans.follow(edit self, world: World, strikes: [Strike], seconds: F32) {
  ticks = F32(world.tick - replace(edit @tick, world.tick))
  for pan in world.water.pans {
    // A pan that comes out of the dresser appears where it is, and doesn't slide there.
    if pan.id == @looks.size { @looks.push(Look.of(pan)) }
    if @looks[pan.id].opacity == 0 { @looks[pan.id] = Look.of(pan) }

    unpoured = world.water.unpoured(pan.id)
    @looks[pan.id].fade(pan, world.tick)
    @looks[pan.id].move(pan, pan.is_pouring(unpoured), seconds, ticks)
    if world.season is not :spring(_, _) { @looks[pan.id].fill(pan, unpoured) }
  }

  // Splashes fade a little sooner in a hurry, or they would hide the village.
  for edit splash in @splashes { splash.age += max(seconds, ticks / 300) }
  @splashes.retain(splash => splash.age < splashes.lifetime)
  for strike in strikes {
    @looks[strike.note.pan].ring(world.water.pans[strike.note.pan], strike.note.pitch)
    @splashes.push(Splash.of(strike))
  }
}

// Whether the pan is drawn at this place, or `within` so many cells of it.
pub fn DrawnPans.shows(self, pan: Size, place: Vec2, within: F32 = 0) -> Bool {
  @looks.get(pan) is some(look) and look.opacity > 0 and look.gap_to(place) < within
}

// Whether the pan leans over this tip, and also would once it's fully tipped. One that only sweeps
// past a tip doesn't hide its drop for long.
pub fn DrawnPans.leans_over(self, pan: Pan, tip: Cell) -> Bool {
  lean = @looks.get(pan.id)?.tilt else return false
  lean > 0.1
    and not pan.is_inside()
    and [lean, 1].all(tilt => kitchenware.gap_to(pan, tip.center(), tilt: tilt) < 0)
}

pub fn DrawnPans.draw(self, edit pass: RenderPass, light: Light, chosen_pan: Size?) {
  var looks = copy @looks
  if chosen_pan is some(pan) { looks[pan].is_chosen = true }
  paint_each(edit pass, gpu.Buffer.of(looks), light, Look.quad, Look.paint)
  paint_each(edit pass, gpu.Buffer.of(@splashes), light, Splash.quad, Splash.paint)
}
