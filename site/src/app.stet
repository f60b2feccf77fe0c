// The page: it steps the world 60 times a second, and draws it on each frame.
import browser
import gpu
import graphics
import shading { Camera2d, vec2 }
import ./rules/land
import ./rules/sun
import ./rules/world { Strike, World }
import ./scene/scene { Scene }

// The page opens in the second week, so that there's some ice to see.
const usual_day = 8

// The days before it have to be played as the page loads, so the address can't ask for too many.
const latest_day = 40

data Opening { seed: Int, day: Int }

fn morning_of(day: Int) -> Int { (day.clamp(1, latest_day) - 1) * sun.ticks_per_day + 300 }

var screen: HTMLCanvasElement? = none
var opening: Opening? = none
var has_gpu: Bool? = none

// A browser may take its GPU away, as after a long sleep, and then have none for a while.
task find_gpu {
  loop {
    @has_gpu = await gpu.start()
    if @has_gpu == true {
      await gpu.lost()
      @has_gpu = none
    }

    await sleep(2s)
  }
}

task play {
  run while @has_gpu == true and @screen is some(canvas) and @opening is some(opening)
  restart on @opening

  var world = World.after(opening.seed, morning_of(opening.day)), scene = Scene(world)
  var last_frame = await Window.next_frame(), ticks_due = 0.5
  loop {
    now = await Window.next_frame()

    // A hidden tab gets no frames, so the gap is limited.
    seconds = min(now - last_frame, 100.0) / 1000.0
    ticks_due += seconds * 60.0
    last_frame = now
    var strikes = List<Strike>()
    while ticks_due >= 1.0 {
      strikes.append(world.step())
      ticks_due -= 1.0
    }

    graphics.resize_to_display(canvas)
    camera = Camera2d { top_left: vec2(0, 0), size: vec2(land.width, land.height) }
    scene.follow(world, strikes, F32(seconds))
    scene.draw(canvas, world, camera)
  }
}

view Page(seed: Int = 1, day: Int = usual_day) at "/" {
  task open {
    restart on seed, day

    @opening = Opening { seed, day }
  }

  <main>
    <canvas
      role="img"
      aria-label="A mountain village in winter."
      on.mount={@screen = element}
    ></canvas>
    if @has_gpu == false { <p>"This page needs WebGPU."</p> }
  </main>
}
