// The canvas, and the loop that runs a visit on it.
import browser
import gpu
import graphics
import page
import extra/gestures
import extra/zoomable/buttons
import ./almanac
import ./dresser
import ./music
import ./pace { Pace }
import ./scene/scene { Scene }
import ./viewport
import ./visit { Input, Visit }

// All that can lie over the picture. The village makes room for the fixed panels, but not for the
// help or a tooltip.
const fixed_panels: List<Text> = ["main > header", "main > nav", ".dresser", ".zoom-corner > *"]
const passing_panels: List<Text> = ["dialog", ".floating-panel"]

pub var pace = Pace.ordinary
var has_gpu: Bool? = none
var gpus_found = 0
var inputs: List<Input> = []
var zoom = 1.0
var cursor: Literal = "auto"

// A browser may take its GPU away, as after a long sleep, and then have none for a while.
task find_gpu {
  loop {
    @has_gpu = await gpu.start()
    if @has_gpu == true {
      @gpus_found += 1
      await gpu.lost()
      @has_gpu = none
    }

    await sleep(2s)
  }
}

pub fn set_pace(chosen: Pace) { @pace = chosen }

// The visit is far too large for a var, so handlers leave their input for its next frame.
pub fn send(input: Input) {
  if @has_gpu == true { @inputs.push(input) }
}

// A scene goes with its GPU, but the visit carries on with the next one.
fn play(canvas: HTMLCanvasElement, seed: Int, day: Int) {
  // Playing the earlier days can take seconds, so the page finishes loading first.
  _ = await Window.next_frame()
  var visit = Visit(seed, day)
  loop {
    if @has_gpu == true { await play_until_gpu_is_lost(canvas, edit visit) }

    // No input is heard without a GPU, so a drag can't outlast one.
    visit.handle(:interrupt)
    _ = await Window.next_frame()
  }
}

fn play_until_gpu_is_lost(canvas: HTMLCanvasElement, edit visit: Visit) {
  gpu_number = @gpus_found
  var scene = Scene(visit.world), last_frame: F64? = none
  loop {
    now = await Window.next_frame()
    if @has_gpu != true or @gpus_found != gpu_number { return }

    // No time passes before the first frame, so the drops that are in the air are seen. A hidden
    // tab gets no frames, so the gap is limited.
    play_frame(canvas, edit visit, edit scene, min(now - (last_frame else now), 100.0) / 1000.0)
    last_frame = now
  }
}

fn play_frame(canvas: HTMLCanvasElement, edit visit: Visit, edit scene: Scene, seconds: F64) {
  graphics.resize_to_display(canvas)
  (width, height) = (F64(max(canvas.client_width, 1)), F64(max(canvas.client_height, 1)))
  fixed = fixed_panels.filter_map(panel => page.rect(panel))
  visit.viewport.resize(width, height, among: fixed)
  visit.viewport.panels = fixed + passing_panels.filter_map(panel => page.rect(panel))
  visit.viewport.dresser = page.rect(".dresser")
  for input in replace(edit @inputs, []) { visit.handle(input) }

  strikes = visit.advance(seconds, @pace)
  almanac.follow(visit, strikes, seconds)
  dresser.follow(visit)
  music.play(strikes, visit.viewport, seconds, @pace)
  choice = visit.choice()
  scene.follow(visit.world, F32(seconds))
  scene.draw(canvas, visit.world, visit.drawn_pans, choice.as_pan()?.id, visit.viewport.camera())
  @zoom = visit.viewport.zoom.scale
  @cursor = match choice {
    :pan(_) => if visit.world.held is none { "grab" } else { "grabbing" }
    :icicle(icicle) if visit.why_no_drop(icicle) is none => "pointer"
    :icicle(_) | :nothing => "auto"
  }
}

fn point_to(event: PointerEvent) {
  send(if event.touch { :touch(event.x, event.y) } else { :point(event.x, event.y) })
}

pub view Stage(seed: Int, day: Int) {
  var pointers = gestures.Pointers()

  fn press(event: PointerEvent) {
    if event.button != 0 { return }
    @pointers.press(event)

    // A second finger begins a pinch.
    if @pointers.count() > 1 { return send(:interrupt) }
    point_to(event)
    send(:press)
  }

  fn move(event: PointerEvent) {
    point_to(event)
    if @pointers.move(event) is some(motion) { send(:motion(motion)) }
  }

  <canvas
    style.cursor={@cursor}
    role="img"
    aria-label="A steep village hung with icicles, which drip into pans. The pans overflow into striped ice."
    on.mount={await play(element, seed, day)}
    on.pointerdown={press(event)}
    on.pointermove={move(event)}
    on.pointerup={send(if @pointers.lift(event) { :tap } else { :release })}
    on.pointercancel={
      @pointers.cancel(event)
      send(:interrupt)
    }
    on.pointerleave={send(:leave)}
    on.wheel.prevent={send(:motion(gestures.wheel(event, always_zooms: true)))}
  ></canvas>
  <div class="zoom-corner">
    <buttons.Buttons
      can_zoom_in={@zoom < viewport.most_zoom}
      can_zoom_out={@zoom > 1.0}
      on.zoom={send(:magnify(value))}
    />
  </div>
  if @has_gpu == false { <p class="alert">"This page needs WebGPU."</p> }
}
