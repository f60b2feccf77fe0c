// The dresser as it's seen on the page, with a shelf for each kind of pan.
import icons { Icon }
import extra/gestures
import ./css_colors { css_color }
import ./rules/pans { Kind, capacity, pitches_per_pan }
import ./rules/scale { Pitch }
import ./rules/water { spares_of_each_kind }
import ./scene/kitchenware { has_ears, metal_of }
import ./stage
import ./visit { Visit }

var counts: List<Int> = List.filled(Kind.all.size, spares_of_each_kind)
var is_open = true

// The kind of the pan that would go in, if it were let go now.
var arriving: Kind? = none

pub fn follow(visit: Visit) {
  @counts = Kind.all.map(kind => visit.world.water.count_inside(kind))
  @is_open = visit.world.is_dresser_open()
  @arriving = if @is_open { visit.pan_over_dresser()?.kind } else { none }
}

fn pitches_of(kind: Kind) -> List<Pitch> {
  List.filled_by(pitches_per_pan, k => kind.pitch_at(k * capacity / pitches_per_pan))
}

pub view Dresser() {
  <section
    class="dresser"
    class.shut={not @is_open}
    class.receiving={@arriving is not none}
    aria-label={if @is_open { "Dresser" } else { "Dresser, shut until next winter" }}
  >
    for kind in Kind.all { <Shelf kind={kind} count={@counts[Int(kind)]}/> }
  </section>
}

// A shelf that has nothing to give can still be pressed, so that the hint can say why.
view Shelf(kind: Kind, count: Int) {
  var pointers = gestures.Pointers()
  var has_dragged = false

  fn press(event: PointerEvent) {
    if event.button != 0 { return }
    @pointers.press(event)
    if @pointers.count() == 1 { @has_dragged = false }
  }

  fn move(event: PointerEvent) {
    if @pointers.move(event) is none { return }
    (x, y) = (event.client_x, event.client_y)
    stage.send(if @has_dragged { :point(x, y) } else { :drag_out(kind, x, y) })
    @has_dragged = true
  }

  fn lift(event: PointerEvent) {
    @pointers.cancel(event)
    if not @has_dragged { return }
    stage.send(:end_drag)
    stage.send(:leave)
  }

  // A mouse's drag ends with a click too. A key's click has no count.
  fn click(event: PointerEvent) {
    if event.click_count == 0 or not @has_dragged { stage.send(:take_out(kind)) }
  }

  <button
    class="plain"
    class.bare={count == 0}
    class.arriving={@arriving == kind}
    aria-label="{kind.label}, {count} inside"
    on.pointerdown={press(event)}
    on.pointermove={move(event)}
    on.pointerup={lift(event)}
    on.pointercancel={lift(event)}
    on.click={click(event)}
  >
    <span class="nook">
      <Portrait kind={kind}/>
      <span class="door"><span class="lock"><Icon name={icons.lock}/></span></span>
    </span>
    <span class="trim">
      for pitch in pitches_of(kind) {
        <i style.background-color={css_color(pitch.color)}></i>
      }
    </span>
    <span class="name">{kind.label}</span>
    <span class="count">"{count}"</span>
  </button>
}

// It's measured in the land's cells, from the middle of the pan's base.
view Portrait(kind: Kind) {
  (radius, depth, metal) = (F64(kind.radius) + 0.5, F64(kind.depth), metal_of(kind))
  handles = if has_ears(kind) {
    "M{-radius} {2.0 - depth} h-2.2 v2.2 h2.2 M{radius} {2.0 - depth} h2.2 v2.2 h-2.2"
  } else {
    "M{-radius} {1.8 - depth} l{-radius - 1.0} -2.5"
  }

  left = if has_ears(kind) { -17.0 } else { -17.0 - radius / 2.0 }

  <svg class="pan" viewBox="{left} -16 34 16.5" aria-hidden="true" style.color={css_color(metal)}>
    <path class="handles" d={handles}/>
    <path d="M{-radius} {-depth} V-2.8 q0 2.8 2.8 2.8 H{radius - 2.8} q2.8 0 2.8 -2.8 V{-depth} z"/>
    <path
      class="shade"
      d="M{radius * 0.45} {-depth} V0 H{radius - 2.8} q2.8 0 2.8 -2.8 V{-depth} z"
    />
    <path class="gleam" d="M{-radius * 0.55} {2.2 - depth} V-2"/>
    <rect x={-radius - 0.8} y={-depth - 0.7} width={radius * 2.0 + 1.6} height="1.5" rx="0.7"/>
  </svg>
}
