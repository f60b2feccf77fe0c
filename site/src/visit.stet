// A person's visit to one village: the world, their view of it, and what they do to them.
import shading { Vec2, vec2 }
import extra/gestures { Motion }
import ./pace { Pace }
import ./rules/icicles { Icicle }
import ./rules/land { Cell }
import ./rules/pans { Kind, Pan }
import ./rules/scale { Pitch }
import ./rules/sun
import ./rules/world { NoDrop, Strike, World, most_ticks_a_frame }
import ./scene/drawn_pans { DrawnPans }
import ./scene/drips { Spike }
import ./scene/kitchenware
import ./scene/thaw
import ./viewport { Viewport }

part visit/choice
part visit/dresser
part visit/flicks
part visit/hand
part visit/refusals

// The page opens in the second week, so that there's some ice to see.
pub const usual_day = 8

// The days before it have to be played as the page loads, so the address can't ask for too many.
const latest_day = 40

pub fn morning_of(day: Int) -> Int { (day.clamp(1, latest_day) - 1) * sun.ticks_per_day + 300 }

// A point is in the window's CSS pixels, and a nudge is in cells. A `touch` is a finger's point. A
// `release` over the dresser puts a pan away, which an `interrupt` never does. A `tap` is the
// release of a press that went nowhere. An `end_drag` releases only a pan that the pointer holds,
// since the dresser may have given none.
pub type Input =
  | point(x: F64, y: F64)
  | touch(x: F64, y: F64)
  | leave
  | press
  | release
  | tap
  | interrupt
  | motion(Motion)
  | magnify(F64)
  | next_pan
  | nudge(dx: Int, dy: Int)
  | take_out(Kind)
  | drag_out(kind: Kind, x: F64, y: F64)
  | end_drag
  | put_away

// `drawn_pans` has the pans as they're drawn, which is what a press goes by. `ticks_due` begins at
// a half, so that a frame's jitter doesn't decide whether it gets a tick.
//
// The last three fields each have a life of their own, so any of them can be set together:
// - `hand` starts afresh whenever the hand is emptied, or given another pan.
// - `pressed` is the icicle that a press began on, until that press ends. The hand was empty then,
//   but the keys or a second finger can fill it meanwhile.
// - `refused` stays until the visitor goes on to something else.
pub type Visit {
  pub readonly world: World,
  pub readonly drawn_pans: DrawnPans,
  pub viewport: Viewport,
  ticks_due: F64 = 0.5,
  pointer: Pointer? = none,
  hand: Hand = Hand {},
  pressed: Icicle? = none,
  refused: Refused? = none,
}

pub fn Visit.new(seed: Int, day: Int) -> Visit {
  world = World.after(seed, morning_of(day))
  Visit { drawn_pans: DrawnPans(world), world, viewport: Viewport() }
}

pub fn Visit.handle(edit self, input: Input) {
  // A pan becomes the visitor's just when they move it, press on it, put it down or take it out,
  // and is theirs unless they put it away.
  claim every pan: Size {
    @world.placed.has(pan)
      == (@world.water.is_in_play(pan)
        and ((old @world.placed).has(pan) or match input {
          :point(_, _) | :touch(_, _) | :end_drag =>
            old (@world.held == pan and @hand.grip is not none)
          :nudge(_, _) | :release | :tap | :interrupt => old @world.held == pan
          :press => old @world.held == pan or @world.held == pan
          :take_out(kind) | :drag_out(kind, _, _) =>
            old @world.can_take_out(kind) and (old @world.held == pan or @world.held == pan)
          :leave | :motion(_) | :magnify(_) | :next_pan | :put_away => false
        }))
  }

  // Only the pan in the hand is ever put away, and only by letting it go or by asking.
  claim every pan: Size {
    if (old @world.water).is_in_play(pan) and not @world.water.is_in_play(pan) {
      old @world.held == pan and input is :release | :tap | :end_drag | :put_away
    }
  }

  // Nothing that they do loses a pan or a note, or makes one up.
  claim @world.water.has_the_pans_of(old @world.water)
  claim every pitch: Pitch {
    @world.water.notes_owed(pitch) == (old @world.water).notes_owed(pitch)
  }

  // While the dresser is shut, no pan goes in or comes out.
  claim old @world.season is :winter(_) or @world.water.has_same_notes_as(old @world.water)

  // Only a tap with an empty hand makes a drop, and then just one, from the icicle that was
  // pressed. With or without a drop, a flick changes nothing else in the world.
  claim if input is :tap and old @world.held is none and old @pressed is some(icicle) {
    identical(@world, old @world) or @world.has_flicked(icicle, old @world)
  } else {
    @world.drops == old @world.drops
  }

  claim if input is :tap and old (@world.held is none and @world.season is :winter(_)) {
    if old @pressed is some(icicle)
        and (old @world).is_ready(icicle)
        and not (old self).is_under_leaning_pan(icicle) {
      @world.drops.size == old @world.drops.size + 1
    }
  }

  // Whatever makes a drop keeps the view still for 15 seconds. This checks `still_seconds`.
  claim if @world.drops.size > old @world.drops.size { @viewport.still_for == 15.0 }

  // A press on an icicle needs an empty hand and touches no pan. It's good for one tap at most.
  claim if input is :press and @pressed is not none {
    @world.held is none and identical(@world, old @world)
  }

  claim if input is not :press { @pressed is none or @pressed == old @pressed }
  claim if input is :tap | :release | :interrupt { @pressed is none }

  if @is_going_on(input) { @refused = none }
  match input {
    :point(x, y) => @point_at(Pointer { x, y })
    :touch(x, y) => @point_at(Pointer { x, y, is_finger: true })
    :leave => @pointer = none
    :press => @press()
    :release => @release()
    :tap => @tap()
    :interrupt => @let_go()
    :motion(motion) => if @hand.grip is none { @viewport.steer(motion) }
    :magnify(scale) => @viewport.magnify(scale)
    :next_pan => @pick_up_next()
    :nudge(dx, dy) => @nudge(dx, dy)
    :take_out(kind) => if @take_out(kind, @viewport.middle()) { @hand.is_offered = true }
    :drag_out(kind, x, y) => @drag_out(kind, Pointer { x, y })
    :end_drag => if @hand.grip is not none { @release() }
    :put_away => @put_away()
  }
}

// Lets real time pass, and returns the notes that were struck.
pub fn Visit.advance(edit self, seconds: F64, pace: Pace) -> List<Strike> {
  // A frame is drawn between two calls, and no note comes from a drop that the last one didn't
  // have.
  claim every strike in result { (old @world).shows_drop_of(strike) }
  claim @world.water.has_the_pans_of(old @world.water)

  // The view doesn't move in a pause, or while it's being kept still.
  claim if pace == :paused or old @viewport.still_for - seconds > 0.0 {
    identical(@viewport.zoom, old @viewport.zoom)
  }

  // The ticks that don't fit in a slow frame are lost, and not made up later.
  @ticks_due += seconds * pace.ticks_per_second
  strikes = @world.run_frame(@ticks_due.to_int_clamped(0, most_ticks_a_frame))
  @ticks_due -= @ticks_due.floor()
  @drawn_pans.follow(@world, strikes, F32(seconds))

  if edit @refused is some(refused) { refused.seconds_ago += seconds }
  if @world.held is none {
    @viewport.drift_after(strikes.map(strike => strike.at), seconds, is_paused: pace == :paused)
  }

  strikes
}
