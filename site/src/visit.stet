// A person's visit to one village: the world, their view of it, and what they do to them.
import shading { Vec2, vec2 }
import extra/gestures { Motion }
import ./pace { Pace }
import ./rules/icicles { Icicle }
import ./rules/land { Cell }
import ./rules/pans { Kind, Pan }
import ./rules/scale { Pitch }
import ./rules/sun
import ./rules/world { NoDrop, Strike, World, most_ticks_a_frame }
import ./scene/drawn_pans { DrawnPans }
import ./scene/drips { Spike }
import ./scene/kitchenware
import ./scene/thaw
import ./viewport { Viewport }

// The page opens in the second week, so that there's some ice to see.
pub const usual_day = 8

// The days before it have to be played as the page loads, so the address can't ask for too many.
const latest_day = 40

pub fn morning_of(day: Int) -> Int { (day.clamp(1, latest_day) - 1) * sun.ticks_per_day + 300 }

// A point is in the window's CSS pixels, and a nudge is in cells. A `touch` is a finger's point. A
// `release` over the dresser puts a pan away, which an `interrupt` never does. A `tap` is the
// release of a press that went nowhere. An `end_drag` releases only a pan that the pointer holds,
// since the dresser may have given none.
pub type Input =
  | point(x: F64, y: F64)
  | touch(x: F64, y: F64)
  | leave
  | press
  | release
  | tap
  | interrupt
  | motion(Motion)
  | magnify(F64)
  | next_pan
  | nudge(dx: Int, dy: Int)
  | take_out(Kind)
  | drag_out(kind: Kind, x: F64, y: F64)
  | end_drag
  | put_away

// Why the dresser or an icicle didn't do as it was asked.
pub type Refusal = shut | none_left(Kind) | no_drop(Icicle, NoDrop)

const refusal_seconds = 6.0

// A drop clings for far less time than it takes to read that it did.
const reading_seconds = 2.0

// It's in the window's pixels, since the view can move while the pointer stays still.
data Pointer { x: F64, y: F64, is_finger: Bool = false }

// By how many pixels it may miss an icicle.
fn Pointer.slack(self) -> F64 {
  if @is_finger { 16.0 } else { 4.0 }
}

// `grip` goes from the pointer to the base of the pan that it holds. `ticks_due` begins at a half,
// so that a frame's jitter doesn't decide whether it gets a tick. `offered` is a pan that was taken
// out by a click, until it's put down. `refused` is the last refusal, with how long ago it was.
// `pressed` is the icicle that a press began on, which is flicked if that ends as a tap.
// `drawn_pans` has the pans as they're drawn, which is what a press goes by.
pub type Visit {
  pub readonly world: World,
  pub readonly drawn_pans: DrawnPans,
  pub viewport: Viewport,
  pointer: Pointer? = none,
  grip: Vec2? = none,
  ticks_due: F64 = 0.5,
  offered: Size? = none,
  pressed: Icicle? = none,
  refused: (Refusal, F64)? = none,
}

pub fn Visit.new(seed: Int, day: Int) -> Visit {
  world = World.after(seed, morning_of(day))
  Visit { drawn_pans: DrawnPans(world), world, viewport: Viewport() }
}

pub fn Visit.handle(edit self, input: Input) {
  // A pan becomes the visitor's just when they move it, press on it, put it down or take it out,
  // and is theirs unless they put it away.
  claim every pan: Size {
    @world.placed.has(pan)
      == (@world.water.is_in_play(pan)
        and ((old @world.placed).has(pan) or match input {
          :point(_, _) | :touch(_, _) | :end_drag => old (@world.held == pan and @grip is not none)
          :nudge(_, _) | :release | :tap | :interrupt => old @world.held == pan
          :press => old @world.held == pan or @world.held == pan
          :take_out(kind) | :drag_out(kind, _, _) =>
            old @world.can_take_out(kind) and (old @world.held == pan or @world.held == pan)
          :leave | :motion(_) | :magnify(_) | :next_pan | :put_away => false
        }))
  }

  // Only the pan in the hand is ever put away, and only by letting it go or by asking.
  claim every pan: Size {
    if (old @world.water).is_in_play(pan) and not @world.water.is_in_play(pan) {
      old @world.held == pan and input is :release | :tap | :end_drag | :put_away
    }
  }

  // Nothing that they do loses a pan or a note, or makes one up.
  claim @world.water.has_the_pans_of(old @world.water)
  claim every pitch: Pitch {
    @world.water.notes_owed(pitch) == (old @world.water).notes_owed(pitch)
  }

  // While the dresser is shut, no pan goes in or comes out.
  claim old @world.season is :winter(_) or @world.water.has_same_notes_as(old @world.water)

  // Only a tap with an empty hand makes a drop, and then just one, from the icicle that was
  // pressed. With or without a drop, a flick changes nothing else in the world.
  claim if input is :tap and old @world.held is none and old @pressed is some(icicle) {
    identical(@world, old @world) or @world.has_flicked(icicle, old @world)
  } else {
    @world.drops == old @world.drops
  }

  claim if input is :tap and old (@world.held is none and @world.season is :winter(_)) {
    if old @pressed is some(icicle)
        and (old @world).is_ready(icicle)
        and not (old self).is_hidden(icicle) {
      @world.drops.size == old @world.drops.size + 1
    }
  }

  // Whatever makes a drop keeps the view still for 15 seconds. This checks `still_seconds`.
  claim if @world.drops.size > old @world.drops.size { @viewport.still_for == 15.0 }

  // A press on an icicle needs an empty hand and touches no pan. It's good for one tap at most.
  claim if input is :press and @pressed is not none {
    @world.held is none and identical(@world, old @world)
  }

  claim if input is not :press { @pressed is none or @pressed == old @pressed }
  claim if input is :tap | :release | :interrupt { @pressed is none }

  if input is :press | :release | :tap | :next_pan | :nudge(_, _) { @refused = none }
  match input {
    :point(x, y) => @point_at(Pointer { x, y })
    :touch(x, y) => @point_at(Pointer { x, y, is_finger: true })
    :leave => @pointer = none
    :press => @press()
    :release => @release()
    :tap => @tap()
    :interrupt => @let_go()
    :motion(motion) => if @grip is none { @viewport.steer(motion) }
    :magnify(scale) => @viewport.magnify(scale)
    :next_pan => @pick_up_next()
    :nudge(dx, dy) => @nudge(dx, dy)
    :take_out(kind) => if @take_out(kind, @viewport.middle()) { @offered = @world.held }
    :drag_out(kind, x, y) => @drag_out(kind, Pointer { x, y })
    :end_drag => if @grip is not none { @release() }
    :put_away => @put_away()
  }
}

fn Visit.place_of(self, pointer: Pointer) -> Vec2 { @viewport.place_at(pointer.x, pointer.y) }

fn Visit.point_at(edit self, pointer: Pointer) {
  @pointer = pointer
  at = @place_of(pointer)
  if @world.held is some(pan) and @grip is some(grip) { @world.hold(pan, Cell.under(at + grip)) }
}

fn Visit.press(edit self) {
  @pressed = @chosen_icicle()
  if @pressed is none { @pick_up() }
}

fn Visit.tap(edit self) {
  if @pressed.take() is some(icicle) and @world.held is none {
    match @why_no_drop(icicle) else @world.flick(icicle) {
      none => @viewport.keep_still()
      some(reason) => @refused = (:no_drop(icicle, reason), 0.0)
    }
  } else {
    @release()
  }
}

fn Visit.pick_up(edit self) {
  // A finger has no arrows to carry a pan from the middle of the view, so it can take hold there,
  // even by a near miss.
  drawn = @pan_under_pointer()
  is_in_hand = match drawn {
    some(pan) => @world.held == pan.id
    none => @offered is some(offered) and @is_within_reach(@world.water.pans[offered])
  }

  if not is_in_hand { @let_go() }
  (some(pan), some(pointer)) = (@pan_at_hand(), @pointer) else return

  // A pan that's still sliding to its place is caught where it's seen.
  base = if drawn is none { pan.at } else { @drawn_pans.looks[pan.id].base() }
  @grip = base.center() - @place_of(pointer)
  @world.hold(pan.id, base)
}

// Goes through the pans that are in view, from left to right, without making any the visitor's.
fn Visit.pick_up_next(edit self) {
  seen = @world.water.pans
    .filter(pan => pan.is_in_play() and @viewport.shows(pan.at))
    .sorted_by(pan => pan.at.x)
  place = seen.find_where(pan => @world.held == pan.id) else -1
  next = seen.get(place + 1) else seen.first() else return
  (@grip, @offered) = (none, none)
  @world.take_in_hand(next.id)
}

fn Visit.nudge(edit self, dx: Int, dy: Int) {
  pan = @world.held else return
  at = @world.water.pans[pan].at
  @world.hold(pan, Cell.near(at.x + dx, at.y + dy))
}

fn Visit.let_go(edit self) {
  (@grip, @offered, @pressed) = (none, none, none)
  @world.put_down()
}

fn Visit.release(edit self) {
  if @pan_over_dresser() is not none { @world.put_away() }
  @let_go()
}

// Returns whether a pan came out, with its middle at this place.
fn Visit.take_out(edit self, kind: Kind, at: Vec2) -> Bool {
  if not @world.can_take_out(kind) {
    @refused = (if @world.is_dresser_open() { :none_left(kind) } else { :shut }, 0.0)
    return false
  }

  (@grip, @offered, @refused) = (none, none, none)
  @world.take_out(kind, Cell.under(at + middle_to_base(kind)))
  true
}

fn Visit.drag_out(edit self, kind: Kind, pointer: Pointer) {
  if @take_out(kind, @place_of(pointer)) { (@pointer, @grip) = (pointer, middle_to_base(kind)) }
}

fn middle_to_base(kind: Kind) -> Vec2 { vec2(0, F32(kind.depth) / 2) }

fn Visit.put_away(edit self) {
  if @world.held is none { return }
  if @world.is_dresser_open() {
    (@grip, @offered, @refused) = (none, none, none)
    @world.put_away()
  } else {
    @refused = (:shut, 0.0)
  }
}

// A pan that's dragged goes by where the pointer is, and any other by its own middle.
pub fn Visit.pan_over_dresser(self) -> Pan? {
  pan = @world.water.pans[try @world.held]
  place = if @grip is none {
    pan.at.center() - middle_to_base(pan.kind)
  } else {
    @place_of(try @pointer)
  }

  if @viewport.is_at_dresser(place) { pan } else { none }
}

// What has just been refused, so long as it still would be.
pub fn Visit.refusal(self) -> Refusal? {
  (refusal, seconds_ago) = try @refused
  still_holds = match refusal {
    :shut => not @world.is_dresser_open()
    :none_left(kind) => @world.water.count_inside(kind) == 0
    :no_drop(icicle, reason) => (seconds_ago < reading_seconds or @why_no_drop(icicle) == reason)
      and (@icicle_to_flick() else icicle) == icicle
  }

  if still_holds and seconds_ago < refusal_seconds { refusal } else { none }
}

fn Visit.is_within_reach(self, pan: Pan) -> Bool {
  at = @place_of(@pointer else return false)
  pan.is_in_play() and ((pan.mouth().center() - at).length() < 17 or kitchenware.covers(pan, at))
}

// The pan that's held, or else the one that a press would pick up.
pub fn Visit.chosen_pan(self) -> Pan? {
  if @chosen_icicle() is none { @pan_at_hand() } else { none }
}

// The pan that's held, or else the one that's drawn on top at the pointer, or failing that the
// nearest.
fn Visit.pan_at_hand(self) -> Pan? {
  pans = @world.water.pans
  if @world.held is some(pan) { return pans[pan] }
  if @pan_under_pointer() is some(pan) { return pan }

  at = Cell.under(@place_of(try @pointer))
  pans.filter(pan => @is_within_reach(pan)).min_by(pan => pan.mouth().steps_to(at))
}

fn Visit.pan_under_pointer(self) -> Pan? {
  at = @place_of(try @pointer)
  @world.water.pans.last_where(pan => pan.is_in_play() and @drawn_pans.shows(pan.id, at))
}

// The icicle from which a tap would flick a drop.
pub fn Visit.icicle_to_flick(self) -> Icicle? {
  icicle = try @chosen_icicle()
  if @why_no_drop(icicle) is none { icicle } else { none }
}

// The world's pans are always upright, so it doesn't know when a tip is inside one that leans.
pub fn Visit.why_no_drop(self, icicle: Icicle) -> NoDrop? {
  if @world.why_no_drop(icicle) is some(reason) { return reason }
  if @is_hidden(icicle) { :in_pan } else { none }
}

fn Visit.is_hidden(self, icicle: Icicle) -> Bool {
  @world.water.pans.any(pan => @drawn_pans.leans_over(pan, icicle.tip()))
}

// The icicle that a tap is meant for. It's the one that's drawn nearest the pointer, unless the
// pointer is on a pan, or misses one by less.
pub fn Visit.chosen_icicle(self) -> Icicle? {
  if @world.held is not none { return none }

  pointer = try @pointer
  at = @place_of(pointer)
  (icicle, gap) = try @icicle_within(@viewport.cells_in(pointer.slack()), of: at)
  water = @world.water
  is_for_a_pan = water.pans.any(
    pan => @drawn_pans.shows(pan.id, at, within: max(gap, 0))
      or (pan.is_in_play()
        and kitchenware.gap_to(pan, at, not water.unpoured(pan.id).is_empty()) < max(gap, 0))
  )
  if is_for_a_pan { none } else { icicle }
}

// The nearest icicle that hasn't melted, with how far off it is.
fn Visit.icicle_within(self, slack: F32, of: Vec2) -> (Icicle, F32)? {
  melted = thaw.progress(@world)
  if melted >= 1 { return none }

  var nearest: (Icicle, F32)? = none
  for hanging in [@world.eave_icicles[..], @world.fed_icicles[..]] {
    for icicle in hanging {
      gap = Spike.of(icicle).gap_to(of, melted)
      if gap <= (nearest?.1 else slack) { nearest = (icicle, gap) }
    }
  }

  nearest
}

// Lets real time pass, and returns the notes that were struck.
pub fn Visit.advance(edit self, seconds: F64, pace: Pace) -> List<Strike> {
  // A frame is drawn between two calls, and no note comes from a drop that the last one didn't
  // have.
  claim every strike in result { (old @world).shows_drop_of(strike) }
  claim @world.water.has_the_pans_of(old @world.water)

  // The view doesn't move in a pause, or while it's being kept still.
  claim if pace == :paused or old @viewport.still_for - seconds > 0.0 {
    identical(@viewport.zoom, old @viewport.zoom)
  }

  // The ticks that don't fit in a slow frame are lost, and not made up later.
  @ticks_due += seconds * pace.ticks_per_second
  strikes = @world.run_frame(@ticks_due.to_int_clamped(0, most_ticks_a_frame))
  @ticks_due -= @ticks_due.floor()
  @drawn_pans.follow(@world, strikes, F32(seconds))

  if edit @refused is some(refused) { refused.1 += seconds }
  if @world.held is none {
    @viewport.drift_after(strikes.map(strike => strike.at), seconds, is_paused: pace == :paused)
  }

  strikes
}
