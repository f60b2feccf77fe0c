// What a press is for: a pan, an icicle, or nothing.
//
// It goes by two outlines of a pan. `DrawnPans.shows` has the pan as it's drawn, leaning, wobbling
// or sliding, so that a press on what's seen always takes it. `kitchenware.gap_to` has it where the
// world does, which stays put, so that a press doesn't miss a pan that has just swung away.
part of visit

// A press this many cells from the middle of a pan's mouth still takes it. That's about a pan's
// width, and just takes in the foot of a stockpot.
const reach = 17

// It's in the window's pixels, since the view can move while the pointer stays still.
data Pointer { x: F64, y: F64, is_finger: Bool = false }

// By how many pixels it may miss an icicle.
fn Pointer.slack(self) -> F64 {
  if @is_finger { 16.0 } else { 4.0 }
}

fn Visit.place_of(self, pointer: Pointer) -> Vec2 { @viewport.place_at(pointer.x, pointer.y) }

pub type Choice = pan(Pan) | icicle(Icicle) | nothing

pub fn Choice.as_pan(self) -> Pan? {
  if self is :pan(pan) { pan } else { none }
}

pub fn Choice.as_icicle(self) -> Icicle? {
  if self is :icicle(icicle) { icicle } else { none }
}

// The pan that's in the hand, or else what a press would flick or pick up.
pub fn Visit.choice(self) -> Choice {
  if @world.held is some(pan) { return :pan(@world.water.pans[pan]) }

  pointer = @pointer else return :nothing
  if @icicle_for(pointer) is some(icicle) { return :icicle(icicle) }
  if @pan_for(@place_of(pointer)) is some(pan) { :pan(pan) } else { :nothing }
}

fn Visit.press(edit self) {
  @pressed = @choice().as_icicle()
  if @pressed is not none { return }

  // A press that isn't on the pan in the hand puts it down, and may take another, but no icicle.
  at = @place_of(@pointer else return @let_go())
  if @world.held is some(pan) and @is_for_held(pan, at) { return @take_hold(pan, at) }
  @let_go()
  if @pan_for(at)?.id is some(pan) { @take_hold(pan, at) }
}

// A finger has no arrows to carry a pan from the middle of the view, where a tap on the dresser
// leaves it. So it can take hold of that one even by a near miss.
fn Visit.is_for_held(self, held: Size, at: Vec2) -> Bool {
  match @pan_drawn_at(at) {
    some(pan) => pan.id == held
    none => @hand.is_offered and is_within_reach(@world.water.pans[held], at)
  }
}

// The pan that's drawn on top here, or else the one in reach whose mouth is nearest.
fn Visit.pan_for(self, at: Vec2) -> Pan? {
  if @pan_drawn_at(at) is some(pan) { return pan }

  in_reach = @world.water.pans.filter(pan => is_within_reach(pan, at))
  in_reach.min_by(pan => pan.mouth().steps_to(Cell.under(at)))
}

fn Visit.pan_drawn_at(self, at: Vec2) -> Pan? {
  @world.water.pans.last_where(pan => pan.is_in_play() and @drawn_pans.shows(pan.id, at))
}

// The end of a long handle is further from the mouth than `reach`.
fn is_within_reach(pan: Pan, at: Vec2) -> Bool {
  pan.is_in_play()
    and ((pan.mouth().center() - at).length() < reach or kitchenware.gap_to(pan, at) < 0)
}

// The icicle that's drawn nearest the pointer, unless the pointer is on a pan, or misses one by
// less.
fn Visit.icicle_for(self, pointer: Pointer) -> Icicle? {
  at = @place_of(pointer)
  (icicle, gap) = try @icicle_within(@viewport.cells_in(pointer.slack()), of: at)
  if @world.water.pans.any(pan => @is_pan_within(max(gap, 0), pan, at)) { none } else { icicle }
}

// A pan that's fading can't be taken, but it still shields the icicles behind it. One that's
// pouring swings between upright and tipped, so it shields those behind either.
fn Visit.is_pan_within(self, gap: F32, pan: Pan, at: Vec2) -> Bool {
  if @drawn_pans.shows(pan.id, at, within: gap) { return true }
  if not pan.is_in_play() { return false }

  kitchenware.gap_to(pan, at) < gap
    or (pan.is_pouring(@world.water.unpoured(pan.id))
      and kitchenware.gap_to(pan, at, tilt: 1) < gap)
}

// The nearest icicle that hasn't melted, with how far off it is.
fn Visit.icicle_within(self, slack: F32, of: Vec2) -> (Icicle, F32)? {
  melted = thaw.progress(@world)
  if melted >= 1 { return none }

  var nearest: (Icicle, F32)? = none
  for hanging in [@world.eave_icicles[..], @world.fed_icicles[..]] {
    for icicle in hanging {
      gap = Spike.of(icicle).gap_to(of, melted)
      if gap <= (nearest?.1 else slack) { nearest = (icicle, gap) }
    }
  }

  nearest
}
