// What a press would be for: a pan, an icicle, or nothing.
part of visit

// It's in the window's pixels, since the view can move while the pointer stays still.
data Pointer { x: F64, y: F64, is_finger: Bool = false }

// By how many pixels it may miss an icicle.
fn Pointer.slack(self) -> F64 {
  if @is_finger { 16.0 } else { 4.0 }
}

fn Visit.place_of(self, pointer: Pointer) -> Vec2 { @viewport.place_at(pointer.x, pointer.y) }

// The pan that's held, or else the one that a press would pick up.
pub fn Visit.chosen_pan(self) -> Pan? {
  if @chosen_icicle() is none { @pan_at_hand() } else { none }
}

// The pan that's held, or else the one that's drawn on top at the pointer, or failing that the
// nearest.
fn Visit.pan_at_hand(self) -> Pan? {
  pans = @world.water.pans
  if @world.held is some(pan) { return pans[pan] }
  if @pan_under_pointer() is some(pan) { return pan }

  at = Cell.under(@place_of(try @pointer))
  pans.filter(pan => @is_within_reach(pan)).min_by(pan => pan.mouth().steps_to(at))
}

fn Visit.pan_under_pointer(self) -> Pan? {
  at = @place_of(try @pointer)
  @world.water.pans.last_where(pan => pan.is_in_play() and @drawn_pans.shows(pan.id, at))
}

fn Visit.is_within_reach(self, pan: Pan) -> Bool {
  at = @place_of(@pointer else return false)
  pan.is_in_play() and ((pan.mouth().center() - at).length() < 17 or kitchenware.covers(pan, at))
}

// The icicle that a tap is meant for. It's the one that's drawn nearest the pointer, unless the
// pointer is on a pan, or misses one by less.
pub fn Visit.chosen_icicle(self) -> Icicle? {
  if @world.held is not none { return none }

  pointer = try @pointer
  at = @place_of(pointer)
  (icicle, gap) = try @icicle_within(@viewport.cells_in(pointer.slack()), of: at)
  water = @world.water
  is_for_a_pan = water.pans.any(
    pan => @drawn_pans.shows(pan.id, at, within: max(gap, 0))
      or (pan.is_in_play()
        and kitchenware.gap_to(pan, at, not water.unpoured(pan.id).is_empty()) < max(gap, 0))
  )
  if is_for_a_pan { none } else { icicle }
}

// The nearest icicle that hasn't melted, with how far off it is.
fn Visit.icicle_within(self, slack: F32, of: Vec2) -> (Icicle, F32)? {
  melted = thaw.progress(@world)
  if melted >= 1 { return none }

  var nearest: (Icicle, F32)? = none
  for hanging in [@world.eave_icicles[..], @world.fed_icicles[..]] {
    for icicle in hanging {
      gap = Spike.of(icicle).gap_to(of, melted)
      if gap <= (nearest?.1 else slack) { nearest = (icicle, gap) }
    }
  }

  nearest
}
