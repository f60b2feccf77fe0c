// Taking a pan out of the dresser, and putting one away.
part of visit

// Returns whether a pan came out, with its middle at this place.
fn Visit.take_out(edit self, kind: Kind, at: Vec2) -> Bool {
  if not @world.can_take_out(kind) {
    @refuse(if @world.is_dresser_open() { :none_left(kind) } else { :shut })
    return false
  }

  @hand = Hand {}
  @world.take_out(kind, Cell.under(at + middle_to_base(kind)))
  true
}

fn Visit.drag_out(edit self, kind: Kind, pointer: Pointer) {
  if @take_out(kind, @place_of(pointer)) {
    (@pointer, @hand.grip) = (pointer, middle_to_base(kind))
  }
}

fn middle_to_base(kind: Kind) -> Vec2 { vec2(0, F32(kind.depth) / 2) }

fn Visit.put_away(edit self) {
  if @world.held is none { return }
  if @world.is_dresser_open() {
    @hand = Hand {}
    @world.put_away()
  } else {
    @refuse(:shut)
  }
}

// A pan that's dragged goes by where the pointer is, and any other by its own middle.
pub fn Visit.pan_over_dresser(self) -> Pan? {
  pan = @world.water.pans[try @world.held]
  place = if @hand.grip is none {
    pan.at.center() - middle_to_base(pan.kind)
  } else {
    @place_of(try @pointer)
  }

  if @viewport.is_at_dresser(place) { pan } else { none }
}
