// Picking a pan up, carrying it and putting it down, by the pointer or the keys.
part of visit

// How the pan in the hand is held. `grip` goes from the pointer to the base of a pan that's being
// dragged. A pan `is_offered` if a click on the dresser took it out, and still is once it's
// gripped. With neither, the keys picked it up, or the hand is empty.
data Hand { grip: Vec2? = none, is_offered: Bool = false }

// Grips a pan at this place. One that's still sliding is caught where it's seen.
fn Visit.take_hold(edit self, pan: Size, at: Vec2) {
  is_on_it = @drawn_pans.shows(pan, at)
  base = if is_on_it { @drawn_pans.looks[pan].base() } else { @world.water.pans[pan].at }
  @hand.grip = base.center() - at
  @world.hold(pan, base)
}

// Goes through the pans that are in view, from left to right, without making any the visitor's.
fn Visit.pick_up_next(edit self) {
  seen = @world.water.pans
    .filter(pan => pan.is_in_play() and @viewport.shows(pan.at))
    .sorted_by(pan => pan.at.x)
  place = seen.find_where(pan => @world.held == pan.id) else -1
  next = seen.get(place + 1) else seen.first() else return
  @hand = Hand {}
  @world.take_in_hand(next.id)
}

fn Visit.point_at(edit self, pointer: Pointer) {
  @pointer = pointer
  at = @place_of(pointer)
  if @world.held is some(pan) and @hand.grip is some(grip) {
    @world.hold(pan, Cell.under(at + grip))
  }
}

fn Visit.nudge(edit self, dx: Int, dy: Int) {
  pan = @world.held else return
  at = @world.water.pans[pan].at
  @world.hold(pan, Cell.near(at.x + dx, at.y + dy))
}

fn Visit.release(edit self) {
  if @pan_over_dresser() is not none { @world.put_away() }
  @let_go()
}

// Ends any press, and puts down any pan.
fn Visit.let_go(edit self) {
  (@hand, @pressed) = (Hand {}, none)
  @world.put_down()
}
