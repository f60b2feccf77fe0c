// Picking a pan up, carrying it and putting it down, by the pointer or the keys.
part of visit

fn Visit.pick_up(edit self) {
  // A finger has no arrows to carry a pan from the middle of the view, so it can take hold there,
  // even by a near miss.
  drawn = @pan_under_pointer()
  is_in_hand = match drawn {
    some(pan) => @world.held == pan.id
    none => @offered is some(offered) and @is_within_reach(@world.water.pans[offered])
  }

  if not is_in_hand { @let_go() }
  (some(pan), some(pointer)) = (@pan_at_hand(), @pointer) else return

  // A pan that's still sliding to its place is caught where it's seen.
  base = if drawn is none { pan.at } else { @drawn_pans.looks[pan.id].base() }
  @grip = base.center() - @place_of(pointer)
  @world.hold(pan.id, base)
}

// Goes through the pans that are in view, from left to right, without making any the visitor's.
fn Visit.pick_up_next(edit self) {
  seen = @world.water.pans
    .filter(pan => pan.is_in_play() and @viewport.shows(pan.at))
    .sorted_by(pan => pan.at.x)
  place = seen.find_where(pan => @world.held == pan.id) else -1
  next = seen.get(place + 1) else seen.first() else return
  (@grip, @offered) = (none, none)
  @world.take_in_hand(next.id)
}

fn Visit.point_at(edit self, pointer: Pointer) {
  @pointer = pointer
  at = @place_of(pointer)
  if @world.held is some(pan) and @grip is some(grip) { @world.hold(pan, Cell.under(at + grip)) }
}

fn Visit.nudge(edit self, dx: Int, dy: Int) {
  pan = @world.held else return
  at = @world.water.pans[pan].at
  @world.hold(pan, Cell.near(at.x + dx, at.y + dy))
}

fn Visit.release(edit self) {
  if @pan_over_dresser() is not none { @world.put_away() }
  @let_go()
}

fn Visit.let_go(edit self) {
  (@grip, @offered, @pressed) = (none, none, none)
  @world.put_down()
}
