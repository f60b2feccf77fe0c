// What the visitor can do at the dresser, and when.
part of world

// The dresser is shut from the last night until the next winter begins.
pub fn World.is_dresser_open(self) -> Bool { @season is :winter(_) }

pub fn World.can_take_out(self, kind: Kind) -> Bool {
  @is_dresser_open() and @water.count_inside(kind) > 0
}

// Puts down any pan that's in the hand, and holds one from the dresser there instead.
pub fn World.take_out(edit self, kind: Kind, at: Cell) {
  if not @can_take_out(kind) { return }
  @put_down()
  pan = @water.take_out(kind, at)

  // It hasn't swung here from anywhere, so it scoops up no drop on the way.
  place = @water.pans[pan].at
  if pan < @last_places.size { @last_places[pan] = place } else { @last_places.push(place) }
  @hold(pan, at)
}

// Puts away the pan that's in the hand, if the dresser is open.
pub fn World.put_away(edit self) {
  if not @is_dresser_open() { return }
  pan = @held.take() else return
  @placed.retain(other => other != pan)
  @water.put_away(pan, @tick, @village, edit @slope)
}
