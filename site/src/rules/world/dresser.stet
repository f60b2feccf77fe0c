// What the visitor can do at the dresser, and when.
part of world

// The dresser is shut from the last night until the next winter begins.
pub fn World.is_dresser_open(self) -> Bool { @season is :winter(_) }

pub fn World.can_take_out(self, kind: Kind) -> Bool {
  @is_dresser_open() and @water.count_inside(kind) > 0
}

// Puts down any pan that's in the hand, and holds one from the dresser there instead.
pub fn World.take_out(edit self, kind: Kind, at: Cell) {
  spec gives = old (@season is :winter(_) and @water.count_inside(kind) > 0)
  claim if not gives { identical(self, old self) }
  claim if gives {
    @held is some(pan)
      and not (old @water).is_in_play(pan)
      and @water.pans[pan].kind == kind
      and @water.pans[pan].water.is_empty()
      and @last_places[pan] == @water.pans[pan].at
  }

  claim every id: Size {
    @placed.has(id) == ((old @placed).has(id) or (gives and (old @held == id or @held == id)))
  }

  claim @water.has_the_pans_of(old @water)
  claim every pitch: Pitch { @water.notes_owed(pitch) == (old @water).notes_owed(pitch) }

  if not @can_take_out(kind) { return }
  @put_down()
  pan = @water.take_out(kind, at)

  // It hasn't swung here from anywhere, so it scoops up no drop on the way.
  place = @water.pans[pan].at
  if pan < @last_places.size { @last_places[pan] = place } else { @last_places.push(place) }
  @hold(pan, at)
}

// Puts away the pan that's in the hand, if the dresser is open.
pub fn World.put_away(edit self) {
  spec takes = old (@season is :winter(_) and @held is not none)
  claim if takes { @held is none } else { identical(self, old self) }
  claim every id: Size {
    @water.is_in_play(id) == ((old @water).is_in_play(id) and not (takes and old @held == id))
  }

  claim every id: Size {
    @placed.has(id) == ((old @placed).has(id) and @water.is_in_play(id))
  }

  claim @water.has_the_pans_of(old @water)
  claim every pitch: Pitch { @water.notes_owed(pitch) == (old @water).notes_owed(pitch) }

  if not @is_dresser_open() { return }
  pan = @held.take() else return
  @placed.retain(other => other != pan)
  @water.put_away(pan, @tick, @village, edit @slope)
}
