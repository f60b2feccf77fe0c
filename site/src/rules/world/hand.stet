// The pan that's in the visitor's hand.
part of world

// Takes a pan in place of any that's held, as one does to look through them. That doesn't make
// either the visitor's.
pub fn World.take_in_hand(edit self, pan: Size) {
  require pan < @water.pans.size and @water.pans[pan].is_in_play()
  claim @held == pan and identical(@placed, old @placed)
  claim @water.has_same_notes_as(old @water) and @last_places == old @last_places
  claim every id, other in old @water.pans { old @held == id or @water.pans[id].at == other.at }

  if @held != pan { @empty_hand() }
  @held = pan
  for edit villager in @villagers { villager.give_up(pan) }
}

// Holds a pan in the air, where it still catches drops.
pub fn World.hold(edit self, pan: Size, at: Cell) {
  claim @held == pan
  claim every id: Size { @placed.has(id) == (id == pan or (old @placed).has(id)) }
  claim @water.has_same_notes_as(old @water) and @last_places == old @last_places
  claim every id, other in old @water.pans {
    id == pan or old @held == id or @water.pans[id].at == other.at
  }

  @take_in_hand(pan)
  _ = @placed.add(pan)
  @water.move_pan(pan, at)
}

pub fn World.put_down(edit self) {
  claim @held is none
  claim every id: Size {
    @placed.has(id) == (old @held == id or (old @placed).has(id))
  }

  claim @water.has_same_notes_as(old @water) and @last_places == old @last_places
  claim every id, pan in old @water.pans { old @held == id or @water.pans[id].at == pan.at }

  if @held is some(pan) { _ = @placed.add(pan) }
  @empty_hand()
}

fn World.empty_hand(edit self) {
  if @held.take() is some(pan) { @water.stand_pan(pan, @village, @promising_drips()) }
}

fn World.swing(self) -> Swing? {
  claim result?.pan == @held
  claim if result is some(swing) { @last_places.get(swing.pan) == swing.from }

  @held.map(pan => Swing { pan, from: @last_places[pan] })
}
