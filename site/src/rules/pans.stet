// The kitchenware. A pan turns a drop into a note, and keeps it until the pan overflows.
import ./land { Cell }
import ./scale { Pitch }

// Between empty and full, a pan slides down through this many pitches.
pub const pitches_per_pan = 5
const drops_per_pitch = 3
pub const capacity = pitches_per_pan * drops_per_pitch

const highest_rim = 16

// `top` is the place in the scale of the note that the empty pan plays.
pub table Kind | label: Str  | radius: Int | depth: Int | top: Int {
  stockpot     | "Stockpot"  | 8           | 14         | 4
  casserole    | "Casserole" | 8           | 10         | 7
  saucepan     | "Saucepan"  | 7           | 9          | 10
  skillet      | "Skillet"   | 8           | 6          | 13
  milk_pan     | "Milk pan"  | 5           | 7          | 15
}

// What this kind of pan plays when it already holds `level` drops.
pub fn Kind.pitch_at(self, level: Size) -> Pitch {
  require level < capacity

  Pitch.all[@top - level / drops_per_pitch]
}

pub proof fn filling_lowers_the_note(kind: Kind, less: Size, more: Size) {
  require less <= more < capacity
  claim kind.pitch_at(more).midi <= kind.pitch_at(less).midi
  claim if more - less >= 3 { kind.pitch_at(more).midi < kind.pitch_at(less).midi }
}

pub proof fn a_stockpot_is_deeper_than_a_milk_pan(stock: Size, milk: Size) {
  require stock < capacity and milk < capacity
  claim Kind.stockpot.pitch_at(stock).midi < Kind.milk_pan.pitch_at(milk).midi
}

// A pan can't be lifted out of the picture.
fn Kind.nearest_place(self, at: Cell) -> Cell { Cell.near(at.x, max(at.y, highest_rim + @depth)) }

// A drop that has struck a pan. Only `Pan.strike` makes one, and nothing can change it afterward,
// so it keeps its colour all the way into the ice and out again.
pub type Note { pub readonly pitch: Pitch, pub readonly pan: Size, pub readonly tick: Int }

// A pan that's put away with water in it stands `fading` while it pours, and then goes `inside` the
// dresser. Each time is a tick. One that's `out_for_spring` goes back in when winter begins.
pub type Whereabouts = out | fading(until: Int) | inside(since: Int) | out_for_spring

// `at` is the middle of the pan's base. `water` has the oldest drop first. `home` is where it last
// stood, or where its last note was if it has never stood. Of two pans, the one that was put away
// later has the greater `put_away_order`.
pub type Pan {
  pub readonly id: Size,
  pub readonly kind: Kind,
  pub readonly at: Cell,
  pub readonly water: List<Note> = [],
  pub readonly whereabouts: Whereabouts = :out,
  pub readonly home: Cell,
  pub readonly has_stood: Bool = false,
  pub readonly put_away_order: Int = 0,
}
  claim @water.size < capacity
  // No note is shut away with its pan.
  claim @whereabouts is :out | :out_for_spring or @water.is_empty()
  // There's always room above its mouth to see a drop come down. This checks `highest_rim`.
  claim @at.y - @kind.depth >= 16

pub fn Pan.new(id: Size, kind: Kind, at: Cell) -> Pan {
  Pan { id, kind, at: kind.nearest_place(at), home: at }
}

pub fn Pan.move_to(edit self, at: Cell) { @at = @kind.nearest_place(at) }

pub fn Pan.stand_at(edit self, spot: Cell) {
  @move_to(spot)
  (@home, @has_stood) = (spot, true)
}

pub fn Pan.remember_note(edit self, at: Cell) {
  if not @has_stood { @home = at }
}

// Only a pan that's in play catches drops, or can be picked up.
pub fn Pan.is_in_play(self) -> Bool { @whereabouts is :out | :out_for_spring }
pub fn Pan.is_inside(self) -> Bool { @whereabouts is :inside(_) }

// A pan stays tipped while it has `unpoured` drops, and for as long as it's fading.
pub fn Pan.is_pouring(self, unpoured: [Note]) -> Bool {
  not unpoured.is_empty() or @whereabouts is :fading(_)
}

pub fn Pan.go(edit self, whereabouts: Whereabouts) {
  proved require @water.is_empty() or whereabouts is :out

  @whereabouts = whereabouts
}

pub fn Pan.set_put_away_order(edit self, order: Int) { @put_away_order = order }

// The note that the next drop will strike.
pub fn Pan.pitch(self) -> Pitch { @kind.pitch_at(@water.size) }

pub fn Pan.rim(self) -> Int { @at.y - @kind.depth }
pub fn Pan.mouth(self) -> Cell { Cell.near(@at.x, @rim()) }

// Whether a drop that falls straight down from `from` to the row `to` lands in the pan.
pub fn Pan.catches(self, from: Cell, to: Int) -> Bool {
  (from.x - @at.x).abs() <= @kind.radius and from.y < @rim() <= to and @is_in_play()
}

// Whether the cell is between the pan's mouth and its base. A pan that's fading still hides a drop.
pub fn Pan.encloses(self, cell: Cell) -> Bool {
  (cell.x - @at.x).abs() <= @kind.radius and @rim() <= cell.y <= @at.y and not @is_inside()
}

// The pan that's in the visitor's hand, and where it was at the last tick.
pub data Swing { pan: Size, from: Cell }

// Like `catches`, but the pan may have moved too. If it's been in line with the drop since the last
// tick, what counts is whether the drop was above its mouth then.
pub fn Pan.meets(self, from: Cell, to: Int, swing: Swing?) -> Bool {
  if swing is some(swung) and swung.pan == @id and (from.x - swung.from.x).abs() <= @kind.radius {
    (from.x - @at.x).abs() <= @kind.radius
      and from.y < swung.from.y - @kind.depth
      and @rim() <= to
      and @is_in_play()
  } else {
    @catches(from, to)
  }
}

// A pan tips away from its handle. This is -1 if that's to the left, and 1 if it's to the right.
pub fn Pan.pouring_side(self) -> Int {
  if @id % 2 == 0 { -1 } else { 1 }
}

// Where the lip touches the ground when the pan tips.
pub fn Pan.lip(self) -> Cell { Cell.near(@at.x + @pouring_side() * @kind.depth / 2, @at.y) }

// Takes a drop, and returns its note. If that fills the pan, it overflows and tips, and this also
// returns all that it spills.
pub fn Pan.strike(edit self, tick: Int) -> (Note, List<Note>) {
  proved require @is_in_play()
  claim result.0 == Note { pitch: old @pitch(), pan: @id, tick }
  claim result.1 + @water == old @water + [result.0]
  claim every pitch: Pitch {
    result.1.count(note => note.pitch == pitch) + @water.count(note => note.pitch == pitch)
      == old @water.count(note => note.pitch == pitch)
        + (if result.0.pitch == pitch { 1 } else { 0 })
  }

  claim result.1.is_empty() or result.1.size == capacity

  note = Note { pitch: @pitch(), pan: @id, tick }
  @water.push(note)
  (note, if @water.size < capacity { [] } else { replace(edit @water, []) })
}

pub fn Pan.tip(edit self) -> List<Note> { replace(edit @water, []) }
