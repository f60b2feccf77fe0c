// Every note's journey: into a pan, over its lip, down the hillside, into the ice, and in spring
// back to the pan that played it.
import ./ice { Ice }
import ./icicles { Icicle }
import ./land { Cell }
import ./pans { Kind, Note, Pan, Swing, capacity }
import ./scale { Pitch }
import ./slope { Slope }
import ./trickles { Trickle }
import ./village { Village, pan_room }

part water/dresser

const cells_per_drop = 12
const ticks_between_spilled_drops = 4

// How long a melted drop takes to leap back to its pan.
pub const leap_ticks = 56

// A melted drop in the air.
pub type Echo { pub readonly note: Note, pub readonly from: Cell, pub readonly lands_at: Int }

// `owed` counts, for each pitch, the notes that winter has played and spring hasn't yet.
// For each kind, `stock` counts all of the village's pans, and `spares` those that have never left
// the dresser. `times_put_away` gives each pan that goes in its order.
pub type Water {
  pub readonly pans: List<Pan> = [],
  pub readonly trickles: List<Trickle> = [],
  pub readonly ice: Ice,
  pub readonly echoes: List<Echo> = [],
  owed: List<Int>,
  pub readonly stock: List<Int>,
  spares: List<Int>,
  times_put_away: Int = 0,
} where owed.size == Pitch.all.size and stock.size == Kind.all.size and spares.size == Kind.all.size
  claim every k, pan in @pans { pan.id == k }
  // No pan is lost, doubled or made up.
  claim every kind: Kind {
    0 <= @spares[Int(kind)] == @stock[Int(kind)] - @pans.count(pan => pan.kind == kind)
  }
  // No note is lost, made up or given another pitch along the way.
  claim every pitch: Pitch {
    @owed[Int(pitch)]
      == @pans.sum(pan => pan.water.count(note => note.pitch == pitch))
        + @trickles.count(trickle => trickle.note.pitch == pitch)
        + @ice.count_of(pitch)
        + @echoes.count(echo => echo.note.pitch == pitch)
  }

pub fn Water.new() -> Water {
  Water {
    ice: Ice(),
    owed: List.filled(Pitch.all.size, 0),
    stock: List.filled(Kind.all.size, spares_of_each_kind),
    spares: List.filled(Kind.all.size, spares_of_each_kind),
  }
}

pub spec fn Water.notes_owed(self, pitch: Pitch) -> Int { @owed[Int(pitch)] }

// No note is waiting in a pan, running down the hillside or lying in a puddle.
pub spec fn Water.has_nothing_to_freeze(self) -> Bool {
  @pans.all(pan => pan.water.is_empty()) and @trickles.is_empty() and @ice.puddles.is_empty()
}

// What spring has still to play: the drops in the air, and then the ice from its newest layer.
pub spec fn Water.playlist(self) -> [Note] {
  @echoes.map(echo => echo.note) + @ice.layers.map(layer => layer.puddle.note).reversed()
}

// Nothing differs but where the pans are.
pub spec fn Water.has_same_notes_as(self, other: Water) -> Bool {
  (@trickles, @ice, @echoes, @owed) == (other.trickles, other.ice, other.echoes, other.owed)
    and @stock == other.stock
    and @pans.size == other.pans.size
    and every k, pan in @pans {
      pan.water == other.pans[k].water
        and pan.kind == other.pans[k].kind
        and pan.whereabouts == other.pans[k].whereabouts
    }
}

pub spec fn Water.has_pans_placed_as(self, others: [Pan]) -> Bool {
  @pans.size == others.size and every k, pan in @pans {
    pan.at == others[k].at
      and pan.kind == others[k].kind
      and pan.whereabouts == others[k].whereabouts
  }
}

pub fn Water.set_out(edit self, kind: Kind, at: Cell) {
  var pan = Pan(@pans.size, kind, at)
  pan.stand_at(at)
  @pans.push(pan)
  @stock[Int(kind)] += 1
}

pub fn Water.move_pan(edit self, pan: Size, to: Cell) { @pans[pan].move_to(to) }

// Where the other pans are, apart from those in the dresser.
fn Water.places_beside(self, id: Size) -> List<Cell> {
  @pans.filter_map(other => if other.id == id or other.is_inside() { none } else { other.at })
}

// Stands a pan on the nearest bit of street that has no other. If it's under any of `drips`, and
// there's room, it stays under one.
pub fn Water.stand_pan(edit self, id: Size, village: Village, drips: [Icicle] = []) {
  pan = @pans[id]
  caught = drips.filter(drip => drip.drips_into(pan, village))
  spots = village.free_spots(pan.at, @places_beside(id))
  beneath =
    spots.first_where(spot => caught.any(drip => drip.drips_into(Pan(id, pan.kind, spot), village)))
  @pans[id].stand_at(beneath else spots.first() else panic("the streets have room for every pan"))
}

// Each trickle that's new since `earlier` starts from under this pan.
spec fn Water.has_spilled_only_from(self, pan: Pan, earlier: [Trickle]) -> Bool {
  earlier.is_prefix_of(@trickles) and every trickle in @trickles[earlier.size..] {
    trickle.lip.y == pan.at.y
      and pan.at.x - pan.kind.radius <= trickle.lip.x <= pan.at.x + pan.kind.radius
  }
}

// A drop falls from `from` to the row `to`. This returns the note that it plays, if it plays one.
pub fn Water.drip(
  edit self,
  from: Cell,
  to: Int,
  tick: Int,
  edit slope: Slope,
  swing: Swing? = none,
) -> Note? {
  claim (result is not none) == old @pans.any(pan => pan.meets(from, to, swing))
  claim if result is some(note) {
    note.tick == tick
      and (old @pans).get(note.pan) is some(pan)
      and pan.meets(from, to, swing)
      and pan.pitch() == note.pitch
      and @has_spilled_only_from(pan, old @trickles)
  } else {
    @trickles == old @trickles
  }

  claim @has_pans_placed_as(old @pans) and @stock == old @stock

  claim every pitch: Pitch {
    @owed[Int(pitch)] == (old @owed)[Int(pitch)] + (if result?.pitch == pitch { 1 } else { 0 })
  }

  // A rising pan doesn't steal a drop that falls into another in the same tick.
  met = try @pans.find_where(pan => pan.meets(from, to, swing))
  hit = @pans.find_where(pan => pan.meets(from, to, swing) and pan.catches(from, to)) else met
  (note, spilled) = @pans[hit].strike(tick)
  @pans[hit].remember_note(Cell.near(from.x, @pans[hit].rim()))
  @owed[Int(note.pitch)] += 1
  @trickles.append(spill(spilled, @pans[hit].lip(), edit slope))
  note
}

// The oldest drop leaves first and stops soonest, so the stripes are in the order of the notes.
fn spill(notes: [Note], lip: Cell, edit slope: Slope) -> List<Trickle> {
  claim result.map(trickle => trickle.note) == notes

  // Each note gets 12 threads, which make its stripe. This checks `cells_per_drop`.
  claim every trickle in result { trickle.lip == lip and trickle.courses.size == 12 }
  claim every pitch: Pitch {
    result.count(trickle => trickle.note.pitch == pitch) == notes.count(note => note.pitch == pitch)
  }

  courses = slope.pour(lip, notes.size * cells_per_drop)
  var trickles = List<Trickle>()
  for k, note in notes {
    share = courses[k * cells_per_drop..(k + 1) * cells_per_drop]
    trickles.push(Trickle(note, lip, share, (k + 3) * ticks_between_spilled_drops))
  }

  trickles
}

// Moves each trickle on, so that it's a puddle within `ticks_left` more ticks.
pub fn Water.run(edit self, ticks_left: Size) {
  claim identical(self, Water { ..old self, trickles: @trickles, ice: @ice })
  claim @ice.layers == old @ice.layers
  claim if old @trickles.is_empty() { identical(self, old self) }
  claim @ice.puddles.size + @trickles.size == old (@ice.puddles.size + @trickles.size)
  claim if ticks_left == 0 { @trickles.is_empty() }

  for k in reverse 0..@trickles.size { @run_trickle(k, ticks_left) }
}

fn Water.run_trickle(edit self, k: Size, ticks_left: Size) {
  @trickles[k].run_in_time(ticks_left)
  if @trickles[k].has_arrived() { @ice.wet(@trickles.remove(k).settle()) }
}

// The drops that a tipping pan has still to pour, in order.
pub fn Water.unpoured(self, pan: Size) -> List<Note> {
  @trickles.filter_map(trickle => if trickle.note.pan == pan and trickle.delay > 0 {
    trickle.note
  } else {
    none
  })
}

pub fn Water.freeze(edit self) { @ice.freeze() }

// Melts the newest layer of ice, whose drop leaps for its pan.
pub fn Water.melt(edit self, tick: Int) {
  claim if old @ice.layers.last() is some(newest) {
    @echoes.map(echo => echo.note) == old @echoes.map(echo => echo.note) + [newest.puddle.note]
  }

  claim @playlist() == old @playlist()

  layer = @ice.melt() else return
  (note, cells) = (layer.puddle.note, layer.puddle.cells)
  @echoes.push(Echo { note, from: cells[cells.size - 1], lands_at: tick + leap_ticks })
}

// Returns the note of the next melted drop, if it has reached its pan.
pub fn Water.land_echo(edit self, tick: Int) -> Note? {
  claim (result is not none) == old (@echoes.size > 0 and @echoes[0].lands_at <= tick)
  claim if result is some(note) { note == (old @echoes)[0].note }
  claim every pitch: Pitch {
    @owed[Int(pitch)] == (old @owed)[Int(pitch)] - (if result?.pitch == pitch { 1 } else { 0 })
  }

  if @echoes.is_empty() or @echoes[0].lands_at > tick { return none }
  note = @echoes.remove(0).note
  @owed[Int(note.pitch)] -= 1
  note
}

// Empties a pan that isn't full, so that the notes in it are recorded too.
pub fn Water.tip(edit self, pan: Size, edit slope: Slope) {
  claim (old @pans).get(pan) is some(tipped) and @has_spilled_only_from(tipped, old @trickles)

  spilled = @pans[pan].tip()
  @trickles.append(spill(spilled, @pans[pan].lip(), edit slope))
}

pub fn Water.is_played_back(self) -> Bool {
  // Spring can't end while any ice is left, or any drop is still on its way.
  claim if result {
    @ice.layers.is_empty()
      and @ice.puddles.is_empty()
      and @trickles.is_empty()
      and @echoes.is_empty()
  }

  // Nor does it go on once they've all been played.
  claim if @has_nothing_to_freeze() and @playlist().is_empty() { result }

  prove if @ice.layers.first() is some(layer) { @owed[Int(layer.puddle.note.pitch)] > 0 }
  prove if @ice.puddles.first() is some(puddle) { @owed[Int(puddle.note.pitch)] > 0 }
  prove if @trickles.first() is some(trickle) { @owed[Int(trickle.note.pitch)] > 0 }
  prove if @echoes.first() is some(echo) { @owed[Int(echo.note.pitch)] > 0 }
  @owed.all(count => count == 0)
}
