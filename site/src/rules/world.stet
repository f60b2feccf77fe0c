// The whole village, a tick at a time.
import random { Rng }
import ./icicles { Drop, Icicle }
import ./land { Cell }
import ./pans { Kind, Note }
import ./slope { Slope }
import ./sun
import ./village { Village }
import ./water { Water }

// How far apart the villagers set their pans, so that each curtain has room to grow.
pub const pan_spacing = 44

// A drop that has just hit a pan. Everything that's heard is one of these.
pub type Strike { pub readonly note: Note, pub readonly at: Cell }

pub type World {
  pub readonly village: Village,
  pub readonly water: Water,
  pub readonly eave_icicles: List<Icicle>,
  pub readonly fed_icicles: List<Icicle> = [],
  pub readonly drops: List<Drop> = [],
  pub readonly tick: Int = 0,
  slope: Slope,
}

pub fn World.new(seed: Int) -> World {
  village = Village(seed)
  var rng = random.stream(seed, 1)
  eave_icicles = icicles.hang_from_eaves(village, edit rng)
  var world = World { slope: Slope(village), village, water: Water(), eave_icicles }
  world.set_out_pans(edit rng)
  world
}

// A world in which some days have already been played, unheard.
pub fn World.after(seed: Int, ticks: Int) -> World {
  var world = World(seed)
  for _ in 0..ticks { _ = world.step() }
  world
}

fn World.set_out_pans(edit self, edit rng: Rng) {
  var drips = @eave_icicles.filter(icicle => icicle.is_lively())
  rng.shuffle(edit drips)
  for drip in drips {
    spot = @village.nearest_spot(Cell.near(drip.root.x, @village.floor_below(drip.root)))
    if @water.pans.all(pan => pan.at.steps_to(spot) >= pan_spacing) {
      @water.set_out(Kind.all[@water.pans.size % Kind.all.size], spot)
    }
  }
}

// Moves on by one tick, and returns the notes that were struck in it.
pub fn World.step(edit self) -> List<Strike> {
  @tick += 1
  if @tick % sun.ticks_per_beat == 0 { @start_drops() }
  if sun.time_of_day(@tick) == sun.frost { @freeze() }
  @water.run()
  @move_drops()
}

fn World.start_drops(edit self) {
  (beam, beat) = (sun.beam_at(@tick), @tick / sun.ticks_per_beat)

  // The icicles that hang from the ice stand out as far as it does, so it doesn't shade them.
  dripping = @eave_icicles.filter(
    icicle => icicle.is_due(beat) and beam.warms(icicle.tip(), @water.ice)
  ) + @fed_icicles.filter(icicle => icicle.is_due(beat) and beam.reaches(icicle.tip()))
  for icicle in dripping {
    @drops.push(Drop(icicle.tip(), @village.floor_below(icicle.tip()), @water.pans, @tick))
  }
}

fn World.move_drops(edit self) -> List<Strike> {
  var strikes = List<Strike>()
  for drop in replace(edit @drops, []) {
    (from, to) = (drop.place_at(@tick - 1), drop.place_at(@tick))
    if from != to and @water.drip(from, to.y, @tick, edit @slope) is some(note) {
      strikes.push(Strike { note, at: to })
    } else if to.y < drop.floor {
      @drops.push(drop)
    }
  }

  strikes
}

fn World.freeze(edit self) {
  @water.freeze()
  @fed_icicles = icicles.hang_from_ice(@water.ice)
}
