// The whole village, a tick at a time. `World.step` is the tick, and the parts have its details.
import random { Rng }
import ./drops { Drop, add_suns_drop, are_apart, swelling_ticks }
import ./ice { Layer }
import ./icicles { Icicle }
import ./land { Cell }
import ./pans { Kind, Note, Pan, Swing }
import ./scale { Pitch }
import ./seasons { Season }
import ./slope { Slope }
import ./sun
import ./village { Village }
import ./villagers { Villager }
import ./water { Echo, Water }

part world/dresser
part world/errands
part world/flicks
part world/hand
part world/strikes
part world/year

// A drop swells for 18 ticks and takes 9 more to fall its first row, so it can't be missed by
// frames that are this close together.
pub const most_ticks_a_frame = 24

// A drop that has just hit a pan. Everything that's heard is one of these.
pub type Strike { pub readonly note: Note, pub readonly at: Cell }

// `held` is the pan that the visitor is carrying, and `placed` has all that they've made their own
// this winter. `last_places` has where each pan was at the last tick. Through spring and summer,
// `winter_ice` has all the layers that the winter left, melted or not.
pub type World {
  pub readonly village: Village,
  pub readonly water: Water,
  pub readonly eave_icicles: List<Icicle>,
  pub readonly fed_icicles: List<Icicle> = [],
  pub readonly drops: List<Drop> = [],
  pub readonly tick: Int = 0,
  pub readonly season: Season = :winter(0),
  pub readonly winter_ice: List<Layer> = [],
  pub readonly held: Size? = none,
  pub readonly villagers: List<Villager>,
  pub readonly placed: Set<Size> = Set(),
  last_places: List<Cell> = [],
  slope: Slope,
  rng: Rng,
}
  claim @last_places.size == @water.pans.size
  // A flicked drop never falls as one with another.
  claim are_apart(@drops)
  // Nobody holds or goes for a pan that's been put away.
  claim if @held is some(pan) { @water.is_in_play(pan) }
  claim every pan in @placed { @water.is_in_play(pan) }
  claim every villager in @villagers {
    every id, pan in @water.pans { pan.whereabouts is :out or not villager.wants(id) }
  }
  // Every note that spring has still to play has its pan out of the dresser.
  claim @season.is_cold() or every note in @water.playlist() {
    if @water.pans.get(note.pan) is some(pan) { pan.is_in_play() }
  }
  // No villager goes for a pan that the visitor is holding or has placed.
  claim every villager in @villagers {
    every pan in @placed { not villager.wants(pan) }
  }
  claim every villager in @villagers {
    if @held is some(pan) { not villager.wants(pan) }
  }
  // Spring begins only when all of the winter is in the ice, and ends only when that's all gone.
  claim match @season {
    :winter(_) | :last_night => @water.echoes.is_empty() and @winter_ice.is_empty()
    :spring(_, _) => @drops.is_empty() and @water.has_nothing_to_freeze()
    :summer(_) =>
      @drops.is_empty() and @water.has_nothing_to_freeze() and @water.playlist().is_empty()
  }

pub fn World.new(seed: Int) -> World {
  village = Village(seed)
  var rng = random.stream(seed, 1)
  eave_icicles = icicles.hang_from_eaves(village, edit rng)
  villagers = village.streets.map(Villager.new)
  var world = World { slope: Slope(village), village, water: Water(), eave_icicles, villagers, rng }
  world.set_out_pans()
  world
}

// A world in which some days have already been played, unheard.
pub fn World.after(seed: Int, ticks: Int) -> World {
  var world = World(seed)
  for _ in 0..ticks { _ = world.step() }
  world
}

// The drop that will play this note can be seen now. It has melted, or else it's at least a sixth
// of the way through its swelling, and will reach the splash just as the note sounds.
// Swelling takes 18 ticks, so that leaves 15 at most.
pub spec fn World.shows_drop_of(self, strike: Strike) -> Bool {
  rings_at = strike.note.tick
  @water.echoes.any(echo => echo.note == strike.note)
    or @drops.any(
      drop => drop.falls_at <= @tick + 15
        and drop.tip.x == strike.at.x
        and drop.row_at(rings_at) >= strike.at.y
        and (rings_at == @tick + 1 or drop.row_at(rings_at - 1) < strike.at.y)
    )
}

// Moves on from one frame to the next, and returns the notes that were struck between them.
pub fn World.run_frame(edit self, ticks: Size) -> List<Strike> {
  proved require ticks <= most_ticks_a_frame
  claim @tick == old @tick + ticks and @water.has_the_pans_of(old @water)
  claim every strike in result { (old self).shows_drop_of(strike) }

  var strikes = List<Strike>()
  for done in 0..ticks {
    invariant @tick == old @tick + done and @water.has_the_pans_of(old @water)
    invariant done == 0 or @last_places == @water.pans.map(pan => pan.at)

    // A drop that started in this frame has more than `shows_drop_of`'s 15 ticks to swell.
    invariant every drop in @drops { (old @drops).has(drop) or drop.falls_at > old @tick + 15 }
    invariant every echo in @water.echoes {
      (old @water.echoes).has(echo) or echo.lands_at > old @tick + most_ticks_a_frame
    }

    invariant every strike in strikes { (old self).shows_drop_of(strike) }

    spec before = self
    struck = @step()

    // After the first tick no pan is swung, so a drop has to fall a row to ring, in 9 ticks.
    prove if done > 0 and before.swing() is some(swing) { @water.pans[swing.pan].at == swing.from }
    prove every drop in before.drops {
      every pan in @water.pans {
        if done > 0 and drop.enters(pan, before.swing(), @tick) {
          drop.row_at(@tick - 1) < pan.rim() and drop.falls_at + 9 <= @tick
        }
      }
    }

    prove every strike in struck { (old self).shows_drop_of(strike) }
    strikes.append(struck)
  }

  strikes
}

// Moves on by one tick, and returns the notes that were struck in it.
pub fn World.step(edit self) -> List<Strike> {
  spec was_cold = old @season.is_cold()
  spec swing = old @swing()
  claim @tick == old @tick + 1
  claim @last_places == @water.pans.map(pan => pan.at)
  claim @water.has_the_pans_of(old @water) and @water.pans.size == old @water.pans.size

  // Only the visitor puts a pan away, and nobody else takes one out in winter.
  claim every id, pan in old @water.pans {
    if pan.whereabouts is :out { @water.pans[id].whereabouts is :out }
  }

  claim every id, pan in old @water.pans {
    if old @season is :winter(_) { @water.pans[id].is_in_play() == pan.is_in_play() }
  }

  // Every note is a drop at a pan's mouth, wherever that pan has got to.
  claim every k, strike in result {
    if was_cold {
      strike.is_a_drop(old @drops, @water.pans, swing, @tick)
    } else {
      (old @water.echoes).get(k) is some(echo) and strike.is_the_echo(echo, @water.pans, @tick)
    }
  }

  // Each drop that reaches a pan plays one note, and is then gone.
  claim if was_cold {
    result.size == (old @drops).count(drop => is_caught(drop, @water.pans, swing, @tick))
  }

  claim every drop in @drops { not is_caught(drop, @water.pans, swing, @tick) }
  claim every drop in old @drops {
    @drops.has(drop)
      or is_caught(drop, @water.pans, swing, @tick)
      or drop.row_at(@tick) >= drop.floor
      or @drops.any(later => later.is_put_off_from(drop, @tick))
  }

  // A new drop first swells at the tip of an icicle.
  claim every drop in @drops { (old @drops).has(drop) or (old self).can_start(drop) }

  // A drop that has just melted has all of its leap to come.
  claim every echo in @water.echoes {
    (old @water.echoes).has(echo) or echo.lands_at == @tick + water.leap_ticks
  }

  // Winter records just the notes that are heard, and spring plays them back in reverse.
  claim if was_cold {
    every pitch: Pitch {
      @water.notes_owed(pitch)
        == (old @water).notes_owed(pitch) + result.count(strike => strike.note.pitch == pitch)
    }
  } else {
    old @water.playlist() == result.map(strike => strike.note) + @water.playlist()
  }

  // No ice melts in winter, and it grows only at night.
  claim if was_cold { (old @water.ice.layers).is_prefix_of(@water.ice.layers) }
  claim @water.ice.layers.is_prefix_of(old @water.ice.layers)
    or (was_cold and sun.time_of_day(@tick) > sun.dusk)

  // There's a frost every night, and it catches all the water that has been spilled.
  claim if old @season is :winter(_) and sun.time_of_day(@tick) == sun.frost {
    @water.ice.layers.size
      == old (@water.ice.layers.size + @water.ice.puddles.size + @water.trickles.size)
  }

  // Once the last drop has fallen and the pans are empty, nothing keeps the last night past dawn.
  claim if old (@season is :last_night and @drops.is_empty())
      and old @water.pans.all(pan => pan.water.is_empty())
      and sun.time_of_day(@tick) == sun.end_of_night {
    @season is :spring(_, _)
  }

  // The winter's ice is remembered as spring found it, until the next winter.
  claim if not @season.is_cold() {
    @winter_ice == if was_cold { @water.ice.layers } else { old @winter_ice }
  }

  // The pan in the hand stays there, and the visitor's stay where they were put until next winter.
  claim @held == old @held and @has_left_alone(old @placed, old @water.pans)
  claim identical(@placed, old @placed) or (old @season is :summer(_) and @season is :winter(_))

  @tick += 1
  @water.run(@ticks_until_frost())
  @water.take_in_faded(@tick)
  @pass_season()
  spec layers = @water.ice.layers
  @move_villagers()

  // Only the villagers move pans.
  prove @has_left_alone(old @placed, old @water.pans)

  // The drops that have just started are still at their tips.
  prove every drop in @drops[old @drops.size..] { not is_caught(drop, @water.pans, swing, @tick) }
  prove @drops.count(drop => is_caught(drop, @water.pans, swing, @tick))
    == (old @drops).count(drop => is_caught(drop, @water.pans, swing, @tick))

  // A drop that has just melted is still in the air.
  prove every k, echo in @water.echoes {
    (old @water.echoes).get(k) == echo or echo.lands_at == @tick + water.leap_ticks
  }

  strikes = @move_drops(@swing()) + @land_echoes()
  @last_places = @water.pans.map(pan => pan.at)

  // Only the season has changed the ice.
  prove identical(@water.ice.layers, layers)
  strikes
}

spec fn World.has_left_alone(self, placed: Set<Size>, pans: [Pan]) -> Bool {
  every id, pan in pans {
    if placed.has(id) or @held == id { @water.pans.get(id)?.at == pan.at }
  }
}
