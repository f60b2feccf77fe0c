// How the sun starts drops, and how any drop, falling or melted, comes to strike a pan.
part of world

fn World.start_drops(edit self) {
  proved require @season is :winter(_)
  claim @has_only_started_drops_since(old self)
  claim identical(self, World { ..old self, drops: @drops })

  (beam, beat) = (sun.beam_at(@tick), @tick / sun.ticks_per_beat)

  // The icicles that hang from the ice stand out as far as it does, so it doesn't shade them.
  dripping = @eave_icicles.filter(
    icicle => icicle.is_due(beat) and beam.warms(icicle.tip(), @water.ice)
  ) + @fed_icicles.filter(icicle => icicle.is_due(beat) and beam.reaches(icicle.tip()))
  for icicle in dripping {
    invariant @has_only_started_drops_since(old self)

    drop = Drop(icicle.tip(), @village.floor_below(icicle.tip()), @water.pans, @tick)
    add_suns_drop(edit @drops, drop)
  }
}

spec fn World.can_start(self, drop: Drop) -> Bool {
  drop.falls_at >= @tick + swelling_ticks
    and (@eave_icicles + @fed_icicles).any(icicle => icicle.ends_at(drop.tip))
}

// A flicked drop that's put off starts over.
spec fn World.has_only_started_drops_since(self, earlier: World) -> Bool {
  earlier.drops.size <= @drops.size and every k, drop in @drops {
    if earlier.drops.get(k) is some(before) {
      drop == before or (drop.is_put_off_from(before, earlier.tick) and earlier.can_start(drop))
    } else {
      earlier.can_start(drop)
    }
  }
}

fn World.move_drops(edit self, swing: Swing?) -> List<Strike> {
  claim identical(self, World { ..old self, drops: @drops, water: @water, slope: @slope })
  claim @water.ice == old @water.ice and @water.echoes == old @water.echoes
  claim @water.has_pans_placed_as(old @water.pans) and @water.stock == old @water.stock
  claim every strike in result { strike.is_a_drop(old @drops, old @water.pans, swing, @tick) }
  claim result.size == old @drops.count(drop => is_caught(drop, @water.pans, swing, @tick))
  claim @drops == old @drops.filter(
    drop => not is_caught(drop, @water.pans, swing, @tick) and drop.row_at(@tick) < drop.floor
  )
  claim every pitch: Pitch {
    @water.notes_owed(pitch)
      == (old @water).notes_owed(pitch) + result.count(strike => strike.note.pitch == pitch)
  }

  var strikes = List<Strike>()
  for done, drop in replace(edit @drops, []) {
    invariant @drops == (old @drops)[..done].filter(
      other => not is_caught(other, old @water.pans, swing, @tick)
        and other.row_at(@tick) < other.floor
    )
    invariant strikes.size
      == (old @drops)[..done].count(other => is_caught(other, old @water.pans, swing, @tick))

    (from, to) = (drop.place_at(@tick - 1), drop.place_at(@tick))
    if drop.falls_at < @tick
        and @water.drip(from, to.y, @tick, edit @slope, swing: swing) is some(note) {
      // A pan in the hand may have risen far past the drop.
      row = if swing?.pan == note.pan { @water.pans[note.pan].rim() } else { to.y }
      strikes.push(Strike { note, at: Cell.near(to.x, row) })
    } else if to.y < drop.floor {
      @drops.push(drop)
    }
  }

  // The pans have filled, but not moved.
  prove every drop in old @drops {
    is_caught(drop, @water.pans, swing, @tick) == is_caught(drop, old @water.pans, swing, @tick)
  }

  strikes
}

spec fn is_caught(drop: Drop, pans: [Pan], swing: Swing?, tick: Int) -> Bool {
  pans.any(pan => drop.enters(pan, swing, tick))
}

// One of these drops has just entered the pan that sounded. The strike is where that drop is, or at
// the mouth of a pan that's in the hand.
spec fn Strike.is_a_drop(self, drops: [Drop], pans: [Pan], swing: Swing?, tick: Int) -> Bool {
  @note.tick == tick
    and pans.get(@note.pan) is some(pan)
    and drops.any(
      drop => drop.enters(pan, swing, tick)
        and @at.x == drop.tip.x
        and @at.y
          == if swing?.pan == @note.pan { pan.at.y - pan.kind.depth } else { drop.row_at(tick) }
    )
}

fn World.land_echoes(edit self) -> List<Strike> {
  claim identical(self, World { ..old self, water: @water })
  claim @water.ice == old @water.ice
    and @water.pans == old @water.pans
    and @water.stock == old @water.stock
  claim every k, strike in result {
    (old @water.echoes).get(k) is some(echo) and strike.is_the_echo(echo, @water.pans, @tick)
  }

  claim every echo in @water.echoes { (old @water.echoes).has(echo) }
  claim if old @water.echoes.is_empty() { identical(@water, old @water) }
  claim old @water.echoes.map(echo => echo.note)
    == result.map(strike => strike.note) + @water.echoes.map(echo => echo.note)

  var strikes = List<Strike>()
  while @water.land_echo(@tick) is some(note) {
    strikes.push(Strike { note, at: @water.pans[note.pan].mouth() })
  }

  strikes
}

// This melted drop has ended its leap, at the mouth of the pan that first played it, which is out.
spec fn Strike.is_the_echo(self, echo: Echo, pans: [Pan], tick: Int) -> Bool {
  @note == echo.note
    and echo.lands_at <= tick
    and pans.get(@note.pan) is some(pan)
    and pan.whereabouts is :out | :out_for_spring
    and @at.x == pan.at.x
    and @at.y == pan.at.y - pan.kind.depth
}
