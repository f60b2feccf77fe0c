// What each season does in a tick, and how it turns into the next.
part of world

fn World.pass_season(edit self) {
  claim @water.has_the_pans_of(old @water) and @water.pans.size == old @water.pans.size
  claim every id, pan in old @water.pans {
    if pan.is_in_play() { @water.pans[id].at == pan.at }
  }

  claim every id, pan in old @water.pans {
    if pan.whereabouts is :out { @water.pans[id].whereabouts is :out }
  }

  claim old @season is :last_night | :summer(_) or @water.has_pans_placed_as(old @water.pans)
  claim identical(@placed, old @placed) or (old @season is :summer(_) and @season is :winter(_))
  claim @tick == old @tick and @has_only_started_drops_since(old self)
  claim every pitch: Pitch { @water.notes_owed(pitch) == (old @water).notes_owed(pitch) }
  claim if old @season.is_cold() {
    @water.echoes.is_empty()
  } else {
    @drops.is_empty() and @water.playlist() == old @water.playlist()
  }

  claim @water.ice.layers.is_prefix_of(old @water.ice.layers)
    or (old @season.is_cold() and sun.time_of_day(@tick) > sun.dusk)
  claim if old @season.is_cold() { (old @water.ice.layers).is_prefix_of(@water.ice.layers) }
  claim if old @season is :winter(_) and sun.time_of_day(@tick) == sun.frost {
    @water.ice.layers.size == old (@water.ice.layers.size + @water.ice.puddles.size)
  }

  claim if old (@season is :last_night and @drops.is_empty() and @water.trickles.is_empty())
      and old @water.pans.all(pan => pan.water.is_empty())
      and sun.time_of_day(@tick) >= sun.frost {
    @season is :spring(_, _)
  }

  claim if not @season.is_cold() {
    @winter_ice == if old @season.is_cold() { @water.ice.layers } else { old @winter_ice }
  }

  claim if old @season is :spring(_, melts_at) and @tick < melts_at { identical(self, old self) }

  match copy @season {
    :winter(began) => @pass_winter(began)
    :last_night => @pass_last_night()
    :spring(layers, melts_at) => if @tick >= melts_at { @pass_spring(layers) }
    :summer(ends_at) => if @tick >= ends_at { @begin_winter() }
  }
}

fn World.pass_winter(edit self, began: Int) {
  proved require @season is :winter(_)
  claim @has_only_started_drops_since(old self)

  if @tick % sun.ticks_per_beat == 0 { @start_drops() }
  if sun.time_of_day(@tick) == sun.dusk { @plan_errands() }
  if sun.time_of_day(@tick) == sun.frost { @freeze() }
  if @tick - began >= (seasons.winter_days - 1) * sun.ticks_per_day + sun.dusk {
    @season = :last_night
  }
}

fn World.pass_last_night(edit self) {
  proved require @season is :last_night

  if not @drops.is_empty() { return }
  if @water.pans.find_where(pan => not pan.water.is_empty()) is some(pan) {
    @water.tip(pan, edit @slope)
  } else if @water.trickles.is_empty() and sun.time_of_day(@tick) >= sun.frost {
    @freeze()
    @water.bring_out_for_spring(@village)
    @winter_ice = @water.ice.layers
    @season = :spring(@water.ice.layers.size, sun.next_dawn(@tick))
  }
}

// Melts the newest note, and any others of the same chord.
fn World.pass_spring(edit self, layers: Int) {
  proved require @season is :spring(_, _)
  claim @water.playlist() == old @water.playlist()
  claim every k, echo in @water.echoes {
    (old @water.echoes).get(k) == echo or echo.lands_at == @tick + water.leap_ticks
  }

  claim @water.ice.layers.is_prefix_of(old @water.ice.layers)

  // It never melts more than 8 notes at once, or 40 in a second of 60 ticks. These are spelled out,
  // so that a slip in the constants is noticed.
  claim @water.echoes.size - old @water.echoes.size <= 8
  claim if @season is :spring(_, melts_at) {
    (@water.echoes.size - old @water.echoes.size) * 60 <= 40 * (melts_at - @tick)
  }

  var rest = 0, melted = 0
  while rest == 0 and melted < seasons.largest_chord and @newest_note() is some(note) {
    invariant @water.echoes.size == old @water.echoes.size + melted

    @water.melt(@tick)
    melted += 1
    rest = seasons.rest_between(note.tick, @newest_note()?.tick else 0)
  }

  @fed_icicles.retain(icicle => @water.ice.covers(icicle.root))
  @season = if @water.is_played_back() {
    :summer(sun.next_dawn(@tick) + sun.ticks_per_day)
  } else {
    :spring(layers, @tick + max(rest, seasons.ticks_to_sound(melted)))
  }
}

fn World.newest_note(self) -> Note? { @water.ice.layers.last()?.puddle.note }

fn World.begin_winter(edit self) {
  proved require @season is :summer(_)

  (@season, @slope, @winter_ice) = (:winter(@tick), Slope(@village), [])
  @placed.retain(pan => @held == pan)
  @water.take_in_after_spring(@held, @tick)
}

fn World.freeze(edit self) {
  @water.freeze()
  @fed_icicles = icicles.hang_from_ice(@water.ice)
}

// The last frost of winter can wait for the emptied pans, but not past dawn.
fn World.ticks_until_frost(self) -> Size {
  frost = if @season is :last_night { sun.end_of_night } else { sun.frost }
  sun.time_of_day(frost - sun.time_of_day(@tick))
}
