// The whole village, a tick at a time.
import random { Rng }
import ./drops { Drop, add_suns_drop, are_apart, swelling_ticks }
import ./ice { Layer }
import ./icicles { Icicle }
import ./land { Cell }
import ./pans { Kind, Note, Pan, Swing }
import ./scale { Pitch }
import ./seasons { Season }
import ./slope { Slope }
import ./sun
import ./village { Village }
import ./villagers { Villager }
import ./water { Echo, Water }

part dresser
part flicks

// How far apart the villagers set their pans, so that each curtain has room to grow.
const pan_spacing = 44

// A drop swells for 18 ticks and takes 9 more to fall its first row, so it can't be missed by
// frames that are this close together.
pub const most_ticks_a_frame = 24

// A drop that has just hit a pan. Everything that's heard is one of these.
pub type Strike { pub readonly note: Note, pub readonly at: Cell }

// `held` is the pan that the visitor is carrying, and `placed` has all that they've made their own
// this winter. `last_places` has where each pan was at the last tick. Through spring and summer,
// `winter_ice` has all the layers that the winter left, melted or not.
pub type World {
  pub readonly village: Village,
  pub readonly water: Water,
  pub readonly eave_icicles: List<Icicle>,
  pub readonly fed_icicles: List<Icicle> = [],
  pub readonly drops: List<Drop> = [],
  pub readonly tick: Int = 0,
  pub readonly season: Season = :winter(0),
  pub readonly winter_ice: List<Layer> = [],
  pub readonly held: Size? = none,
  pub readonly villagers: List<Villager>,
  pub readonly placed: Set<Size> = Set(),
  last_places: List<Cell> = [],
  slope: Slope,
  rng: Rng,
}
  claim @last_places.size == @water.pans.size
  // A flicked drop never falls as one with another.
  claim are_apart(@drops)
  // Nobody holds or goes for a pan that's been put away.
  claim if @held is some(pan) { @water.is_in_play(pan) }
  claim every pan in @placed { @water.is_in_play(pan) }
  claim every villager in @villagers {
    every id, pan in @water.pans { pan.whereabouts is :out or not villager.wants(id) }
  }
  // Every note that spring has still to play has its pan out of the dresser.
  claim @season.is_cold() or every note in @water.playlist() {
    if @water.pans.get(note.pan) is some(pan) { pan.is_in_play() }
  }
  // No villager goes for a pan that the visitor is holding or has placed.
  claim every villager in @villagers {
    every pan in @placed { not villager.wants(pan) }
  }
  claim every villager in @villagers {
    if @held is some(pan) { not villager.wants(pan) }
  }
  // Spring begins only when all of the winter is in the ice, and ends only when that's all gone.
  claim match @season {
    :winter(_) | :last_night => @water.echoes.is_empty() and @winter_ice.is_empty()
    :spring(_, _) => @drops.is_empty() and @water.has_nothing_to_freeze()
    :summer(_) =>
      @drops.is_empty() and @water.has_nothing_to_freeze() and @water.playlist().is_empty()
  }

pub fn World.new(seed: Int) -> World {
  village = Village(seed)
  var rng = random.stream(seed, 1)
  eave_icicles = icicles.hang_from_eaves(village, edit rng)
  villagers = village.streets.map(Villager.new)
  var world = World { slope: Slope(village), village, water: Water(), eave_icicles, villagers, rng }
  world.set_out_pans()
  world
}

// A world in which some days have already been played, unheard.
pub fn World.after(seed: Int, ticks: Int) -> World {
  var world = World(seed)
  for _ in 0..ticks { _ = world.step() }
  world
}

fn World.set_out_pans(edit self) {
  var drips = @eave_icicles.filter(icicle => icicle.is_lively())
  @rng.shuffle(edit drips)
  for drip in drips {
    spot = @village.nearest_spot(@landing_of(drip))
    if @water.pans.all(pan => pan.at.steps_to(spot) >= pan_spacing) {
      @water.set_out(Kind.all[@water.pans.size % Kind.all.size], spot)
      @last_places = @water.pans.map(pan => pan.at)
    }
  }
}

// The lively icicles that the sun can still reach, and that any pan can stand beneath.
pub fn World.promising_drips(self) -> List<Icicle> {
  ice = @water.ice
  lively = @eave_icicles.filter(
    icicle => icicle.is_lively() and sun.beam_on(icicle.tip()).warms(icicle.tip(), ice)
  ) + @fed_icicles.filter(icicle => icicle.is_lively())
  lively.filter(icicle => @has_room_under(icicle))
}

fn World.has_room_under(self, icicle: Icicle) -> Bool {
  spot = @village.nearest_spot(@landing_of(icicle))
  Kind.all.all(kind => icicle.drips_into(Pan(0, kind, spot), @village))
}

// Where an icicle's drops would reach the ground.
pub fn World.landing_of(self, icicle: Icicle) -> Cell {
  Cell.near(icicle.root.x, @village.floor_below(icicle.tip()))
}

// Takes a pan in place of any that's held, as one does to look through them. That doesn't make
// either the visitor's.
pub fn World.take_in_hand(edit self, pan: Size) {
  require pan < @water.pans.size and @water.pans[pan].is_in_play()
  claim @held == pan and identical(@placed, old @placed)
  claim @water.has_same_notes_as(old @water) and @last_places == old @last_places
  claim every id, other in old @water.pans { old @held == id or @water.pans[id].at == other.at }

  if @held != pan { @empty_hand() }
  @held = pan
  for edit villager in @villagers { villager.give_up(pan) }
}

// Holds a pan in the air, where it still catches drops.
pub fn World.hold(edit self, pan: Size, at: Cell) {
  claim @held == pan
  claim every id: Size { @placed.has(id) == (id == pan or (old @placed).has(id)) }
  claim @water.has_same_notes_as(old @water) and @last_places == old @last_places
  claim every id, other in old @water.pans {
    id == pan or old @held == id or @water.pans[id].at == other.at
  }

  @take_in_hand(pan)
  _ = @placed.add(pan)
  @water.move_pan(pan, at)
}

pub fn World.put_down(edit self) {
  claim @held is none
  claim every id: Size {
    @placed.has(id) == (old @held == id or (old @placed).has(id))
  }

  claim @water.has_same_notes_as(old @water) and @last_places == old @last_places
  claim every id, pan in old @water.pans { old @held == id or @water.pans[id].at == pan.at }

  if @held is some(pan) { _ = @placed.add(pan) }
  @empty_hand()
}

fn World.empty_hand(edit self) {
  if @held.take() is some(pan) { @water.stand_pan(pan, @village, @promising_drips()) }
}

fn World.swing(self) -> Swing? {
  claim result?.pan == @held
  claim if result is some(swing) { @last_places.get(swing.pan) == swing.from }

  @held.map(pan => Swing { pan, from: @last_places[pan] })
}

spec fn is_caught(drop: Drop, pans: [Pan], swing: Swing?, tick: Int) -> Bool {
  pans.any(pan => drop.enters(pan, swing, tick))
}

// One of these drops has just entered the pan that sounded. The strike is where that drop is, or at
// the mouth of a pan that's in the hand.
spec fn Strike.is_a_drop(self, drops: [Drop], pans: [Pan], swing: Swing?, tick: Int) -> Bool {
  @note.tick == tick
    and pans.get(@note.pan) is some(pan)
    and drops.any(
      drop => drop.enters(pan, swing, tick)
        and @at.x == drop.tip.x
        and @at.y
          == if swing?.pan == @note.pan { pan.at.y - pan.kind.depth } else { drop.row_at(tick) }
    )
}

// This melted drop has ended its leap, at the mouth of the pan that first played it, which is out.
spec fn Strike.is_the_echo(self, echo: Echo, pans: [Pan], tick: Int) -> Bool {
  @note == echo.note
    and echo.lands_at <= tick
    and pans.get(@note.pan) is some(pan)
    and pan.whereabouts is :out | :out_for_spring
    and @at.x == pan.at.x
    and @at.y == pan.at.y - pan.kind.depth
}

spec fn World.has_left_alone(self, placed: Set<Size>, pans: [Pan]) -> Bool {
  every id, pan in pans {
    if placed.has(id) or @held == id { @water.pans.get(id)?.at == pan.at }
  }
}

// The drop that will play this note can be seen now. It has melted, or else it's at least a sixth
// of the way through its swelling, and will reach the splash just as the note sounds.
pub spec fn World.shows_drop_of(self, strike: Strike) -> Bool {
  rings_at = strike.note.tick
  @water.echoes.any(echo => echo.note == strike.note)
    or @drops.any(
      drop => drop.falls_at <= @tick + 15
        and drop.tip.x == strike.at.x
        and drop.row_at(rings_at) >= strike.at.y
        and (rings_at == @tick + 1 or drop.row_at(rings_at - 1) < strike.at.y)
    )
}

// Moves on from one frame to the next, and returns the notes that were struck between them.
pub fn World.run_frame(edit self, ticks: Size) -> List<Strike> {
  proved require ticks <= most_ticks_a_frame
  claim @tick == old @tick + ticks and @water.has_the_pans_of(old @water)
  claim every strike in result { (old self).shows_drop_of(strike) }

  var strikes = List<Strike>()
  for done in 0..ticks {
    invariant @tick == old @tick + done and @water.has_the_pans_of(old @water)
    invariant done == 0 or @last_places == @water.pans.map(pan => pan.at)
    invariant every drop in @drops { (old @drops).has(drop) or drop.falls_at > old @tick + 15 }
    invariant every echo in @water.echoes {
      (old @water.echoes).has(echo) or echo.lands_at > old @tick + most_ticks_a_frame
    }

    invariant every strike in strikes { (old self).shows_drop_of(strike) }

    spec before = self
    struck = @step()

    // After the first tick no pan is swung, so a drop has to fall a row to ring.
    prove if done > 0 and before.swing() is some(swing) { @water.pans[swing.pan].at == swing.from }
    prove every drop in before.drops {
      every pan in @water.pans {
        if done > 0 and drop.enters(pan, before.swing(), @tick) {
          drop.row_at(@tick - 1) < pan.rim() and drop.falls_at + 9 <= @tick
        }
      }
    }

    prove every strike in struck { (old self).shows_drop_of(strike) }
    strikes.append(struck)
  }

  strikes
}

// Moves on by one tick, and returns the notes that were struck in it.
pub fn World.step(edit self) -> List<Strike> {
  spec was_cold = old @season.is_cold()
  spec swing = old @swing()
  claim @tick == old @tick + 1
  claim @last_places == @water.pans.map(pan => pan.at)
  claim @water.has_the_pans_of(old @water) and @water.pans.size == old @water.pans.size

  // Only the visitor puts a pan away, and nobody else takes one out in winter.
  claim every id, pan in old @water.pans {
    if pan.whereabouts is :out { @water.pans[id].whereabouts is :out }
  }

  claim every id, pan in old @water.pans {
    if old @season is :winter(_) { @water.pans[id].is_in_play() == pan.is_in_play() }
  }

  // Every note is a drop at a pan's mouth, wherever that pan has got to.
  claim every k, strike in result {
    if was_cold {
      strike.is_a_drop(old @drops, @water.pans, swing, @tick)
    } else {
      (old @water.echoes).get(k) is some(echo) and strike.is_the_echo(echo, @water.pans, @tick)
    }
  }

  // Each drop that reaches a pan plays one note, and is then gone.
  claim if was_cold {
    result.size == (old @drops).count(drop => is_caught(drop, @water.pans, swing, @tick))
  }

  claim every drop in @drops { not is_caught(drop, @water.pans, swing, @tick) }
  claim every drop in old @drops {
    @drops.has(drop)
      or is_caught(drop, @water.pans, swing, @tick)
      or drop.row_at(@tick) >= drop.floor
      or @drops.any(later => later.is_put_off_from(drop, @tick))
  }

  // A new drop first swells at the tip of an icicle.
  claim every drop in @drops { (old @drops).has(drop) or (old self).can_start(drop) }

  // A drop that has just melted has all of its leap to come.
  claim every echo in @water.echoes {
    (old @water.echoes).has(echo) or echo.lands_at == @tick + water.leap_ticks
  }

  // Winter records just the notes that are heard, and spring plays them back in reverse.
  claim if was_cold {
    every pitch: Pitch {
      @water.notes_owed(pitch)
        == (old @water).notes_owed(pitch) + result.count(strike => strike.note.pitch == pitch)
    }
  } else {
    old @water.playlist() == result.map(strike => strike.note) + @water.playlist()
  }

  // No ice melts in winter, and it grows only at night.
  claim if was_cold { (old @water.ice.layers).is_prefix_of(@water.ice.layers) }
  claim @water.ice.layers.is_prefix_of(old @water.ice.layers)
    or (was_cold and sun.time_of_day(@tick) > sun.dusk)

  // There's a frost every night, and it catches all the water that has been spilled.
  claim if old @season is :winter(_) and sun.time_of_day(@tick) == sun.frost {
    @water.ice.layers.size
      == old (@water.ice.layers.size + @water.ice.puddles.size + @water.trickles.size)
  }

  // Once the last drop has fallen and the pans are empty, nothing keeps the last night past dawn.
  claim if old (@season is :last_night and @drops.is_empty())
      and old @water.pans.all(pan => pan.water.is_empty())
      and sun.time_of_day(@tick) == sun.end_of_night {
    @season is :spring(_, _)
  }

  // The winter's ice is remembered as spring found it, until the next winter.
  claim if not @season.is_cold() {
    @winter_ice == if was_cold { @water.ice.layers } else { old @winter_ice }
  }

  // The pan in the hand stays there, and the visitor's stay where they were put until next winter.
  claim @held == old @held and @has_left_alone(old @placed, old @water.pans)
  claim identical(@placed, old @placed) or (old @season is :summer(_) and @season is :winter(_))

  @tick += 1
  @water.run(@ticks_until_frost())
  @water.take_in_faded(@tick)
  @pass_season()
  spec layers = @water.ice.layers
  @move_villagers()

  // Only the villagers move pans.
  prove @has_left_alone(old @placed, old @water.pans)

  // The drops that have just started are still at their tips.
  prove every drop in @drops[old @drops.size..] { not is_caught(drop, @water.pans, swing, @tick) }
  prove @drops.count(drop => is_caught(drop, @water.pans, swing, @tick))
    == (old @drops).count(drop => is_caught(drop, @water.pans, swing, @tick))

  // A drop that has just melted is still in the air.
  prove every k, echo in @water.echoes {
    (old @water.echoes).get(k) == echo or echo.lands_at == @tick + water.leap_ticks
  }

  strikes = @move_drops(@swing()) + @land_echoes()
  @last_places = @water.pans.map(pan => pan.at)

  // Only the season has changed the ice.
  prove identical(@water.ice.layers, layers)
  strikes
}

// The last frost of winter can wait for the emptied pans, but not past dawn.
fn World.ticks_until_frost(self) -> Size {
  frost = if @season is :last_night { sun.end_of_night } else { sun.frost }
  sun.time_of_day(frost - sun.time_of_day(@tick))
}

fn World.pass_season(edit self) {
  claim @water.has_the_pans_of(old @water) and @water.pans.size == old @water.pans.size
  claim every id, pan in old @water.pans {
    if pan.is_in_play() { @water.pans[id].at == pan.at }
  }

  claim every id, pan in old @water.pans {
    if pan.whereabouts is :out { @water.pans[id].whereabouts is :out }
  }

  claim old @season is :last_night | :summer(_) or @water.has_pans_placed_as(old @water.pans)
  claim identical(@placed, old @placed) or (old @season is :summer(_) and @season is :winter(_))
  claim @tick == old @tick and @has_only_started_drops_since(old self)
  claim every pitch: Pitch { @water.notes_owed(pitch) == (old @water).notes_owed(pitch) }
  claim if old @season.is_cold() {
    @water.echoes.is_empty()
  } else {
    @drops.is_empty() and @water.playlist() == old @water.playlist()
  }

  claim @water.ice.layers.is_prefix_of(old @water.ice.layers)
    or (old @season.is_cold() and sun.time_of_day(@tick) > sun.dusk)
  claim if old @season.is_cold() { (old @water.ice.layers).is_prefix_of(@water.ice.layers) }
  claim if old @season is :winter(_) and sun.time_of_day(@tick) == sun.frost {
    @water.ice.layers.size == old (@water.ice.layers.size + @water.ice.puddles.size)
  }

  claim if old (@season is :last_night and @drops.is_empty() and @water.trickles.is_empty())
      and old @water.pans.all(pan => pan.water.is_empty())
      and sun.time_of_day(@tick) >= sun.frost {
    @season is :spring(_, _)
  }

  claim if not @season.is_cold() {
    @winter_ice == if old @season.is_cold() { @water.ice.layers } else { old @winter_ice }
  }

  claim if old @season is :spring(_, melts_at) and @tick < melts_at { identical(self, old self) }

  match copy @season {
    :winter(began) => @pass_winter(began)
    :last_night => @pass_last_night()
    :spring(layers, melts_at) => if @tick >= melts_at { @pass_spring(layers) }
    :summer(ends_at) => if @tick >= ends_at { @begin_winter() }
  }
}

fn World.move_villagers(edit self) {
  claim identical(self, World { ..old self, villagers: @villagers, water: @water, rng: @rng })
  claim @water.has_same_notes_as(old @water)
  claim every id, pan in old @water.pans {
    @water.pans[id].at == pan.at or (old @villagers).any(villager => villager.wants(id))
  }

  for edit villager in @villagers { villager.step(@tick, @village, edit @water, edit @rng) }
}

fn World.pass_winter(edit self, began: Int) {
  proved require @season is :winter(_)
  claim @has_only_started_drops_since(old self)

  if @tick % sun.ticks_per_beat == 0 { @start_drops() }
  if sun.time_of_day(@tick) == sun.dusk { @plan_errands() }
  if sun.time_of_day(@tick) == sun.frost { @freeze() }
  if @tick - began >= (seasons.winter_days - 1) * sun.ticks_per_day + sun.dusk {
    @season = :last_night
  }
}

fn World.plan_errands(edit self) {
  drips = @promising_drips().map(icicle => @landing_of(icicle))
  var reserved = copy @placed
  if @held is some(pan) { _ = reserved.add(pan) }
  for done, pan in @water.pans {
    invariant every id: Size {
      if @placed.has(id) or @held == id { reserved.has(id) }
    }

    invariant every earlier in @water.pans[..done] {
      earlier.whereabouts is :out or reserved.has(earlier.id)
    }

    if pan.whereabouts is not :out { _ = reserved.add(pan.id) }
  }

  in_sight = @water.pans.filter(pan => not pan.is_inside())
  for edit villager in @villagers { villager.plan(in_sight, reserved, drips, edit @rng) }
}

fn World.pass_last_night(edit self) {
  proved require @season is :last_night

  if not @drops.is_empty() { return }
  if @water.pans.find_where(pan => not pan.water.is_empty()) is some(pan) {
    @water.tip(pan, edit @slope)
  } else if @water.trickles.is_empty() and sun.time_of_day(@tick) >= sun.frost {
    @freeze()
    @water.bring_out_for_spring(@village)
    @winter_ice = @water.ice.layers
    @season = :spring(@water.ice.layers.size, sun.next_dawn(@tick))
  }
}

// Melts the newest note, and any others of the same chord.
fn World.pass_spring(edit self, layers: Int) {
  proved require @season is :spring(_, _)
  claim @water.playlist() == old @water.playlist()
  claim every k, echo in @water.echoes {
    (old @water.echoes).get(k) == echo or echo.lands_at == @tick + water.leap_ticks
  }

  claim @water.ice.layers.is_prefix_of(old @water.ice.layers)

  // It never melts more than 40 notes a second.
  claim @water.echoes.size - old @water.echoes.size <= 8
  claim if @season is :spring(_, melts_at) {
    (@water.echoes.size - old @water.echoes.size) * 60 <= 40 * (melts_at - @tick)
  }

  var rest = 0, melted = 0
  while rest == 0 and melted < seasons.largest_chord and @newest_note() is some(note) {
    invariant @water.echoes.size == old @water.echoes.size + melted

    @water.melt(@tick)
    melted += 1
    rest = seasons.rest_between(note.tick, @newest_note()?.tick else 0)
  }

  @fed_icicles.retain(icicle => @water.ice.covers(icicle.root))
  @season = if @water.is_played_back() {
    :summer(sun.next_dawn(@tick) + sun.ticks_per_day)
  } else {
    :spring(layers, @tick + max(rest, seasons.ticks_to_sound(melted)))
  }
}

fn World.newest_note(self) -> Note? { @water.ice.layers.last()?.puddle.note }

fn World.begin_winter(edit self) {
  proved require @season is :summer(_)

  (@season, @slope, @winter_ice) = (:winter(@tick), Slope(@village), [])
  @placed.retain(pan => @held == pan)
  @water.take_in_after_spring(@held, @tick)
}

spec fn World.can_start(self, drop: Drop) -> Bool {
  drop.falls_at >= @tick + swelling_ticks
    and (@eave_icicles + @fed_icicles).any(icicle => icicle.ends_at(drop.tip))
}

// A flicked drop that's put off starts over.
spec fn World.has_only_started_drops_since(self, earlier: World) -> Bool {
  earlier.drops.size <= @drops.size and every k, drop in @drops {
    if earlier.drops.get(k) is some(before) {
      drop == before or (drop.is_put_off_from(before, earlier.tick) and earlier.can_start(drop))
    } else {
      earlier.can_start(drop)
    }
  }
}

fn World.start_drops(edit self) {
  proved require @season is :winter(_)
  claim @has_only_started_drops_since(old self)
  claim identical(self, World { ..old self, drops: @drops })

  (beam, beat) = (sun.beam_at(@tick), @tick / sun.ticks_per_beat)

  // The icicles that hang from the ice stand out as far as it does, so it doesn't shade them.
  dripping = @eave_icicles.filter(
    icicle => icicle.is_due(beat) and beam.warms(icicle.tip(), @water.ice)
  ) + @fed_icicles.filter(icicle => icicle.is_due(beat) and beam.reaches(icicle.tip()))
  for icicle in dripping {
    invariant @has_only_started_drops_since(old self)

    drop = Drop(icicle.tip(), @village.floor_below(icicle.tip()), @water.pans, @tick)
    add_suns_drop(edit @drops, drop)
  }
}

fn World.move_drops(edit self, swing: Swing?) -> List<Strike> {
  claim identical(self, World { ..old self, drops: @drops, water: @water, slope: @slope })
  claim @water.ice == old @water.ice and @water.echoes == old @water.echoes
  claim @water.has_pans_placed_as(old @water.pans) and @water.stock == old @water.stock
  claim every strike in result { strike.is_a_drop(old @drops, old @water.pans, swing, @tick) }
  claim result.size == old @drops.count(drop => is_caught(drop, @water.pans, swing, @tick))
  claim @drops == old @drops.filter(
    drop => not is_caught(drop, @water.pans, swing, @tick) and drop.row_at(@tick) < drop.floor
  )
  claim every pitch: Pitch {
    @water.notes_owed(pitch)
      == (old @water).notes_owed(pitch) + result.count(strike => strike.note.pitch == pitch)
  }

  var strikes = List<Strike>()
  for done, drop in replace(edit @drops, []) {
    invariant @drops == (old @drops)[..done].filter(
      other => not is_caught(other, old @water.pans, swing, @tick)
        and other.row_at(@tick) < other.floor
    )
    invariant strikes.size
      == (old @drops)[..done].count(other => is_caught(other, old @water.pans, swing, @tick))

    (from, to) = (drop.place_at(@tick - 1), drop.place_at(@tick))
    if drop.falls_at < @tick
        and @water.drip(from, to.y, @tick, edit @slope, swing: swing) is some(note) {
      // A pan in the hand may have risen far past the drop.
      row = if swing?.pan == note.pan { @water.pans[note.pan].rim() } else { to.y }
      strikes.push(Strike { note, at: Cell.near(to.x, row) })
    } else if to.y < drop.floor {
      @drops.push(drop)
    }
  }

  // The pans have filled, but not moved.
  prove every drop in old @drops {
    is_caught(drop, @water.pans, swing, @tick) == is_caught(drop, old @water.pans, swing, @tick)
  }

  strikes
}

fn World.land_echoes(edit self) -> List<Strike> {
  claim identical(self, World { ..old self, water: @water })
  claim @water.ice == old @water.ice
    and @water.pans == old @water.pans
    and @water.stock == old @water.stock
  claim every k, strike in result {
    (old @water.echoes).get(k) is some(echo) and strike.is_the_echo(echo, @water.pans, @tick)
  }

  claim every echo in @water.echoes { (old @water.echoes).has(echo) }
  claim if old @water.echoes.is_empty() { identical(@water, old @water) }
  claim old @water.echoes.map(echo => echo.note)
    == result.map(strike => strike.note) + @water.echoes.map(echo => echo.note)

  var strikes = List<Strike>()
  while @water.land_echo(@tick) is some(note) {
    strikes.push(Strike { note, at: @water.pans[note.pan].mouth() })
  }

  strikes
}

fn World.freeze(edit self) {
  @water.freeze()
  @fed_icicles = icicles.hang_from_ice(@water.ice)
}
