import ../../helpers/worlds {
  empty_milk_pan, in_order, notes_until, pouring_skillet, strikes_in, top_pot, top_saucepan,
  world_on,
}
import ../../visit { morning_of }

// No two pans may stand closer than this.
const least_spacing = 17

fn counts_inside(world: World) -> List<Int> { Kind.all.map(kind => world.water.count_inside(kind)) }

fn pans_out(world: World) -> List<Pan> { world.water.pans.filter(pan => not pan.is_inside()) }

fn put_one_away(edit world: World, pan: Size) {
  world.hold(pan, Cell { x: 400, y: 480 })
  world.put_away()
}

fn frozen_notes(world: World) -> List<Note> {
  world.water.ice.layers.map(layer => layer.puddle.note)
}

fn take_one(edit world: World, kind: Kind, at: Cell) -> Size {
  expect world.can_take_out(kind)
  world.take_out(kind, at)
  world.held else panic("the pan isn't in the hand")
}

// The tips of the promising drips that have room for a pan, and none yet.
fn unused_drips(world: World) -> List<Cell> {
  world.promising_drips()
    .filter(
      drip => pans_out(world).all(pan => pan.at.steps_to(world.landing_of(drip)) >= least_spacing)
    )
    .map(drip => drip.tip())
}

fn stand_under_a_drip(edit world: World, kind: Kind) -> Size {
  tip = unused_drips(world)[0]
  pan = take_one(edit world, kind, Cell.near(tip.x, tip.y + 1 + kind.depth))
  world.put_down()
  pan
}

fn stand_clear(pans: [Pan], world: World) -> Bool {
  pans.all(
    pan => world.village.nearest_spot(pan.at) == pan.at
      and pans.count(other => other.at.steps_to(pan.at) < least_spacing) == 1
  )
}

// Plays to the end of spring, and returns the strikes that were in this pan.
fn spring_in(edit world: World, pan: Size) -> List<Strike> {
  _ = notes_until(edit world, season => season is :spring(_, _))
  var strikes = List<Strike>()
  while world.season is :spring(_, _) { strikes.append(world.step()) }
  strikes.filter(strike => strike.note.pan == pan)
}

// Takes a pan out, puts one away, or moves one, which is often to just under a drop.
fn meddle(edit world: World, edit rng: Rng) {
  drop = rng.choice(world.drops)?.place_at(world.tick + 20)
  at = drop.map(cell => Cell.near(cell.x, cell.y + 16))
    else Cell.from_index(rng.below(land.cell_count))
  match rng.below(5) {
    0 => world.take_out(Kind.all[rng.below(5)], at)
    1 | 2 => world.put_away()
    3 => world.put_down()
    else => if rng.choice(world.water.pans.filter(pan => pan.is_in_play())) is some(pan) {
      world.hold(pan.id, at)
    }
  }
}

test "a new stockpot plays D4, D4, D4 and C4, is left alone all winter, and stays out for the next" {
  set_time_limit(120s)
  var world = world_on(8)
  expect counts_inside(world) == [4, 4, 4, 4, 4]
  pot = stand_under_a_drip(edit world, :stockpot)
  expect counts_inside(world) == [3, 4, 4, 4, 4]

  stood_at = world.water.pans[pot].at
  notes = notes_until(edit world, season => season is :summer(_)).filter(note => note.pan == pot)
  expect notes[..4].map(note => note.pitch.label) == ["D4", "D4", "D4", "C4"]

  _ = notes_until(edit world, season => season is :winter(_))
  expect world.water.pans[pot].at == stood_at and world.placed.is_empty()
  expect counts_inside(world) == [3, 4, 4, 4, 4]
}

test "a pan that's taken out replaces the one in the hand, unless there's none of its kind" {
  var world = World(1)
  middle = Cell { x: 400, y: 250 }
  for _ in 0..4 { _ = take_one(edit world, :milk_pan, middle) }
  world.hold(3, middle)
  expect stand_clear(world.water.pans.filter(pan => pan.id != 3), world)
  expect world.water.pans.count(pan => pan.kind == :milk_pan) == 12

  pans = copy world.water.pans
  world.take_out(:milk_pan, middle)
  expect world.held == 3 and world.water.pans == pans and counts_inside(world) == [4, 4, 4, 4, 0]
}

test "with all 20 spares under drips, 60 pans stand clear, and spring plays all that winter did" {
  set_time_limit(120s)
  var world = World(1)
  var winter = strikes_in(edit world, morning_of(8)).map(strike => strike.note)
  for k in 0..20 { _ = stand_under_a_drip(edit world, Kind.all[k % 5]) }
  expect world.water.pans.size == 60 and stand_clear(world.water.pans, world)

  winter.append(notes_until(edit world, season => season is :spring(_, _)))
  spring = notes_until(edit world, season => season is :winter(_))
  expect winter.size > 8601 and in_order(spring) == in_order(winter)
  expect stand_clear(world.water.pans, world) and counts_inside(world) == [0, 0, 0, 0, 0]
}

// A standing pan is in the way of 33 columns, and one in the air may be in the way of two streets.
test "the streets have room for every pan and spare, however wastefully they stand" {
  set_time_limit(120s)
  world = World(each(0..12) * 83_333)
  room = world.village.streets.sum(street => (street.right - street.left - 11).ceil_div(33))
  expect room > world.water.pans.size + 20 + 1
}

test "the top street's stockpot goes back to pour its 12 drops, and only then is inside" {
  var world = world_on(8)
  pot = copy world.water.pans[top_pot]
  expect world.water.drops_to_pour(top_pot) == 12
  put_one_away(edit world, top_pot)
  expect world.water.pans[top_pot].at == pot.at and world.held is none

  var poured = List<Note>()
  while not world.water.pans[top_pot].is_inside() {
    expect counts_inside(world) == [4, 4, 4, 4, 4] and world.water.pans[top_pot].at == pot.at
    _ = world.step()
    for trickle in world.water.trickles.filter(t => t.note.pan == top_pot and t.steps == 1) {
      expect trickle.lip == pot.lip()
      poured.push(trickle.note)
    }
  }

  expect poured.map(note => note.pitch.label).join(" ") == "D4 D4 D4 C4 C4 C4 A3 A3 A3 G3 G3 G3"
  expect counts_inside(world) == [5, 4, 4, 4, 4]
  while sun.time_of_day(world.tick) != sun.frost { _ = world.step() }
  expect poured.all(note => frozen_notes(world).has(note))
}

test "a pan that has just overflowed finishes pouring before it goes in, and an empty one needn't" {
  var world = world_on(8)
  (pouring, empty) = (copy world.water.pans[pouring_skillet], copy world.water.pans[empty_milk_pan])
  expect pouring.water.is_empty() and world.water.drops_to_pour(pouring_skillet) == 10
  put_one_away(edit world, pouring_skillet)
  put_one_away(edit world, empty_milk_pan)
  expect (pouring.kind, empty.kind) == (:skillet, :milk_pan)
  expect counts_inside(world) == [4, 4, 4, 4, 5]
  expect world.water.pans[pouring_skillet].at == pouring.at
}

test "a pan whose place has been taken pours from the nearest free one" {
  var world = world_on(8)
  home = world.water.pans[top_pot].at
  world.hold(top_pot, Cell { x: 400, y: 480 })
  world.water.move_pan(1, Cell.near(home.x - 2, home.y))
  world.put_away()
  expect world.water.pans[top_pot].at == Cell.near(home.x + 15, home.y)
}

test "pans come out in the opposite order to that in which they went in, and then the spares" {
  var world = world_on(8)
  spare = take_one(edit world, :stockpot, Cell { x: 400, y: 250 })
  world.put_down()
  for pot in [10, 25, 5, spare] { put_one_away(edit world, pot) }
  for _ in 0..100 { _ = world.step() }

  taken = List.filled_by(5, _ => take_one(edit world, :stockpot, Cell { x: 400, y: 250 }))
  expect taken == [5, 25, 10, spare, spare + 1]
}

test "a pan that's taken out above a falling drop doesn't scoop it up from where it went in" {
  var world = World { ..World(1), tick: sun.dusk }
  world.hold(0, Cell { x: 790, y: 400 })
  _ = world.step()
  world.put_away()
  world.drops = [Drop { tip: Cell { x: 790, y: 100 }, floor: 499, falls_at: world.tick - 20 }]
  expect take_one(edit world, :stockpot, Cell { x: 790, y: 60 }) == 0
  expect world.step().is_empty()
}

test "the villagers give up a pan that's put away, and stand others where it stood" {
  set_time_limit(120s)
  var world = World(1)
  while not world.villagers.any(villager => villager.errand is :fetch(_, _)) { _ = world.step() }
  wanted = world.villagers.filter_map(v => if v.errand is :fetch(pan, _) { pan } else { none })
  for pan in wanted + [1, 2, 3, 4, 5, 6] {
    if world.water.pans[pan].is_in_play() { put_one_away(edit world, pan) }
  }

  away = world.water.pans.filter(pan => not pan.is_in_play())
  notes = notes_until(edit world, season => season is :last_night)
  expect away.all(pan => world.water.pans[pan.id].at == pan.at and notes.all(n => n.pan != pan.id))
  expect away.any(pan => pans_out(world).any(other => other.at.steps_to(pan.home) < 8))
}

test "the stockpot that was put away is out again in spring, and plays its 27 notes" {
  set_time_limit(120s)
  var world = world_on(8)
  pot = copy world.water.pans[top_pot]
  spilled = frozen_notes(world).filter(note => note.pan == top_pot)
  put_one_away(edit world, top_pot)

  strikes = spring_in(edit world, top_pot)
  expect strikes.size == 27 and strikes.all(strike => strike.at == pot.mouth())
  expect strikes.map(strike => strike.note) == (spilled + pot.water).reversed()
  expect counts_inside(world) == [4, 4, 4, 4, 4]
}

test "the same stockpot comes out on day 9, and its 27 notes leap to it on the bottom street" {
  set_time_limit(120s)
  var world = world_on(8)
  put_one_away(edit world, top_pot)
  for _ in 0..sun.ticks_per_day { _ = world.step() }
  expect take_one(edit world, :stockpot, Cell { x: 650, y: 430 }) == top_pot
  world.put_down()

  pot = copy world.water.pans[top_pot]
  older = spring_in(edit world, top_pot).filter(strike => strike.note.tick < 8 * sun.ticks_per_day)
  expect pot.at.y == 430 and older.size == 27 and older.all(strike => strike.at == pot.mouth())
  expect pans_out(world).count(pan => pan.kind == :stockpot) == 8
}

test "with all 40 pans put away, spring plays 1,799 notes, and the next year is silent" {
  set_time_limit(120s)
  var world = world_on(8)
  homes = world.water.pans.map(pan => pan.at)
  for pan in 0..40 { put_one_away(edit world, pan) }
  while sun.time_of_day(world.tick) != sun.frost { expect world.step().is_empty() }
  expect world.water.ice.layers.size == 1799 and counts_inside(world) == [12, 12, 12, 12, 12]

  expect notes_until(edit world, season => season is :spring(_, _)).is_empty()
  expect pans_out(world).map(pan => pan.at) == homes and stand_clear(pans_out(world), world)
  world.take_out(:skillet, homes[0])
  expect world.held is none and counts_inside(world) == [4, 4, 4, 4, 4]
  expect notes_until(edit world, season => season is :winter(_)).size == 1799
  expect counts_inside(world) == [12, 12, 12, 12, 12]

  expect notes_until(edit world, season => season is :spring(_, _)).is_empty()
  expect notes_until(edit world, season => season is :summer(_)).is_empty()
  expect pans_out(world).is_empty()
}

test "a saucepan that has never stood pours near its last note, and comes out there in spring" {
  set_time_limit(120s)
  var world = world_on(8), caught = List<Strike>()
  unused = take_one(edit world, :skillet, Cell { x: 400, y: 250 })
  world.put_away()
  tip = unused_drips(world)[0]
  pan = take_one(edit world, :saucepan, Cell.near(tip.x - 3, tip.y + 12))
  while caught.size < 2 {
    caught.append(world.step().filter(strike => strike.note.pan == pan))
  }

  // Carrying it off changes nothing.
  put_one_away(edit world, pan)
  spot = Cell.near(caught[1].at.x, world.village.floor_below(tip))
  expect world.water.pans[pan].at == spot
  expect world.water.unpoured(pan).map(note => note.pitch.label) == ["F5", "F5"]
  for _ in 0..100 { _ = world.step() }
  expect counts_inside(world) == [4, 4, 4, 4, 4]

  // The villagers mustn't take its place meanwhile.
  for other in pans_out(world) { world.hold(other.id, other.at) }
  world.put_down()
  strikes = spring_in(edit world, pan)
  expect strikes.map(strike => strike.note) == caught.map(strike => strike.note).reversed()
  expect world.water.pans[pan].at == spot and world.water.pans[unused].is_inside()
}

test "in spring, a pan that has lost its place doesn't take that of another" {
  set_time_limit(120s)
  var world = world_on(8)
  for pan in copy world.water.pans { world.hold(pan.id, pan.at) }
  world.hold(top_saucepan, Cell { x: 425, y: 110 })
  world.put_down()
  for pan in [top_pot, top_saucepan] { put_one_away(edit world, pan) }
  for _ in 0..100 { _ = world.step() }
  world.hold(1, Cell { x: 400, y: 110 })
  world.put_down()

  _ = notes_until(edit world, season => season is :spring(_, _))
  expect [top_pot, 1, top_saucepan].map(pan => world.water.pans[pan].at.x) == [383, 400, 425]
}

test "the dresser is shut until winter, when all that came out go back in but the one in the hand" {
  set_time_limit(120s)
  var world = world_on(8)
  for pan in [0, 1] { put_one_away(edit world, pan) }
  _ = notes_until(edit world, season => season is :last_night)
  put_one_away(edit world, 2)
  while world.season is not :winter(_) {
    world.put_away()
    world.take_out(:milk_pan, Cell { x: 400, y: 250 })
    expect world.held is not none and counts_inside(world)[2..] == [4, 4, 4]
    if world.season is :summer(_) and world.held == 2 {
      for pan in [0, 1] { world.hold(pan, Cell { x: 400, y: 250 }) }
    }

    _ = world.step()
  }

  expect world.held == 1 and counts_inside(world) == [5, 4, 4, 4, 4]
  world.put_down()
  _ = notes_until(edit world, season => season is :summer(_))
  _ = notes_until(edit world, season => season is :winter(_))
  expect counts_inside(world) == [5, 4, 4, 4, 4]
}

test "however the dresser is used, no pan or note is lost, and each note is in a pan that's out" {
  set_time_limit(120s)
  var rng = random.new(each(1, 2, 3))
  var world = World(rng.below(1_000_000))
  stock = Kind.all.map(kind => world.water.pans.count(pan => pan.kind == kind) + 4)
  for _year in 0..2 {
    var winter = List<Note>(), spring = List<Note>(), lent = 0
    while spring.is_empty() or world.season is not :winter(_) {
      is_near_the_end = world.season is :winter(began) and world.tick - began > 53_900
      if rng.chance(if is_near_the_end { 0.3 } else { 0.01 }) {
        meddle(edit world, edit rng)
        out = pans_out(world)
        expect Kind.all.map(
          kind => out.count(pan => pan.kind == kind) + world.water.count_inside(kind)
        ) == stock
        carried =
          world.villagers.filter_map(v => if v.errand is :carry(pan, _) { pan } else { none })
        expect stand_clear(
          out.filter(pan => world.held != pan.id and not carried.has(pan.id)),
          world,
        )
        lent = max(lent, out.count(pan => pan.whereabouts == :out_for_spring))
      }

      notes = world.step().map(strike => strike.note)
      expect notes.all(note => world.water.pans[note.pan].is_in_play())
      if world.season is :spring(_, _) { spring.append(notes) } else { winter.append(notes) }
    }

    expect winter.size > 500 and lent > 3 and in_order(spring) == in_order(winter)
  }
}
