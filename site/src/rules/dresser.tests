// Village 1 as the page opens, on day 8.
fn as_it_opens() -> World { World.after(1, 7 * sun.ticks_per_day + 300) }

fn notes_until(edit world: World, is_done: fn(Season) -> Bool) -> List<Note> {
  var notes = List<Note>()
  while not is_done(world.season) { notes.append(world.step().map(strike => strike.note)) }
  notes
}

fn sorted(notes: [Note]) -> List<Note> { notes.sorted_by(n => (n.tick, n.pan, Int(n.pitch))) }

fn counts_inside(world: World) -> List<Int> { Kind.all.map(kind => world.water.count_inside(kind)) }

fn pans_out(world: World) -> List<Pan> { world.water.pans.filter(pan => not pan.is_inside()) }

fn put_one_away(edit world: World, pan: Size) {
  world.hold(pan, Cell { x: 400, y: 480 })
  world.put_away()
}

fn frozen_notes(world: World) -> List<Note> {
  world.water.ice.layers.map(layer => layer.puddle.note)
}

fn take_one(edit world: World, kind: Kind, at: Cell) -> Size {
  expect world.can_take_out(kind)
  world.take_out(kind, at)
  world.held else panic("the pan isn't in the hand")
}

// The tips of the promising drips that have room for a pan, and none yet.
fn unused_drips(world: World) -> List<Cell> {
  world.promising_drips()
    .filter(drip => pans_out(world).all(pan => pan.at.steps_to(world.landing_of(drip)) >= 17))
    .map(drip => drip.tip())
}

fn stand_under_a_drip(edit world: World, kind: Kind) -> Size {
  tip = unused_drips(world)[0]
  pan = take_one(edit world, kind, Cell.near(tip.x, tip.y + 1 + kind.depth))
  world.put_down()
  pan
}

fn stand_clear(pans: [Pan], world: World) -> Bool {
  pans.all(
    pan => world.village.nearest_spot(pan.at) == pan.at
      and pans.count(other => other.at.steps_to(pan.at) < 17) == 1
  )
}

fn digest(numbers: [Int]) -> Int {
  var sum = 0
  for number in numbers { sum = (sum * 31 + number) % 1_000_000_007 }
  sum
}

test "a winter that never uses the dresser has the notes and the ice that it had before there was one" {
  set_time_limit(120s)
  var world = World(1), strikes = List<Strike>()
  while world.season is not :spring(_, _) { strikes.append(world.step()) }

  notes = strikes.map(s => s.note.tick + s.note.pan * 7 + Int(s.note.pitch) * 1009 + s.at.index())
  cells =
    world.water.ice.layers.flat_map(layer => layer.puddle.cells).map(cell => Int(cell.index()))
  expect (digest(notes), digest(cells)) == (61_140_230, 883_559_708)
  expect counts_inside(world) == [4, 4, 4, 4, 4]
}

test "a new stockpot plays D4, D4, D4 and C4, is left alone all winter, and stays out for the next" {
  set_time_limit(120s)
  var world = as_it_opens()
  expect counts_inside(world) == [4, 4, 4, 4, 4]
  pot = stand_under_a_drip(edit world, :stockpot)
  expect counts_inside(world) == [3, 4, 4, 4, 4]

  stood_at = world.water.pans[pot].at
  notes = notes_until(edit world, season => season is :summer(_)).filter(note => note.pan == pot)
  expect notes[..4].map(note => note.pitch.label) == ["D4", "D4", "D4", "C4"]

  _ = notes_until(edit world, season => season is :winter(_))
  expect world.water.pans[pot].at == stood_at and world.placed.is_empty()
  expect counts_inside(world) == [3, 4, 4, 4, 4]
}

test "a pan that's taken out replaces the one in the hand, unless there's none of its kind" {
  var world = World(1)
  middle = Cell { x: 400, y: 250 }
  for _ in 0..4 { _ = take_one(edit world, :milk_pan, middle) }
  world.hold(3, middle)
  expect stand_clear(world.water.pans.filter(pan => pan.id != 3), world)
  expect world.water.pans.count(pan => pan.kind == :milk_pan) == 12

  pans = copy world.water.pans
  world.take_out(:milk_pan, middle)
  expect world.held == 3 and world.water.pans == pans and counts_inside(world) == [4, 4, 4, 4, 0]
}

test "with all 20 spares under drips, 60 pans stand clear, and spring plays all that winter did" {
  set_time_limit(120s)
  var world = World(1)
  var winter = List<Note>()
  while world.tick < 7 * sun.ticks_per_day + 300 { winter.append(world.step().map(s => s.note)) }
  for k in 0..20 { _ = stand_under_a_drip(edit world, Kind.all[k % 5]) }
  expect world.water.pans.size == 60 and stand_clear(world.water.pans, world)

  winter.append(notes_until(edit world, season => season is :spring(_, _)))
  spring = notes_until(edit world, season => season is :winter(_))
  expect winter.size > 8601 and sorted(spring) == sorted(winter)
  expect stand_clear(world.water.pans, world) and counts_inside(world) == [0, 0, 0, 0, 0]
}

// A standing pan is in the way of 33 columns, and one in the air may be in the way of two streets.
test "the streets have room for every pan and spare, however wastefully they stand" {
  set_time_limit(120s)
  world = World(each(0..12) * 83_333)
  room = world.village.streets.sum(street => (street.right - street.left - 11).ceil_div(33))
  expect room > world.water.pans.size + 20 + 1
}

// As the page opens, this is the stockpot on the top street.
const top_pot = 0

test "the top street's stockpot goes back to pour its 12 drops, and only then is inside" {
  var world = as_it_opens()
  pot = copy world.water.pans[top_pot]
  expect world.water.drops_to_pour(top_pot) == 12
  put_one_away(edit world, top_pot)
  expect world.water.pans[top_pot].at == pot.at and world.held is none

  var poured = List<Note>()
  while not world.water.pans[top_pot].is_inside() {
    expect counts_inside(world) == [4, 4, 4, 4, 4] and world.water.pans[top_pot].at == pot.at
    _ = world.step()
    for trickle in world.water.trickles.filter(t => t.note.pan == top_pot and t.steps == 1) {
      expect trickle.lip == pot.lip()
      poured.push(trickle.note)
    }
  }

  expect poured.map(note => note.pitch.label).join(" ") == "D4 D4 D4 C4 C4 C4 A3 A3 A3 G3 G3 G3"
  expect counts_inside(world) == [5, 4, 4, 4, 4]
  while sun.time_of_day(world.tick) != sun.frost { _ = world.step() }
  expect poured.all(note => frozen_notes(world).has(note))
}

test "a pan that has just overflowed finishes pouring before it goes in, and an empty one needn't" {
  var world = as_it_opens()
  (pouring, empty) = (copy world.water.pans[13], copy world.water.pans[34])
  expect pouring.water.is_empty() and world.water.drops_to_pour(13) == 10
  put_one_away(edit world, 13)
  put_one_away(edit world, 34)
  expect (pouring.kind, empty.kind) == (:skillet, :milk_pan)
  expect counts_inside(world) == [4, 4, 4, 4, 5] and world.water.pans[13].at == pouring.at
}

test "a pan whose place has been taken pours from the nearest free one" {
  var world = as_it_opens()
  home = world.water.pans[top_pot].at
  world.hold(top_pot, Cell { x: 400, y: 480 })
  world.water.move_pan(1, Cell.near(home.x - 2, home.y))
  world.put_away()
  expect world.water.pans[top_pot].at == Cell.near(home.x + 15, home.y)
}

test "pans come out in the opposite order to that in which they went in, and then the spares" {
  var world = as_it_opens()
  spare = take_one(edit world, :stockpot, Cell { x: 400, y: 250 })
  world.put_down()
  for pot in [10, 25, 5, spare] { put_one_away(edit world, pot) }
  for _ in 0..100 { _ = world.step() }

  taken = List.filled_by(5, _ => take_one(edit world, :stockpot, Cell { x: 400, y: 250 }))
  expect taken == [5, 25, 10, spare, spare + 1]
}

test "a pan that's taken out above a falling drop doesn't scoop it up from where it went in" {
  var world = World { ..World(1), tick: sun.dusk }
  world.hold(0, Cell { x: 790, y: 400 })
  _ = world.step()
  world.put_away()
  world.drops = [Drop { tip: Cell { x: 790, y: 100 }, floor: 499, falls_at: world.tick - 20 }]
  expect take_one(edit world, :stockpot, Cell { x: 790, y: 60 }) == 0
  expect world.step().is_empty()
}

test "the villagers give up a pan that's put away, and stand others where it stood" {
  set_time_limit(120s)
  var world = World(1)
  while not world.villagers.any(villager => villager.errand is :fetch(_, _)) { _ = world.step() }
  wanted = world.villagers.filter_map(v => if v.errand is :fetch(pan, _) { pan } else { none })
  for pan in wanted + [1, 2, 3, 4, 5, 6] {
    if world.water.pans[pan].is_in_play() { put_one_away(edit world, pan) }
  }

  away = world.water.pans.filter(pan => not pan.is_in_play())
  notes = notes_until(edit world, season => season is :last_night)
  expect away.all(pan => world.water.pans[pan.id].at == pan.at and notes.all(n => n.pan != pan.id))
  expect away.any(pan => pans_out(world).any(other => other.at.steps_to(pan.home) < 8))
}
