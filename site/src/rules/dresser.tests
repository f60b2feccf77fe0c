// Village 1 as the page opens, on day 8.
fn as_it_opens() -> World { World.after(1, 7 * sun.ticks_per_day + 300) }

fn notes_until(edit world: World, is_done: fn(Season) -> Bool) -> List<Note> {
  var notes = List<Note>()
  while not is_done(world.season) { notes.append(world.step().map(strike => strike.note)) }
  notes
}

fn sorted(notes: [Note]) -> List<Note> { notes.sorted_by(n => (n.tick, n.pan, Int(n.pitch))) }

fn counts_inside(world: World) -> List<Int> { Kind.all.map(kind => world.water.count_inside(kind)) }

fn take_one(edit world: World, kind: Kind, at: Cell) -> Size {
  expect world.can_take_out(kind)
  world.take_out(kind, at)
  world.held else panic("the pan isn't in the hand")
}

// The tips of the promising drips that have room for a pan, and none yet.
fn unused_drips(world: World) -> List<Cell> {
  world.promising_drips()
    .filter(drip => world.water.pans.all(pan => pan.at.steps_to(world.landing_of(drip)) >= 17))
    .map(drip => drip.tip())
}

fn stand_under_a_drip(edit world: World, kind: Kind) -> Size {
  tip = unused_drips(world)[0]
  pan = take_one(edit world, kind, Cell.near(tip.x, tip.y + 1 + kind.depth))
  world.put_down()
  pan
}

fn stand_clear(pans: [Pan], world: World) -> Bool {
  pans.all(
    pan => world.village.nearest_spot(pan.at) == pan.at
      and pans.count(other => other.at.steps_to(pan.at) < 17) == 1
  )
}

fn digest(numbers: [Int]) -> Int {
  var sum = 0
  for number in numbers { sum = (sum * 31 + number) % 1_000_000_007 }
  sum
}

test "a winter that never uses the dresser has the notes and the ice that it had before there was one" {
  set_time_limit(120s)
  var world = World(1), strikes = List<Strike>()
  while world.season is not :spring(_, _) { strikes.append(world.step()) }

  notes = strikes.map(s => s.note.tick + s.note.pan * 7 + Int(s.note.pitch) * 1009 + s.at.index())
  cells =
    world.water.ice.layers.flat_map(layer => layer.puddle.cells).map(cell => Int(cell.index()))
  expect (digest(notes), digest(cells)) == (61_140_230, 883_559_708)
  expect counts_inside(world) == [4, 4, 4, 4, 4]
}

test "a new stockpot plays D4, D4, D4 and C4, is left alone all winter, and stays out for the next" {
  set_time_limit(120s)
  var world = as_it_opens()
  expect counts_inside(world) == [4, 4, 4, 4, 4]
  pot = stand_under_a_drip(edit world, :stockpot)
  expect counts_inside(world) == [3, 4, 4, 4, 4]

  stood_at = world.water.pans[pot].at
  notes = notes_until(edit world, season => season is :summer(_)).filter(note => note.pan == pot)
  expect notes[..4].map(note => note.pitch.label) == ["D4", "D4", "D4", "C4"]

  _ = notes_until(edit world, season => season is :winter(_))
  expect world.water.pans[pot].at == stood_at and world.placed.is_empty()
  expect counts_inside(world) == [3, 4, 4, 4, 4]
}

test "a pan that's taken out replaces the one in the hand, unless there's none of its kind" {
  var world = World(1)
  middle = Cell { x: 400, y: 250 }
  for _ in 0..4 { _ = take_one(edit world, :milk_pan, middle) }
  world.hold(3, middle)
  expect stand_clear(world.water.pans.filter(pan => pan.id != 3), world)
  expect world.water.pans.count(pan => pan.kind == :milk_pan) == 12

  pans = copy world.water.pans
  world.take_out(:milk_pan, middle)
  expect world.held == 3 and world.water.pans == pans and counts_inside(world) == [4, 4, 4, 4, 0]
}

test "with all 20 spares under drips, 60 pans stand clear, and spring plays all that winter did" {
  set_time_limit(120s)
  var world = World(1)
  var winter = List<Note>()
  while world.tick < 7 * sun.ticks_per_day + 300 { winter.append(world.step().map(s => s.note)) }
  for k in 0..20 { _ = stand_under_a_drip(edit world, Kind.all[k % 5]) }
  expect world.water.pans.size == 60 and stand_clear(world.water.pans, world)

  winter.append(notes_until(edit world, season => season is :spring(_, _)))
  spring = notes_until(edit world, season => season is :winter(_))
  expect winter.size > 8601 and sorted(spring) == sorted(winter)
  expect stand_clear(world.water.pans, world) and counts_inside(world) == [0, 0, 0, 0, 0]
}

// A standing pan is in the way of 33 columns, and one in the air may be in the way of two streets.
test "the streets have room for every pan and spare, however wastefully they stand" {
  set_time_limit(120s)
  world = World(each(0..12) * 83_333)
  room = world.village.streets.sum(street => (street.right - street.left - 11).ceil_div(33))
  expect room > world.water.pans.size + 20 + 1
}
