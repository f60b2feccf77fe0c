import ./rules/seasons
import ./rules/sun
import ./rules/world { World }

test "a flood of notes is cut to a first chord of 12, and then 40 a second, at any frame rate" {
  rate = each(10, 50, 125)
  frames = List.filled(10 * rate + 1, Frame { struck: 100, micros: 1_000_000 / rate, pace: :weeks })
  expect sounded_in(frames, Voices()) == 12 + 400
}

test "a tune of 40 notes a second loses none" {
  expect sounded_in(List.filled(100, Frame { struck: 4, micros: 100_000, pace: :weeks }), Voices())
    == 400
}

test "a long silence saves up only one chord" {
  var voices = Voices()
  pace = each(Pace.days, :weeks)
  expect voices.admit(0, 60_000_000, pace) == 0
  expect voices.admit(100, 0, pace) == 12
  expect voices.admit(100, 0, pace) == 0
}

test "the ordinary pace sounds any chord, even after a hurry, and saves up for the next hurry" {
  var voices = Voices()
  expect voices.admit(100, 0, :weeks) == 12
  expect voices.admit(100, 0, :ordinary) == 100
  expect voices.admit(100, 100_000, :ordinary) == 100
  expect voices.admit(100, 0, :weeks) == 4
}

test "at the ordinary pace, village 5's spring is no denser than a hurry may be" {
  set_time_limit(120s)
  var world = World.after(5, seasons.winter_days * sun.ticks_per_day), frames = List<Frame>()
  while world.season is :spring(_, _) {
    frames.push(Frame { struck: world.step().size, micros: 16_667, pace: :weeks })
  }

  expect sounded_in(frames, Voices()) == frames.sum(frame => frame.struck)
}
