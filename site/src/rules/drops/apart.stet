// A flicked drop never falls as one with another from its tip, so each note has a drop of its own.
// The World claims `are_apart` of its drops, and makes each by `add_suns_drop` or `as_flicked`.
part of drops

// The 9 in these claims is a beat, in ticks. It's spelled out so that they don't follow a slip in
// `ticks_per_beat`.

// They leave different tips, or a beat or more apart, unless both are the sun's.
spec fn Drop.keeps_apart_from(self, other: Drop) -> Bool {
  @tip != other.tip
    or @falls_at + 9 <= other.falls_at
    or other.falls_at + 9 <= @falls_at
    or (@flicked_from is none and other.flicked_from is none)
}

pub spec fn are_apart(drops: [Drop]) -> Bool {
  every i, drop in drops {
    every j, other in drops { i == j or drop.keeps_apart_from(other) }
  }
}

// This is a flicked drop that was still clinging at `tick`, and now has longer to wait.
pub spec fn Drop.is_put_off_from(self, earlier: Drop, tick: Int) -> Bool {
  (@tip, @floor, @flicked_from) == (earlier.tip, earlier.floor, earlier.flicked_from)
    and @flicked_from is not none
    and tick < earlier.falls_at < @falls_at
}

// The same drop as a flick makes it, which waits for any `others` that are already at its tip.
pub fn Drop.as_flicked(self, icicle: Icicle, others: [Drop]) -> Drop {
  Drop { ..self, flicked_from: icicle }.on_a_free_beat(others)
}

// The sun's drop keeps its time, so any flicked one that would fall with it waits for a free beat.
pub fn add_suns_drop(edit drops: List<Drop>, suns: Drop) {
  proved require suns.flicked_from is none and are_apart(drops)
  claim are_apart(drops) and drops.size == old drops.size + 1 and drops.last() == suns
  claim every k, drop in old drops {
    drops[k] == drop
      or (drop.tip == suns.tip
        and drops[k].is_put_off_from(drop, suns.falls_at - 9)
        and drops[k].falls_at > suns.falls_at)
  }

  drops.push(suns)
  for k in 0..drops.size {
    if drops[k].flicked_from is not none and drops[k].falls_with(suns) {
      drops[k] = drops[k].on_a_free_beat(drops)
    }
  }
}

// The same drop, clinging for as many more beats as it takes to fall with none of the others.
fn Drop.on_a_free_beat(self, others: [Drop]) -> Drop {
  claim result == Drop { ..self, falls_at: result.falls_at } and result.falls_at >= @falls_at
  claim every other in others { not result.falls_with(other) }

  // It keeps to the beat, and waits only if it has to.
  claim (result.falls_at - @falls_at) % 9 == 0
  claim result == self or others.any(other => @falls_with(other))

  var drop = copy self
  while others.any(other => drop.falls_with(other)) { drop.falls_at += ticks_per_beat }
  drop
}

fn Drop.falls_with(self, other: Drop) -> Bool {
  @tip == other.tip and (@falls_at - other.falls_at).abs() < ticks_per_beat
}
