// The drops that the visitor flicks from the icicles, and when they can.
part of world

// Why a flick makes no drop. An icicle is `gone` once the ice has grown over it.
pub type NoDrop = not_winter | gone | clinging | too_late

pub fn World.why_no_drop(self, icicle: Icicle) -> NoDrop? {
  if @season is :spring(_, _) | :summer(_) { return :not_winter }
  if not @eave_icicles.has(icicle) and not @fed_icicles.has(icicle) { return :gone }
  if @drops.any(drop => drop.flicked_from == icicle and drop.falls_at >= @tick) { return :clinging }

  // The pans are emptied one in each tick, once no drop is in the air, and have to freeze by dawn.
  if @season is :last_night
      and @drop_flicked_from(icicle).sinks_at() + @water.pans.size >= @tick + @ticks_until_frost() {
    return :too_late
  }

  none
}

// Starts a drop at the icicle's tip, or else returns why it can't.
pub fn World.flick(edit self, icicle: Icicle) -> NoDrop? {
  if @why_no_drop(icicle) is some(reason) { return reason }
  @drops.push(@drop_flicked_from(icicle))
  none
}

fn World.drop_flicked_from(self, icicle: Icicle) -> Drop {
  tip = icicle.tip()
  drop = Drop(tip, @village.floor_below(tip), @water.pans, @tick)

  // A drop that the sun began on this beat would fall just as this one does, and hide it.
  beat = (drop.falls_at - icicles.swelling_ticks) / sun.ticks_per_beat
  is_hidden = icicle.is_due(beat) and sun.beam_at(beat * sun.ticks_per_beat).reaches(tip)
  falls_at = if is_hidden { drop.falls_at + sun.ticks_per_beat } else { drop.falls_at }
  Drop { ..drop, falls_at, flicked_from: icicle }
}
