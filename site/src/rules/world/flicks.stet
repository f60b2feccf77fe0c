// The drops that the visitor flicks from the icicles, and when they can.
part of world

// Why a flick makes no drop. An icicle is `gone` once the ice has grown over it.
pub type NoDrop = not_winter | gone | in_ground | in_pan | clinging | too_late

pub fn World.why_no_drop(self, icicle: Icicle) -> NoDrop? {
  if @season is :spring(_, _) | :summer(_) { return :not_winter }
  if not @eave_icicles.has(icicle) and not @fed_icicles.has(icicle) { return :gone }

  tip = icicle.tip()
  if tip.y == land.height - 1 { return :in_ground }
  if @water.pans.any(pan => pan.encloses(tip)) { return :in_pan }
  if @drops.any(drop => drop.flicked_from == icicle and drop.falls_at >= @tick) { return :clinging }

  // The pans are emptied one in each tick, once no drop is in the air, and have to freeze by dawn.
  if @season is :last_night
      and @drop_flicked_from(icicle).sinks_at() + @water.pans.size >= @tick + @ticks_until_frost() {
    return :too_late
  }

  none
}

// The icicle is there, its tip is in the open, and no drop that was flicked from it has still to
// leave it.
pub spec fn World.is_ready(self, icicle: Icicle) -> Bool {
  (@eave_icicles.has(icicle) or @fed_icicles.has(icicle))
    and icicle.root.y + icicle.length < land.height - 1
    and every pan in @water.pans { not pan.encloses(icicle.tip()) }
    and every drop in @drops { drop.flicked_from != icicle or drop.falls_at < @tick }
}

// All that has changed is that there's one more drop, with all its swelling to come at this tip.
pub spec fn World.has_flicked(self, icicle: Icicle, earlier: World) -> Bool {
  earlier.season.is_cold()
    and earlier.is_ready(icicle)
    and identical(self, World { ..earlier, drops: @drops })
    and @drops.last() is some(drop)
    and @drops == earlier.drops + [drop]
    and icicle.ends_at(drop.tip)
    and drop.flicked_from == icicle
    and drop.falls_at >= @tick + swelling_ticks
}

// Starts a drop at the icicle's tip, or else returns why it can't.
pub fn World.flick(edit self, icicle: Icicle) -> NoDrop? {
  claim if result is none { @has_flicked(icicle, old self) } else { identical(self, old self) }

  // The drop has somewhere to fall, and isn't below the mouth of a pan that it's in.
  claim if result is none and @drops.last() is some(drop) {
    drop.tip.y < drop.floor and every pan in @water.pans {
      pan.whereabouts is :inside(_)
        or (drop.tip.x - pan.at.x).abs() > pan.kind.radius
        or not pan.at.y - pan.kind.depth <= drop.tip.y <= pan.at.y
    }
  }

  // Before the last night, sun and shade have no say in it.
  claim if old @season is :winter(_) { (result is none) == (old self).is_ready(icicle) }

  if @why_no_drop(icicle) is some(reason) { return reason }
  @drops.push(@drop_flicked_from(icicle))
  none
}

fn World.drop_flicked_from(self, icicle: Icicle) -> Drop {
  tip = icicle.tip()
  Drop(tip, @village.floor_below(tip), @water.pans, @tick).as_flicked(icicle, @drops)
}
