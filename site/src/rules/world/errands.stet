// Where pans are worth standing, and the villagers who carry them there.
part of world

// How far apart the villagers set their pans, so that each curtain has room to grow.
const pan_spacing = 44

fn World.set_out_pans(edit self) {
  var drips = @eave_icicles.filter(icicle => icicle.is_lively())
  @rng.shuffle(edit drips)
  for drip in drips {
    spot = @village.nearest_spot(@landing_of(drip))
    if @water.pans.all(pan => pan.at.steps_to(spot) >= pan_spacing) {
      @water.set_out(Kind.all[@water.pans.size % Kind.all.size], spot)
      @last_places = @water.pans.map(pan => pan.at)
    }
  }
}

// The lively icicles that the sun can still reach, and that any pan can stand beneath.
pub fn World.promising_drips(self) -> List<Icicle> {
  ice = @water.ice
  lively = @eave_icicles.filter(
    icicle => icicle.is_lively() and sun.beam_on(icicle.tip()).warms(icicle.tip(), ice)
  ) + @fed_icicles.filter(icicle => icicle.is_lively())
  lively.filter(icicle => @has_room_under(icicle))
}

fn World.has_room_under(self, icicle: Icicle) -> Bool {
  spot = @village.nearest_spot(@landing_of(icicle))
  Kind.all.all(kind => icicle.drips_into(Pan(0, kind, spot), @village))
}

// Where an icicle's drops would reach the ground.
pub fn World.landing_of(self, icicle: Icicle) -> Cell {
  Cell.near(icicle.root.x, @village.floor_below(icicle.tip()))
}

fn World.plan_errands(edit self) {
  drips = @promising_drips().map(icicle => @landing_of(icicle))
  var reserved = copy @placed
  if @held is some(pan) { _ = reserved.add(pan) }
  for done, pan in @water.pans {
    invariant every id: Size {
      if @placed.has(id) or @held == id { reserved.has(id) }
    }

    invariant every earlier in @water.pans[..done] {
      earlier.whereabouts is :out or reserved.has(earlier.id)
    }

    if pan.whereabouts is not :out { _ = reserved.add(pan.id) }
  }

  in_sight = @water.pans.filter(pan => not pan.is_inside())
  for edit villager in @villagers { villager.plan(in_sight, reserved, drips, edit @rng) }
}

fn World.move_villagers(edit self) {
  claim identical(self, World { ..old self, villagers: @villagers, water: @water, rng: @rng })
  claim @water.has_same_notes_as(old @water)
  claim every id, pan in old @water.pans {
    @water.pans[id].at == pan.at or (old @villagers).any(villager => villager.wants(id))
  }

  for edit villager in @villagers { villager.step(@tick, @village, edit @water, edit @rng) }
}
