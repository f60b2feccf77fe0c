// How pans come out of the dresser and go into it. world/dresser.stet says when they may.
part of water

pub const spares_of_each_kind = 4

// This is long enough for the fullest pan to pour.
pub const fading_ticks = (capacity + 3) * ticks_between_spilled_drops

pub spec fn Water.is_in_play(self, id: Size) -> Bool {
  @pans.get(id) is some(pan) and pan.whereabouts is :out | :out_for_spring
}

// Each pan is still there, and of the same kind.
pub spec fn Water.has_the_pans_of(self, earlier: Water) -> Bool {
  @stock == earlier.stock and every id, pan in earlier.pans { @pans.get(id)?.kind == pan.kind }
}

// Only pans that weren't in play have changed, and they still have no water.
pub spec fn Water.has_changed_only_pans_away_in(self, earlier: Water) -> Bool {
  identical(self, Water { ..earlier, pans: @pans })
    and @pans.size == earlier.pans.size
    and every id, pan in earlier.pans {
      if pan.is_in_play() {
        @pans[id] == pan
      } else {
        @pans[id].kind == pan.kind and @pans[id].water.is_empty()
      }
    }
}

pub fn Water.count_inside(self, kind: Kind) -> Int {
  // The pans that are inside and those that are out add up to the village's stock.
  claim result >= 0
  claim result + @pans.count(pan => pan.kind == kind and not pan.is_inside()) == @stock[Int(kind)]

  @spares[Int(kind)] + @pans.count(pan => pan.kind == kind and pan.is_inside())
}

fn Water.last_in(self, kind: Kind) -> Size? {
  inside = @pans.filter_map(pan => if pan.kind == kind and pan.whereabouts is :inside(since) {
    (since, pan.put_away_order, pan.id)
  } else {
    none
  })

  inside.max()?.2
}

// Returns the pan that comes out, which is empty. A spare joins the pans when it's first used.
pub fn Water.take_out(edit self, kind: Kind, at: Cell) -> Size {
  require @count_inside(kind) > 0
  claim @pans.get(result) is some(pan)
    and pan.kind == kind
    and pan.whereabouts == :out
    and pan.water.is_empty()
  claim @count_inside(kind) == old @count_inside(kind) - 1
  claim @has_the_pans_of(old self) and @pans.size == max(old @pans.size, result + 1)
  claim every id, pan in old @pans { id == result or @pans[id] == pan }
  claim (@trickles, @ice, @echoes, @owed) == old (@trickles, @ice, @echoes, @owed)

  // It's the one that went in last, and a spare only if there's no other.
  claim if (old @pans).get(result) is some(pan) {
    pan.whereabouts is :inside(last) and every other in old @pans {
      if other.kind == kind and other.whereabouts is :inside(since) {
        since < last or (since == last and other.put_away_order <= pan.put_away_order)
      }
    }
  } else {
    result == old @pans.size
      and every other in old @pans { other.kind != kind or not other.is_inside() }
  }

  if @last_in(kind) is some(id) {
    @pans[id].go(:out)
    @move_pan(id, at)
    return id
  }

  @spares[Int(kind)] -= 1
  @pans.push(Pan(@pans.size, kind, at))
  @pans.size - 1
}

// A pan that has just overflowed has no water of its own, but is still pouring.
pub fn Water.drops_to_pour(self, id: Size) -> Int {
  claim result
    == @pans[id].water.size
      + @trickles.count(trickle => trickle.note.pan == id and trickle.delay > 0)

  @pans[id].water.size + @unpoured(id).size
}

// Its drops wait their turn to leave the pan as any spill's do, so none pours until time passes.
pub fn Water.put_away(edit self, id: Size, tick: Int, village: Village, edit slope: Slope) {
  claim @has_the_pans_of(old self) and @pans.size == old @pans.size and not @is_in_play(id)
  claim every k, pan in old @pans { k == id or @pans[k] == pan }
  claim (@ice, @echoes, @owed) == old (@ice, @echoes, @owed)

  // All of its water is spilled in order, from where it now stands. Only an empty pan is inside.
  claim @trickles.map(trickle => trickle.note)
    == old (@trickles.map(trickle => trickle.note) + @pans[id].water)
  claim @has_spilled_only_from(@pans[id], old @trickles)
  claim @pans[id].is_inside() == (old @drops_to_pour(id) == 0)

  @times_put_away += 1
  @pans[id].set_put_away_order(@times_put_away)
  if @drops_to_pour(id) == 0 { return @pans[id].go(:inside(tick)) }

  @stand_at_home(id, village)
  @tip(id, edit slope)
  @pans[id].go(:fading(tick + fading_ticks))
}

fn Water.stand_at_home(edit self, id: Size, village: Village) {
  home = @pans[id].home
  if @has_free_home(id) { return @pans[id].stand_at(home) }

  nearest = village.free_spots(home, @places_beside(id)).min_by(spot => spot.steps_to(home))
  @pans[id].stand_at(nearest else panic("the streets have room for every pan"))
}

pub fn Water.take_in_faded(edit self, tick: Int) {
  claim @has_changed_only_pans_away_in(old self)

  // A pan goes in only when it has no drop left to pour.
  claim every id, pan in old @pans {
    @pans[id] == pan
      or (@pans[id].is_inside()
        and @trickles.all(trickle => trickle.note.pan != id or trickle.delay == 0))
  }

  for id in 0..@pans.size {
    if @pans[id].whereabouts is :fading(until) and tick >= until and @drops_to_pour(id) == 0 {
      @pans[id].go(:inside(tick))
    }
  }
}

// Each pan that has notes in the ice comes out, so that its drops can leap back to it. Those whose
// places are free go first, or a pan that has lost its own might take one.
pub fn Water.bring_out_for_spring(edit self, village: Village) {
  claim @has_changed_only_pans_away_in(old self)
  claim @has_brought_out_only_needed(old self)
  claim every id in 0..@pans.size { not @is_needed_for_spring(id) }

  for id in 0..@pans.size {
    if @is_needed_for_spring(id) and @has_free_home(id) { @bring_out(id, village) }
  }

  for id in 0..@pans.size {
    invariant @has_changed_only_pans_away_in(old self) and @has_brought_out_only_needed(old self)
    invariant every done in 0..id { not @is_needed_for_spring(done) }

    if @is_needed_for_spring(id) { @bring_out(id, village) }
  }
}

spec fn Water.has_brought_out_only_needed(self, earlier: Water) -> Bool {
  every id, pan in earlier.pans {
    @pans[id] == pan
      or (@pans[id].whereabouts == :out_for_spring
        and @ice.layers.any(layer => layer.puddle.note.pan == id))
  }
}

fn Water.is_needed_for_spring(self, id: Size) -> Bool {
  not @pans[id].is_in_play() and @ice.layers.any(layer => layer.puddle.note.pan == id)
}

fn Water.has_free_home(self, id: Size) -> Bool {
  pan = @pans[id]
  pan.has_stood and @places_beside(id).all(other => other.steps_to(pan.home) >= pan_room)
}

fn Water.bring_out(edit self, id: Size, village: Village) {
  proved require id < @pans.size and not @pans[id].is_in_play()

  @stand_at_home(id, village)
  @pans[id].go(:out_for_spring)
}

pub fn Water.take_in_after_spring(edit self, held: Size?, tick: Int) {
  proved require @has_nothing_to_freeze()
  claim identical(self, Water { ..old self, pans: @pans }) and @pans.size == old @pans.size
  claim every id, pan in old @pans {
    (@pans[id].at, @pans[id].kind, @pans[id].water) == (pan.at, pan.kind, pan.water)
      and @pans[id].whereabouts == match pan.whereabouts {
        :out_for_spring => if held == id { :out } else { :inside(tick) }
        else => pan.whereabouts
      }
  }

  for id in 0..@pans.size {
    if @pans[id].whereabouts is :out_for_spring {
      @pans[id].go(if held == id { :out } else { :inside(tick) })
    }
  }
}
