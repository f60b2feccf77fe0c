// How pans come out of the dresser and go into it. dresser.stet says when they may.
part of water

pub const spares_of_each_kind = 4

// This is long enough for the fullest pan to pour.
pub const fading_ticks = (capacity + 3) * ticks_between_spilled_drops

pub spec fn Water.is_in_play(self, id: Size) -> Bool {
  @pans.get(id) is some(pan) and pan.whereabouts is :out | :out_for_spring
}

pub fn Water.count_inside(self, kind: Kind) -> Int {
  @spares[Int(kind)] + @pans.count(pan => pan.kind == kind and pan.is_inside())
}

fn Water.last_in(self, kind: Kind) -> Size? {
  inside = @pans.filter_map(pan => if pan.kind == kind and pan.whereabouts is :inside(since) {
    (since, pan.turn, pan.id)
  } else {
    none
  })

  inside.max()?.2
}

// Returns the pan that comes out, which is empty. A spare joins the pans when it's first used.
pub fn Water.take_out(edit self, kind: Kind, at: Cell) -> Size {
  require @count_inside(kind) > 0

  if @last_in(kind) is some(id) {
    @pans[id].go(:out)
    @move_pan(id, at)
    return id
  }

  @spares[Int(kind)] -= 1
  @pans.push(Pan(@pans.size, kind, at))
  @pans.size - 1
}

// A pan that has just overflowed has no water of its own, but is still pouring.
pub fn Water.drops_to_pour(self, id: Size) -> Int { @pans[id].water.size + @unpoured(id).size }

// Its drops wait their turn to leave the pan as any spill's do, so none pours until time passes.
pub fn Water.put_away(edit self, id: Size, tick: Int, village: Village, edit slope: Slope) {
  @turns += 1
  @pans[id].take_turn(@turns)
  if @drops_to_pour(id) == 0 { return @pans[id].go(:inside(tick)) }

  @stand_at_home(id, village)
  @tip(id, edit slope)
  @pans[id].go(:fading(tick + fading_ticks))
}

fn Water.stand_at_home(edit self, id: Size, village: Village) {
  home = @pans[id].home
  if @has_free_home(id) { return @pans[id].stand_at(home) }

  nearest = village.free_spots(home, @places_beside(id)).min_by(spot => spot.steps_to(home))
  @pans[id].stand_at(nearest else panic("the streets have room for every pan"))
}

pub fn Water.take_in_faded(edit self, tick: Int) {
  for id in 0..@pans.size {
    if @pans[id].whereabouts is :fading(until) and tick >= until and @drops_to_pour(id) == 0 {
      @pans[id].go(:inside(tick))
    }
  }
}

// Each pan that has notes in the ice comes out, so that its drops can leap back to it. Those whose
// places are free go first, or a pan that has lost its own might take one.
pub fn Water.bring_out_for_spring(edit self, village: Village) {
  for id in 0..@pans.size {
    if @is_needed_for_spring(id) and @has_free_home(id) { @bring_out(id, village) }
  }

  for id in 0..@pans.size {
    if @is_needed_for_spring(id) { @bring_out(id, village) }
  }
}

fn Water.is_needed_for_spring(self, id: Size) -> Bool {
  not @pans[id].is_in_play() and @ice.layers.any(layer => layer.puddle.note.pan == id)
}

fn Water.has_free_home(self, id: Size) -> Bool {
  pan = @pans[id]
  pan.has_stood and @places_beside(id).all(other => other.steps_to(pan.home) >= pan_room)
}

fn Water.bring_out(edit self, id: Size, village: Village) {
  @stand_at_home(id, village)
  @pans[id].go(:out_for_spring)
}

pub fn Water.take_in_after_spring(edit self, held: Size?, tick: Int) {
  proved require @has_nothing_to_freeze()

  for id in 0..@pans.size {
    if @pans[id].whereabouts is :out_for_spring {
      @pans[id].go(if held == id { :out } else { :inside(tick) })
    }
  }
}
