// Flicking the icicle that a tap began on.
part of visit

// The icicle from which a tap would flick a drop.
pub fn Visit.icicle_to_flick(self) -> Icicle? {
  icicle = try @chosen_icicle()
  if @why_no_drop(icicle) is none { icicle } else { none }
}

// The world's pans are always upright, so it doesn't know when a tip is inside one that leans.
pub fn Visit.why_no_drop(self, icicle: Icicle) -> NoDrop? {
  if @world.why_no_drop(icicle) is some(reason) { return reason }
  if @is_hidden(icicle) { :in_pan } else { none }
}

fn Visit.is_hidden(self, icicle: Icicle) -> Bool {
  @world.water.pans.any(pan => @drawn_pans.leans_over(pan, icicle.tip()))
}
