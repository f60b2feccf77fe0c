// Flicking the icicle that a tap began on.
part of visit

// A tap that isn't a flick lets go of the pan, as any release does.
fn Visit.tap(edit self) {
  if @pressed.take() is some(icicle) and @world.held is none {
    match @why_no_drop(icicle) else @world.flick(icicle) {
      none => @viewport.keep_still()
      some(reason) => @refuse(:no_drop(icicle, reason))
    }
  } else {
    @release()
  }
}

// The icicle from which a tap would flick a drop.
fn Visit.icicle_to_flick(self) -> Icicle? {
  icicle = try @choice().as_icicle()
  if @why_no_drop(icicle) is none { icicle } else { none }
}

// The world's pans are always upright, so it doesn't know when a tip is inside one that leans.
pub fn Visit.why_no_drop(self, icicle: Icicle) -> NoDrop? {
  if @world.why_no_drop(icicle) is some(reason) { return reason }
  if @is_under_leaning_pan(icicle) { :in_pan } else { none }
}

fn Visit.is_under_leaning_pan(self, icicle: Icicle) -> Bool {
  @world.water.pans.any(pan => @drawn_pans.leans_over(pan, icicle.tip()))
}
