// What the visitor has just been refused, which the hint tells them.
part of visit

// Why the dresser or an icicle didn't do as it was asked.
pub type Refusal = shut | none_left(Kind) | no_drop(Icicle, NoDrop)

data Refused { refusal: Refusal, seconds_ago: F64 = 0.0 }

// The hint gives no refusal for longer than this.
const refusal_seconds = 6.0

// A drop clings for far less time than it takes to read that it did.
const reading_seconds = 2.0

fn Visit.refuse(edit self, refusal: Refusal) { @refused = Refused { refusal } }

// Whether the visitor is going on to something else, which ends a refusal. Looking around doesn't.
fn Visit.is_going_on(self, input: Input) -> Bool {
  match input {
    :press | :release | :tap | :next_pan | :nudge(_, _) | :take_out(_) | :drag_out(_, _, _) => true
    :put_away => @world.held is not none
    :point(_, _) | :touch(_, _) | :leave | :motion(_) | :magnify(_) => false
    :interrupt | :end_drag => false
  }
}

// What has just been refused, so long as it still would be.
pub fn Visit.refusal(self) -> Refusal? {
  Refused { refusal, seconds_ago } = try @refused
  still_holds = match refusal {
    :shut => not @world.is_dresser_open()
    :none_left(kind) => @world.water.count_inside(kind) == 0
    :no_drop(icicle, reason) => (seconds_ago < reading_seconds or @why_no_drop(icicle) == reason)
      and (@icicle_to_flick() else icicle) == icicle
  }

  if still_holds and seconds_ago < refusal_seconds { refusal } else { none }
}
