// A person's visit to one village: the world, their view of it, and what they do to them.
import shading { Vec2 }
import extra/gestures { Motion }
import ./rules/land { Cell }
import ./rules/pans { Pan }
import ./rules/sun
import ./rules/world { Strike, World, most_ticks_a_frame }
import ./viewport { Viewport }

// The page opens in the second week, so that there's some ice to see.
pub const usual_day = 8

// The days before it have to be played as the page loads, so the address can't ask for too many.
const latest_day = 40

pub fn morning_of(day: Int) -> Int { (day.clamp(1, latest_day) - 1) * sun.ticks_per_day + 300 }

pub table Pace | label: Str        | ticks_per_second: F64 {
  paused       | "Pause"           | 0.0
  ordinary     | "Play"            | 60.0
  days         | "Hurry the days"  | 240.0
  weeks        | "Hurry the weeks" | 900.0
}

// A point is in the window's CSS pixels, and a nudge is in cells.
pub type Input =
  | point(x: F64, y: F64)
  | leave
  | press
  | release
  | motion(Motion)
  | magnify(F64)
  | next_pan
  | nudge(dx: Int, dy: Int)

// `grip` goes from the pointer to the base of the pan that it holds. `ticks_due` begins at a half,
// so that a frame's jitter doesn't decide whether it gets a tick.
pub type Visit {
  pub readonly world: World,
  pub viewport: Viewport,
  pointer: Vec2? = none,
  grip: Vec2? = none,
  ticks_due: F64 = 0.5,
}

pub fn Visit.new(seed: Int, day: Int) -> Visit {
  Visit { world: World.after(seed, morning_of(day)), viewport: Viewport() }
}

pub fn Visit.handle(edit self, input: Input) {
  // A pan becomes the visitor's just when they move it, press on it or put it down.
  claim every pan: Size {
    @world.placed.has(pan)
      == ((old @world.placed).has(pan) or match input {
        :point(_, _) => old (@world.held == pan and @grip is not none)
        :nudge(_, _) | :release => old @world.held == pan
        :press => old @world.held == pan or @world.held == pan
        :leave | :motion(_) | :magnify(_) | :next_pan => false
      })
  }

  match input {
    :point(x, y) => @point_at(@viewport.place_at(x, y))
    :leave => @pointer = none
    :press => @pick_up()
    :release => @let_go()
    :motion(motion) => if @grip is none { @viewport.steer(motion) }
    :magnify(scale) => @viewport.magnify(scale)
    :next_pan => @pick_up_next()
    :nudge(dx, dy) => @nudge(dx, dy)
  }
}

fn Visit.point_at(edit self, at: Vec2) {
  @pointer = at
  if @world.held is some(pan) and @grip is some(grip) { @world.hold(pan, Cell.under(at + grip)) }
}

fn Visit.pick_up(edit self) {
  @let_go()
  (some(pan), some(pointer)) = (@chosen_pan(), @pointer) else return
  @grip = pan.at.center() - pointer
  @world.hold(pan.id, pan.at)
}

// Goes through the pans that are in view, from left to right, without making any the visitor's.
fn Visit.pick_up_next(edit self) {
  seen = @world.water.pans
    .filter(pan => pan.is_in_play() and @viewport.shows(pan.at))
    .sorted_by(pan => pan.at.x)
  place = seen.find_where(pan => @world.held == pan.id) else -1
  next = seen.get(place + 1) else seen.first() else return
  @grip = none
  @world.take_in_hand(next.id)
}

fn Visit.nudge(edit self, dx: Int, dy: Int) {
  pan = @world.held else return
  at = @world.water.pans[pan].at
  @world.hold(pan, Cell.near(at.x + dx, at.y + dy))
}

fn Visit.let_go(edit self) {
  @grip = none
  @world.put_down()
}

// The pan that's held, or else the one that a press would pick up.
pub fn Visit.chosen_pan(self) -> Pan? {
  pans = @world.water.pans
  if @world.held is some(pan) { return pans[pan] }

  pointer = try @pointer
  within_reach =
    pans.filter(pan => pan.is_in_play() and (pan.mouth().center() - pointer).length() < 17)
  within_reach.min_by(pan => pan.mouth().steps_to(Cell.under(pointer)))
}

// Lets real time pass, and returns the notes that were struck.
pub fn Visit.advance(edit self, seconds: F64, pace: Pace) -> List<Strike> {
  // A frame is drawn between two calls, and no note comes from a drop that the last one didn't
  // have.
  claim every strike in result { (old @world).shows_drop_of(strike) }

  // The ticks that don't fit in a slow frame are lost, and not made up later.
  @ticks_due += seconds * pace.ticks_per_second
  strikes = @world.run_frame(@ticks_due.to_int_clamped(0, most_ticks_a_frame))
  @ticks_due -= @ticks_due.floor()

  if @world.held is none {
    @viewport.drift_after(strikes.map(strike => strike.at), seconds)
  }

  strikes
}
