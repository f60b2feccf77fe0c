// A person's visit to one village: the world, their view of it, and what they do to them.
import extra/gestures { Motion }
import ./rules/sun
import ./rules/world { Strike, World }
import ./viewport { Viewport }

// The page opens in the second week, so that there's some ice to see.
pub const usual_day = 8

// The days before it have to be played as the page loads, so the address can't ask for too many.
const latest_day = 40

pub fn morning_of(day: Int) -> Int { (day.clamp(1, latest_day) - 1) * sun.ticks_per_day + 300 }

// Places are in the window's CSS pixels.
pub type Input = motion(Motion) | magnify(F64)

// `ticks_due` begins at a half, so that a frame's jitter doesn't decide whether it gets a tick.
pub type Visit { pub readonly world: World, pub viewport: Viewport, ticks_due: F64 = 0.5 }

pub fn Visit.new(seed: Int, day: Int) -> Visit {
  Visit { world: World.after(seed, morning_of(day)), viewport: Viewport() }
}

pub fn Visit.handle(edit self, input: Input) {
  match input {
    :motion(motion) => @viewport.steer(motion)
    :magnify(scale) => @viewport.magnify(scale)
  }
}

// Lets real time pass, and returns the notes that were struck.
pub fn Visit.advance(edit self, seconds: F64) -> List<Strike> {
  var strikes = List<Strike>()
  @ticks_due += seconds * 60.0
  while @ticks_due >= 1.0 {
    strikes.append(@world.step())
    @ticks_due -= 1.0
  }

  @viewport.drift_after(strikes.map(strike => strike.at), seconds)
  strikes
}
