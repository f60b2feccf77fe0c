// The sound of a drop on a pan. It's a port, so that a test can hear it.
import browser
import random

// `side` runs from -1 at the left of the window to 1 at the right.
pub port Speaker {
  wake()
  ring(hertz: F64, side: F64, loudness: F64)
}

pub data WebAudio {}

pub WebAudio is Speaker {
  fn wake(self) {
    open_valley()
    resume()
  }

  fn ring(self, hertz: F64, side: F64, loudness: F64) { strike(hertz, side, loudness) }
}

// Notes are played into `input`.
data Valley { context: AudioContext, input: GainNode }

// A browser allows sound only after a click or a key press, so this waits for one.
var valley: Valley? = none

fn open_valley() {
  if @valley is not none or not window.supports("AudioContext") { return }
  context = AudioContext()
  (input, limiter) = (GainNode(context), DynamicsCompressorNode(context))
  (echo, echo_volume) =
    (ConvolverNode(context, buffer: echo_of(context)), GainNode(context, gain: 0.45))
  input.connect(limiter)
  input.connect(echo)
  echo.connect(echo_volume)
  echo_volume.connect(limiter)
  limiter.connect(context.destination)
  @valley = Valley { context, input }
}

// A browser may suspend the sound, as a phone does for a call.
action resume() {
  overlap if running

  if @valley is some(valley) { await valley.context.resume() }
}

// What the mountains give back for a click, which is a soft hiss that dies away.
fn echo_of(context: AudioContext) -> AudioBuffer {
  length = (context.sample_rate * 2.5).to_int_clamped(1, 1_000_000)
  buffer = AudioBuffer(length: length, number_of_channels: 2, sample_rate: context.sample_rate)
  var rng = random.new(1)
  for channel in 0..2 {
    var samples = List<F32>(), muffled = 0.0
    for k in 0..length {
      muffled += (rng.float() - 0.5 - muffled) * 0.3
      samples.push(F32(muffled * (-7.0 * F64(k) / F64(length)).exp()))
    }

    buffer.copy_to_channel(Float32Array(samples), channel)
  }

  buffer
}

// A pan's overtones aren't in tune with its note, which makes it sound like metal. They die
// quickly, so the note is what's left.
table Overtone | ratio: F64 | loudness: F64 | length: F64 {
  note         | 1.0        | 1.0           | 1.0
  ring         | 2.76       | 0.28          | 0.35
  clink        | 5.4        | 0.14          | 0.06
}

// One part of a note's sound. It bends from `first_hertz` to `hertz`, where it stays.
data Tone { first_hertz: F64, hertz: F64, gain: F64, seconds: F64 }

fn tones_of(hertz: F64, loudness: F64) -> List<Tone> {
  Overtone.all.map(overtone => Tone {
    // The water bends the start of the note upward, which is the "plink".
    first_hertz: hertz * overtone.ratio * 0.94,
    hertz: hertz * overtone.ratio,
    gain: 0.2 * loudness * overtone.loudness,
    // A deep pan rings for longer.
    seconds: overtone.length * 30.0 / hertz.sqrt(),
  })
}

fn strike(hertz: F64, side: F64, loudness: F64) {
  Valley { context, input } = @valley else return
  if context.state != :running { return }
  now = context.current_time + 0.01
  panner = StereoPannerNode(context, pan: side * 0.8)
  panner.connect(input)
  for tone in tones_of(hertz, loudness) {
    end = now + tone.seconds
    (oscillator, volume) = (OscillatorNode(context), GainNode(context, gain: 0.0))
    oscillator.frequency.set_value_at_time(tone.first_hertz, now)
    oscillator.frequency.exponential_ramp_to_value_at_time(tone.hertz, now + 0.025)
    volume.gain.set_value_at_time(0.0, now)
    volume.gain.linear_ramp_to_value_at_time(tone.gain, now + 0.003)
    volume.gain.exponential_ramp_to_value_at_time(0.0003, end)
    oscillator.connect(volume)
    volume.connect(panner)
    oscillator.start(now)
    oscillator.stop(end)
  }
}
