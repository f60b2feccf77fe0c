// The words in the corner: the date, and a key to the colours that lights up as they're played.
import ./css_colors { css_color }
import ./rules/scale { Pitch }
import ./rules/seasons
import ./rules/sun
import ./rules/world { NoDrop, Strike, World }
import ./visit { Visit }

const lit_seconds = 0.15
const shut_remark = "The dresser is shut until next winter."

var date = ""
var remark = ""

// For each pitch, this has how much longer its key stays lit.
var lit_for: List<F64> = List.filled(Pitch.all.size, 0.0)

pub fn follow(visit: Visit, strikes: [Strike], seconds: F64) {
  (@date, @remark) = (date_of(visit.world), remark_on(visit))
  @lit_for = @lit_for.map(left => max(left - seconds, 0.0))
  for strike in strikes { @lit_for[Int(strike.note.pitch)] = lit_seconds }
}

fn date_of(world: World) -> Text {
  notes = world.water.ice.layers.size.with_noun("note", "notes")
  days = seasons.winter_days
  match world.season {
    :winter(began) =>
      "Winter, day {(world.tick - began) / sun.ticks_per_day + 1} of {days} · {notes} frozen"
    :last_night => "The last night of winter · {notes} frozen"
    :spring(_, _) => "Spring · {notes} to melt"
    :summer(_) => "Summer · every note has been played back"
  }
}

fn remark_on(visit: Visit) -> Text {
  if remark_on_request(visit) is some(remark) { return remark }

  choice = visit.choice()
  if choice is :icicle(icicle) {
    reason = visit.why_no_drop(icicle)
    if reason is none { return "Click or tap to flick a drop from this icicle." }
    if reason == :clinging { return "Your drop is swelling at this icicle's tip." }
  }

  match (visit.world.season, choice.as_pan()) {
    (:spring(_, _), _) => "The thaw is playing the winter backward."
    (:summer(_), _) => "The snow will be back soon."
    (_, some(pan)) => "{pan.kind.label}: its next note is {pan.pitch().label}."
    (_, none) => "Drag a pan under a promising drip."
  }
}

// What's just been refused, or what the dresser is about to be asked.
fn remark_on_request(visit: Visit) -> Text? {
  match (visit.refusal(), visit.pan_over_dresser()) {
    (some(:shut), _) => shut_remark
    (some(:none_left(kind)), _) => "No {kind.label.lower_ascii()} is left in the dresser."
    (some(:no_drop(_, reason)), _) => "No new drop: {words_for(reason)}."
    (none, some(_)) if not visit.world.is_dresser_open() => shut_remark
    (none, some(pan)) => match visit.world.water.drops_to_pour(pan.id) {
      0 => "Let go to put it away. It has no drops to pour out."
      drops => "Let go to put it away. It will pour out {drops.with_noun("drop", "drops")}."
    }
    (none, none) => none
  }
}

table words_for(reason: NoDrop) -> Str {
  :not_winter => "flicks have to wait for winter"
  :gone       => "the ice has grown over that icicle"
  :in_ground  => "that icicle's tip is in the ground"
  :in_pan     => "that icicle's tip is inside a pan"
  :clinging   => "your last one was still clinging"
  :too_late   => "it couldn't freeze before spring"
}

pub view Almanac() {
  <header>
    <h1>"The Saucepan Thaw"</h1>
    <p class="date">{@date}</p>
    <ol aria-label="The colour of each pitch">
      for pitch in Pitch.all {
        <li
          class.lit={@lit_for[Int(pitch)] > 0.0}
          class.deep={pitch is :f3 | :a3 | :d4}
          style.background-color={css_color(pitch.color)}
        >
          {pitch.label}
        </li>
      }
    </ol>
    <p class="remark">{@remark}</p>
  </header>
}
