// The page. Its address has the seed of the village, and can have the day on which to open.
import ./almanac { Almanac }
import ./controls { Controls }
import ./dresser { Dresser }
import ./music
import ./speaker { Speaker, WebAudio }
import ./stage { Stage }
import ./visit

with Speaker = WebAudio {}

// Nothing else on the page can sound a note.
claim never uses Speaker.ring except [music.play]

view Page(seed: Int = 1, day: Int = visit.usual_day) at "/" {
  <main class="dark" on.keydown={controls.press(event)}>
    <Stage key={(seed, day, controls.restarts)} seed={seed} day={day}/>
    <Almanac/>
    <Dresser/>
    <Controls seed={seed}/>
  </main>
}
