// The page. Its address has the seed of the village, and can have the day on which to open.
import ./music
import ./speaker { Speaker, WebAudio }
import ./stage { Stage }
import ./visit

with Speaker = WebAudio {}

view Page(seed: Int = 1, day: Int = visit.usual_day) at "/" {
  <main class="dark">
    <Stage key={(seed, day)} seed={seed} day={day}/>
    <button aria-pressed={music.is_on} on.click={music.toggle()}>"Sound"</button>
  </main>
}
