// The page. Its address has the seed of the village, and can have the day on which to open.
import ./stage { Stage }
import ./visit

view Page(seed: Int = 1, day: Int = visit.usual_day) at "/" {
  <main class="dark">
    <Stage key={(seed, day)} seed={seed} day={day}/>
  </main>
}
