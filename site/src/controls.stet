// The buttons, the keys and the help.
import icons { Icon }
import router
import extra/gestures { Motion }
import widgets/dialog
import widgets/shortcuts { Command }
import widgets/tooltips
import ./music
import ./pace { Pace }
import ./stage
import ./visit { Input }

type Action = pace(Pace) | send(Input) | sound | new_village | restart(seed: Int) | help

// The keys move the view as a drag the other way would.
fn look(right: F64, down: F64) -> Action {
  :send(:motion(Motion { x: 0.0, y: 0.0, dx: -right * 120.0, dy: -down * 120.0 }))
}

const commands: List<Command<Action>> = [
  Command { id: :pace(:paused), label: "Pause", keys: "0" },
  Command { id: :pace(:ordinary), label: "Play", keys: "1" },
  Command { id: :pace(:days), label: "Hurry the days", keys: "2" },
  Command { id: :pace(:weeks), label: "Hurry the weeks", keys: "3" },
  Command { id: :sound, label: "Sound on or off", keys: "s" },
  Command { id: :send(:next_pan), label: "Pick up the next pan", keys: "p" },
  Command { id: :send(:nudge(-4, 0)), label: "Carry it left", keys: "left" },
  Command { id: :send(:nudge(4, 0)), label: "Carry it right", keys: "right" },
  Command { id: :send(:nudge(0, -8)), label: "Carry it up", keys: "up" },
  Command { id: :send(:nudge(0, 8)), label: "Carry it down", keys: "down" },
  Command { id: :send(:release), label: "Put it down", keys: "escape" },
  Command { id: :send(:put_away), label: "Put it away", keys: "delete" },
  Command { id: :send(:put_away), label: "Put it away", keys: "backspace" },
  Command { id: look(-1.0, 0.0), label: "Look left", keys: "shift+left" },
  Command { id: look(1.0, 0.0), label: "Look right", keys: "shift+right" },
  Command { id: look(0.0, -1.0), label: "Look up", keys: "shift+up" },
  Command { id: look(0.0, 1.0), label: "Look down", keys: "shift+down" },
  Command { id: :help, label: "Help", keys: "?" },
]

// Starting again may leave the address as it was, so this counts the times.
pub var restarts = 0
var listener = shortcuts.Listener()
var shows_help = false

pub fn press(event: KeyEvent) {
  if @listener.press(event, commands) is some(action) { run(action) }
}

fn run(action: Action) {
  match action {
    :pace(pace) => stage.set_pace(pace)
    :send(input) => stage.send(input)
    :sound => music.toggle()
    :new_village => router.push("/?seed={2 + Random.below(999_998)}")
    :restart(seed) => {
      (@restarts, @shows_help) = (@restarts + 1, false)
      router.push("/?seed={seed}&day=1")
    }
    :help => @shows_help = true
  }
}

fn icon_of(pace: Pace) -> icons.Drawing {
  match pace {
    :paused => icons.pause
    :ordinary => icons.play
    :days => icons.fast_forward
    :weeks => icons.rabbit
  }
}

pub view Controls(seed: Int) {
  <nav aria-label="Controls">
    <div class="segmented" role="group" aria-label="Pace">
      for pace in Pace.all {
        <button
          class="icon"
          aria-label={pace.label}
          data-tip={pace.label}
          aria-pressed={stage.pace == pace}
          on.click={run(:pace(pace))}
        >
          <Icon name={icon_of(pace)}/>
        </button>
      }
    </div>
    <button
      class={if music.is_on { "sound ghost" } else { "sound primary" }}
      aria-pressed={music.is_on}
      on.click={run(:sound)}
    >
      <Icon name={if music.is_on { icons.volume_2 } else { icons.volume_x }}/>
      "Sound"
    </button>
    <Tool label="Another village" icon={icons.dices} action={:new_village}/>
    <Tool label="Help" icon={icons.info} action={:help}/>
  </nav>
  <tooltips.Tooltips/>
  if @shows_help { <Help seed={seed}/> }
}

view Tool(label: Str, icon: icons.Drawing, action: Action) {
  <button class="ghost icon" aria-label={label} data-tip={label} on.click={run(action)}>
    <Icon name={icon}/>
  </button>
}

view Help(seed: Int) {
  <dialog.Dialog aria-label="About the village" on.close={@shows_help = false}>
    // Otherwise the first button would have the focus, and that one ends the winter.
    <h2 tabindex="-1" autofocus>"Village {seed}"</h2>
    <p>
      "Wherever the sun falls, the icicles drip into pans. Each pitch has its own colour, and a "
      "pan's note slides down as it fills. The overflow freezes at night, so the ice is a record "
      "of the music. Spring plays it backward."
    </p>
    <p>
      "Click or tap an icicle to flick a drop from it, and play the pan below. That works all "
      "winter, in sun or shade and by day or night."
    </p>
    <p>
      "Drag a pan to move it, and dotted lines will show the liveliest drips. Scroll or pinch to "
      "look closer, and you'll hear only the pans that you can see."
    </p>
    <p>
      "The dresser has spare pans. Drag one out, or click it or press Enter on it and carry it with "
      "the arrows. To put any pan away, let it go over the dresser, and it will pour out its water "
      "first. The dresser is shut from the last night until the next winter."
    </p>
    <shortcuts.Sheet commands={commands}/>
    <footer class="row">
      <button on.click={run(:restart(seed))}>"Start from the first day"</button>
      <button class="primary end" on.click={@shows_help = false}>"Close"</button>
    </footer>
  </dialog.Dialog>
}
