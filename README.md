# The Saucepan Thaw

The Saucepan Thaw is a mountain village that plays music in your browser. Each day a beam of sunlight creeps across it, and the icicles that it touches drip into pans. Every pitch has a colour. A pan's note slides down as it fills, until it tips, and that night the overflow freezes in stripes. Over four weeks the hillside grows curtains, columns and terraces, which shade some eaves and hang new icicles. Then spring melts it all, and plays the winter backward. A year takes about twenty minutes, and another follows it.

## Run it

You need Stet, and a browser that has WebGPU.

    stet run      # serves the page at http://127.0.0.1:8080
    stet prove    # proves the claims
    stet test     # runs the tests, which need Chromium

While `stet run` is serving, try this:

1. Open <http://127.0.0.1:8080/?day=1>, and press `0` to pause. The date reads "Winter, day 1 of 28 · 0 notes frozen".
2. Click the skillet in the dresser. It appears in the middle of the view, and the hint under the title reads "Skillet: its next note is C6." Press Escape to put it down.
3. Click the long icicle over the stockpot in the middle of the top street. The hint reads "Your drop is swelling at this icicle's tip."
4. Press `S` for sound, and `1` to play. Your drop falls and rings the pot, while the sun plays its way across the village.

## Play

- **Listen** by pressing Sound, or read the notes by their colours.
- **Flick an icicle** with a click or a tap, to play the pan beneath it yourself.
- **Drag a pan** under a drip. Dotted lines show the liveliest drips that it can stand beneath. You can also pick one up with `P`, carry it with the arrows, and put it down with Escape.
- **Choose the band** at the dresser. Drag a pan out of it, or click one, or press Enter on one. To put any pan away, let it go over the dresser, or press Delete or Backspace while it's in your hand.
- **Pause, or hurry the days** by 4 or 15 times.
- **Scroll or pinch** to look closer. Drag, or press Shift and an arrow, to look around.
- **Visit another village.** The address can have a seed and a day from 1 to 40, as in `/?seed=5&day=27`. Otherwise the page opens in village 1 on day 8, with the first week already played.

Press `?` for all the keys.

## What is proved, and what is only tested

The world moves in ticks, of which the ordinary pace has 60 a second. The land is a grid of cells, 800 wide and 500 high.

The proofs cover what a tick does (`World.step`), a frame (`Visit.advance`), and a key or a press (`Visit.handle`), for every village and every input. It's only tested that your keys, clicks and touches are taken for what you meant, that each tick's notes reach the picture and the speaker, and that nothing panics or hangs.

Each rule is given once below, under its subject.

### Drops and notes

Proved:
- In winter, each note is a drop that has left its icicle and has just crossed the mouth of the pan that sounds, whether that pan is standing, held or carried. Only crossing a mouth counts, so the sun's drops don't ring a pan from a tip that hangs inside it. A tick has as many notes as there are such drops, and those drops are then gone.
- Every drop begins by swelling at the tip of an icicle, on an eave or on the ice. One that meets no pan stays until it reaches the ground, though a flicked one that's still clinging may be put off.
- A drop that lands in a pan takes that pan's pitch. Filling a pan never raises its note, and three more drops lower it, until it tips. A stockpot is always deeper than a milk pan.
- A pan in your hand that stays in line with a falling drop catches it however fast you lift it, unless another pan does, and never through its base. The splash is at the mouth. A pan that you swing in from the side catches a drop only if that falls through its mouth where it now is.
- No pan's mouth is ever within 16 rows of the top of the land.
- A village has eaves for at least 2,000 icicles. That's checked as each is laid out, and a seed that falls short lays out another.

Only tested:
- Just the sunlit icicles drip by themselves. A drop that misses the pans sinks into the ground, with no sound and no ice.
- A pan at rest plays on the beat. One that's carried into a drop's way rings when they meet, and one that you lift past a drop in a pause rings when the pause ends.
- A drop that falls into one pan just as you lift another past it rings only the first.
- A pan tips out all that it holds at its 15th drop, and goes on catching drops while it pours. If it stayed full, it would play one note all winter, and its ice would have no stripes.
- A drop is drawn where each note is struck. It's in front of the pan that it's bound for, and touches that even as it tips. If two of the sun's drops leave one tip together, they're drawn apart, and ring together.

### The pace

Proved:
- At any pace and frame rate, each note of a frame comes from a drop that was there when the frame began, either melted or at least a sixth of the way through its swelling.

Only tested:
- The frame before drew that drop, though perhaps outside the window.
- The pace, the frame rate and the window change no note and no ice.
- Each pace keeps its speed at 60 frames a second. Below 38 the fastest slows down, and the time isn't made up later.

### Sound and colour

Proved:
- Only `music.play` rings the speaker, and only with the pitches of the notes that it's given and that are in view and behind no panel. At the ordinary pace with the sound on, it rings as many times as there are such notes.
- While the days are hurried, the limiter lets through a first chord of 12 and then at most 40 notes a second, however the pace is changed. It leaves a note out only when that allowance has run out.
- Any two pitches' colours differ by at least 40 of 255, in red, green or blue.

Only tested:
- The page works out what's in view, and where the title, the controls, the zoom buttons, the dresser and the help are. It gives `music.play` its pace, goes by the limiter, and is silent while the sound is off.
- Each ring is its own note's pitch, and comes from the side of the window where it's struck. The larger a chord is, the softer each of its notes.
- The loudest and longest part of a note's sound settles at the pitch that its colour names, with A4 at 440 Hz.
- The pans and their glow, the splashes, the trickles, the ice and the melted drops are drawn in their notes' colours. Shade and gloss make the ice darker or paler.

### Water and ice

Proved:
- For each pitch, the notes that have been struck and not yet played back are exactly as many as those in the pans, on the hillside and in the air.
- Every spilled note runs in 12 threads, so it leaves a stripe. Each thread begins under the pan that tipped, and never skips a cell. It crosses no dry ground, falls straight through the open cells, and never ends in one. It may well up in a hollow, but never by more than six rows.
- Each thread ends on a bare cell of its own, so long as any bare ground is left straight below the pan's lip.
- A puddle lies just where its threads have run to. A cell has ice if and only if a puddle froze on it and hasn't melted. So a melt bares its own cells, unless older ice lies under them, and changes no others.
- Ice grows only on winter nights, and none melts in winter. Each night's frost freezes all that has been spilled by then.

Only tested:
- The open cells are the sky and the houses, and the dry ground is just what no spill has wetted this winter.
- Every column has hillside at its foot. Each spill checks that it meets the hillside, and panics if it doesn't.
- Water runs a cell each tick, or faster if it would miss the frost. No drop of the sun's falls so late that its spill misses it. What a flick spills after the frost lies wet until the next night's.
- An untouched winter has room for all its stripes. Water that finds no bare ground freezes on top of the ice that it first ran over, and hides those stripes until it melts.
- The notes in the ice are the very ones that were struck, and not just as many of each pitch.
- The ice shades eaves and feeds icicles.
- Village 1's untouched winter strikes 8,601 notes, and a test pins each of them and all of its ice.

### Spring

Proved:
- Once the last drop has fallen and the pans are empty, the last night of winter ends by dawn. Spring begins only when every note is in the ice.
- Spring plays the ice's notes from the newest layer to the oldest, and skips or repeats none. Summer comes only when they've all been played.
- Each of spring's notes is a melted drop that has leapt to the mouth of the pan that first played it, and that pan is out of the dresser.
- A melt has at most 8 notes, and puts off the next by at least a fortieth of a second for each.
- The world remembers the ice as spring found it, until the next winter begins.

Only tested:
- The seasons do turn, even after a silent winter, and a melted drop lands no later than it should.
- Spring keeps the winter's rhythms at about four times the speed, and skips its silences.
- Spring reverses the ice exactly, and the winter only roughly. A note waits in its pan until that tips, is put away or is emptied on the last night, and it freezes in a band of that time. So it can be 15 days late in an untouched village, or a whole winter late in a pan that you move away from the drips.
- The flowers are sown from the remembered ice, so they're the same however late the page opens, or if it loses its GPU.

### What a press chooses

These are only tested:
- A press anywhere that a pan is drawn takes the one on top, at any tilt, with its handles and all that it wobbles through. One that's sliding, or that the keys are holding, is caught where it's seen.
- Otherwise it chooses the icicle that's drawn nearest, as far as that hasn't melted. A finger may miss one by 16 pixels, and a mouse or a pen by 4.
- A press that's nearer to a pan than to any icicle is never a flick. For that, a pan that's pouring also counts both upright and tipped. A pan that's fading counts too, so a press on it neither flicks nor takes it.
- A press that chooses no icicle, and just misses a pan, takes the one whose mouth is nearest.
- With a pan in your hand, a press elsewhere puts it down, and pays no heed to the icicles.
- The icicle is chosen as you press, and flicked as you let go. A drag or a pinch that begins on one moves the view instead.
- The hint says when you can flick an icicle, and follows whatever the view brings under the pointer.

### Flicks

Proved:
- Only a click or a tap with an empty hand makes a drop. One press makes one at most, with all its swelling to come, at the tip of the icicle that it chose. The rules of drops and notes then hold for it too.
- That press and its flick change nothing else in the world, so no pan is picked up, moved or made yours. A refused flick changes nothing there at all.
- Up to the last night, in sun or shade, a flick is refused just when the frost has covered the icicle, your last drop from it still clings, or its tip is in the ground or in a pan. No flicked drop begins at the ground, or between the mouth and the base of a pan, even a fading one.
- In spring and summer, every flick is refused, since spring plays only the winter's notes.
- A flicked drop is due to leave its tip at least a beat before or after any other that's clinging there or falling from it, whichever icicle that's from. No drop of the sun's is ever put off, so yours waits even if it began first.

Only tested:
- A flick works at any pace and zoom. Its drop shows at once, waits at the tip during a pause, and waits for a free beat no longer than it must. It then falls and rings on the beat, and the sun's drips go on undisturbed.
- A tip is in the ground if it reaches the foot of the land. One that hangs in front of a street's edge can be flicked, since its drop is seen to fall to the next.
- A tip is also in a pan while a tipped one covers it, but not while one only sweeps past it.
- On the last night, a flick is refused once its drop, falling all the way to the ground, would leave too little time to empty every pan by dawn. So flicks never put off the thaw.
- The hint gives a refused flick's reason for as long as that holds, but for at least two seconds and at most six. It stops sooner if you press again, or point at another icicle that you can flick.

### Your pans and the villagers

Proved:
- A pan becomes yours just when you move it, press on it, take it out or put it down. `P` makes neither the pan that it picks up nor the one that it leaves yours. A pan stays yours until you put it away, or the next winter begins.
- No tick moves a pan that's yours or in your hand, so the villagers leave it alone.
- Picking a pan up or putting it down loses no note, and moves no pan that wasn't in your hand.

Only tested:
- The villagers go on moving the other pans at night.
- A pan that's let go comes to rest on a street, clear of the others. On a dotted line, it drops down that line if there's room.

### The dresser

Proved:
- Of each kind, the pans that are out and those inside add up to the village's stock. Nothing changes that stock, or a pan's kind.
- Asking for a kind in winter puts an empty one in your hand just when there's one inside. It's the one that's noted as having gone in last, or else a spare.
- Only you put a pan away, and only the one in your hand. All of its water is spilled in order, from where it then stands, and it isn't inside while it has a drop to pour. While it's away it catches nothing, and neither you nor a villager holds it or goes for it.
- The dresser is shut from the last night until the next winter begins, so no key or press then moves a pan in or out.
- No tick of winter brings a pan out. For spring, just those with notes in the ice come out.

Only tested:
- The dresser begins with four spares of each kind, and shows how many are inside. It works during a pause, though nothing pours until time passes.
- Taking a pan out first puts down any that's in your hand. One that a click or a tap took out waits in the air, and a press on it takes hold of it there.
- A dragged pan is over the dresser when the pointer is, and one that the keys carry when its own middle is. So Escape puts away a pan that `P` picked up from behind the dresser, as the hint warns. A click elsewhere, a pinch, a lost GPU or a shut dresser only puts a pan down.
- An empty pan goes straight in. One with water to pour, even from an overflow, first goes back to where it last stood, or to the nearest free place on a street. If it has never stood, it goes to the free place nearest its last note. There it tips, fades for 72 ticks however little it holds, and is then inside. As with any pan that's moved while it pours, an overflow's drops run from where it overflowed.
- The dresser notes the order in which pans go in. Of those that go in at the same tick, the last that you put away is the first to come out.
- For spring, a pan stands where it last stood or at the nearest free place, and those whose old places are free get them first. They go back in when winter begins, except one that's in your hand. The pans that you took out stay out. The streets have room for them all.
- If the dresser is shut or has none of a kind, nothing changes, and the hint says why before it offers any icicle. It does so for six seconds, or until you pick up, move or put down a pan.

### The view

Proved:
- A flick that makes a drop sets the view to keep still for 15 seconds. No frame moves the view while some of that time is left, or in a pause.

Only tested:
- A narrow window drifts after the music. A drag keeps it still for 15 seconds too, and a refused flick doesn't.
- Those seconds run out in real time, even in a pause, and the view then drifts again. While a pan is in your hand they don't run, and it doesn't drift.

### The panels

The panels are the title, the controls, the zoom buttons and the dresser. On an upright phone, the title and the zoom buttons are at the top, and the dresser is above the controls at the bottom. In a low or small window, the title is a strip along the top, and the dresser is beside the controls. In a larger one, the title and the controls are in the top corners, and the dresser stands in the sky if the window is wide, or else lies below the streets.

Proved:
- Zoomed all the way out, the land's whole height is in the window. Given the sizes of the window and the panels, the land is as large as it can be with no panel on the two areas that are set aside for the streets, however far the view slides. That holds whenever it can fit so at two thirds of the window's height or more.

Only tested:
- The streets of 3,000 villages lie in those areas, with room for a pan that's tipping or carried, so every village is drawn at the same size. A street is its paving, and a panel may cover sky, roofs, the steeple, ice and the arches beneath the lowest street.
- The page measures its panels, and draws, listens and takes presses by that fit. Sky and hillside fill the rest of the window.
- In a window that's at least 360 by 640, or 640 by 360, the land fits at over 85% of the window's height. The panels are whole, apart and legible, and the longest hint moves none of them. That's tried in over a hundred sizes, with a mouse and a touch screen, in Chromium with the fonts that it has.
- The buttons are large enough for a finger. Where the controls are short of room, Sound has its word under its icon, and with a touch screen it's still at least as large as Help.
- If the land can't fit at two thirds, it's drawn at the full height, and the panels may hide and silence pans.

### The rest of the picture

Nothing else about the picture is proved. Tests with a GPU look for the sky, sunlight, houses, icicles, drops, pans, splashes, trickles, ice and its shadows, frost, villagers, melted drops and flowers. The dresser's woodwork and pictures, the pines, the smoke and the snowflakes have only been looked at.

No test checks that a tooltip silences the notes behind it, that no time passes before the first frame, that a note's tones are handed to the browser, or that Sound wakes audio that the browser has suspended.

## Known limits

- **A visit isn't saved.** A reload, Back or "Another village" forgets the pans that you moved and the ice that they made, without asking.
- **A hurry favours no note.** Those that the limiter leaves out are only seen, even if you flicked them.
- **Colours can mislead.** Shade and gloss can make a stripe look like another pitch, and the palette doesn't allow for colour blindness.
- **The panels need room.** In a window smaller than those above, or with much enlarged text, they may be cut off or hard to read.
- **The wheel can stop the view from following the music.** Open the page at 500 by 900. Over the middle of the picture, turn the wheel four notches in and then four out, at 100 pixels a notch. The picture is back at its first size, but Zoom out and Show all are still lit, and the view no longer drifts. One, two, three or five notches each way leave it as it should be.
- **A right click can put a pan away.** At 800 by 500, pause and press `P`. Carry the saucepan with the arrows until the hint says "Let go to put it away. It will pour out 9 drops." Right-click the middle of the picture, and press Play. The pan should only be put down, but the dresser now has five saucepans.
- **A pan that's let go at the very top of a dotted line can, rarely, miss its drip.** Open the page at 800 by 500, and pause. Drag a stockpot out of the dresser to 220, 230, which is on the long dotted line from 220, 224 to 220, 431, and let go. It should land at the foot of that line, as it does from 220, 232, but it slides off to 232, 259.

## The code

It's all in site/src, in three layers. A module that has parts keeps them in a folder of its own name.

**rules/ is the world,** with no drawing in it.
- Start with world.stet, which has a tick. Its parts in world/ have the seasons (year.stet), the drops that strike pans, the hand, flicks, the dresser and the villagers' errands.
- Then read water.stet, which follows a note from its pan to the ice and back. Its part water/dresser.stet keeps count of the pans that are inside.
- drops.stet has a drop's fall, and drops/apart.stet keeps two from falling as one. The other files each have one thing, such as the pans, the icicles, the ice or the sun.

**scene/ draws the world,** starting from scene.stet. It has no images, since each shape is cut out by a shader. drawn_pans.stet has the pans as they lean, wobble and slide, so that a press and the picture go by the same shapes.

**The other files are the page,** starting from app.stet.
- stage.stet has the canvas and the loop of frames, and hands your input to visit.stet. That file's parts in visit/ have what a press chooses (choice.stet), the hand, flicks, the dresser and refusals.
- almanac.stet is the title with its date and hint, and controls.stet and dresser.stet are the other panels. site/style.css places them, framing.stet fits the land among them, and viewport.stet zooms and drifts.
- music.stet chooses the notes that are heard, voices.stet limits them in a hurry, and speaker.stet sounds them.

**The tests** are in the .tests file beside the code that they check. Three more span the page: picture.tests, panels.tests and flicks.tests. The helpers that tests share are in helpers/, where `world_on`, `visit_on` and `open_village` open a village as a world, as a visit and in a tab.

The page uses Stet's look, icons, dialog, tooltips, shortcuts and gestures, and extra/zoomable's rules and buttons. It leaves out the `Zoomable` view, which enlarges finished markup, because here the camera has to zoom for the picture to stay sharp, and a drag may be meant for a pan. The dresser doesn't use extra/sortable, since a pan is dragged to a place in the picture and not into a list. The hint is a line of text and not a toast, since it follows what the pointer is on.
