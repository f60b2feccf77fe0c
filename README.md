# The Saucepan Thaw

A mountain village in the browser, drawn by WebGPU. Each day a beam of sunlight creeps across it, and the icicles that it touches drip into pans. Every pitch has a colour. A pan's note slides down as it fills, until it brims over and tips, and that night the overflow freezes in stripes. Over four weeks the hillside grows curtains, columns and terraces, which shade some eaves and hang new icicles of their own. Then spring melts it all, and plays the winter backward. A year takes about twenty minutes, and another follows it.

- **Listen,** by pressing Sound, or read the notes by their colours.
- **Flick an icicle,** by a click or a tap, to play the pan beneath it yourself, by day or night.
- **Drag a pan** under a drip. Dotted lines show the liveliest that it can stand beneath, and a pan that's let go on one drops down it. A pan plays even in your hand. The villagers move pans at night too, but leave yours alone until next winter.
- **Choose the band** at the dresser, which begins with four spares of each kind. Drag a pan out of it, or click one, or press Enter on one. To put any pan away, let it go over the dresser, or press Delete or Backspace while it's in your hand.
- **Hurry the days,** by 4 or 15 times, or pause. Below 38 frames a second the fastest pace slows down, so that every drop is drawn before it rings. The time isn't made up later.
- **Scroll or pinch** to look closer, and drag or press Shift and an arrow to look around. You hear only the pans that you can see, so none that's behind the dresser or another panel. Zoomed all the way out, the panels keep clear of the streets.
- **Visit another village.** The address has the seed, and can have the day to open on, as in `/?seed=5&day=27`. Otherwise the page opens on day 8, with the first week already played.

Press `?` for the keys.

    stet run      # serves it at http://127.0.0.1:8080
    stet prove    # proves the claims
    stet test     # runs the tests, which need Chromium

## Flicking an icicle

A click or a tap flicks one drop from an icicle, on an eave or on the ice, in sun or shade, at any pace or zoom. The drop swells, falls and lands like any other, so it rings a pan on the beat or sinks into the snow. The sun's own drips go on as before.

- **Which icicle.** It's the one that's drawn nearest the pointer, and the hint says when you can flick it. A press anywhere that a pan is drawn, at any tilt and handles included, takes that pan and makes no drop. A flick beside one leaves it alone.
- **What doesn't flick.** A drag or a pinch moves the view, even if it begins on an icicle. With a pan in your hand, a click pays no heed to the icicles.
- **A tip that's inside a pan or in the ground** takes no flick, and the hint doesn't offer it. Once the pan is moved, it can be flicked again.
- **One drop at a time.** An icicle gives no second flicked drop while the first clings to it. During a pause, the drop waits at the tip.
- **Each drop falls by itself.** A flicked drop never falls as one with another from the same tip, yours or the sun's, whichever icicle that's from. The later flick waits for a free beat.
- **The view waits for you.** A narrow window drifts after the music, but a flick that makes a drop holds it for 15 seconds, as a drag does. During a pause it doesn't drift at all.
- A flick that makes no drop changes nothing, and the hint says why.

Where the ticket was silent:
- **From spring until the next winter, a flick makes no drop,** since spring plays only the winter's notes. An icicle counts only as far as it hasn't melted.
- **On the last night, a flick works until it's too late for the ice.** It's refused if its drop, falling all the way to the ground, would leave too little time to empty every pan by dawn. So flicks never put off the thaw.
- On any other night, what a flick spills after the frost lies wet until the next night's.
- A finger may miss an icicle by 16 pixels, and a mouse or a pen by 4. A press that's on a pan, or nearer to one than to any icicle, is never a flick. For that, a pan counts as it's drawn, and one that's pouring also both upright and tipped. So a press on one that you've put away, as it fades, neither flicks nor takes it.
- A tip is inside a pan from its mouth to its base, even if that's fading. It also is while a tipped pan covers it, but not while one only sweeps past it.
- A tip is in the ground if it reaches the foot of the land. One that hangs in front of a street's edge can be flicked, since its drop is seen to fall to the next.
- The icicle is chosen as you press, and flicked as you let go. If the frost has covered it in between, there's no drop.
- A drop of the sun's that clings to an icicle doesn't stop a flick. The sun's keeps its time, and yours waits, even if yours began first. Two drops fall as one if they'd leave less than a beat apart.
- As with the sun's drops, the beat is for pans at rest. One that you or a villager carry into a drop's way rings when they meet.
- A flicked drop begins partly swollen, so that it shows at once, even in a pause.
- The hint gives a refused flick's reason for as long as that holds, but for at least two seconds and at most six. It stops sooner if you press again, or point at another icicle that you can flick. A refusal at the dresser comes before the offer of an icicle.
- A hold on the view runs out in real time, even in a pause, but not while a pan is in your hand. When the view drifts, the hint follows whatever that brings under the pointer.

## The dresser

- **Taking a pan out.** You get the one of that kind that went in last, or else a spare. It's empty, and yours until next winter. Any pan in your hand is put down first. If there's none of that kind, nothing changes, and the hint says why.
- **Putting one away.** From then on it catches nothing, and nobody can pick it up. An empty one goes straight in. One with water still to pour goes back to where it last stood, or the nearest free place on a street. If it has never stood, it goes to the free place nearest its last note. There it tips and fades, and only then counts as inside.
- **Spring.** The dresser is shut from the last night until the next winter begins, and a pan that's let go over it is simply put down. Before the first melt, each pan inside that has notes in the ice comes out, and stands where it last stood or at the nearest free place. Those go back in when winter begins, except one that's in your hand. The pans that you took out stay out, and the villagers may then move them. The villagers never use the dresser.
- It works during a pause, though nothing pours until time passes.

Where the ticket was silent:
- A dragged pan is over the dresser when the pointer is, and one that the keys carry when its own middle is. So Escape puts away a pan that `P` picked up from behind the dresser, as the hint warns. A click elsewhere, a pinch or a lost GPU only puts a pan down.
- A pan that a click or a tap took out waits in the air, and a press on it takes hold of it there.
- A pan that has just overflowed still has water to pour. As with any pan that's moved while it pours, those drops run from where it overflowed.
- A pan fades for 72 ticks, which is 1.2 seconds at the ordinary pace, however little it holds. Of those that go in at the same tick, the last that you put away is the first to come out.
- In spring, the pans whose old places are free get them first.
- The hint gives a refusal for six seconds, or until you pick up, move or put down a pan.
- The panels that silence a note are the dresser, the title, the controls, the zoom buttons, the help and a tooltip.

## The panels

This holds in any window that's at least 360 by 640, or 640 by 360, with a mouse or a touch screen. The title, the controls, the zoom buttons and the dresser are wholly in the window, apart from one another, and can be read in full. Zoomed all the way out, none of them covers a street or a pan on one, wherever the view drifts or is dragged. They may cover sky, roofs, the steeple and ice.

- **On an upright phone,** the title and the zoom buttons are at the top, and the dresser is above the controls at the bottom.
- **In a low or small window,** the title is a strip along the top, and the dresser is beside the controls at the bottom.
- **In a larger one,** the title and the controls are in the top corners. The dresser stands in the sky if the window is wide, and otherwise lies below the streets.
- **The village** is as large as it can be among them, and never higher than the window. On the smallest phone it takes up about nine tenths of the height. Sky and hillside fill the rest.
- **In a smaller window,** or with much enlarged text, the panels may be cut off or hard to read. The village shrinks to as little as two thirds of the window's height. If that wouldn't clear the streets, it's drawn at the full height, and the panels may hide and silence pans.

Where the ticket was silent:
- A street is its paving, so a panel may cover the arches beneath the lowest. Room is also left for a pan that's tipping, or that a villager is carrying.
- The room that's left is enough for any village, so all of them are drawn at the same size.
- Where the controls are short of room, Sound has its word under its icon and is narrower. With a touch screen it's still at least as large as Help, and the other buttons keep their sizes.
- A press takes the pan that's drawn on top there, with all that it wobbles through as it rings. One that's sliding, or that the keys are holding, is caught where it's seen. A press that just misses takes the pan whose mouth is nearest, unless it's a flick.

## Its rules

The world moves in ticks, of which the ordinary pace has 60 a second. The proofs cover what a tick does (`World.step`), a frame (`Visit.advance`), and a key or a press (`Visit.handle`). For every rule below, these are only tested:
- that your keys, clicks and touches are taken for what you meant, such as a flick, a drag or a request at the dresser, and for the right pan or icicle;
- that each tick's notes reach the picture and the speaker;
- that nothing panics or hangs.

**Every note comes from a drop hitting a pan.**
- Proved: in winter, each note is a drop that has left its icicle, and has just crossed the mouth of the pan that sounds, whether that pan is standing, held or carried. A pan that's been put away catches nothing. A tick has as many notes as there are such drops, and those drops are then gone. Any other drop stays until it reaches the ground, though a flicked one that's still clinging may be put off. Every drop begins by swelling at the tip of an icicle, on an eave or on the ice.
- Only crossing a mouth counts as hitting a pan. So where an icicle's tip hangs inside one, the sun's drops from it don't ring it.
- Proved: a pan in your hand that stays in line with a falling drop catches it however fast you lift it, unless another pan does, and never through its base. The splash is at the mouth.
- Proved: in spring, each note is a melted drop that has ended its leap, at the mouth of the pan that first played it, and that pan is out of the dresser. No pan's mouth is ever within 16 rows of the top of the land.
- Proved: at any pace and frame rate, each note of a frame comes from a drop that was there when the frame began, either melted or at least a sixth of the way through its swelling. That the frame before drew it is only tested. It may have been drawn outside the window. No time passes before the page's first frame, which no test covers.
- Proved: a drop that lands in a pan takes that pan's pitch. Filling a pan never raises its note, and three more drops lower it, until it tips. A stockpot is always deeper than a milk pan.
- Proved: only `music.play` rings the speaker, and only with the pitches of the strikes that it's given and that are in view and behind no panel. Working out what's in view, where the panels are, and a pitch's frequency, is only tested. No test has a note behind the help or a tooltip.
- Only tested: that just the sunlit icicles drip by themselves; that a pan at rest plays on the beat; where the ground is; that a melted drop lands no later than it should; that the pace and the frame rate change no note and no ice; that each pace keeps its speed at 60 frames a second; and that a drop is drawn where each note is struck, touches the pan even as that tips, and isn't hidden by a pan or by another drop.

**At the ordinary pace, every note that you can see is heard.** When the days are hurried, at most 40 a second are, beyond a first chord of 12, and the rest are only seen, even if you flicked them. The larger a chord is, the softer each of its notes.
- Proved: at the ordinary pace with the sound on, `music.play` rings the speaker as many times as it's given strikes that are in view and behind no panel.
- Proved: the limiter, `Voices`, keeps the hurried frames of any run to their limit, however the pace is changed, and leaves a note out only when its allowance has run out.
- Proved: each of spring's melts has at most 8 notes, and puts off the next by at least a fortieth of a second for each.
- Only tested: that each of those rings is its own strike's pitch; that a chord is softened; and that the page gives `music.play` its pace, goes by `Voices` in a hurry, and is silent while the sound is off.

**A pitch always has the same colour.**
- Proved: any two pitches' colours differ by at least 40 of 255, in red, green or blue.
- Only tested: that the pans and their glow, splashes, trickles, ice and melted drops are drawn in those colours. Shade and gloss make the ice darker or paler.
- Only tested: that the loudest and longest part of each note's sound settles at the pitch that its colour names, with A4 at 440 Hz.

**Ice builds only where water really ran.**
- Proved: spilled water runs in threads. Each begins under the pan that tipped, and never skips a cell. It crosses no dry ground, falls straight through the open cells, and never ends in one. It's never more than six rows above anywhere that it has been.
- Proved: a puddle lies just where its threads have run to. A cell has ice if and only if a puddle froze on it and hasn't melted. So a melt bares its own cells, unless older ice lies under them, and changes no others.
- Proved: ice grows only on winter nights, and each night's frost freezes all that has been spilled by then. Once the last drop has fallen and the pans are empty, the last night ends by dawn.
- Checked on every spill, with a panic if it fails: that the water meets the hillside at all. A test finds hillside at the foot of every column.
- Only tested: that the open cells are the sky and the houses; that the ground that counts as dry is just what no spill has wetted this winter; and that the ice shades eaves and feeds icicles.

**The ice is a record of the winter, and spring plays it backward.**
- Proved: for each pitch, the notes that have been struck and not yet played back are exactly as many as those in the pans, on the hillside and in the air.
- Proved: every spilled note gets 12 threads, so it leaves a stripe. Each thread ends on a bare cell of its own, so long as any bare ground is left straight below the lip.
- Proved: no ice melts in winter, and spring begins only when every note is in the ice. Spring plays the layers' notes in order, from the newest to the oldest, and skips or repeats none. Summer comes only when they've all been played.
- Proved: the world remembers the ice as spring found it, and forgets it when the next winter begins. The flowers are sown from that, so they're the same however late the page opens, or if it loses its GPU. Sowing them is only tested.
- Only tested: that the seasons do turn; that the notes in the ice are the very ones that were struck, and not just as many of each pitch; that an untouched winter has room for all its stripes; and that no drop of the sun's falls so late that its spill misses the frost.

**One flick makes one drop at most, at the tip of the icicle that you flicked.**
- Proved: of all your keys and presses, only a click or a tap with an empty hand makes a drop. It makes one at most, with all its swelling to come, at the tip of the icicle that was chosen as you pressed. One press is good for one tap.
- Proved: a press that chooses an icicle, and its flick, change nothing in the world but for that drop, so no pan is picked up, moved or made yours. A flick that makes no drop changes nothing there at all.
- Proved: in winter, up to the last night, a flick is refused just when the icicle has gone, its tip is in the ground or in a pan, or your last drop from it still clings. No flicked drop begins at the ground, or between the mouth and the base of a pan. In spring and summer, every flick is refused. Once a drop is made, all that's proved above of drops and notes holds for it too.
- Proved: whatever you flick and however the pans move, a flicked drop is due to leave its tip at least a beat before or after any other that's then clinging there or falling from it. No drop of the sun's is ever put off.
- Only tested: the hint; which tips a tipped pan covers; that a flicked drop is drawn, falls and rings on the beat; that it waits no longer than it must; that the sun's drips go on as before; that the last night takes flicks, and still ends by dawn; and that village 1's winter with no flicks has the notes and ice that it had before.

**The view doesn't slide away while you play or pause.**
- Proved: any key or press that makes a drop sets the view's hold to 15 seconds. No frame moves the view in a pause, or while some of that hold is left.
- Only tested: that the hold lasts those 15 seconds, and the view then drifts again; and that a refused flick doesn't hold it.

**The villagers leave your pans alone.**
- Proved: no tick moves a pan that you're holding or that's marked as yours, and no tick clears that mark until winter begins. Picking a pan up or putting it down clears no mark, loses no note, and moves no pan that wasn't in your hand.
- Proved: your keys and pointer mark a pan as yours just when you move it, press on it, take it out or put it down, as Escape or a click anywhere does. They clear that mark only by putting it away. `P` marks neither the pan that it picks up nor the one that it leaves.
- Only tested: that the villagers go on moving the other pans; and that a pan comes to rest on a street, clear of the others, and on its dotted line if there's room.

**The dresser loses no pan and no note.**
- Proved: of each kind, the pans that are out and those inside add up to the village's stock. No tick, key or pointer changes that stock, or a pan's kind.
- Proved: in winter, asking for a kind puts an empty one in your hand just when there's one inside. It's the one that's noted as having gone in last, or else a spare. Noting that order is only tested.
- Proved: only you put a pan away, and only the one in your hand. All of its water is spilled, in order, from where it then stands, and no key or pointer changes how many notes of each pitch are owed. It isn't inside while it has a drop to pour. While it's away, neither you nor a villager holds it or goes for it.
- Proved: no key or pointer moves a pan into or out of the dresser except in winter, and no tick of winter brings one out. Through spring, each note that's still to be played has its pan out. Just the pans with notes in the ice come out for that.
- Only tested: where a pan stands to pour and for spring, and that the streets have room; that a fading pan does go in; that the next winter takes back those that came out; what counts as over the dresser; the hint and the counts that the page shows; that a silent winter reaches summer; and that village 1's untouched winter has the notes and ice that it had before there was a dresser.

**Zoomed out, no panel hides a pan.**
- Proved: given the sizes of the window and the panels, `Layout.fit` keeps the land's whole height in the window. It makes the land as large as it can be with no panel on the two areas that are set aside for the streets, however far the view slides. That holds whenever the land can fit so at two thirds of the window's height or more.
- Only tested: that the streets of 3,000 villages lie in those areas, with their pans and notes; that the page measures its panels, and draws, listens and takes presses by that fit; that the window changes no note and no ice; and that a press on a pan takes that pan, however it leans.
- Only tested, in over a hundred sizes of window, with a mouse and a touch screen: that the land does fit clear of the panels, at over 85% of the window's height; that the panels are whole, apart and legible, and the buttons large enough; and that the longest hint moves none of them. That's in Chromium, with the fonts that it has.

Nothing else about the picture is proved. site/src/app.tests opens the page with a GPU, reads its text, and looks for the sky, sunlight, houses, icicles, drops, pans, splashes, trickles, ice and its shadows, frost, villagers, melted drops and flowers. site/src/dresser.tests works the dresser by mouse, keys and touch, site/src/stage.tests flicks icicles with a mouse, site/src/music.tests listens to large chords, and site/src/panels.tests checks where the panels lie, and flicks on a phone. The dresser's woodwork and pictures, and the pines, smoke and snowflakes have only been looked at, and no test covers the calls that hand a note's tones to the browser, or that Sound wakes audio that the browser has suspended.

## Where the brief was silent

- A village has at least 2,000 icicles. That's checked as it's laid out, and a seed that falls short lays out another.
- A pan that overflows tips out all that it holds. If it stayed full, it would play one note all winter, and its ice would have no stripes. It goes on catching drops while it pours.
- A pan that you swing in from the side catches a drop only if that falls through its mouth where it now is. A pan that you lift during a pause catches its drop when the pause ends. A drop that falls into one pan just as you lift another past it rings only the first.
- A drop that's bound for a pan is drawn in front of it, even as that tips. If two of the sun's leave one tip together, they're drawn apart as they fall, and ring together.
- A drop that misses the pans sinks into the snow, with no sound and no ice.
- In spring, each melted drop leaps back to the pan that first played it, and sounds the same note. So those notes come from drops hitting pans too.
- A note waits in its pan until that tips, at its 15th drop, when it's put away or on the last night. It freezes in a band of that time, and comes back with that one, so spring reverses the ice exactly and the winter only roughly. About two notes in three freeze on a later night than they were played. With no pan touched, one note in village 179's second winter is 15 days late. In a pan that's moved away from the drips, a note can wait all winter.
- Spring keeps the winter's rhythms at about four times the speed, and skips its silences. It slows down where that would be too many notes to sound.
- Water runs a cell each tick, or faster if it would otherwise miss the night's frost.
- Water may well up by six rows as it fills a hollow. With no pan touched, the most that's been seen is three.
- Water that finds no bare ground freezes on top of the ice that it first ran over, and hides those stripes until it melts. That has only been seen when a visitor keeps a pan under the drips for days.
- Ice keeps its shade and gloss, which give it its shape, though they can make a stripe look like another pitch. The palette doesn't allow for colour blindness.
- A visit isn't saved. A reload, Back or "Another village" forgets the pans that you moved and the ice that they made, without asking.

## Known limits

REVIEWS.md has the steps for each.

- **The wheel.** After some runs of notches in and back out, such as four each way, a narrow window looks zoomed out but no longer follows the music.
- **The right click.** If the keys hold a pan behind the dresser, a right click on the picture puts it away, where it should only put it down.
- **The top of a dotted line.** A pan that's let go at the very top of one can, rarely, land on another street, away from its drip.

## The code

It's all in site/src. rules/ is the world, with no drawing in it: start with world.stet, and then water.stet, which follows a note from its pan to the ice and back. dresser.stet and shelves.stet there are their parts for the dresser, and flicks.stet is the world's part for flicks. scene/ draws it, from scene.stet, and has no images, since each shape is cut out by a shader. The other files are the page. Its `Visit` keeps the pans as they're drawn, so that a press and the picture go by the same shapes. site/style.css places the panels, and framing.stet fits the land among them.

The page uses Stet's look, icons, dialog, tooltips, shortcuts and gestures, and extra/zoomable's rules and buttons. It leaves out the `Zoomable` view, which enlarges finished markup, because here the camera has to zoom for the picture to stay sharp, and a drag may be meant for a pan. The dresser doesn't use extra/sortable, since a pan is dragged to a place in the picture and not into a list. The hint is a line of text and not a toast, since it follows what the pointer is on.
