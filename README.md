# The Saucepan Thaw

A mountain village in the browser, drawn by WebGPU. Each day a beam of sunlight creeps across it, and the icicles that it touches drip into pans. Every pitch has a colour. A pan's note slides down as it fills, until it brims over and tips, and that night the overflow freezes in stripes. Over four weeks the hillside grows curtains, columns and terraces, which shade some eaves and hang new icicles of their own. Then spring melts it all, and plays the winter backward. A year takes about twenty minutes, and another follows it.

- **Listen,** by pressing Sound, or read the notes by their colours.
- **Drag a pan** under a drip. Dotted lines show the liveliest, and a pan plays even in your hand. The villagers move pans at night too, but leave yours alone until next winter.
- **Hurry the days,** by 4 or 15 times, or pause.
- **Scroll or pinch** to look closer. You hear only the pans that you can see.
- **Visit another village.** The address has the seed, and can have the day to open on, as in `/?seed=5&day=27`. Otherwise the page opens on day 8, with the first week already played.

Press `?` for the keys.

    stet run      # serves it at http://127.0.0.1:8080
    stet prove    # proves the claims
    stet test     # runs the tests, which need Chromium

## Its rules

**Every note comes from a drop hitting a pan.**
- Proved: a falling drop plays a note if and only if it crosses the mouth of a pan, and the pitch is that pan's. Filling a pan never raises its note, and three more drops lower it, until it tips. A stockpot is always deeper than a milk pan.
- Only tested: where a pan's mouth is; that each note's drop was in the air, and lands on a beat; that the music follows the sun; and that the notes sent to the speaker are those struck in view.

**A pitch always has the same colour.**
- Proved: the scale gives no two pitches the same colour.
- Only tested: that the pans, splashes, trickles and ice are drawn in those colours. Shade and gloss make the ice darker or paler.

**Ice builds only where water really ran.**
- Proved: each thread of a trickle begins at the trickle's lip, and never skips a cell. A puddle lies just where its threads have run to. A cell has ice only if a puddle froze on it, and a frost turns every puddle to ice.
- Only tested: that water runs over nothing but earlier water, houses and open air before it clings; that it freezes only at night; and that the ice shades eaves and feeds icicles.

**The ice is a record of the winter, and spring plays it backward.**
- Proved: for each pitch, the notes that have been played and not yet played back are exactly as many as those in the pans, on the hillside and in the air. Only the newest layer of ice can melt, and its drop carries the same note. The winter doesn't count as played back while any ice, puddle, trickle or melted drop is left.
- Only tested: that the seasons turn, and that each spring plays every note of its winter once, from the newest band to the oldest, however the pans are moved.

Nothing about the picture is proved. site/src/app.tests opens the page with a GPU, reads its text, and looks for the sky, sunlight, houses, icicles, drops, pans, splashes, trickles, ice and its shadows, frost, villagers, melted drops and flowers. The pines, smoke and snowflakes have only been looked at, and no test covers how the pans sound.

## Where the brief was silent

- A pan that overflows tips out all that it holds. If it stayed full, it would play one note all winter, and its ice would have no stripes.
- A drop that misses the pans sinks into the snow, with no sound and no ice.
- In spring, each melted drop leaps back to the pan that first played it, and sounds the same note. So those notes come from drops hitting pans too.
- A note waits in its pan until that tips, at its 15th drop or on the last night. It freezes in a band of that time, and comes back with that one, so spring reverses the ice exactly and the winter only roughly. With no pan touched, about one note in twenty freezes more than two days late, and one in village 519501 is 12 days late. In a pan that's moved away from the drips, a note can wait all winter.
- Spring keeps the winter's rhythms at four times the speed, and skips its silences.
- At most about 40 notes a second are sounded. The rest, as when the days are hurried, are only seen.

## The code

It's all in site/src. rules/ is the world, with no drawing in it: start with world.stet, and then water.stet, which follows a note from its pan to the ice and back. scene/ draws it, from scene.stet, and has no images, since each shape is cut out by a shader. The other files are the page.

The page uses Stet's look, icons, dialog, tooltips, shortcuts and gestures, and extra/zoomable's rules and buttons. It leaves out the `Zoomable` view, which enlarges finished markup, because here the camera has to zoom for the picture to stay sharp, and a drag may be meant for a pan. The hint is a line of text and not a toast, since it follows what the pointer is on.
