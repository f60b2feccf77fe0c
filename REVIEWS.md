# Reviews

## 2027-01-08, after "Flick an icicle to play a note"

**Tried.** On the page: presses on a pot as it tips, long and shaky clicks, right clicks, the help with a pan in the hand, and odd seeds and days in the address. Through `Visit` and `World`: two years each of eight villages, with the largest and smallest seeds, under random flicks, drags and use of the dresser; 1,123 flicks of one icicle in a winter; and flicks on a phone, in a pause and at each pace. Nothing panicked, and each spring of the random years played as many notes as its winter. No real finger, GPU or speaker was used.

Places are on the land, as column and row, in village 1. In a window of 800 by 500, a pixel is a cell.

### Bugs, worst first

**1. A press on a pan that's part-way tipped flicks an icicle, and doesn't take the pan.**
- Input: open the page, and click the stockpot's icicle at 408, 84 three times, 1.1 seconds apart. Pause 1.9 seconds after the third click, while the pot is righting itself. It stays tilted, and 410, 91 is well inside its body. Press there.
- Right: the pot is picked up, and there's no drop. The ticket says "A press on a pan, where it's drawn, still takes that pan", and README.md that a press on a pan "is never a flick".
- Seen: the hint says "Click or tap to flick a drop from this icicle." A click makes a drop, and a drag leaves the pot where it is.
- It needs no flick or pause, and also happens as a pan begins to tip. In an untouched visit, 7.4 seconds after the page opens, 62 of the 304 cells in which the stockpot at 259, 259 is drawn choose an icicle. At 3.2 seconds, so do 54 of the 232 of the casserole at 116, 337. It passes in a fraction of a second unless you pause.

**2. An icicle that hangs into a pan drips through it, with no note.**
- Input: open `/?day=24` and pause. The long icicle on the ice at 352, 242 hangs into the mouth of the stockpot at 352, 259, which holds 10 drops. Click it at 352, 243, where the hint offers it, and press Play.
- Right: G3 rings, and the pot holds 11. The ticket says of the drop, "If it meets a pan, it rings that pan's next note on the beat, takes its colour and fills it." Failing that, a flick that can't be seen or heard should be refused with a reason.
- Seen: the hint says "Your drop is swelling at this icicle's tip." No drop shows, since the tip is inside the pot. Nothing rings, and the pot still holds 10.
- Left untouched, nine of villages 1 to 10 have an icicle hanging into a pan on some morning. Village 5 has one on 15 mornings, from day 13.

**3. Two notes come from what's seen as one drop, where two icicles share a tip.**
- Input: open the page and pause. A long icicle hangs from 554, 238, and a short one from 554, 245 lies over its end. Click 554, 240 and 554, 246, and press Play. Or click only 554, 246, between 9.72 and 9.81 seconds after the page opens, just as the sun starts a drop there.
- Right: each note has a drop that can be seen, as SPEC.md asks. README.md says that if yours and the sun's might fall as one, "yours waits a beat longer".
- Seen: the two drops leave the same tip at the same tick, and ring together. In the first case that's D4 and C4. It's rare: village 1's eaves have four such pairs, and just this one is over a pan as the page opens.

**4. A right click puts away a pan that the keys hold behind the dresser.**
- Input: at 800 by 500, pause, press `P`, and carry the saucepan with the arrows until the hint says "Let go to put it away. It will pour out 9 drops." Right-click the middle of the picture, and press Play.
- Right: README.md says that "a click elsewhere … only puts a pan down". So the dresser should still have four saucepans.
- Seen: the pan is put away, and the dresser has five.

### For the owner to decide

README.md names each of these, so none is counted as a bug.

- **A phone's view slides away while you play.** At 390 by 780, drag the top street's stockpot to the middle, and flick its icicle once a second. After 15 seconds the view goes off after the sun, and by the 17th the pot is outside the window, where it can't be heard. Should a flick hold the view, as a drag does?
- **Your own notes may go unheard.** They get no priority under the limit of 40 a second. Flicking for 20 seconds, 35 of 41 notes were let through at "Hurry the days", and 36 of 59 at "Hurry the weeks". After one flick over each of the 40 pans in a pause, 39 of the next 56 notes were, counting the sun's. Should the sun's notes be left out first?
- **The end of a tipped skillet's handle can't be pressed,** since a press goes by how the pan stands upright. Up to 8 of its 165 cells take nothing, as with the one at 87, 275 just after the page opens.

## 2027-01-08, a second look, away from flicks

The code hasn't changed since the review above, so its four bugs stand. Places are given in the same way.

**Tried.** On the page: the wheel and the zoom buttons; Back, "Another village" and "Start from the first day", with a pan in the hand and with no GPU; a hidden tab; double clicks and keys at the dresser; Escape and the help during a drag; notes behind the help, which are silent as they should be; and very small and very thin windows. Through `World` and `Visit`: an untouched year of each of villages 1 to 150; 25 years of villages 1 and 2; winters with the spares crowded under the drips; and a stockpot let go on every row of 559 dotted lines. Nothing panicked. In every untouched year, no spill missed its frost, no stripe lay on another, and spring played as many notes as winter. No real finger, wheel, GPU or speaker was used.

### Bugs, worst first

None loses data. Each was seen on the page in Chromium, and the counts for other villages and for whole winters come from `World`, `Visit` and `Voices`.

**1. After scrolling in and back out, a narrow window stops following the music.**
- Input: open the page at 500 by 900, and turn the sound on. Over the middle of the picture, turn the wheel four notches in and then four out, at 100 pixels a notch. Touch the view no more.
- Right: the view is back where it began, all the way out, so it follows the sun again. README.md says that a narrow window drifts after the music. With three notches each way it does, and 274 notes are heard in one day's time, two days later.
- Seen: the picture is at its first size, but Zoom out and Show all are still lit, and three days later the view hasn't moved. It shows a shaded corner while the sun plays elsewhere, and 90 notes are heard in that same time. One, two, three or five notches each way leave the buttons as they should be.

**2. Notes go unheard at the ordinary pace, with no flick.**
- Input: open `/?seed=27&day=20` at 800 by 500, turn the sound on, and wait 8.5 seconds. On one beat 14 drops strike, all in view and behind no panel.
- Right: all 14 are heard. README.md says that "no note is left out at the ordinary pace, unless you flick a crowd of drops in a pause", and tells of notes that are only seen "when the days are hurried".
- Seen: 12 are sounded. Six of villages 1 to 150 lose from one to five notes in an untouched first winter: 5, 7, 27, 114, 124 and 125.
- It's far commoner once you use the dresser. On day 8 of village 1, stand the spares on the free dotted lines nearest the middle column. With the whole village in view, 8 spares lose 30 of the winter's remaining 7,597 notes, and all 20 lose 167 of 9,065. In village 5, 20 spares lose 821 of 10,211.

**3. A pan that's let go at the top of a dotted line can land far from its drip.**
- Input: open the page at 800 by 500 and pause. Drag a stockpot out of the dresser to 220, 230, which is on the long dotted line that runs from 220, 224 to 220, 431. Let go.
- Right: it lands at the foot of that line, where there's room. README.md says that "a pan that's let go on one drops down it", and from 220, 232 it does.
- Seen: it slides off to 232, 259, two streets higher, where that drip misses it. It's rare. Of the 559 lines with room on day 20 of villages 1 to 10, two do this, each for eight rows.

### For the owner to decide

README.md names or allows each of these, so none is counted as a bug.

- **A stray Space throws the winter away.** After a click on "Another village", that button keeps the focus, even while you use the other keys. Someone who later presses Space, to pause, gets yet another village. Back opens the last one afresh, without their pans or ice. Should it ask first, once a pan has been moved?
- **A phone's view slides away even in a pause.** At 390 by 780, pause and drag the top street's stockpot to the middle. Sixteen seconds later it's outside the window, though nothing is playing. Should a pause hold the view?
- **Zoomed in, a press that "just misses" a pan can be far from it.** At 1600 by 1000 and the closest zoom, a press 130 pixels to the side of the middle of the stockpot's mouth chooses the pot, so a drag that's meant to look around carries it off. A pinch whose first finger lands that near makes the pan yours for the winter. Should the miss be measured in pixels, as it is for an icicle?
- **On a small phone on its side, the panels hide most of the village.** At 568 by 270 the title, the dresser and the controls are stacked over it, and little more than one row of houses is clear. At 667 by 300 and 320 by 550 it's fine.
- **Some pitches look alike with red-green colour blindness.** In a simulation of deuteranopia, C5 and C6 differ by at most 14 of 255 in any channel, G4 and F6 by 24, and G3 and C4 by 25. For full colour vision, 40 is proved. Should the music read in silence for those visitors too?
