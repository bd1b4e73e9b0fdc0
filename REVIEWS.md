# Reviews

## 2027-01-09, at 316bb80
I drove the page in Chromium, on a software GPU. These all held: a snap across Pause, looking back,
Start from here, a lost GPU, a hidden tab and the record's five-minute edge, with each replay exact;
five snaps in a row; keys and presses in the past; two tabs sharing a drawing; full storage; and 150
random steps with no GPU. I also looked at five small windows. No real phone or GPU was tried.

Places on the planet are in radii from its center, at an hour as on a clock. "The phone" is 390x664
with a touch screen, at 60 frames a second, after Pause and New planet.

### Bugs, worst first
1. **During and after a cold snap, Cool warms the planet.**
   - Input: play past 0:35, go back to it, and press Start from here and Cold snap. Pause at 0:44.
     Hold Cool for two seconds at 0.75 radii, 12 o'clock.
   - Right: the cell gets colder, or at least no warmer. The tool is called Cool, and the ticket
     says that the tools work as usual during a snap and that its heat isn't given back.
   - Seen: it went from 406 K to 849 K, and those at 3 and 6 o'clock did much the same. After a
     second snap, Cool took the cell at 0.6 radii, 9 o'clock, from 10 K to 1,299 K. At 0:45, 43% of
     the cells are cold enough for this, and at 1:00 it's still 24%.
2. **A pinch cools the planet, unless both fingers land in the same frame.**
   - Input: on the phone, put a finger down at 0.6 radii, 9 o'clock, and 50 ms later another at
     3 o'clock. Spread them, and lift both.
   - Right: it only zooms. About offers two fingers as the way to zoom and look around, and the
     project's own test says "a finger's tap cools the planet, but a pinch doesn't".
   - Seen: the first finger's cell went from 2,896 K to 2,600 K, and the timeline marked a touch.
     So zooming spoils a replay. After Start from here at 0:10 and a pinch with a gap of just 20 ms,
     Diamond at 0:20 was 121,112,424. The first run had 121,317,084, as did one with no gap.
3. **Zooming just after a click cools cells that weren't pressed.**
   - Input: on a fresh page at 1240x800, paused at 0:00, click with Cool for 50 ms at 0.8 radii,
     3 o'clock. Press Z 100 ms after letting go.
   - Right: only the clicked patch is cooled, as without Z, since the pointer never moved.
   - Seen: a streak is cooled across the mantle. The cell at 0.7 radii, 1.2 o'clock, went from
     3,558 K to 3,184 K, and is unchanged without Z. The clicked cell fell to 1,765 K, not 1,115 K.
4. **A pinch in the past loses the rest of a tap.** It takes a quick hand, so it's minor.
   - Input: on the phone, at 10 frames a second, tap 0.64 radii, 7.6 o'clock, and 100 ms later tap
     0:00 on the timeline. Pinch the planet, press Now, wait a second, and play to 0:03 with Faster.
   - Right: the same planet as without the pinch. README.md says that what's left of a tap is felt
     back in the present, and the timeline's ticket says that looking back changes nothing.
   - Seen: Diamond was 114,181,468, and 115,255,719 without the pinch.

### For the owner to decide
- **In a snap, more Sky cooling makes the top warmer.** With a snap at 0:35, the top nine layers
  average 364 K at 0:45 with the slider at 0%, 584 K at 100% and 708 K at 300%, in a planet stepped
  without the page. The ticket's cases 1 and 4 have figures that depend on this, so it isn't listed
  as a bug, and mending it would change them.
- **Words and buttons hide much of the planet in small windows,** which README.md's limit for
  sideways phones leaves out. By eye, they cover over half of it at 640x540 with a touch screen, and
  about a third at 320x568 and 568x320. At 390x380 the picture is only 50 pixels wide.

## 2027-01-09, a second look, at a4e92cc
The code is as it was, so all of the above still stands. I sent the built site the browser's own
mouse, key and touch input, in Chromium on a software GPU, and no real phone or GPU was tried.

These all held: double and triple clicks; painting with text selected; opening About in mid-stroke;
a drawing, Undo and Redo with storage blocked; a stage from no width up to 4780x2680; a tablet; the
far side's currents under four ways of stirring, playing and paused; and the GPU's live buffers and
textures after 15 new planets. A held Enter presses Cold snap just once, which the last review left
open. I also stepped 20 planets for 160 seconds without the page, with all six charts and the sliders
at their ends, and saw no panic or wrong weather.

### Bugs, worst first
5. **On a phone, scrolling the panel changes the climate if the swipe begins on a slider.**
   - Input: at 390x664 with a touch screen, play past 0:30, go back to 0:10, and press Start from
     here. Scroll until Core heat is at the foot of the screen. To reach Pause, which is just below
     it, swipe 120 pixels straight up from that row, 300 pixels from the left. Play past 0:30.
   - Right: the panel only scrolls, as it does after a swipe from the timeline, and the run repeats
     itself. Diamond at 0:30 is then 38,113,910, as it was after a swipe from the slider's label.
   - Seen: the panel scrolled, but Core heat also jumped from 100% to 270%, and the timeline marked
     a change to the climate. At 0:30 Diamond was 41,088,609, and the lowest layers were at 5,363 K,
     not 5,059 K. Sky cooling does the same. Each slider spans over half the screen's width.
6. **About opens scrolled to its end, past what it has to say.**
   - Input: on a fresh page, press About, in a window that's too short for all of it.
   - Right: it opens at its title. Its first paragraph is where the page says that its numbers are
     made up, and the tickets put the Sealed experiment and Cold snap there for a newcomer to find.
   - Seen: at 1280x800, the title and that paragraph are out of sight above. At 390x664 with a touch
     screen it opens 411 pixels down, past the experiment too, in the middle of the sentence on Cold
     snap. At 667x375 none of the prose shows, so a phone gets only the list of keys. Scrolling up
     finds the rest, and at 1920x950 it all fits.
7. **Warm cools the cells by the core.** It's like bug 1, but needs no snap, and is far smaller.
   - Input: on a fresh page at 1240x800, paused at 0:00, set Core heat to 300% and choose Sealed.
     Play to 0:20, and pause. Hold Warm for two seconds at 0.32 radii, 12 o'clock.
   - Right: the cell gets no colder. The tool's own hint says to hold it near the core.
   - Seen: it went from 6,999 K to 6,900 K, and so did the cell at 3 o'clock.
8. **A drag with the right button cools the planet, if the left was still down as it began.** This
   one is minor too.
   - Input: on a fresh page at 1240x800, paused at 0:00, hold Cool at 0.7 radii, 9 o'clock. Press the
     right button, let go of the left, and wait a second. Drag to 3 o'clock, and stay for a second.
   - Right: the cooling ends with the left button, since the right one is for looking around.
   - Seen: it went on. The cell at 0.7 radii, 3 o'clock, fell from 2,970 K to 1,011 K.

### For the owner to decide
- **On a phone, a swipe to scroll past the chart paints it, and replaces My drawing.** At 390x664
  the chart can fill over half of the panel, and lies between Start from here and Pause. With a
  drawing of 32 Form tiles kept and Blizzard chosen, one swipe up made My drawing 448, and it was
  still that after a reload. Undo is the only way back, and a reload empties it. The margins beside
  the chart are meant for scrolling, so this looks deliberate.
- **With forced colors, as in Windows' high contrast, the timeline has no marks.** After a change to
  the chart, a snap and a touch, none of the three showed. The ledger's bar and the swatches of the
  inks that aren't chosen vanish too, and the needle is black. Nothing promises this mode.
