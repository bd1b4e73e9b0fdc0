# Reviews

## 2027-01-09, at 316bb80
I drove the page in Chromium, on a software GPU. These all held: a snap across Pause, looking back,
Start from here, a lost GPU, a hidden tab and the record's five-minute edge, with each replay exact;
five snaps in a row; keys and presses in the past; two tabs sharing a drawing; full storage; and 150
random steps with no GPU. I also looked at five small windows. No real phone or GPU was tried.

Places on the planet are in radii from its center, at an hour as on a clock. "The phone" is 390x664
with a touch screen, at 60 frames a second, after Pause and New planet.

### Bugs, worst first
1. **During and after a cold snap, Cool warms the planet.**
   - Input: play past 0:35, go back to it, and press Start from here and Cold snap. Pause at 0:44.
     Hold Cool for two seconds at 0.75 radii, 12 o'clock.
   - Right: the cell gets colder, or at least no warmer. The tool is called Cool, and the ticket
     says that the tools work as usual during a snap and that its heat isn't given back.
   - Seen: it went from 406 K to 849 K, and those at 3 and 6 o'clock did much the same. After a
     second snap, Cool took the cell at 0.6 radii, 9 o'clock, from 10 K to 1,299 K. At 0:45, 43% of
     the cells are cold enough for this, and at 1:00 it's still 24%.
2. **A pinch cools the planet, unless both fingers land in the same frame.**
   - Input: on the phone, put a finger down at 0.6 radii, 9 o'clock, and 50 ms later another at
     3 o'clock. Spread them, and lift both.
   - Right: it only zooms. About offers two fingers as the way to zoom and look around, and the
     project's own test says "a finger's tap cools the planet, but a pinch doesn't".
   - Seen: the first finger's cell went from 2,896 K to 2,600 K, and the timeline marked a touch.
     So zooming spoils a replay. After Start from here at 0:10 and a pinch with a gap of just 20 ms,
     Diamond at 0:20 was 121,112,424. The first run had 121,317,084, as did one with no gap.
3. **Zooming just after a click cools cells that weren't pressed.**
   - Input: on a fresh page at 1240x800, paused at 0:00, click with Cool for 50 ms at 0.8 radii,
     3 o'clock. Press Z 100 ms after letting go.
   - Right: only the clicked patch is cooled, as without Z, since the pointer never moved.
   - Seen: a streak is cooled across the mantle. The cell at 0.7 radii, 1.2 o'clock, went from
     3,558 K to 3,184 K, and is unchanged without Z. The clicked cell fell to 1,765 K, not 1,115 K.
4. **A pinch in the past loses the rest of a tap.** It takes a quick hand, so it's minor.
   - Input: on the phone, at 10 frames a second, tap 0.64 radii, 7.6 o'clock, and 100 ms later tap
     0:00 on the timeline. Pinch the planet, press Now, wait a second, and play to 0:03 with Faster.
   - Right: the same planet as without the pinch. README.md says that what's left of a tap is felt
     back in the present, and the timeline's ticket says that looking back changes nothing.
   - Seen: Diamond was 114,181,468, and 115,255,719 without the pinch.

### For the owner to decide
- **In a snap, more Sky cooling makes the top warmer.** With a snap at 0:35, the top nine layers
  average 364 K at 0:45 with the slider at 0%, 584 K at 100% and 708 K at 300%, in a planet stepped
  without the page. The ticket's cases 1 and 4 have figures that depend on this, so it isn't listed
  as a bug, and mending it would change them.
- **Words and buttons hide much of the planet in small windows,** which README.md's limit for
  sideways phones leaves out. By eye, they cover over half of it at 640x540 with a touch screen, and
  about a third at 320x568 and 568x320. At 390x380 the picture is only 50 pixels wide.
