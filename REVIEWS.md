# Reviews

## 2027-01-08, at 6f17d7e (issue 20)

One bug. No lost ride, wrong figure or panic was found.

### Bug: at 2× and 4×, tree shadows flicker up to 11 times a second

**Input.** Ride road 7 at Steady as rider A, who is at 25 km/h under the close poplars. In the review, leave "Tree shadows" on, move the slider to 36 s, choose 4× and play. Watch one spot of road at the foot of the picture, through the close poplars from 240 to 300 m.

**The right answer.** Fewer than three shadows go by in a second. README.md promised that as proved, even at top speed, in a rule that covers the replay, and the comment on `shadows_keep_apart` gives the reason: shadows mustn't strobe. The ticket that added the speeds made no exception.

**What the page did.** The spot darkened by 10% and cleared again 5.5 times a second. These are shadows a second, counted from the canvas's pixels at 60 frames a second, against the same frames with the shadows off:

| Ride of road 7 | From | 1× | 2× | 4× |
|-|-|-|-|-|
| Rider A, Steady | 36 s | under 3 | 2.8 | **5.5** |
| Holding 30 km/h, Brisk | 30 s | 1.7 | **3.4** | **6.8** |
| Always pedaling, Brisk | 21 s | 2.8 | **5.7** | **11.1** |

Each shadow stays within its 12%, and the switch removes them. But the speed is kept, so every later replay starts by itself at that speed, unless the device asks for reduced motion. That matters to anyone whom flicker bothers.

### For the owner to decide

These follow from choices or limits that README.md names, so they aren't counted as bugs.

- **Chance names a scenery fairly often.** A simulated rider who ignores the scenery, and whose aim wanders by about 1 km/h over some 15 s, had one named in 8% of 1,000 rides. At 2 km/h it was 25%. Those figures are from the separate model below. One such ride, ridden on the page, got a plain "You hurried under the close poplars." The logbook's rule held up: it named a habit in 0 and 2 of 100 logbooks of ten rides.
- **A refused ride that's saved late can displace one that counted.** Have storage refuse a ride of road 7 in one tab. In another, save rides of roads 8 and 7. Then let the first tab save again. Its refused ride lands before the other tab's road 7, which becomes a "Repeat". That's nearer the order ridden than "the order saved".
- **A ride that's forgotten while storage refuses writes comes back.** It leaves the list at once, and is there again after a reload. The page does say "Your changes couldn't be saved on this device", and the browser asks before leaving.

### What was tried

The built page was driven in Chromium, and compared with a separately written model of the bicycle and the estimates.

- **Rides:** all three paces, roads 0, 7 to 11 and 65535, pedaling all the way, and crawling at 6.2 km/h. Their figures and verdicts matched the model. Braking all the way, for 683 s, also rode and replayed to its end.
- **The replay:** each speed, changing it while playing and from another tab, the stop at the end and starting over, and the slider by mouse, key and touch, also while playing. Dragging off the chart, widths from 320 pixels, and forced colors.
- **Riding:** both keys at once, letting go while paused or off the button, tabbing away from a held button, and giving up.
- **The logbook:** forgetting and then saving, two tabs forgetting one ride, a tab that was frozen or had left the page, clearing the site's data under an open page, refused writes, no storage at all, a record cut short, and a damaged recording. It opened in about 0.5 s with 500 rides, and 1.1 s with 3,000.
- **Odd input:** older and damaged settings, and twelve forms of `?road=`.

Refusals were made by having the browser's storage throw, and not by filling a disk. No other browser, real phone or screen reader was tried.

### What's called proved

Five slips were planted together in a scratch copy, and `stet prove` still passed. The tests weren't run on them. README.md now says where each of these proofs stops.

- Play saves another copy of the ride, through a new function in history.stet.
- A fair ride at Easy is never saved.
- The replay's picture is drawn at a moment that depends on the replay's speed.
- Shadows are painted five times as opaque.
- The logbook's headline says "You usually hurry" of the scenery where you dawdle.

## 2027-01-08, at ab177d5 (issue 23)

One new bug. No lost ride, wrong figure or panic was found. No code has changed since the review above, so its bug is still open.

### Bug: on a phone, a last tap on Pedal turns the tree shadows back on

**Input.** On a touch screen of 375 by 667, open `?road=7`, turn off "Tree shadows" and start riding at Steady. Pedal in short bursts, as the page advises, by touching the middle of Pedal for 180 ms and letting go for 260 ms. Keep that up across the finish line, so that one tap comes within half a second after it. The headline is "None of the scenery fooled you."

**The right answer.** The shadows stay off. SPEC.md promises an option to remove them, and the rider was only pedaling. Holding a pace means tapping right up to the line, so a late tap is ordinary play.

**What the page did.** The review appeared with its "Tree shadows" switch where Pedal had been, and the tap turned it on. Nothing said so but the switch itself, which was under the finger. The setting was saved, and was still on after a reload. That undoes the advice that README.md gives to anyone whom flicker bothers.

It also happened at 360 by 640 and 320 by 640. At 390 by 844 and 412 by 915, the tap landed on the chart instead, and the replay began 113 and 115 s in. A last tap on Brake at 375 by 667 skipped it to 39 s.

### For the owner to decide

- **On a slow device, the same pedaling gets a worse score.** README.md says that the pedals are read once a frame, which costs more than a missed tap. A key was held for 175 ms of every 437.5, which holds the pace on level road. At 60 frames a second, three rides were each 0.7 km/h off, and finished within 0.3 s of the ghost. At about 20 frames (1920 by 1080, no GPU), one was 1.0 off. At about 10 (the same, with the processor slowed), six were 1.5 to 2.9 off, and up to 16.3 s behind. Their effects reached 1.1 km/h, though no scenery was named. Such rides are saved and count like any other.
- **With storage full, a refused ride stops others from being forgotten.** This time the browser's own quota refused the save. Forgetting three rides to make room then removed none from storage, and all three were back after a reload. The page did warn. With no refused ride waiting, forgetting one worked under the same quota, and forgetting all worked even with one.
- **"W" means the key's place on a US keyboard.** The key that types W on a French or Dvorak keyboard does nothing, and nor does the number pad's ↑. The arrow keys work.
- **Smaller things.** Holding ↓ across the finish scrolls the review's headline and replay out of sight. A paused replay is left blank after the browser's graphics process restarts. With the browser's text at 150%, the first screen and the review scroll sideways at 320 pixels.

### What was tried

The built page was driven in Chromium, in places that the review above left out. Apart from what's listed above, these all held.

- **Shadows:** every pixel, with and without them, twice a second through 17 rides of roads 1 to 11, in three sizes of window. None darkened anything by more than 11.3%, and no hard edge was found on the road, hills included.
- **Painting:** ten frames a second of the ride and the replay on 28 more roads, in four shapes of window. There was no error or unpainted patch.
- **Input:** what lies under Pedal and Brake at the finish on 20 sizes of screen, a double tap on Forget, two mouse buttons at once, the keys after each way out of a pause, and clicks along the chart.
- **The logbook:** forgetting the whole of its last page, a review's last column while another tab saves, killing the browser just after a save, and dates from 1601 to 9999 in three time zones.
- **Upgrading:** rides and settings that were saved by the page as built at 0d7fe29, before the logbook screen, with that page still open in another tab.

Phones were emulated, and the quota was lowered by hand. No other browser, real phone or screen reader was tried. As the issue asked, what README.md calls proved wasn't checked again.
