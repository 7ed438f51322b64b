# Ride Without a Speedometer

In this game you hold a bicycle at one speed by sight alone, while poplars, walls, fog and open fields change how fast the world seems to move. Afterward, it shows which scenery made you hurry or dawdle.

## Run it and ride a road

The page is written in Stet, and needs Node 22.15 or later to serve it.

    stet run

1. Open <http://127.0.0.1:8080/?road=7>, leave the pace at Steady, and press **Start riding**.
2. For a first try, hold **W** down at once, and keep it down until the finish, about 76 seconds later.
3. The review says "That ride strayed too far to test the scenery." You were 23.8 km/h off the pace, averaged 48.8 km/h, and finished 65.0 s ahead of the ghost.
4. Press **Ride again**, and this time try to hold 25 km/h. Pedaling for one second of every 2.5 comes close. Now the review has a verdict on each scenery, and the ride is in your logbook.

These commands check the page and build it.

    stet test           # The page tests need Chromium.
    stet test --scripts # This adds the scripts in test/, which need Python 3.10 or later.
    stet prove
    stet release        # This writes the site to site/dist.

## The rules

Each part ends with what's proved and what's only tested. A proof covers what the page works out, provided that it doesn't crash or hang. Passing on the clock, the keys and the settings is only tested, and so are the words and the pixels.

### Riding

The bicycle holds your pace for three seconds, you get six more with the speedometer, and then you ride the rest of 960 m by sight. There's no sound, clock or progress bar, since each would give the speed away. **Escape** pauses, and so does leaving the window.

Hold **↑** or **W** to pedal and **↓** or **S** to brake, or hold the buttons on screen. The number pad's arrows work too. W and S are the keys that type those letters, and also the keys in their US places. Where the two disagree, the letter wins.

Scenery never changes the bicycle's speed, which stays between 5 and 50 km/h. Drag is the same at every speed, so no rhythm pulls you back to the pace.

The same pedaling gives the same speeds, however slowly the page is painted. A press counts from the browser's time stamp. If it's heard late, the ticks since then are ridden again, which moves the bicycle by about 20 cm at most for half a second's delay. One that's heard only after the finish is left out. A gap of over two seconds with no frame or press, as when the computer sleeps, counts as half a second.

- **It's proved** that rides with the same pace, hills and efforts agree at every tick and frame, whatever their scenery, and that only effort changes the speed on the level. Every ride ends within 691.2 seconds. Once the end of a press is heard, the frames have made no difference, and the press has as many ticks as it lasted, to within one, unless the finish cut it short. The compiler checks that the page can't use the browser's calls for sound.
- **Only tests** cover how much the pedals, brakes and hills do, against a plain model, and that a ride's total of each effort is right to half a tick. They also cover pausing, repeating keys, five keyboards, and time stamps that come late or between slow frames.

### The road

An address such as `?road=7` offers that road on the first screen until you've finished it. "Ride a new road" always draws one at random, at the chosen pace.

A road opens with a fenced lane, which isn't one of the tested sceneries. Each of those five then has three stretches, of which two are level. No scenery comes twice in a row, and the level stretches return in reverse order, so each scenery comes once before a hill and once after one. A hill is at most 6% steep, ends at the height where it began, and is drawn twice as tall as it rides.

A bank of fog comes into sight from 230 m, lies across the whole landscape, and is as tall as the poplars. Its edge is soft, the way to it is clear, and what's beyond it is hidden. The air around you is foggy only in fog's own stretches, and while it clears after one.

The picture is honest about speed, so any illusion is the scenery's own. Its zoom depends only on its size, and the eye keeps its height, in the saddle and in the replay.

- **It's proved** that every road has those stretches, with no repeat in a row and the level ones mirrored. A painted meter of roadside gets its two walls, fences or poplars just where they belong. The zoom and the eye's height are proved, and so is that the saddle's view is from the rider's place, and that scenery changes neither that place nor the perspective.
- **Only tests** cover where the hills fall, that no scenery tends to get steeper ones, that the place moves at the bicycle's speed, and the perspective's arithmetic. They also cover the fog, that each leaf touches its crown, that no nearer wall covers any ivy, and that one road's pixels show the scenery that its review names.

### The review

For a second after the finish, the review ignores taps, clicks, the riding keys and Space, since you may still be pedaling. A press that began before that second ended does nothing, however long it's held. Tab, Enter and the mouse wheel still work, and a review that's opened from the logbook answers at once.

"Off the pace" and "Average speed by sight" leave out the time with the speedometer. They and the ghost go by the pace that was ridden.

A scenery is judged only by its two passes, which are its level stretches. A pass's entry speed is that of its first tick, and its own speed is your average after the first 15 m. The scenery's effect is the average of its two passes, less the average of all ten. Averages are rounded down to 0.001 km/h.

- You **hurried** if each pass is at least 0.45 km/h above both its entry speed and the average of all ten. You **dawdled** if each is as far below.
- Any other effect of 0.45 km/h or more either way, which reads as 0.5 or more, is **not confirmed**.
- Anything smaller is **no clear effect**.

Only a hurry or a dawdle gets a color, and the headline names the greatest of each. If a pass averages 6 km/h or less, or 49 or more, the ride gets no estimates and isn't saved.

- **It's proved** that the two scores, the entry speeds, the effects, the four verdicts and the limits of a fair ride are as given here. Each pass is over a stretch that has no slope, and is put down to that stretch's scenery. Rides that agree on the level stretches get the same estimates. If your speed varies by less than 0.45 km/h within each level stretch, you're never told that you hurried or dawdled, whatever you did on the hills.
- **Only tests** cover each pass's average, that every scenery gets two passes, and that an even drift isn't blamed on scenery. They also cover the headline, the table, the chart and the second after the finish.

### The replay

A ghost rides the steady pace beside you, and waits at the finish line. Once you've both finished, the gap is given in seconds, so a rider who wins ends with a gap in meters. If you drift apart, the picture splits in two, and the leader's camera glides across the gap. A skip, by the slider or the chart, cuts straight to the new picture.

The replay plays at 1×, 2× or 4×, and its glide speeds up with it. Choosing a speed keeps the moment, and whether it's playing. It changes nothing else: the tags, the slider and its arrow keys go by the ride's own speeds and seconds, and riding, the first screen, saved rides and figures are untouched. The speed starts at 1×, and like your other settings, it's kept and shared by all your tabs.

If the device asks for reduced motion, the replay waits for Play and the first screen stands still. Below two frames a second, both slow down. On a phone, the slider and the shadows' switch take a line below Play and the speeds.

- **It's proved** that the ghost holds the pace to within rounding, and stands on the line from the time that 960 m takes. Only the ride and the moment decide where you both are in a picture. The compiler checks that nothing but the replay reads its speed.
- **Only tests** cover which moment is shown at each speed, the split, the tags, skipping and the controls.

### Tree shadows

Shadows stay soft and low in contrast at every speed. None is more than 12% opaque, each fades out in steps of at most 0.5%, and no two overlap. One also fades once distance squeezes it into fewer than 48 of the page's pixels, however dense the screen is. The "Tree shadows" switch removes them, on the first screen, in a paused ride and in the replay.

Fewer than three shadows go by in a second, whether you're riding or watching. So a replay has none while it plays at 2× or 4×, though the switch keeps its setting. At 1×, the leader's pane has none for the 0.7 s in which the picture splits, if close poplars are in sight. A held Enter presses Play only once, so that it can't flash them.

- **It's proved** that the shadows' formula keeps to the 12% and the 0.5%, that they never overlap, that they're painted once, and that a picture which is asked for without them has none. On every road, a picture's shadows are over a third of a second apart at top speed, in riding and in each pane of a replay at the speed that it's told it's playing at.
- **Only tests** cover the camera's glide, and that the painting follows the formula. Along rows and columns of pixels, no shadow darkens the ground by over 12%, or by 2.5% more than at the next pixel. On the verges that's measured between the tufts, in one view.

### Saved rides

Your browser saves each finished ride that gets estimates, with its road, pace, date, time and every tick's effort. Rides stay in the order saved, whatever the clock says. If two tabs save at the same moment, chance decides the order, and both then agree.

If the browser refuses a save, the review says so, and the ride counts for nothing. While the page stays open, it's tried again with the next ride that's saved or forgotten, unless the logbook couldn't be read. It can then land before rides that another tab saved meanwhile. A ride that can't be read loses no others. The logbook says how many there are, and they're counted and removed only in forgetting all.

Opening a ride shows its whole review, and saves nothing. Riding it again also chooses its pace. Forgetting asks first, and forgetting all covers every pace. A forgotten ride stays forgotten even if storage is full, and the page warns if the browser refuses the removal itself.

"Earlier rides" were saved without a pace or passes, so they count toward nothing else. The logbook shows their number, closest ride and mean effects, with no verdict, and leaves out any that it can't read. Forgetting all removes them too.

- **It's proved** that a new ride goes after all that its tab has read, which keep their order. A ride's saved figures are its own, and if storage gives it back unchanged, it opens with the same road, pace and ticks. Forgetting happens only after a yes. The compiler checks that only riding can call the step that saves a ride, though that doesn't rule out other ways of writing to storage.
- **It's checked on every opening** that a ride plays back to its figures. If it doesn't, the list says that its replay is damaged.
- **Only tests** cover that rides do get saved and read back, even 500 of them, and which ones are forgotten. They also cover refused, unreadable and earlier rides, and two tabs. The browser's own quota, and the warning for a refused removal, were tried only by hand.

### The logbook

The logbook shows one pace at a time, and looking at another changes no setting. "Back" returns to the screen that opened it. Its rides come 25 to a page, dated in the device's present time zone, and its sceneries run from the greatest mean to the least.

At each pace only a road's earliest saved ride counts, since on a repeat you've seen the answers. Later ones are marked "Repeat", and forgetting the earliest makes the next one count. Each scenery shows the counted rides' effects, their mean, cut to 0.001 km/h, and a tally of those rides' own verdicts. Its margin is the gap between its hurries and its dawdles.

- With under three roads, the verdict is **too few roads**.
- You **usually hurried** or **usually dawdled** if the margin that way is at least 3, and at least a quarter of the roads.
- Anything else is **no pattern**.

Each half of the headline takes the named scenery with the widest margin, then the mean farthest that way, then the legend's order. From two roads on, a review's last column has the logbook's mean and verdict at its pace. "Your closest ride yet" is the one least off at that pace, repeats included. Both go by the logbook as it is now, even in an opened ride.

- **It's proved** that the means, tallies, verdicts, strongest hurry and dawdle, and closest ride are as given here. Adding a repeat, or a ride at another pace, changes no mean, tally or verdict. If your speed varies by less than 0.45 km/h within each level stretch of every ride, you're never told that you usually hurry or dawdle.
- **Only tests** cover that the headline names those two, the "Repeat" marks, the dots and the chart, and that this and the other screens fit a phone 320 pixels wide, either way up.

## Limits

- Chance can get a scenery named, in a review or in the logbook, since the page makes no test of significance and judges five sceneries after every ride.
- A real pull can be missed if it's weak, since both passes have to clear 0.45 km/h, or if the scenery before it pulled the same way. Speed that's carried off a hill still counts in an effect's figure.
- Dragging the slider or the chart can sweep shadows by quickly, since the pictures follow your hand.
- With text at 150%, the first screen and the review scroll sideways at 320 pixels.
- A paused replay is blank after the browser's graphics process restarts.
- Saved settings with an unknown replay speed lose the saved pace too.
- Stet's pages are experimental, and this one has been tried only in Chromium.

## The code

In site/src, rules/ has the route, the bicycle, the estimates and the logbook, scene/ paints the canvas, and views/ has the screens. Looks that several views share are in site/style.css.

To follow a key or a finger, start in input.stet. It leads to current_ride.stet, which runs the ride, while screens.stet picks the screen. history.stet and settings.stet keep things in the browser. The page tests share the steps in page_steps.tests and ride_steps.tests, and the scripts in test/ give the built page input that those can't, such as a key that's heard late.

A saved ride is about 3 KB, since it keeps your efforts and is ridden again when it's opened. So a change to the roads, the bicycle or the estimates has to keep the old ones for rides that are already saved. The tests with rules/golden/road_7.json catch one that doesn't.

The page uses Stet's look, icons, dialog, tabs, tooltips and data table. It leaves out widgets/shortcuts, which runs a command for each press, because the pedals and brakes need to know how long a key is held.
