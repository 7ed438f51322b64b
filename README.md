# Ride Without a Speedometer

Hold a bicycle at one speed while poplars, walls, fog and open fields change how fast the world seems to move.

Choose a pace and start. The bicycle holds the pace for three seconds, you get six more with the speedometer, and then you ride the rest of 960 m by sight. Hold **↑** or **W** to pedal and **↓** or **S** to brake, or hold the buttons on screen. W and S are the keys that type those letters, and also the keys in their places on a US keyboard. Where the two disagree, the letter wins. The number pad's arrows work too. **Escape** pauses, and so does leaving the window.

Afterward, a ghost rides the steady pace beside your replay, and the picture splits in two if you drift apart. The ghost waits at the finish line, and once you've both finished, the gap is given in seconds. A chart, which you can drag along, lays your speed over the route, and a table says which scenery made you hurry or dawdle. Your browser keeps your rides in a logbook, which shows what fools you road after road. An address that ends in `?road=7` offers that road on the first screen, until you've ridden it to the end.

For one second after a finish, the review ignores taps, clicks, the riding keys and Space, since you may still be pedaling. A press that began before that second ended does nothing, however long it's held. Tab, Enter and the mouse wheel still work, and a review that's opened from the logbook answers at once.

It's written in Stet, whose pages are experimental, and it has been tried only in Chromium.

    stet run --watch    # serves the page, and needs Node 22.15 or later
    stet test           # the page tests need Chromium
    stet test --scripts # also runs those in test/, which need Python 3.10 or later
    stet prove
    stet release        # writes the site to site/dist

## The replay's speed

Beside Play are 1×, 2× and 4×. At 4×, each second of watching plays four seconds of the ride, for you and the ghost alike. Choosing a speed keeps the replay's moment, and whether it's playing. The tags, the slider and its arrow keys still go by the ride's own speeds and seconds.

Tree shadows would flicker at 2× and 4×, so they're left out while the replay plays at those speeds, and are back when it pauses. The switch keeps its setting.

The choice starts at 1×, and is kept with your other settings, for every later review. Riding and the first screen don't speed up. The speed never changes a saved ride or a figure, and at any moment of the ride you and the ghost are at the same places whatever it is.

## When a scenery is named

You pass each kind of scenery twice on level road. A pass's entry speed is your speed at the first tick in its stretch, and the pass's own speed is your average after the first 15 m. The scenery's effect is the average of its two passes, less the average of all ten.

- **Hurried:** each of its passes is at least 0.45 km/h above both its own entry speed and the average of all ten. **Dawdled** is the same, below.
- **Not confirmed:** it's neither, and its effect is 0.45 km/h or more either way, which reads as 0.5 or more.
- **No clear effect:** its effect is smaller than that.

The headline gives the greatest hurry and the greatest dawdle among those that are named.

The rule has limits. Chance can still get a scenery named, since two passes are only a hint and the page makes no test of significance. A scenery that follows another with the same pull can be missed, because you enter it at the speed that it would have led you to. And speed that's carried off a hill still counts in an effect's figure.

## The logbook

Each finished ride that gets estimates is saved with its road, pace, date and time, and what you did at every tick. Rides stay in the order saved, whatever the device's clock says. If the browser refuses a save, the review says so. A ride that can't be read loses no others.

"Logbook", on the first screen and the review, shows one pace at a time, and looking at another changes no setting. Each ride can be opened for its whole review and replay, which saves nothing. It can be ridden again, which also chooses its pace, or forgotten, which asks first. Forgetting all covers every pace. Forgetting works even when storage is full, and the page warns if the browser refuses the removal itself.

At each pace, only a road's earliest saved ride counts, since on a repeat you've seen the answers. Later ones are marked "Repeat", and forgetting the earliest makes the next one count. Each scenery shows the counted rides' effects, their mean, and a tally of those rides' own verdicts. Its margin is the gap between its hurries and its dawdles.

- **Too few roads:** there are under three.
- **Usually hurried** or **Usually dawdled:** the margin that way is at least 3, and at least a quarter of the roads.
- **No pattern:** anything else.

Each half of the headline takes the named scenery with the widest margin, then the mean farthest that way, then the legend's order. From two roads on, the review's last column has the logbook's mean and verdict at the ride's pace. "Your closest ride yet" goes by that pace too, repeats included. In an opened ride, both go by the logbook as it is now.

This rule has limits too. Chance can still name a scenery: the page makes no test of significance, and it judges five sceneries afresh after every ride. And a weak pull can be missed, since a ride adds to the tally only when both its passes clear 0.45 km/h, however steady the mean is.

Rides that were saved before there was a logbook screen have no pace or passes, so they count toward none of this. "Earlier rides" shows their number, closest ride and mean effects, with no verdict. Forgetting all removes them too.

## The rules

The proofs cover what the page works out, provided that it doesn't crash or hang. These parts are only tested, for every rule below:
- passing on the clock, the keys and the settings
- that a finished ride does get saved, and that saved rides are read back
- putting figures and verdicts into words, headlines included
- painting the pixels

**Scenery never changes the bicycle's speed.**
- Proved: two rides with the same pace, hills and efforts have the same speed and place at every tick, and finish together, whatever their scenery. Scenery doesn't change how many ticks a frame adds, either. On a level stretch only the rider's effort changes the speed. Every ride ends within 691.2 seconds of riding.
- Tested: whole rides at each pace against a plain model that knows no scenery, how much the pedals, brakes and hills do, that no scenery tends to get steeper hills, and that a held key does the same at any frame rate.

**The same pedaling gives the same speeds, however slowly the page is painted.**
- Proved: once the page has heard that a press has ended, the ride is the same however far the frames had taken it. Each spell of pedaling, braking or coasting gets as many ticks as it lasted, to within one, unless the finish cuts it short. Reading how long it lasted from the browser's time stamps is only tested.
- Tested: that the rounding doesn't lean, since a ride's total of each stays within half a tick. In Chromium: keys and buttons that are pressed between frames or heard late, with frames up to 1.5 s apart, a pause between two frames, and a whole ride at 60, 10 and 2 frames a second. By hand, with the processor slowed to 10 and to 7 frames a second, holding W for 175 ms of every 437.5 was 0.7 km/h off on road 7.
- The limit: if there's no frame and no press for over two seconds, as when the computer sleeps, that gap counts as half a second.

**The picture is honest about speed, so any illusion is the scenery's own.**
- Proved: the zoom depends only on the picture's size, and the eye keeps its height, in the saddle and in the replay. The view from the saddle is painted from the rider's place. Scenery changes neither that place nor the perspective.
- Tested: that the place moves at the bicycle's speed, the arithmetic of the perspective in each kind of scenery, and that the poplars' trunks are painted where it puts them.

**Each tested kind of scenery appears equally often.**
- Proved: on every road, each of the five kinds has three stretches, of which two are level. No kind comes twice in a row, and the level stretches return in reverse order. A meter of roadside that's painted gets two walls, two fences or two poplars if they belong there, and otherwise none.
- Tested: that each kind comes once before a hill and once after one, and that the air around the rider is foggy only in fog's own stretches and while it clears after one. The way to a bank of fog is clear, what's beyond it is hidden, and in one view its pixels are checked to be soft. In each of one road's fifteen stretches, the pixels show the walls, wheat, poplars or fog that the review then names.

**An effect is estimated only from level stretches.**
- Proved: two rides of a road that agree on its level stretches get the same estimates. A level stretch has no slope anywhere. Each pass is over a level stretch, and is put down to that stretch's scenery. An effect is the average of its scenery's passes, less the average of all passes. A finished ride is judged fit to save unless one of its passes averages 6 km/h or less, or 49 or more.
- Tested: each pass's average speed, that every scenery gets two passes and an effect, that a drift that's the same in every meter isn't blamed on scenery, and that a whole ride's table, chart and replay match figures that were worked out separately.

**Scenery is blamed only for what happened in it.**
- Proved: if your speed varies by less than 0.45 km/h within each level stretch, no scenery is called Hurried or Dawdled, whatever you did on the hills. Each of the four verdicts is given just as "When a scenery is named" says, with averages rounded down to 0.001 km/h. An entry speed is that of the first tick in the stretch.
- Tested: the headline, also for riders who do anything on the hills, and that "No clear effect" stands beside just the figures under 0.5. So are the table's words, which of them get a color, and that it fits a phone.

**Only a road's earliest ride at a pace counts.**
- Proved: the means and tallies come from those rides alone. Adding a repeat, or a ride at another pace, at the end changes no scenery's mean, tally or verdict. The verdicts, and the choice of the strongest hurry and dawdle, are just as "The logbook" says, with means cut to 0.001 km/h. The closest ride is the one at its pace that was least off.
- Tested: that the headline names those two, which rides are marked "Repeat", the words, colors and dots, the chart and its tooltip, and that the logbook fits a phone.

**A saved ride goes at the end, and keeps the others.**
- Proved: a new ride is put after every ride that its tab has read from storage, and those keep their order, whichever have been forgotten and whatever the clock says. That doesn't cover a refused ride that's saved late, which can land before rides that another tab saved meanwhile.
- Tested: that storage keeps the new ride and the others, in the page, also after some were forgotten and after the clock has gone back. Any mix of saving and forgetting is tested against a plain list.

**A forgotten ride stays forgotten, unless the browser refuses that very removal.**
- Tested: forgetting one ride, several or all, earlier rides included, with storage full or not, with a refused ride waiting or not, and after a reload. The browser's own quota, and the warning when a removal is refused, were tried only by hand.

**An opened ride is the one that was ridden.**
- Proved: a ride that storage gives back unchanged opens with the same road and pace, and the same speed, place and effort at every tick. The figures that are saved beside it are its own.
- Checked on every opening: a ride that doesn't play back to those figures isn't opened, and the list says that its replay is damaged.
- Tested: the trip through the browser's storage, that a review's text, chart and a row of its replay's pixels are the same after a reload, and that a ride which was saved by this version still opens.

**A held speed is never called a habit.**
- Proved: if your speed varies by less than 0.45 km/h within each level stretch of every ride in the logbook, no scenery is Usually hurried or Usually dawdled, whatever you did on the hills.
- Tested: the logbook's headline, for such riders too.

**The ghost and the score go by the pace that was ridden.**
- Proved, at every pace: the ghost holds the pace up to the finish, to within rounding, never passes the line, and stands on it from its finishing time on. That time is 960 m at the pace. "Off the pace" and "Average speed by sight" are the right averages, and leave out the time with the speedometer.
- Tested: the review's figures, labels and chart at each of the three paces, and the ghost's pedals, both tags and the split once the ghost has finished.

**The replay's speed changes only how fast you watch.**
- Checked by the compiler: nothing but the replay asks the settings for its speed.
- Proved: in the picture of a given moment, only the ride decides where you and the ghost are.
- Tested: which moment is shown at each speed, in the picture, the slider and the chart. Away from the poplars, a moment's tag and a row of its pixels are the same at all three speeds. A stored ride, and the figures of a review and the logbook, are the same after watching at 1× and at 4×.
- Also tested: skipping, the stop at the end, the keyboard, and which speed is marked as on. Riding and the first screen keep their speed, the choice and older settings are kept, and the controls fit a phone 320 pixels wide.

**Tree shadows stay soft and low in contrast at every speed, and can be removed.**
- Proved: by the formula for shadows, none is more than 12% opaque, each fades to nothing in steps of at most 0.5%, and no two overlap. A picture's shadows are painted just once, and one that's asked for without shadows has none, from the saddle or in the replay. That the painting follows the formula is only tested.
- Tested, along columns and rows of pixels: no shadow darkens the ground by more than 12%, or by 2.5% more than at the next pixel. That's measured standing still and at top speed, in fog, on a hill, in windows of several shapes, on a phone's dense screen, and in the replay, whole and split. Tufts break up the shadows on the grass verges, so there softness is measured between the tufts, right across both verges, in one view from the saddle among the close poplars. The switch is tested on the first screen, in a paused ride and in the replay.

**Fewer than three tree shadows go by in a second, whether you're riding or watching.**
- Proved: on every road, the shadows that a picture is given lie so far apart that at top speed it takes over a third of a second to get from one to the next. That holds for riding, and for each pane of a replay at whatever rate it's told that it's playing.
- Tested: the cameras' glide as the picture splits or joins, through whole replays at each speed. From the pixels: how often a spot of road darkens at each speed, in both halves of a split picture and as it splits, and that a paused replay and one at 1× keep their shadows.
- Skipping isn't covered. If you drag the slider or the chart, the pictures follow your hand.

**The rest.**
- Proved: forgetting one ride, or all, happens only after a yes. Which rides are then removed is only tested.
- Checked by the compiler: the code can't use the browser's calls for sound, and only riding can call the step that saves a finished ride. That doesn't rule out other ways of writing to storage.
- Tested: a refused save, an unreadable ride, earlier rides, Ride again, and saving and listing with 500 rides. The time was measured by hand: with 500 rides and no GPU, the logbook opens in 0.2 s, or 0.6 s from loading the page.
- Tested: the second after a finish, with a finger, the mouse and the keys on each control in view, with presses that outlast it, and on three sizes of phone.
- Tested: the riding keys on five keyboards and the number pad, and letting go of one after Shift has changed.
- Tested: reduced motion, each way of pausing, keys that repeat, each way of skipping in the replay, the speedometer's going, and two tabs that save a ride at once. So are that each leaf touches its crown, that no nearer wall covers any ivy, and that the paces, Start riding and Logbook show whole on a phone, either way up.

## Choices that the brief left open

- The fenced lane where you have the speedometer isn't one of the tested kinds.
- The bicycle stays between 5 and 50 km/h, so every ride ends. If a level stretch averages within 1 km/h of either limit, the ride gets no estimates and isn't saved.
- Drag is the same at every speed, so no rhythm of pedaling pulls you back to the pace.
- Each hill ends at the height where it began, and is at most 6% steep. Hills are drawn twice as tall as they ride.
- A bank of fog comes into sight from 230 m. It lies across the whole landscape and is as tall as the poplars, so it fills most of the sky ahead in the last meters before its stretch.
- A rider who beats the ghost ends the replay with a gap in meters, since the ghost hasn't finished.
- A shadow fades once distance squeezes it into fewer than 48 of the page's pixels, however dense the screen is.
- There's no sound, clock or progress bar during a ride, since each would give the speed away.
- A press counts from the moment that the browser stamps on it. If the page hears of it late, the ticks since then are ridden again, which moves the bicycle by about 20 cm at most for half a second's delay. A press that's heard only after the finish is left out.
- As the replay splits or joins, the leader's camera glides the few meters between the cyclists. That speeds up with the replay. Even at 1×, an opening split would sweep four of the close poplars' shadows by in a second, so if those are in sight, the leader's pane has no shadows for the 0.7 s that it takes. A skip cuts straight to the new picture.
- Like the other settings, the replay's speed is shared by all your tabs, so choosing one changes a replay that's open in another.
- On a phone, the slider and the shadows' switch take a line below Play and the speeds.
- If the device asks for reduced motion, the first screen stands still and the replay waits for Play.
- "Ride a new road" always draws a road at random, at the chosen pace, even while a link's road is on offer.
- "Back" returns to the screen that opened the logbook, which may be an opened ride's review.
- The logbook's sceneries run from the greatest mean to the least, and its rides come 25 to a page. Dates and times are shown in the device's present time zone.
- A ride whose save was refused counts for nothing. While the page stays open, it's tried again with the next ride that's saved or forgotten, unless the browser wouldn't let the logbook be read.
- The logbook says how many saved rides it can't read. They're counted in "Forget 3 saved rides", and go only then. An earlier ride that can't be read is just left out.
- If two tabs save a ride at the same moment, chance decides which is the earlier, and both tabs then agree.

## The code

In site/src, rules/ has the route, the bicycle, the estimates and the logbook, scene/ paints the canvas, and views/ has the screens. The state is in game.stet, controls.stet, stray_presses.stet, settings.stet and history.stet. The scripts in test/ drive the built page with input that a page test can't give, such as a key that's heard late.

A saved ride is about 3 KB, since it keeps your efforts and is ridden again when it's opened. So a change to the roads, the bicycle or the estimates has to keep the old ones for rides that are already saved. The test with rules/golden/road_7.json is there to catch one that doesn't.

The page uses Stet's look, icons, dialog, tabs, tooltips and data table. It leaves out widgets/shortcuts, which runs a command for each press, because the pedals and brakes need to know how long a key is held.
