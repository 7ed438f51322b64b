# Ride Without a Speedometer

Hold a bicycle at one speed while poplars, walls, fog and open fields change how fast the world seems to move.

Choose a pace and start. The bicycle holds the pace for three seconds, you get six more with the speedometer, and then you ride the rest of 960 m by sight. Hold **↑** or **W** to pedal and **↓** or **S** to brake, or hold the buttons on screen. **Escape** pauses, and so does leaving the window.

Afterward, a ghost rides the steady pace beside your replay, and the picture splits in two if you drift apart. A chart, which you can drag along, lays your speed over the route, and a table says which scenery made you hurry or dawdle. Your browser keeps your results, so later rides show what holds up. An address that ends in `?road=7` offers that road.

It's written in Stet, whose pages are experimental, and it has been tried only in Chromium.

    stet run --watch    # serves the page, and needs Node 22.15 or later
    stet test           # the page tests need Chromium
    stet prove
    stet release        # writes the site to site/dist

## The rules

The proofs are about the code in site/src/rules, and about calls that return. That the page uses that code rightly, and all that it draws, is only tested.

**Scenery never changes the bicycle's speed.**
- Proved: on two roads with the same hills, the same effort moves the bicycle in just the same way, whatever the scenery. On a level stretch only the rider's effort changes the speed.
- Tested: how much the pedals and brakes do, which way the hills pull, and that the frame rate makes no difference.

**Each tested kind of scenery appears equally often.**
- Proved: on every road, each of the five kinds has three stretches, of which two are level. No kind comes twice in a row, and the level stretches return in reverse order.
- Tested: that the trees and the fog are in the stretches that they belong to.

**An effect is estimated only from level stretches.**
- Proved: two rides of a road that agree on its level stretches get the same estimates, whatever happened elsewhere. A level stretch has no slope anywhere.
- Tested: the arithmetic of the estimate, that a steady drift isn't blamed on scenery, and that a whole ride's table, chart and replay match figures that were worked out separately.

**Tree shadows stay soft and low in contrast at every speed, and can be removed.**
- Proved, of the shadows that the painter is given: none is more than 12% opaque, each fades to nothing in steps of at most 0.5%, and no two overlap. They're far enough apart that fewer than three go by in a second at top speed. With shadows off there are none.
- Tested: the painted pixels down the road, standing still and at top speed, and that the switch works on the first screen, in a paused ride and in the replay.

## Choices that the brief left open

- A scenery's effect is your average speed on its two level stretches, less your average on all ten. The first 15 m of each is left out, and an effect under 0.5 km/h isn't named. Two passes are a hint, and the page makes no test of significance.
- The fenced lane where you have the speedometer isn't one of the tested kinds.
- The bicycle stays between 5 and 50 km/h, so every ride ends. If a level stretch averages within 1 km/h of either limit, the ride gets no estimates and isn't saved.
- Drag is the same at every speed, so no rhythm of pedaling pulls you back to the pace.
- Each hill ends at the height where it began, and is at most 6% steep. Hills are drawn twice as tall as they ride.
- There's no sound, clock or progress bar during a ride, since each would give the speed away.
- If the device asks for reduced motion, the first screen stands still and the replay waits for Play.

## The code

In site/src, rules/ has the route, the bicycle and the estimates, scene/ paints the canvas, and views/ has the screens. The state is in game.stet, controls.stet, settings.stet and history.stet.

The page uses Stet's look, icons, dialog, tooltips and data table. It leaves out widgets/shortcuts, which runs a command for each press, because the pedals and brakes need to know how long a key is held.
