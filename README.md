# Finding the Rising Air

A glider race in the terminal. A tug takes you up, and you choose when to let go. From then on you
can only climb by circling in invisible thermals, with a gauge that's always a little late. Round
three turning points and get home before three rivals do, then watch a replay that shows the air
you missed. A race takes about five minutes.

    stet build     # writes tmp/main
    tmp/main       # a random day
    tmp/main 7     # day 7, whose weather and course are always the same

It needs a UTF-8 terminal with 256 colors or more, and at least 80 by 24. A larger one looks better.

| Key | In flight | In the replay |
|-|-|-|
| Space | drop the towline; after that, circle or level out | pause |
| ← → | bank a step left or right, and stay there | back or on 30 seconds |
| Enter | head for the next point | |
| ↑ ↓ | cruising speed | previous or next missed thermal |
| z | zoom: near, course, gliding range, close | the same |
| 1 to 4, p | pace of time, pause | the same |
| ? or Esc | the briefing, where r restarts and n is the next day | the results, with the same keys |
| q | quit | quit |

## How to win
- **Find lift** under birds, by circling rivals, and upwind of bright white clouds. Thermals lean,
  so the lower you are, the farther upwind to look. Some show no sign at all.
- **Center it.** Press Space as the gauge swings up. The scope beside the map shows your circles,
  colored by climb. When you're heading toward the warmer side, press Space to level out, and a
  moment later press it again. The wind keeps carrying you out, so keep at it.
- **Go.** Leave a weak climb if you're high enough to reach a better one. The bar along the top
  shows in blue how much of the course you can glide. Once that reaches H, more height is only
  worth what you can turn into speed.

## What's proved
- The glider leaves the tow just when its controls say so, and is never on tow again.
- Off tow, it sinks at least a meter a second through the air that it's given, whatever the pilot does.
- The gauge's reading is the climb that it was fed exactly ten ticks, or 2½ seconds, before.
- A point counts just when it's the next one and the glider is in its zone, and never on tow. A
  finish takes all four in order, and a flight that's over doesn't change.
- Every cloud, flock and circling glider that's reported to a pilot is within sight.

## What's only tested
- That the keys set the right controls, and that the glider and the gauge are fed the right air.
- That the trail's colors are as late as the gauge.
- The gliding range. The tests fly the real glider to its edge, in many winds and from many attitudes.
- That the replay and its missed thermals agree with the air that was flown through.
- That rivals fly the same glider, and usually get round. They decide from one record of what
  they can sense, and the build refuses any use of the sky's module in theirs.
- The weather, the size of the zones, the standings and the screens.
