# Finding the Rising Air

A glider race in the terminal. A tug takes you up, and you choose when to let go. From then on you
can only climb by circling in invisible thermals, with a gauge that's always a little late. Round
three turning points and get home before three rivals do, then watch a replay that shows the air
you missed. An analysis says where the time went, and you can fly it again from any moment. A race
takes about five minutes.

    stet build     # writes tmp/main
    tmp/main       # a random day
    tmp/main 7     # day 7, whose weather and course are always the same

It needs a UTF-8 terminal with 256 colors or more, and at least 80 by 24. A larger one looks better.

| Key | In flight | In the replay |
|-|-|-|
| Space | drop the towline; after that, circle or level out | pause |
| ← → | bank a step left or right, and stay there | back or on 30 seconds |
| Enter | head for the next point | |
| ↑ ↓ | cruising speed | previous or next missed thermal |
| z | zoom: near, course, gliding range, close | the same |
| 1 to 4, p | pace of time, pause | the same |
| a | | the analysis, which the results open too |
| g | | go to the start of the best glide, if one is advised |
| f | | fly on from this moment, as practice |
| ? or Esc | the briefing, where r restarts and n is the next day | the results, with the same keys |
| q | quit | quit |

## How to win
- **Find lift** under birds, by circling rivals, and upwind of bright white clouds. Thermals lean,
  so the lower you are, the farther upwind to look. Some show no sign at all.
- **Center it.** Press Space as the gauge swings up. The scope beside the map shows your circles,
  colored by climb. When you're heading toward the warmer side, press Space to level out, and a
  moment later press it again. The wind keeps carrying you out, so keep at it.
- **Go.** Leave a weak climb if you're high enough to reach a better one. The bar along the top
  shows in blue how much of the course you can glide. Once that reaches H, more height is only
  worth what you can turn into speed.

## This climb and the last
Two lines under the gauge help you choose when to go. Each gives the height gained and the average
rate, as in `+412 m  +2.9`, or a dash if there's nothing to show.
- **This** is the climb that you're in. It appears once your turn has gone all the way round, and
  counts from where that turn began. Its figures are as late as the gauge. They wait while you level
  out, and catch up if you circle again within ten seconds.
- **Last** is your latest climb that's over, as the analysis will list it. A climb moves there once
  you've flown straight for more than ten seconds, and stays until the next one is over.

## After the race
- **The analysis** splits each pilot's time into tow, climbing and gliding, and so the gap between
  you and the fastest rival. It lists your climbs: ↑ and ↓ choose one, Enter shows it in the replay,
  and Esc goes back.
- **The best glide** says when you should have gone for home, and how fast. It's found by gliding
  on through the day's real air, from every ten seconds of your flight while home was in range. A ◆
  marks it on the replay's height chart.
- **Practice.** In the replay, f hands you the controls, paused, at any moment between the tow and
  the end. To try the advice, press g and f, set the speed, and press Enter and p. Your real result
  stands, and r or n starts a real race again.

## What's proved
Each proof covers the calls that return, so none rules out a panic.
- **The tow.** The glider leaves the tow just when its controls say so, and is never on tow again.
  The game asks for that only when Space is pressed: not for another flying key, or as time passes.
  Once it has asked, the line drops as soon as the race moves on.
- **No power.** Off tow, a glider sinks at least a meter a second through the air, whatever the
  pilot does, and gains height only where the sky's air is rising.
- **The same glider in the same air.** Each tick moves the player and every rival by one rule, in
  the sky's wind and its lift at their own place, height and time.
- **What a pilot is told.** The gauge is the glider's true climb of exactly ten ticks, or 2½
  seconds, before. Its average and the trail's climbs are as late, and the altimeter is rounded down
  to 10 m. Every cloud, flock and circling glider that's reported is within sight.
- **Rivals** decide from just that record, and that decision sets their controls. The build also
  refuses any use of the sky's module in theirs.
- **The live map and instruments** are handed that record, and the map only rivals within 3 km. The
  live screen never asks for the lift at a place, and the replay opens only once every flight is
  over. The proof stops at what they're handed: what they draw from it is only tested.
- **This and Last.** The instruments are also handed the latest of the climbs that the analysis
  would list so far, with their real heights. A climb is This until over ten seconds have passed
  with no turning, or the flight ends, and then it's Last. In flight, neither runs on past what the
  gauge has reported. Finding the climbs, and the figures on the screen, are only tested.
- **The range's inputs.** The disk, the blue of the route and the bar, and the Glide line are all
  worked out from the real wind, the chosen speed and the altimeter. That the answer can be flown is
  only tested.
- **The course.** A point counts just when it's the next one and the glider is in its zone, even
  as it touches down, and never on tow. Nobody is listed as home without all four in order, and a
  flight that's over doesn't change.
- **The replay.** A flight's record gains each tick's real glider and climb, and its past never
  changes. The lift that the replay paints is worked out from the race's own sky, at the replay's
  moment and the height flown then. Its colors and places on the screen are only tested.
- **Taking over** is refused just on tow and at the flight's end. Otherwise it brings back the whole
  race, rivals and air included, as your controls up to that moment had left it. From there, as
  from takeoff, each tick depends only on the day and on how your controls have been set. That the
  same keys set them the same way is only tested.
- **The real result** is noted when you first take over. No key and no ending changes it after
  that, short of going back to takeoff, and the results of practice never use a real race's
  verdict. Working out the place, and the words on the screens, are only tested.
- **The analysis's sums.** Each pilot's three times add up to that pilot's clock, and the parts of
  a gap add up to the difference between the two clocks. Finding the climbs, choosing the rival and
  drawing it all are only tested.

## What's only tested
- **The best glide.** It's compared with every glide that a player could have tried from the Glide
  line, on two flights. Other tests read the advice off the screen, follow it by the keys, and get
  home on the very tick.
- **The gliding range.** The tests fly the real glider to within 20 m of places on its edge and all
  over its inside, from any height, in many winds and from many attitudes, including fast turns the
  wrong way. Places inside are flown to with the player's banks alone, too. Other tests read the
  range and the Glide line off the screen, and fly to see that they're true. All of those flights
  meet no sink. The bar is blue up to a point just when that point is in range.
- **That Last agrees with the analysis after the race.** At every tick of generated flights, both
  lines' climbs are compared with those that are listed at the end.
- **That nothing hidden shows.** The live screen is the same whatever the air of the last ten ticks
  was, apart from the altimeter. The map is the same with or without a rival who's out of sight.
- **That all in sight is reported and drawn,** that what's reported is really there, and that a
  cloud doesn't give away its thermal's strength.
- **That nothing else works a rival's controls.** Twins that are fed from the recorded heights make
  the same choices. Rivals usually get round.
- **The replay's screen,** against notes taken during the flight. Its missed thermals are checked
  against a plain model of the rule, and the time spent circling against the turns that were flown.
- That the other keys set the right controls, the weather, the size of the zones, the order of the
  standings and the rest of the screens.
