# Finding the Rising Air

A glider race in the terminal. A tug takes you up, and you choose when to let go. From then on you
can only climb by circling in invisible thermals, with a gauge that's always a little late. Round
three turning points and get home before three rivals do, then watch a replay that shows the air
you missed. An analysis says where the time went, and you can fly it again from any moment. A race
takes about five minutes.

    stet build     # writes tmp/main
    tmp/main       # a random day
    tmp/main 7     # day 7, whose weather and course are always the same

It needs a UTF-8 terminal with 256 colors or more, and at least 80 by 24. A larger one looks better,
and the replay keeps its pace up to 240 by 67.

| Key | In flight | In the replay |
|-|-|-|
| Space | drop the towline; after that, circle or level out | pause |
| ← → | bank a step left or right, and stay there | back or on 30 seconds |
| Enter | head for the next point | |
| ↑ ↓ | cruising speed | previous or next missed thermal |
| z | zoom: near, course, gliding range, close | the same |
| 1 to 4, p | pace of time, pause | the same |
| a | | the analysis, which the results open too |
| g | | go to the start of the best glide, if one is advised |
| f | | fly on from this moment, as practice |
| ? or Esc | the briefing, where r restarts and n is the next day | the results, with the same keys |
| q | quit | quit |

## How to win
- **Find lift** under birds, by circling rivals, and upwind of bright white clouds. Thermals lean,
  so the lower you are, the farther upwind to look. Some show no sign at all.
- **Center it.** Press Space as the gauge swings up. The scope beside the map shows your circles,
  colored by climb. When you're heading toward the warmer side, press Space to level out, and a
  moment later press it again. The wind keeps carrying you out, so keep at it.
- **Go.** Leave a weak climb if you're high enough to reach a better one. The bar along the top
  shows in blue how much of the course you can glide. Once that reaches H, more height is only
  worth what you can turn into speed.

The Glide line says how much height you'd have left at home, at the speed that you've set. It sets
some aside for turning onto each leg. On the last straight, when home is next, you're in less than a
gentle bank and your track is within 10° of home, it sets aside just 20 m. **Sink can leave any
glide short,** since the line, the bar, the route and the disk all count on air that neither rises
nor sinks.

## This climb and the last
Two lines under the gauge help you choose when to go. Each gives the height gained and the average
rate, as in `+412 m  +2.9`, or a dash if there's nothing to show.
- **This** is the climb that you're in. It appears once your turn has gone all the way round, and
  counts from where that turn began. Its figures are as late as the gauge. They wait while you level
  out, and catch up if the climb goes on.
- **Last** is your latest climb that's over, as the analysis will list it. It stays until the next
  one is over.

Leveling for up to and including ten seconds never ends a climb, counted from the key that levels
you to the key that banks you again. Twelve seconds or more always does, and in between it depends
on the bank. The results, the replay and the analysis go by the same limits.

## After the race
- **The analysis** splits each pilot's time into tow, climbing and gliding, and so the gap between
  you and the fastest rival. It lists your climbs: ↑ and ↓ choose one, Enter shows it in the replay,
  and Esc goes back.
- **The best glide** says when you should have gone for home, and how fast. It's found by gliding
  on through the day's real air, from every ten seconds of your flight while home was in range, with
  height for a turn. A ◆ marks it on the replay's height chart.
- **Practice.** In the replay, f hands you the controls, paused, at any moment between the tow and
  the end. To try the advice, press g and f, set the speed, and press Enter and p. Your real result
  stands, and r or n starts a real race again.

## What's proved
The race moves in ticks of a quarter second. The proofs stop at what each screen is handed, so the
figures, words and pictures that it draws are only tested. No proof rules out a crash.
- **The tow.** No key but Space lets go, and nor does waiting. Once you've let go, the line drops as
  soon as the race moves on, and you never get it back.
- **No power.** Off tow, a glider sinks at least a meter a second through the air, whatever the
  pilot does, and gains height only where the air is rising.
- **The same glider in the same air.** One rule moves you and every rival, in the day's wind and the
  lift at each glider's own place, height and time.
- **What a pilot is told.** The gauge is the glider's true climb of exactly 2½ seconds before. Its
  average and the trail's climbs are as late, and the altimeter is rounded down to 10 m. Every
  cloud, flock and circling glider that's reported is within sight.
- **Rivals** decide from just what a pilot is told, and each decision sets their controls. The build
  refuses code of theirs that reads the air directly.
- **Your map and instruments** are handed what a pilot is told, and the map only rivals within 3 km.
  The cockpit never works out the lift at a place, and the replay opens only once every flight is
  over.
- **This and Last** are the latest of the climbs found so far, with their real heights. A climb
  moves to Last once you've flown straight for over 10½ seconds at a stretch, or the flight is over.
  In flight, neither counts air that the gauge hasn't yet reported. What counts as straight is only
  tested.
- **The range's inputs.** The disk, the blue of the route and the bar, and the Glide line are all
  worked out from the real wind, your chosen speed and the altimeter. All but the disk also go by
  whether you're on the last straight, and the rivals and the best glide never use its 20 m. Telling
  when you're on it is only tested.
- **The course.** A point counts just when it's the next one and the glider is in its zone, even
  as it touches down, but never on tow. Nobody is listed as home without the three points and the
  finish, in order. A flight that's over doesn't change.
- **The replay.** Each tick of a flight is recorded as it was flown, and never changed. The lift is
  worked out from the race's own air, at the replay's moment and your height then.
- **A miss** is never put at a moment of one of your climbs whose average rate is at least the
  thermal's. Finding the misses and the climbs is only tested.
- **Taking over** is refused just on tow and at the flight's end. Otherwise it brings back the whole
  race, rivals and air included, as it was at that moment. From there, as from takeoff, the race
  depends only on the day and on how your controls have been set.
- **Your real result** is noted when you first take over, and nothing changes it until a new race
  starts. The results of practice never give a real race's verdict.
- **The analysis's sums.** Each pilot's three times add up to that pilot's clock, and the parts of
  a gap add up to the difference between the two clocks.

## What's only tested
- **The best glide.** It's compared with every glide that a player could have tried from the Glide
  line with its usual height for turning, on two flights. Other tests read the advice off the
  screen, follow it by the keys, and get home on the very tick.
- **That the gliding range can be flown.** The tests fly the real glider to within 20 m of places on
  its edge and all over its inside, from any height, in many winds and from many attitudes,
  including fast turns the wrong way. Places inside are flown to with the player's banks alone, too.
  Other tests read the range and the Glide line off the screen, and fly to see that they're true.
  That includes the last straight, at any speed and out to its limits of bank and angle.
  All of those flights meet no sink. The bar is blue up to a point just when that point is in range.
- **Finding the climbs:** what counts as one, where it starts and ends, and so how long you may
  level out in it. Ten and twelve seconds are tried between every two banks. Also that Last agrees
  with the analysis after the race. At every tick of generated flights, both lines' climbs are
  compared with those that are listed at the end.
- **That nothing hidden shows.** The live screen is the same whatever the air of the last ten ticks
  was, apart from the altimeter. The map is the same with or without a rival who's out of sight.
- **That all in sight is reported and drawn,** that what's reported is really there, and that a
  cloud doesn't give away its thermal's strength.
- **That nothing else works a rival's controls.** Twins that are fed from the recorded heights make
  the same choices. Rivals usually get round.
- **The replay's screen,** against notes taken during the flight. Its missed thermals are checked
  against a plain model of the rule, and the time spent circling against the turns that were flown.
- **The replay's speed.** A script times every zoom against the near one, and slow/replay.stet times
  the range zoom's pace and keys in the built program. Its air is compared with a plain drawing.
- **The keys:** that Space does let go, that the others set the right controls, and that the same
  keys set them the same way after taking over.
- The weather, the size of the zones, the order of the standings and your place in them, which
  rival the gap is to, and the rest of the screens.
