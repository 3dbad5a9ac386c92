# Finding the Rising Air

This is a glider race in the terminal. A tug takes you up, and you choose when to let go. From then
on you have no power, and can only climb by circling in thermals, which are invisible columns of
rising air. Your gauge shows how fast you're climbing, but it's always a little late.

The aim is to round three turning points in order, and get home before three rivals do. Afterward, a
replay shows the air that you missed, an analysis says where the time went, and you can fly the race
again from any moment. A race takes about five minutes.

## Building and running it
The game is written in Stet. Run these commands in the project's folder:

    stet build     # writes the program to tmp/main
    tmp/main       # flies a random day
    tmp/main 7     # flies day 7, whose weather and course are always the same

A day is a number from 0 to 4294967295. The game needs a UTF-8 terminal with 256 colors or more, and
at least 80 columns by 24 rows. A larger one looks better, and the replay keeps its pace up to 240
by 67.

## A first race
Run `tmp/main 109`, and press Enter to take off. Then press each of these keys as the clock at the
top left reaches its time. The clock runs four times as fast as a real one, so press 1 to slow it
down before each key, and 2 to speed it up again. You can also pause with p, and keys still work.

| Clock | Key | What happens |
|-|-|-|
| 4:00 | Space | You drop the towline, and the glider heads for point 1. |
| 6:32 | Space | You've flown into a thermal, and start to circle in it. |
| 10:30 | Enter | You stop circling near the clouds, and glide round the rest of the course. |

Press nothing more, and the race ends with these results:

    You came second.

    1 Mabel home in 18:48
    2 You   home in 19:27
    3 Otto  home in 19:50
    4 Ines  home in 26:54

    You let go at 698 m, and circled for 4:04 at +3.4 m/s.
    You passed 1 good thermal, worth up to +2.3 m/s.
    Best glide: go at 9:30 at 110 km/h, home in 18:22, saving 1:05.

If your keys come later in those same seconds, the figures differ a little, and you're home by
19:29. Any later than that, you may land short of home.

The last line says that you climbed for too long. To try its advice, press Enter for the replay, g
to go to 9:30, and f to take the controls. Then press Enter and p, and you're home in 18:22.

## The keys
| Key | In flight | In the replay |
|-|-|-|
| Space | drop the towline; after that, circle or level out | pause |
| ← → | bank a step left or right, and stay there | back or on 30 seconds |
| Enter | head for the next point | |
| ↑ ↓ | cruising speed | previous or next missed thermal |
| z | zoom: near, course, gliding range, close | the same |
| 1 to 4, p | pace of time, pause | the same |
| a | | the analysis, which the results open too |
| g | | go to the start of the best glide, if one is advised |
| f | | fly on from this moment, as practice |
| ? or Esc | the briefing, where r restarts and n is the next day | the results, with the same keys |
| q | quit | quit |

## How to win
- **Find lift** under birds, by circling rivals, and upwind of bright white clouds. Thermals lean,
  so the lower you are, the farther upwind you should look. Some show no sign at all.
- **Center it.** Press Space as the gauge swings up. The scope, which is the close view beside the
  map, shows your circles, colored by climb. When you're heading toward the warmer side, press Space
  to level out, and a moment later press it again. The wind keeps carrying you out, so keep at it.
- **Go.** Leave a weak climb if you're high enough to reach a better one. Once you can glide home,
  more height is only worth what you can turn into speed.

### How far you can glide
Four things show your range, at the cruising speed that you've set. The lit disk on the map is the
ground that you can reach. The route on the map and the bar along the top are blue for as much of
the course as you can glide. The Glide line says how much height you'd have left at home.

They all set some height aside for turning onto each leg. You're on the last straight when home is
next, the glider is actually in less than a gentle bank, and its track is within 10° of home. There
the Glide line, the bar and the route set aside just 20 m.

**Sink can leave any glide short,** since all four count on air that neither rises nor sinks.

### This climb and the last
Two lines under the gauge help you choose when to go. Each gives the height gained and the average
rate, as in `+412 m  +2.9`, or a dash if there's nothing to show.
- **This** is the climb that you're in. It appears once your turn has gone all the way round, and
  counts from where that turn began. Its figures are as late as the gauge. They wait while you level
  out, and catch up if the climb goes on.
- **Last** is your latest climb that's over, as the analysis will list it. It stays until the next
  one is over.

Leveling for up to and including ten seconds never ends a climb, counted from the key that levels
you to the key that banks you again. Twelve seconds or more always does, and in between it depends
on the bank. The results, the replay and the analysis go by the same limits.

## After the race
- **The analysis** splits each pilot's time into tow, climbing and gliding, and does the same for
  the gap between you and the fastest rival. It also lists your climbs. ↑ and ↓ choose one, Enter
  shows it in the replay, and Esc goes back.
- **The best glide** says when you should have gone for home, and how fast. It's found by gliding
  on through the day's real air, from every ten seconds of your flight while home was in range, with
  height for a turn. A ◆ marks it on the replay's height chart.
- **Practice** starts when you press f in the replay. You get the controls, paused, at any moment
  between the tow and the end. Your real result stands, and r or n starts a real race again.

## What's proved
`stet prove` checks these rules for every day and every way of flying. The proofs cover the
information that goes to each screen, but not how it's drawn, and they don't rule out a crash.
- Only Space drops the towline, and you never get it back. After that, a glider gains height only
  where the air is rising.
- You and your rivals fly the same glider through the same air.
- The gauge and the trail are exactly 2½ seconds late, and This and Last never count newer air in
  flight. The altimeter is rounded down to 10 m, and no cloud, bird or glider reaches the map from
  out of sight.
- Rivals decide only from what their own instruments and eyes tell them. Your cockpit never works
  out the lift, and the replay opens only once every flight is over.
- Your range is worked out from the real wind, your chosen speed and the altimeter. The rivals and
  the best glide never count on the last straight's 20 m.
- Points count only in order, and never on tow. Nobody is listed as home without rounding them all.
- The record of a flight is never changed, and the replay's lift comes from the race's own air.
- Of the climbs that are found, This and Last are the latest, with their real heights. No thermal is
  called missed during one that was at least as good.
- Taking over brings back the whole race as it was, and practice never changes your real result or
  gets a real race's verdict.
- In the analysis, each pilot's times add up to the clock, and the parts of a gap to the whole.

## What's only tested
`stet test --scripts` checks the rest on chosen and generated flights.
- Places that are marked in range can be reached, and the Glide line's height gets you home. The
  tests fly there from many heights, winds and turns, but none of those flights meets sink.
- Following the best glide gets you home in the time that's given. On two flights, it's compared
  with every other glide that could have been advised.
- The right climbs and missed thermals are found, leveling has the limits above, and the last
  straight starts where it should.
- The screens show the right words, figures and pictures. They leave out nothing that's in sight,
  and give away nothing that's hidden.
- Each key sets the right controls, and nothing but a rival's own decisions sets that rival's.
- The weather, the size of the turning points and the order of the standings follow their rules, and
  the rivals usually get round.
- No zoom is slow to draw. slow/replay.stet, which is run by hand, times the replay's real pace.

NOTES.md has the finer rules, and AGENTS.md is a guide to the code.
