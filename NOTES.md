# Notes

## Rules that must always hold
1. Only I decide when to drop my towline, and I never get it back.
2. Off tow, I gain height only from rising air. In any other air I sink, however I fly.
3. The gauge is always late by the same short time, and my trail never gives away the air any
   sooner. Only the replay shows the air itself.
4. Rivals fly the same glider in the same air, and know only what their gauges and eyes tell them.
5. If a place is marked in range, I can glide there in this wind, through air that neither rises nor
   sinks.
6. Turning points count only in the set order, and nobody finishes without rounding them all.
7. The replay shows the flight and the air as they really were.
8. If I take over at the advised moment, set the advised speed and press Enter, I get home in
   exactly the time that I was told.
9. If I take over anywhere, and press the same keys at the same moments as before, everyone flies
   exactly as before.
10. Practice never changes my real result, or passes for it.
11. Once a climb is over, the panel's figures for it agree with the analysis, apart from a meter of
    rounding.
12. If the Glide line says home, and I press Enter and keep my speed, I get home through air that
    neither rises nor sinks.

## Other rules
These are the ones that neither SPEC.md nor README.md gives.

### The race
- Everyone takes off together, and the clock runs from takeoff, so time on tow counts.
- The tug circles the airfield and can't be steered. It climbs ever more slowly toward 900 m.
  Letting go on the ground ends the flight.
- A point or the finish counts within 400 m, at any height.
- Finishers are ranked by time, and everyone else by the distance left. The player wins a dead heat.
  When the player's flight ends, the rivals' are flown out at once, so the results are final.
- Any ground can be landed on, and gliders don't collide.
- A bank of two steps or more is flown at 75 km/h, and so are a rival's last 400 m to a place that
  it steers for. Any glider also slows while the place that it's heading for is over 115° off its
  nose. A change of speed doesn't trade height.
- Thermals rise only from wheat and plowed fields, are ringed by sink, and end at the cloud base.
  None starts after 90 minutes. The wind is the same everywhere, all day.
- Nothing is saved between runs.

### What a pilot knows
- Clouds can be seen from 7 km, gliders from 3 km and birds from 2 km, by player and rivals alike.
  A cloud fades only once its thermal has died at 200 m, and there may still be lift higher up.
- Rivals can judge how high the birds and circling gliders in sight are, though the player's map
  shows no heights. They take any glider in more than a gentle bank to be circling.
- The standings always list every rival, in sight or not. Rivals don't use them.
- Each reading on the trail is painted where the air was felt, once the gauge has reported it, so
  the newest stretch has no color yet.
- The altimeter isn't late. Its steps are coarse so that it can't stand in for the gauge.
- The height that's set aside for turning onto a leg is some 20 seconds of sink. Below 70 m nothing
  is marked in range, since a place close by can take more than a whole circle to reach. The Glide
  line does count that height, since it only has to get within 400 m of home, and the hint goes by
  the Glide line.

### Climbs
- A climb is any turn off tow that goes all the way round, however gently, even if it loses height.
  All other time off tow is gliding. It ends with the flight, or once the glider has been in less
  than a gentle bank for 10¾ seconds, and setting a bank starts that count again, however briefly
  it's held. The average rate of several climbs is all their gain over all their time.
- A climb's gain is given to the meter, and its rate to a tenth, in the gauge's colors. A loss has
  a minus, but a figure that rounds to nothing has a plus.

### After the race
- A thermal is missed if it was circled in for less than 30 seconds in all, and at some moment:
  - it was within 900 m, and the player was at least 250 m below the clouds,
  - it would have given 1.5 m/s at the player's height, both by itself and with the air around it,
  - the Glide line didn't say home, at the speed then set, and
  - the player wasn't on tow behind a tug whose own rate of climb was as good.

  The miss is put at the closest such moment. If that falls in one of the player's climbs whose
  average rate, before rounding, is at least the thermal's, the miss is dropped, and not moved.
- The best glide is tried from each moment off tow when the clock reached a multiple of ten seconds,
  at the fastest cruising speed that had home in range, and is flown as after Enter. The best is
  home soonest, to the quarter second, and of equals it's the earliest. It's advised if the player
  landed out, or if it saves ten seconds or more as shown. Otherwise there was little to gain or,
  after a landing with no such glide, no way home was found.
- Each of a pilot's three times may be rounded either way, so that they add up to the clock. The gap
  to the fastest rival is split by those shown times, and only if both got home.
- Practice starts at the usual pace and the replay's zoom, with everything else as it was when the
  clock reached that moment. So a key that was pressed just then has to be pressed again. Its
  cockpit, results, replay and analysis all say that it's practice, and never that the player won.
  The last two cover it from takeoff, in place of the flight before, and its results give the real
  place and outcome too.
- In terminals up to 240 by 67, the replay answers a key within half a second, even after one was
  held.
- The replay always shows the whole day number, and the pace or "paused". Its title leaves out "of
  day" if that's needed to make room.
