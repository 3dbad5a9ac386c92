# Notes

## Open questions
None.

## Rules that must always hold
1. Only I decide when to drop my towline, and I never get it back.
2. Off tow, I gain height only from rising air. In any other air I sink, however I fly.
3. The gauge is always late by the same short time, and my trail never gives away the air any
   sooner. Only the replay shows the air itself.
4. Rivals fly the same glider in the same air, and know only what their gauges and eyes tell them.
5. If a place is marked in range, I can glide there in this wind, through air that neither rises nor
   sinks.
6. Turning points count only in the set order, and nobody finishes without rounding them all.
7. The replay shows the flight and the air as they really were.
8. If I take over at the advised moment, set the advised speed and press Enter, I get home in
   exactly the time that I was told.
9. If I take over anywhere, and press the same keys at the same moments as before, everyone flies
   exactly as before.
10. Practice never changes my real result, or passes for it.
11. Once a climb is over, the panel's figures for it agree with the analysis, apart from a meter of
    rounding.
12. If the Glide line says home, and I press Enter and keep my speed, I get home through air that
    neither rises nor sinks.

## Other rules
- Everyone takes off together, and the clock runs from takeoff, so time on tow counts.
- The tug circles the airfield and can't be steered. It climbs ever more slowly toward 900 m, and
  never drops the line itself. Letting go on the ground ends the flight.
- A point or the finish counts within 400 m, at any height, but not on tow.
- Finishers are ranked by time, and everyone else by the distance left. The player wins a dead heat.
- Any ground can be landed on, and gliders don't collide.
- A bank of two steps or more is flown at 75 km/h, and so are a rival's last 400 m to a place that
  it steers for. Any glider also slows while the place that it's heading for is over 115° off its
  nose. A change of speed doesn't trade height.
- Thermals rise only from wheat and plowed fields, are ringed by sink, and end at the cloud base.
  None starts after 90 minutes. The wind is the same everywhere, all day.
- Clouds can be seen from 7 km, gliders from 3 km and birds from 2 km, by player and rivals alike.
  A cloud fades only once its thermal has died at 200 m, and there may still be lift higher up.
- Eyes can judge a height. Rivals know how high the birds and circling gliders in sight are, though
  the player's map shows no heights.
- The standings always list every rival, in sight or not. Rivals don't use them.
- The trail shares the gauge's lag. Each reading is painted where the air was felt, once the gauge
  has reported it, so the newest stretch has no color yet.
- The altimeter isn't late. It reads in steps of 10 m, rounded down, so that it can't stand in for
  the gauge.
- The range is for the cruising speed that the player has chosen.
- The range sets aside some 20 seconds of height for turning onto each leg. On the last straight,
  the Glide line sets aside just 20 m, and the hint, the misses and the blue of the bar and the
  route follow it. The disk, the rivals and the best glide keep the usual height.
- The last straight goes by the bank that the glider is in, and not by the one that's been set.
- Below 70 m nothing is marked, since a place close by can take more than a whole circle to reach.
  The Glide line still counts that height, since it only has to get within 400 m of home.
- A thermal is missed if it would have given 1.5 m/s at the player's height, both by itself and with
  the air around it, came within 900 m while the player was at least 250 m below the clouds, and was
  circled in for less than 30 seconds. A moment doesn't count toward a miss if the Glide line said
  home at the speed then set, or if the player was on tow and the tug's own rate of climb was as
  good as the thermal's. Circling at such a moment still counts as using the thermal.
- A miss's moment is its closest pass. If that falls in one of the player's climbs whose average
  rate, before rounding, is at least the thermal's, the miss is dropped, and not moved.
- In the panel, the results, the replay and the analysis, circling is any turn off tow that goes all
  the way round, however gently, and it includes short spells of leveling out. Rivals
  have no such hindsight, and take any glider in more than a gentle bank to be circling.
- When the player's flight ends, the rivals' are flown out at once, so the results are final.
- In the analysis, a climb is one spell of circling, even one that lost height, and all other time
  off tow is gliding. The average rate is all the height gained over all the time spent climbing.
- The panel's This line has the climb that the player is in, once its turn has gone all the way
  round, counted from where that turn began. Last has the latest climb that's over. Each gives the
  gain to the meter and the average rate to a tenth, in the gauge's colors, or else a dash.
- This's figures are as late as the gauge. They wait while the wings are level, and take in that
  stretch only if the circling goes on.
- Leveling for up to and including 10 seconds, from key to key, never ends a climb, and 12 seconds
  always does. In between, it ends once the glider has been in less than a gentle bank for 10¾
  seconds. Setting a bank starts that count again, however briefly it's held.
- A climb moves to Last when it ends, or when the flight does.
- A loss has a minus, but a figure that rounds to nothing has a plus, as it does in the analysis.
- Both lines are as they were at the moment of taking over, and have a dash after r or n.
- A pilot's three times, as shown, add up to that pilot's clock, so each may be rounded either way.
  If the player and a rival got home, the gap to the fastest rival is split by those shown times.
- The best glide is sought from each moment off tow when the clock reached a multiple of ten seconds
  and home was in range at some cruising speed, with the usual height for turning. Each is flown
  through the real air at the fastest such speed, as after Enter. The best is home soonest, to the
  quarter second, and of equals it's the earliest.
- The best glide is advised if the player landed out, or if it saves ten seconds or more as shown.
  Otherwise there was little to gain or, after a landing with no such glide, no way home was found.
- The player can take over at any moment of the replay that's off tow and before the flight's end.
  The flight goes on from there, paused and at the usual pace, with the same zoom as the replay.
- A moment is as the clock reached it, before any key that was pressed then. So after taking over,
  such a key has to be pressed again.
- A flight that was taken over is practice. Its cockpit, results, replay and analysis say so, and
  never say that the player won. The last two cover it from takeoff, in place of the flight before.
  Its results give the real place and outcome too, until r or n starts a real race.
- In terminals up to 240 by 67, the replay answers a key within half a second, even after one was
  held.
- The replay always shows the whole day number, and the pace or "paused". Its title leaves out "of
  day" if that's needed to make room.
- Nothing is saved between runs.
