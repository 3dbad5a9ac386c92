# Notes

## Open questions
- The spec doesn't say whether the trail shares the gauge's lag. Here each reading is painted where
  the air was felt, once the gauge has reported it, so the newest stretch has no color yet.
- The spec doesn't say what speed the marked range is for. Here it's the cruising speed that the
  player has chosen, so flying faster visibly costs range.
- Should the range allow for sink? The spec says only "no further lift", so here it assumes still
  air. Through the real thermals, one glide in ten to the disk's very edge lands short, by up to
  1.1 km. Of 2,000 final glides begun as soon as the Glide line allowed, none did. A margin for sink
  would shrink every range.
- Should the altimeter be late too? Here it isn't, so on one entry into lift in ten it steps up
  about a second before the gauge shows a climb. A late one would overstate the range in a descent.
- May a rival judge heights exactly? Rivals are told how high the birds and circling gliders in
  sight are, and allow for the thermal's lean by that. The player's map shows no such heights.
  It could show them, or rivals could be made to guess.
- Should the standings show rivals who are out of sight? Here they always do, so a distance that
  stops shrinking tells the player that a rival has found lift. Rivals don't use the standings.

## Rules that must always hold
1. Only I decide when to drop my towline, and I never get it back.
2. Off tow, I gain height only from rising air. In any other air I sink, however I fly.
3. The gauge is always late by the same short time, and my trail never gives away the air any
   sooner. Only the replay shows the air itself.
4. Rivals fly the same glider in the same air, and know only what their gauges and eyes tell them.
5. If a place is marked in range, I can glide there in this wind with no more lift.
6. Turning points count only in the set order, and nobody finishes without rounding them all.
7. The replay shows the flight and the air as they really were.

## Other rules
- Everyone takes off together, and the clock runs from takeoff, so time on tow counts.
- The tug circles the airfield and can't be steered. It climbs ever more slowly toward 900 m, and
  never drops the line itself. Letting go on the ground ends the flight.
- A point or the finish counts within 400 m, at any height, but not on tow.
- Finishers are ranked by time, and everyone else by the distance left. The player wins a dead heat.
- Any ground can be landed on, and gliders don't collide.
- A bank of two steps or more is flown at 75 km/h, and so are a rival's last 400 m to a place that it
  steers for. Any glider also slows while the place that it's heading for is over 115° off its nose.
  A change of speed doesn't trade height.
- Thermals rise only from wheat and plowed fields, are ringed by sink, and end at the cloud base.
  None starts after 90 minutes. The wind is the same everywhere, all day.
- Clouds can be seen from 7 km, gliders from 3 km and birds from 2 km, by player and rivals alike.
  A cloud fades only once its thermal has died at 200 m, and there may still be lift higher up.
- The altimeter reads in steps of 10 m, rounded down, so that it can't stand in for the gauge.
- The range sets aside some 20 seconds of height for turning onto each leg.
  Below 70 m nothing is marked, since a place close by can take more than a whole circle to reach.
  The Glide line still counts that height, since it only has to get within 400 m of home.
- A thermal is missed if it would have given 1.5 m/s at the player's height, both by itself and with
  the air around it, came within 900 m while the player was at least 250 m below the clouds, and was
  circled in for less than 30 seconds.
- In the results and the replay, circling is any turn off tow that goes all the way round, however
  gently, and it includes up to 10 seconds at a time of leveling out. Rivals have no such hindsight,
  and take any glider in more than a gentle bank to be circling.
- When the player's flight ends, the rivals' are flown out at once, so the results are final.
- Nothing is saved between runs.
