# Notes

## Open questions
- The spec doesn't say whether the trail shares the gauge's lag. Here each reading is painted where
  the air was felt, once the gauge has reported it, so the newest stretch has no color yet.
- The spec doesn't say what speed the marked range is for. Here it's the cruising speed that the
  player has chosen, so flying faster visibly costs range.

## Rules that must always hold
1. Only I decide when to drop my towline, and I never get it back.
2. Off tow, I gain height only from rising air. In any other air I sink, however I fly.
3. The gauge is always late by the same short time, and my trail never gives away the air any
   sooner. Only the replay shows the air itself.
4. Rivals fly the same glider in the same air, and know only what their gauges and eyes tell them.
5. If a place is marked in range, I can glide there in this wind with no more lift.
6. Turning points count only in the set order, and nobody finishes without rounding them all.
7. The replay shows the flight and the air as they really were.
