# Reviews

## 2027-01-09, at f251c54
One small bug, and three things for the owner to decide.

### Bug: leveling from a gentle turn for under ten seconds ends the climb
- **Input.** Day 109: Space at 4:00 and 6:32, ← at 7:55 (a gentle turn), ← at 8:00 (level), Space 9½
  seconds later (38 ticks, while the clock shows 8:09), and Enter at 10:30.
- **Right answer.** One climb, from 6:32. At 8:15, This has figures and Last has a dash. The ticket
  says that leveling "for up to ten seconds doesn't end it", NOTES.md that circling "includes under
  10 seconds at a time of leveling out", and README.md that the figures "catch up if you circle
  again within ten seconds".
- **What it did.** At 8:15, This has a dash and Last says `+329 m  +3.8`. The analysis lists two
  climbs, from 6:32 and 8:10. Leveling for 9¾ seconds splits it too, and 9¼ doesn't.

The shortest leveling that ends a climb depends on the bank before it: 9½ seconds from a gentle
turn, 10 from a circle, and 10¾ from a steep one. The second open question in NOTES.md has only the
middle case, and its "quarter second more" wouldn't be enough for the first.

### For the owner to decide
1. **Should exactly ten seconds of leveling end a climb?** NOTES.md asks this already, and it does
   happen. Day 109 with Space at 4:00, 6:32, 8:00 and 8:10 has `+333 m  +3.8` under Last at 8:15.
   Mending it, or the bug above, may change the analysis, which the ticket says doesn't change.
2. **Should a climb that lost height ever have a plus?** The ticket gives it "minus figures", and
   NOTES.md makes an exception for a rate that rounds to nothing. On day 109, with Space at 4:00
   and 6:32, This says `-35 m  +0.0` at 22:10.
3. **Should a thermal count as missed while the player is in a better one?** Day 8518: Space at 6:00
   and 9:42, and Enter at 12:10, wins with one climb of +3.5 m/s. In the middle of that climb, the
   replay says "Missed at 11:46: a +1.9 m/s climb 750 m to your left." That follows the rule in
   NOTES.md, but it blames the player for the right choice.

### What was tried, and held
- **The built program,** in a terminal: a race, its results, analysis and replay, the best glide and
  taking over. Also bad arguments, no terminal, the last day, every zoom of the replay at 240 by 67,
  and resizing the replay down to 1 by 1 and back.
- **The Glide line.** From the rivals' flights on 250 days, about 200,000 glides that it promised
  all got home in still air. NOTES.md warns that sink could land one short, but none of about
  110,000 did in the real air, from the rivals' flights and from flights by the keys.
- **The best glide** tries only the fastest speed in range. On 725 flights, trying the slower ones
  too never saved ten seconds more, or found a way home that it had missed.
- **The rivals** all ended their flights on those 250 days, and 714 of 750 got home.
- **A ten-hour tow** and a circle to the ground, through the results, analysis, replay and practice.
- **Leveling** for each quarter second from 8¾ to 11 seconds, from each bank to the right.
