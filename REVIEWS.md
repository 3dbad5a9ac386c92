# Reviews

## 2027-01-09, at f251c54
One small bug, and three things for the owner to decide.

### Bug: leveling from a gentle turn for under ten seconds ends the climb
- **Input.** Day 109: Space at 4:00 and 6:32, ← at 7:55 (a gentle turn), ← at 8:00 (level), Space 9½
  seconds later (38 ticks, while the clock shows 8:09), and Enter at 10:30.
- **Right answer.** One climb, from 6:32. At 8:15, This has figures and Last has a dash. The ticket
  says that leveling "for up to ten seconds doesn't end it", NOTES.md that circling "includes under
  10 seconds at a time of leveling out", and README.md that the figures "catch up if you circle
  again within ten seconds".
- **What it did.** At 8:15, This has a dash and Last says `+329 m  +3.8`. The analysis lists two
  climbs, from 6:32 and 8:10. Leveling for 9¾ seconds splits it too, and 9¼ doesn't.

The shortest leveling that ends a climb depends on the bank before it: 9½ seconds from a gentle
turn, 10 from a circle, and 10¾ from a steep one. The second open question in NOTES.md has only the
middle case, and its "quarter second more" wouldn't be enough for the first.

### For the owner to decide
1. **Should exactly ten seconds of leveling end a climb?** NOTES.md asks this already, and it does
   happen. Day 109 with Space at 4:00, 6:32, 8:00 and 8:10 has `+333 m  +3.8` under Last at 8:15.
   Mending it, or the bug above, may change the analysis, which the ticket says doesn't change.
2. **Should a climb that lost height ever have a plus?** The ticket gives it "minus figures", and
   NOTES.md makes an exception for a rate that rounds to nothing. On day 109, with Space at 4:00
   and 6:32, This says `-35 m  +0.0` at 22:10.
3. **Should a thermal count as missed while the player is in a better one?** Day 8518: Space at 6:00
   and 9:42, and Enter at 12:10, wins with one climb of +3.5 m/s. In the middle of that climb, the
   replay says "Missed at 11:46: a +1.9 m/s climb 750 m to your left." That follows the rule in
   NOTES.md, but it blames the player for the right choice.

### What was tried, and held
- **The built program,** in a terminal: a race, its results, analysis and replay, the best glide and
  taking over. Also bad arguments, no terminal, the last day, every zoom of the replay at 240 by 67,
  and resizing the replay down to 1 by 1 and back.
- **The Glide line.** From the rivals' flights on 250 days, about 200,000 glides that it promised
  all got home in still air. NOTES.md warns that sink could land one short, but none of about
  110,000 did in the real air, from the rivals' flights and from flights by the keys.
- **The best glide** tries only the fastest speed in range. On 725 flights, trying the slower ones
  too never saved ten seconds more, or found a way home that it had missed.
- **The rivals** all ended their flights on those 250 days, and 714 of 750 got home.
- **A ten-hour tow** and a circle to the ground, through the results, analysis, replay and practice.
- **Leveling** for each quarter second from 8¾ to 11 seconds, from each bank to the right.

## 2027-01-09, at 9e81020
A second look, at what the review above didn't try. Two small bugs, both in the replay's screen, and
two things for the owner to decide. No wrong figure, lost result or crash was found. The bug above
is still open, and the questions below are numbered on from those above.

### Bug: in a large terminal, the replay's range zoom lags, and a held key locks it up
- **Input.** A terminal of 200 by 50. Day 109: Space at 4:00 and 6:32, and Enter at 10:30. Open the
  replay, pause it, press z twice for the gliding range, and go to 10:32, near the top of the
  flight. Hold ↓ for two seconds (60 presses), and then press a, or Ctrl-C. Or press 2 and Space.
- **Right answer.** The key acts at once, and the replay plays at the 4× that it shows, as it does
  at 80 by 24. README.md says only that a larger terminal "looks better".
- **What it did.** It ignored a for 11 seconds, and Ctrl-C for as long. It played at 1.3×.

| Terminal | Wait after holding ↓ for 2 s | Real pace at "4×" |
|-|-|-|
| 80 by 24 | 0.1 s | 4.0× |
| 200 by 50 | 11 s | 1.3× |
| 240 by 67 | 16 s | 0.9× |
| 240 by 24 | 42 s | 0.3× |

These are from `stet build`'s program, in tmux. ← and → lag too while the replay stays high up. The
near zoom kept up at all of those sizes, and so did the cockpit's range zoom at 200 by 50.

### Bug: a long day number cuts off the replay's "paused"
- **Input.** `tmp/main 20270109`, a date for a day, at 80 by 24. Fly, open the replay, and pause it.
- **Right answer.** It says "paused", as the cockpit does. The program takes that day, and README.md
  says that 80 by 24 is enough.
- **What it did.** It says `Replay of day 20270109  pau`. Random days are too short to be cut.

### For the owner to decide
4. **Should the Glide line still set height aside for a turn on the last straight?** Day 8518: Space
   at 6:00 and 9:42, Enter at 12:30, and ↑ five times at 18:00. That wins in 19:03, with 91 m in
   hand. But at 19:02, one second from home, the Glide line says "20 m short of home", the bar isn't
   blue to H, and the hint says "You're low… Take any lift you find." The replay then says "Missed
   at 18:58: a +1.6 m/s climb 640 m to your right." It all follows NOTES.md, whose 20 seconds for
   turning come to about 100 m at 160 km/h. But a player who trusts it slows down or circles for
   nothing, and the hint itself suggests trading spare height for speed. Of 567 flights by the
   player's controls that got home, 9 were told of a miss in their last 20 seconds.
5. **Should the briefing warn that sink can leave the range short?** NOTES.md names this gap, and
   SPEC.md allows it, but the briefing says "Your gliding range, if you find no more lift". The
   review above never saw it hurt on the Glide line. It does on the disk and the bar. Day 152: Space
   and ↓ three times at 3:30, and no other key. At 3:31 the bar is blue right up to point 2, and the
   glider lands 297 m short of that point's zone. Of 2,400 glides from the tow at 80 km/h, 7 fell
   short of a point that had been in range. Of about 35,000 glides to the disk's very edge in the
   real air, one in 20 fell over 30 m short, and the worst by 1.7 km in 21.

### What was tried, and held
- **The built program,** in a terminal. Each pace in the cockpit is true, even with a key held down.
  Ctrl-Z stops the clock, and `fg` goes on from the same second. A paste presses no keys, ↑ works in
  its other encoding, and closing the terminal ends the program. The cockpit and the analysis came
  back whole from 1 by 1, 2 by 30 and 300 by 2.
- **Practice within practice.** On 300 days, with random keys and paces, about 1,500 takeovers, up
  to five deep. Below its top row, each cockpit matched the one first seen at that moment, colors
  and all. The real result never changed, and no practice said that it won.
- **600 whole races,** with the player's controls worked as each rival would. All reached their
  results, and on every day but 527 somebody got home. None of their 867 misses was too far off to
  glide to at 18 to 1.
