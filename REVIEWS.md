# Reviews

## 2027-01-09, at 3312a7c

**No bug found.**

### What I tried

- 300 random raids in the three houses, half of them on a short clock. Each was followed by a
  practice with random keys, sniffs, steps back, pauses and a window that's too small. A model of the
  rules, written apart from the game, agreed with every best shown, all 902 slips (27 of them late),
  their tiles in the wall, and each practice report's score and sum. No practice set a best score,
  and no text was cut off at 80 by 24.
- The built program, with 16 colors and with none, at 500 by 150, shrunk to 5 by 2 and back, and with
  30 keys a second. Slips could be read, the clock kept time, and q and Ctrl-C restored the terminal.
  With no terminal, it says so and exits with 1.
- slow/manor.stet. The longest that a key waited was 58 ms, where 250 is allowed.

### For the owner to decide

None of these breaks a rule as it's written. All are in the Cottage, and routes are written as in
src/routes.tests.

1. **b takes a slip out of the report.** After the dash, begin `wl1` in practice, which writes "-25".
   Press b, and follow every sniff. He scores 83, and the slip is gone from the wall and the report.
   The ticket says that the report counts every slip, and rule 11 that an undone stride leaves no
   trace. This is NOTES.md's open question.
2. **The best from the turn can be out of a real raid's reach.** Play `tm2 tm2 tm2`, sit until 3.6
   seconds are left, turn, and at once run the best way, `bl3 tl2 bl2`. He's caught, under "Best from
   your turn: -6". Getting up takes 0.05 seconds in a real raid and none in practice, as NOTES.md
   says. It matters only if he turns while sitting, and the best way has no time to spare.
3. **The best can be lower than the score beside it.** Play `tm2 tm2 tm2`, turn with 3.2 seconds
   left, and sit until he's caught. One line reads "Score -6" and "Best from your turn: -8", since
   the best counts only ways that get him out. The practice ticket asks for that -8.
4. **Holding p down shows the floor while the clock stands nearly still.** The game flips between
   the pause and the floor. At 30 presses a second, ten seconds took about one off the clock. A
   player could study the trail that way, which the pause is meant to prevent.
