# Reviews

## 2027-01-09, at 3312a7c

**No bug found.**

### What I tried

- 300 random raids in the three houses, half of them on a short clock. Each was followed by a
  practice with random keys, sniffs, steps back, pauses and a window that's too small. A model of the
  rules, written apart from the game, agreed with every best shown, all 902 slips (27 of them late),
  their tiles in the wall, and each practice report's score and sum. No practice set a best score,
  and no text was cut off at 80 by 24.
- The built program, with 16 colors and with none, at 500 by 150, shrunk to 5 by 2 and back, and with
  30 keys a second. Slips could be read, the clock kept time, and q and Ctrl-C restored the terminal.
  With no terminal, it says so and exits with 1.
- slow/manor.stet. The longest that a key waited was 58 ms, where 250 is allowed.

### For the owner to decide

None of these breaks a rule as it's written. All are in the Cottage, and routes are written as in
src/routes.tests.

1. **b takes a slip out of the report.** After the dash, begin `wl1` in practice, which writes "-25".
   Press b, and follow every sniff. He scores 83, and the slip is gone from the wall and the report.
   The ticket says that the report counts every slip, and rule 11 that an undone stride leaves no
   trace. This is NOTES.md's open question.
2. **The best from the turn can be out of a real raid's reach.** Play `tm2 tm2 tm2`, sit until 3.6
   seconds are left, turn, and at once run the best way, `bl3 tl2 bl2`. He's caught, under "Best from
   your turn: -6". Getting up takes 0.05 seconds in a real raid and none in practice, as NOTES.md
   says. It matters only if he turns while sitting, and the best way has no time to spare.
3. **The best can be lower than the score beside it.** Play `tm2 tm2 tm2`, turn with 3.2 seconds
   left, and sit until he's caught. One line reads "Score -6" and "Best from your turn: -8", since
   the best counts only ways that get him out. The practice ticket asks for that -8.
4. **Holding p down shows the floor while the clock stands nearly still.** The game flips between
   the pause and the floor. At 30 presses a second, ten seconds took about one off the clock. A
   player could study the trail that way, which the pause is meant to prevent.

## 2027-01-09, at f34e4c1

**No bug found.** The review above checked the rules against a model, so this one looked at the
terminal, the houses' plans and whole games in the built program.

### What I tried

- Each house's recorded route, by keys in real time, and then a practice that followed every sniff.
  That was at 81 by 25, 80 by 24 and 133 by 41, with 16 colors, 256 and all of them. The raids scored
  83, 89 and 119, the practices 83, 89 and 120 with no slips, and the menu kept the raids' scores.
- Every place that he can reach on the way out, in each house, by a search written apart from the
  game. There's no dead end short of the far wall, all 38 snacks can be reached, and nothing else
  would be called "the far wall".
- 34 kinds of odd input, such as other codes for the arrows and Esc, function keys, clicks, a paste
  of "qq" and broken UTF-8. None was taken for the wrong key, or swallowed a later one. The clock
  kept time under 900 keys or mouse moves a second.
- Ctrl-Z in mid-raid, with bg, a resize and fg. The clock stood still, and the screen came back
  whole. SIGHUP, SIGINT, SIGQUIT and SIGTERM restored the screen, and closing the terminal ended it.
- Five minutes of random keys and resizes, through raids, counts, reports and practices. There was
  no panic, and memory stayed under 5 MB.
- The ground with 16 colors and 256. Boards, tiles, rugs, tables, cats and trains can be told apart.

### For the owner to decide

None of these breaks a rule as it's written. All are in the Cottage.

1. **A lane key can seem to do nothing, and then use up the next one.** Play `wl1`, sit, and press ↑.
   The markers stay in lane 1, since he swerves around the shelves. Press ↓, and they still stay,
   since that only takes back the ↑. It takes a second ↓ to reach lane 2. The markers are right
   throughout, but a running player who presses once misses his lane.
2. **One q can quit, if it comes just after the raid ends.** Play `tm2`, turn, run home, and press q
   as the count begins. The program ends, and the best scores go with it. A moment earlier, the same
   key would only have paused. The count's last line does say "q quit".
3. **A raid with no stride sets a best score.** Press t at the door. The report says "All that way,
   and not so much as a biscuit", and the menu then has "best 0".
4. **A slow link slows the game.** A trotting dog takes about 100 KB of output a second at 80 by 24
   in full color. When the terminal read only 30 KB a second, the clock on the screen still said 2:59
   after six seconds, and the dog had slowed with it.
