# Home in My Own Pawprints

This is a game for the terminal. You're a dog with four muddy feet, and you have a few minutes to
raid the kitchen before the family gets home. Walking, trotting and bounding each leave a different
pattern of prints. The game is to read your own trail on the way back, and to match it, so that your
paws land in the prints that you've already made. The family then counts the separate prints against
the snacks that you took.

Build it and start it with these two commands:

    stet build
    tmp/main

It needs a UTF-8 terminal of at least 80 by 24. It looks best in full color, and plays without any.
A terminal that's too slow to keep up slows the dog and the clock together, so there you see the
floor for longer than the clock says. Running draws about 100 KB a second in full color.

## A first raid

1. The menu opens with the Cottage chosen. Press Enter, and the dog sits at its back door.
2. Press Space, and nothing else. He makes eight medium trots and sits before the toy train, which
   only a bound clears. The top line says "Prints 21". The map below it has a ┼ for each of the five
   doorways, and a ► for him.
3. Press t to turn for home. The ► becomes ◄.
4. Press Space, and he runs home. His gait, stride and lane are the same as on the way out, so he
   lands in his own prints.
5. Wait while the family counts. Its report is "Nothing missing ☆☆☆", with a score of -21, since he
   took no snack. It also says "0 made on the way home", and "You stepped back into 21 of your own
   prints."

Press r to try again. To make a profit you'll have to bound over the train, and take some snacks
from the kitchen at the far end of the house.

## How to play

| Key | What it does |
|-|-|
| Space | Go, or sit and think while the clock runs |
| 1 2 3 | Walk, trot or bound |
| ← → | Change the stride. The arrow that points ahead lengthens it |
| ↑ ↓ | Shift one lane |
| t | Turn for home. You can do that anywhere, but only once |
| p or Esc | Pause, or carry on. From a pause, r tries again, m is the menu and q quits |

A capital does what its small letter does, so Caps Lock doesn't matter.

The clock starts with his first stride. He runs until you tell him to sit, and he also sits after
turning, and in front of a stride that he can't make. A pause hides the floor and stops the clock.
In a real raid, each one can cost up to 0.05 seconds.

A change takes effect at the next stride. Four markers show where each paw will land, in capitals
if that makes a new print, and as crosses if he can't make the stride. Rings show the stride after
it. A filled ring is in a print.

Learn to read your trail. The shape tells you the gait, and the gap inside it tells you the stride.
These are the medium strides, heading right:

    walk          trot                  bound
    LHLF· ·       · LH· · · LF· ·       · · · · LF· LH· · · ·
    · · RHRF      · · RF· · · RH·       · · · · RF· RH· · · ·

- Run over any part of a snack's name to take it, going either way. Only the middle of your lane
  counts, and you don't have the snack until its name is gone. If the next stride will take any, the
  status line gives their worth, as in "Snacks +25".
- Your score is what the snacks are worth, less one for each print. If the family catches you in
  the house, you lose the snacks, and the prints still count. Each of the three houses has a par,
  which earns three stars.
- Your own prints and the dark rugs are free to step on.
- Only a walk fits under a table. Only a bound clears a cat or a toy train, but it can't land on
  tiles.
- Each step wears one mud off that paw. Short strides on a rug clean your feet for nothing but time.
- One pass won't get every snack. To get more, leave your trail, and then find your way back into it.

## Practicing the way home

If you turned for home, the report gives the best that you could have scored from there, as in
"Best from your turn: 83". That only counts ways that get you out, so if you were caught it says
"Best way out from your turn". Press h, there or while the family counts, to go back to the turn and
try it. The clock runs only during strides, and "Best from here" falls as soon as you begin a poor
one. A practice never changes your real score or sets a best one.

Such a stride is a slip. Its cost is written in the wall below it, as in "-25", or "late" if it
leaves no way out in time. The report adds them up, as in "3 slips cost you 34", and you can look
along the trail to find them. Stepping back over a slip takes it away.

| Key | What it does in practice |
|-|-|
| s | Sniff out the best next stride. You still have to choose it |
| b | Step back a stride, as far as the turn |
| h | Start over, from the pause, the count or the report |
| r | Start a real raid, from the same screens |

## What's proved

`stet prove` proves these for every input. They cover the rules, and nothing of the keys or the
screen. They take as given what ground and snacks a house has, what a snack is worth, and each paw's
exact tile and beat in a gait. They don't rule out a panic. The next section says what's left to the
tests, under the same headings.

**Mud and prints**

- A raid starts with the house's mud and time, a clean floor and no snacks.
- Each paw steps just once in a stride, on its own beat. That takes exactly one mud from it until
  it's clean, and none from the others. Between beats, no mud is lost and no print is made.
- A step adds one to the count just when the paw is muddy and the spot isn't a rug, the garden or
  already printed. The print is that paw's, at its place in the gait. No print moves, changes or
  goes away during a raid, unless you step back in practice.

**Strides**

- A walk lands one paw at a time, a trot in diagonal pairs, and a bound in a front and a hind pair.
  A beat takes 0.3 seconds of the game's clock on the way out, and 0.4 on the way home.
- A stride is refused just when a wall or furniture is in the way, it goes under a table and isn't
  a walk, it goes over a cat or a toy train and isn't a bound, a paw would land on one of those two,
  or a bound would land on tiles. "Under" and "over" go by his spine, so in any gait a paw may land
  under the edge of a table.
- A running dog makes every stride that isn't refused, and no other. A stride never changes once
  it's begun, and shifts him by one lane at most. Once he has turned, he can't turn back.
- Steering up or down moves the next stride one lane that way, if that lane is within one of his own
  and he wouldn't swerve out of it. Otherwise it stays. If only a swerve kept it back, it moves once
  you choose a gait or a stride that fits there.
- The same gait and stride, taken the other way over the same stretch, lands on the same spots, and
  is open just when the first one is.
- The forecast behind the markers is right about where each paw will land in the next stride, and
  whether it will make a print, reuse one, land on dark ground or be clean. It allows for paws that
  are still in the air.

**Snacks, the clock and the score**

- He takes a snack just when a stride carries the middle of his lane onto one of its tiles. A
  biscuit, a cheese or a sausage has five tiles, a roast has four and a ham has three. He has each
  snack once, however many strides cross it.
- A finished stride took exactly the worth that was forecast for it as it began. The forecast leaves
  out what he has and what the stride under way will take, and doesn't allow for the time running
  out.
- The clock starts with his first stride, and in practice it runs only during strides. A raid ends
  with the stride that takes him out, or when the time is up, and never before.
- He's caught just when the time is up and he's still in the house, or has a paw yet to land there.
  Getting out in the middle of a stride spares him no print, and costs him no snack in the house.
- The score is the worth of the snacks that he has, less the prints, with no snacks if he's caught.
  A profit earns one star, half of that house's par earns two, and its par earns three. An extra
  print or a missed snack never raises the score or the stars.
- The end of a real raid changes a best score only if he made a stride and got home. That house's
  best is then the higher of the two scores, and no other house's changes.

**The best way home, and practice**

- If a way home is scored by adding up its snacks and its prints, no way that's in time beats the
  best from the turn. Some way scores just that, if he sets off at once and never sits. There's "no
  way out" only if no way is in time.
- The search is just as right from any later place between strides, and the stride that it suggests
  begins a best way.
- As a practice runs, the best that it keeps changes only when a stride begins. That stride is a
  slip just when the best falls, or turns to no way out, and its cost is just that fall.
- A practice starts with the place, prints, mud, snacks and clock that were saved for the turn.
  Stepping back restores those that were saved for the last stride, and takes away that stride's slip
  and no other. At the turn it does nothing.
- Starting a practice, or letting it run, never changes the real raid or the best scores. A sniff
  changes none of your choices.
- While a real raid runs, the best isn't worked out. It has no slips, and never turns into a practice
  by itself, even in its count or its report.

## What's only tested

`stet test --scripts` tries these, on examples and on generated games.

**Mud and prints**

- Each house is read rightly from its plan.
- The prints on the screen are the ones that he has made. Each landing flashes for one beat, at
  every pace, and no flash is left for the family.
- The dog, the prints, the snacks and the markers differ in color from the ground under them, with
  16 colors, 256 or all of them. That's tried along every lane of every house. Outward, reused and
  homeward prints also differ from each other, which is tried with any mud up to 100.

**Strides**

- Each gait has the pattern that's drawn above, and its paws land in the right order.
- A refused stride is given the right reason.
- The screen draws the forecast truly. On generated raids in a test house, and after a turn from
  every pace to every other, it's read cell by cell. The markers, their capitals and colors, the
  rings and the status line are compared with what the dog then does.
- The dog is never stuck. That's tried at every position in every house.
- A whole trail can be retraced. That's tried on generated raids of up to 35 strides in every house,
  though a long trail of short strides can take more time than the clock allows.

**Snacks, the clock and the score**

- A snack's tiles are just the ones under its name. The tests pass each kind at every pace, both
  ways. Each snack stays in sight until it's taken, along every lane of every house.
- The status line's "Snacks +" is what he then takes, on generated strides in each kitchen. Nothing
  is promised for a refused stride, or once he's out.
- No pause shows the floor for free, or costs more than a tick. Under generated pauses by p, q, Esc
  and a window that's too small, the clock and the dog are compared with a stopwatch.
- Each par can be beaten in time, as a recorded route shows.

**The best way home, and practice**

- Playing the best way scores what the search added up, no way scores more in real play, and ties
  are broken in the right order. In generated small houses, every way home is played tick by tick.
  In the real ones, every next stride is, from generated places.
- "Best from here" and a sniff give the search's answer for where he really is, and the best is
  right during his last stride too. Following every sniff scores just the best that's shown.
- The right moments are saved for the turn and for stepping back, so undone strides leave no trace.
  A generated practice is compared, colors and all, with one that made only the strides that stand.
- The wall shows each slip under the right tile, and the report counts them and adds them up. In
  generated practices, they're compared with the falls of "Best from here" on the screen, and with
  how far the score fell short. The writing differs in color from the wall, with 16 colors, 256 or
  all of them.
- A report's "Best from your turn" is never below the score beside it, on generated ways home.
- The best is worked out within a quarter of a second, from the far wall of each house.
  slow/manor.stet also times the keys in the built program, and says how to run it.

**The keys and the screens**

- Each key does what the tables above say, so that ↑ and ↓ do the steering, for example. A capital
  does what its small letter does, on every screen.
- One q quits just from the menu, a pause, or a count or report after its first second. That's tried
  at every tick of generated games, in a window that's too small as well.
- The menu, the pause, the dashboard, the family's count and report, and the first raid above are
  tested by examples.
- One short raid and its practices go through the built program, and so does its command line.
