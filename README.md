# Home in My Own Pawprints

A terminal game. You're a dog with four muddy feet and a few minutes to raid the kitchen. Dash
through the house, and then come back by changing gait and stride so that your paws land in the
prints that you already made. The family counts the separate prints against the snacks you took.

    stet build
    tmp/main

It needs a UTF-8 terminal of at least 80 by 24. It looks best in full color, and plays without any.

## How to play

| Key | What it does |
|-|-|
| Space | Go, or sit and think while the clock runs |
| 1 2 3 | Walk, trot or bound |
| ← → | Change the stride. The arrow that points ahead lengthens it |
| ↑ ↓ | Shift one lane |
| t | Turn for home, once |
| p | Pause. From there, r tries again, m is the menu and q quits |

A change takes effect at the next stride. Four markers show where each paw will land, in capitals
if that makes a new print, and rings show the stride after it.

Learn to read your trail. The shape tells you the gait, and the gap inside it tells you the stride.
These are the medium strides, heading right:

    walk          trot                  bound
    LHLF· ·       · LH· · · LF· ·       · · · · LF· LH· · · ·
    · · RHRF      · · RF· · · RH·       · · · · RF· RH· · · ·

- Run over a snack to take it. Your score is what the snacks are worth, less one for each print.
  Each of the three houses has a par, which earns three stars.
- Your own prints and the dark rugs are free to step on.
- Only a walk fits under a table. Only a bound clears a cat or a toy train, but it can't land on
  tiles.
- Each step wears one mud off that paw. Short steps on a rug clean your feet for nothing but time.
- One pass won't get every snack. To get more, leave your trail, and then find your way back into it.

## What's proved

- A step takes exactly one mud from its own paw until that's clean, and none from the others.
- A step adds one to the count just when the paw is muddy and the spot is neither dark nor already
  printed. No print moves, changes or goes away during a raid.
- On any beat of a stride, the only new prints are those of the paws that land on that beat, at
  their places in the gait, and no muddy step on bare floor is missed.
- The same gait and stride, taken the other way over the same stretch, lands on the same spots.
- The dog only ever has snacks that were in the house, and each of them once.
- A raid ends as soon as the clock runs out, and he's never caught before that.
- The score is the snacks less the prints, with no snacks if he's caught. An extra print or a
  missed snack never raises the score or the stars.

## What's only tested

- The patterns themselves, the timing of the beats, and picking up and adding up the snacks.
- That the dog is never stuck, and that a stride that's open one way is open the other way. Both
  are tried at every position in every house.
- That a whole trail can be retraced, and that the markers come true, on generated raids.
- That each par can be beaten in time, by playing a recorded route.
- The screens and the keys, including one short raid through the built program.
