# Notes

## Rules that must always hold

1. Every print was made by one particular muddy paw, at that paw's place in the gait. No print
   ever moves or goes away, unless I undo its stride in practice.
2. Stepping on a print or a dark rug adds nothing. The family counts each marked spot once, and an
   extra print never helps my score.
3. Each step takes one mud from the paw that stepped, until it's clean, and none from the others.
   Nothing adds mud during a raid. A clean paw leaves no print.
4. Whatever trail I leave on the way out, I can follow it home without making a new print, except
   in a gap where a clean paw landed. That doesn't promise that I'll be in time.
5. The markers ahead of the dog tell the truth about where his paws will land, and what that costs.
6. The dog is never stuck: there's always some stride that takes him nearer home.
7. He takes a snack just when a stride carries him over a tile that its name covers, wholly or in
   part. It counts once, however many strides cross it, and only if I'm out before the family is
   home.
8. A finished stride took exactly the worth that the status line promised for it.
9. No way home that's in time beats the best shown, and following every sniff scores exactly that.
10. After stepping back or starting over, the strides that I undid leave no trace, on the floor or
    in the report.
11. Practice never changes the real raid's score, or sets a best score.
12. The number written for a slip is just what "Best from here" fell by as that stride began.
13. A real raid, its count and its report never show a slip.
14. One press of ↑ or ↓ moves the markers one lane that way from the lane that they're in, if that
    lane is within one of his own and he wouldn't swerve out of it.
15. Once his first stride has started a real raid's clock, no way of pausing shows me the floor for
    free. The clock stops during a pause, which hides the floor, and while the window is too small.
    All the time that the floor is shown comes off it, to within one tick in all. So each stop
    rounds up the tick that's under way, for the dog as for the clock. That costs one tick more at
    most, and that tick can end the raid. The one exception is a terminal that's too slow to keep
    up, as README.md says.
16. A single q never quits a raid or a practice that's being played. It pauses it, even in a window
    that's too small. From any pause, and in the menu, one q quits. In a count or a report, q does
    nothing for the first second after the end, though the last line says "q quit" and every other
    key works at once. After that second, one q quits there too.

## Other rules that a player would notice

**Strides**

- Every stride takes four beats. He can't step sideways or on the spot.
- He swerves by himself around doorposts and furniture along the walls. If that kept him out of an
  outer lane that I asked for, the request stands for the next stride, until I press the opposite key.
- Only the middle of his lane counts for a cat, so in any gait his paws may land beside one.
- He's out once his shoulders are through the back door and no paw has yet to land indoors, even in
  the middle of a stride. Getting out on the clock's last tick is in time.

**What the floor shows**

- Any muddy paw can reuse any print, but a clean one can't. A clean paw in a print has a blue
  marker, and isn't in the report's "You stepped back into…".
- A landing flashes in its marker's color for one beat of its own stride, whether he then runs on,
  sits or turns. Markers and rings are drawn over a flash, and the end of the raid puts it out.
- With 16 colors, the outward prints are black or gray.
- There are no rings if he won't make that stride, because it's barred or he'll be outside by then.
- Crosses beyond the far wall may be off the screen, since the status line gives the reason.
- A snack's whole name goes as his nose reaches the first of its tiles.

**Scores**

- The half of par that earns two stars is rounded down.
- Best scores last until the program quits.

**The best way home**

- The turn is the first moment when he has turned and his last outward stride is over. A raid has
  none if he's caught by then, or turns without taking a stride. Its report then has no best, and
  there's no practice.
- Among ways home with the same score, the best has the fewest strides. After that, its next stride
  is a walk before a trot before a bound, then the shortest, then the same lane before up before
  down. Lanes are those that he really takes, after any swerve.
- The best way sets off at the very moment of the turn. In a real raid, getting up after sitting
  takes a tick of the clock, and in practice it takes none.
- "Best way out from your turn" is in a caught dog's report after a practice too. It can be below
  his score.
- Nothing gives the best way away before the real raid is over.

**Practice**

- Practice begins with him sitting at the turn, aiming straight ahead, with the gait and stride that
  were chosen when I pressed t. Stepping back also sits him down, aiming straight ahead, but keeps
  the gait and stride that are chosen then. Nothing is flashing after either.
- "Best from here" is the final score, and counts the stride under way as made.
- A sniff goes when the next stride begins or I step back. There's nothing to sniff if no way is in
  time, or no stride is left to make.
- No stride is a slip while there's no way out in time. If one was late, the report says that the
  slips cost "the raid". Slips change no score, star, best or sniff.
- A slip's cost ends at the right edge of that stride's first tile. It stays through the count and
  the report, and can be read with any colors, or none. By the back door, what doesn't fit under the
  house sticks out over the garden.
- s and b work only while I'm playing a practice, and not in its pause.
- Every screen names the keys for practice that work there, and fits 80 by 24 with the whole floor.
- Working out the best never holds up a key or the picture for more than a quarter of a second.
