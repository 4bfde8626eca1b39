# Notes

## Open questions about the spec

- Does rule 17 cover a pause, and a window that's too small? It's taken to cover the window, which
  can shrink without a key, so q pauses there and a second q quits. It's taken not to cover a pause,
  which I asked for with a key, so one q quits from there.

## Rules that must always hold

1. Every print was made by one particular muddy paw, at that paw's place in the gait. No print
   ever moves or goes away, unless I undo its stride in practice.
2. Stepping on a print or a dark rug adds nothing. The family counts each marked spot once.
3. Each step takes one mud from the paw that stepped, until it's clean, and none from the others.
   A clean paw leaves no print.
4. Whatever trail I leave on the way out, I can follow it home without making a new print, except
   in a gap where a clean paw landed. That doesn't promise that I'll be in time.
5. The markers ahead of the dog tell the truth about where his paws will land, and what that costs.
6. The dog is never stuck: there's always some stride that takes him nearer home.
7. A snack counts once, and only if I'm out before the family is home. An extra print never helps
   my score.
8. He takes a snack just when a stride carries him over part of its name, and it counts once,
   however many strides cross it.
9. A finished stride took exactly the worth that the status line promised for it.
10. No way home that's in time beats the best shown, and following every sniff scores exactly that.
11. After stepping back or starting over, the strides that I undid leave no trace, on the floor or
    in the report.
12. Practice never changes the real raid's score, or sets a best score.
13. The number written for a slip is just what "Best from here" fell by as that stride began.
14. A real raid, its count and its report never show a slip.
15. One press of ↑ or ↓ moves the markers one lane that way, if that lane is within one of his own
    and he wouldn't swerve out of it.
16. Once a real raid's clock has started, no way of pausing shows me the floor for free. The one
    exception is a terminal that's too slow to keep up, as README.md says.
17. A single q never quits during a raid or a practice, or in its count or report within a second of
    its end.

## Other rules that a player would notice

- The score is the snacks' worth, less one for each separate print.
- A caught dog loses his snacks, and his prints still count.
- He turns once.
- A trail can be retraced, but there needn't be time to do it.
- Only a muddy paw reuses a print. A clean paw in one has a blue marker, and isn't in the report's
  "You stepped back into…".
- Crosses beyond the far wall may be off the screen, since the status line gives the reason.
- The clock starts with the dog's first stride. It stops during a pause, which hides the floor, and
  while the window is too small. In practice it runs only during strides. Getting out on its last
  tick is in time.
- Once a real raid's clock has started, all the time that the floor is shown comes off it, to within
  one tick in all. A pause, or a window that's made too small, rounds up the tick that's under way,
  for the dog as for the clock. So each costs one tick more at most, and that tick can end the raid.
- He's out once his shoulders are through the back door and no paw has yet to land indoors, even in
  the middle of a stride.
- Every stride takes four beats: 1.2 seconds on the way out, and 1.6 on the way home.
- Every landing flashes in its marker's color for one beat of its own stride, whether he then runs
  on, sits or turns. Markers and rings are drawn over a flash, and the end of the raid puts it out.
- Outward prints of any shade, reused prints and homeward prints differ in color from each other and
  from the ground, with 16 colors, 256 or all of them. With 16, the outward ones are black or gray.
- The dog sits down after turning, and in front of a stride that he can't make. He swerves by
  himself around doorposts and furniture along the walls.
- A lane key goes from the lane that the markers are in. If he'd swerve out of the outer lane that I
  asked for, he still takes it once I choose a stride that fits there, until I press the opposite key.
- There are no rings if he won't make that stride, because it's barred or he'll be outside by then.
- Only the middle of his lane counts for a table, a cat or a snack. In any gait, his paws may land
  beside a cat or under the edge of a table.
- A snack lies on every tile that its name covers, wholly or in part. The whole name goes as his nose
  reaches the first of them.
- "Snacks +25" leaves out what he has, and what the stride under way will take. It isn't shown for a
  stride that takes none, that's refused, or that he won't make because he'll be outside by then.
- He may turn anywhere, not only in the kitchen. He can't step sideways or on the spot.
- Any muddy paw can reuse any print. Prints in the garden don't count.
- Nothing adds mud during a raid. Each house sets how much each paw starts with.
- A profit earns one star, and half of par, rounded down, earns two.
- Best scores last until the program quits. A raid in which he's caught, or makes no stride, doesn't
  set one.
- During a raid or a practice, q and Esc pause, as p does, so that a slip of the finger doesn't quit.
  q also pauses in a window that's too small. From any pause, one q quits.
- For the first second after a raid or a practice ends, q does nothing in its count or report. Every
  other key works at once, and so does q in the menu.
- The turn is the first moment when he has turned and his last outward stride is over. A raid has
  none if he's caught by then, or turns without taking a stride. Its report then has no best, and
  there's no practice.
- The best way home gets him out in time with the highest score, if he never sits. Among equal
  scores, it has the fewest strides. After that, its next stride is a walk before a trot before a
  bound, then the shortest, then the same lane before up before down. Lanes are those that he really
  takes, after any swerve.
- A report in which he's caught, in a real raid or in practice, says "Best way out from your turn",
  since the number only counts ways that get him out. It can be below his score.
- The best way sets off at the very moment of the turn. In a real raid, getting up after sitting
  takes a tick of the clock, and in practice it takes none.
- Practice begins with him sitting at the turn, aiming straight ahead, with the gait and stride that
  were chosen when I pressed t. Nothing is flashing then, or after a step back.
- "Best from here" is the final score, and counts the stride under way as made.
- A sniff chooses nothing for me, and goes when the next stride begins or I step back. There's
  nothing to sniff if no way is in time, or no stride is left to make.
- Stepping back sits him down, aiming straight ahead, and leaves my choice of gait and stride alone.
  At the turn it does nothing.
- A slip is a stride in practice that makes "Best from here" fall as it begins, and costs the size of
  that fall. One that turns it to "No way out in time" is "late", and has no number. No stride is a
  slip while there's no way out in time, and nor is any that keeps the best.
- A slip's cost is written in the wall below the floor, and ends at the right edge of that stride's
  first tile. It stays through the count and the report, and can be read with any colors, or none.
  By the back door, what doesn't fit under the house sticks out over the garden.
- The practice report counts the slips among the strides that stand, and adds up their costs. One
  that I undo with b doesn't count. If one was late, they cost "the raid". Slips change no score,
  star, best or sniff.
- s and b work only while I'm playing a practice. h works in a practice's pause, and in any count or
  report once the real raid had a turn. Nothing gives the best way away before the real raid is over.
- Every screen names the keys for practice that work there, and fits 80 by 24 with the whole floor.
- Working out the best never holds up a key or the picture for more than a quarter of a second.
