# Notes

## Open questions about the spec

- **How are prints counted "against" snacks?** Here each snack is worth some points, and each
  separate print takes one point away.
- **What if the family gets home first?** Here they take the snacks back, and the prints still count.
- **May the dog turn more than once?** Here he turns once. Otherwise he could pace on the doormat
  until he was clean, and never need a print.

## Rules that must always hold

1. Every print was made by one particular muddy paw, at that paw's place in the gait. No print
   ever moves or goes away.
2. Stepping on a print or a dark rug adds nothing. The family counts each marked spot once.
3. Each step takes one mud from the paw that stepped, until it's clean, and none from the others.
   A clean paw leaves no print.
4. Whatever trail I leave on the way out, I can follow it home without making a new print, except
   in a gap where a clean paw landed.
5. The markers ahead of the dog tell the truth about where his paws will land, and what that costs.
6. The dog is never stuck: there's always some stride that takes him nearer home.
7. A snack counts once, and only if I'm out before the family is home. An extra print never helps
   my score.
