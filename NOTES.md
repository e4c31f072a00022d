# Notes

## Open questions
- SPEC.md doesn't mention saving, so there is none, and the game touches no files. A seed and the
  same commands replay a game exactly.

## Rules that must always hold
1. Fire spreads only through fuel, or by windblown embers from a burning patch.
2. Fire reaches the treetops only from enough fuel below, or from neighboring crowns.
3. Every scar in the old tree's record matches a fire that reached it that year, and no fire that
   reaches the living tree goes unrecorded.
4. A fire that I put out leaves its fuel behind: what it didn't reach keeps all that it had.
5. I never spend more than the year's budget, and an order that's refused costs me nothing.
6. Every lightning fire is mine to fight or watch, unless I've said beforehand what to do.
