# Notes

## Open questions
- May a step stop for a break or for the night? The spec doesn't say. Here it may, or a step that's
  longer than a shift could never be planned. The crew comes back to it before it does anything
  else. The room counts as wet from the coat's first minute, and drying is counted from its last.
- Must every room end with sanding? Here it needn't (a garage may only be taped), and a room may
  also be sanded between coats. So a forgotten `sand` line isn't reported.

## Rules that must always hold
1. Nobody sands while that room, or one that adjoins it, has wet compound.
2. No step starts until the room's previous coat has had its full drying time, nights included.
3. A coat's drying time comes from my table and that room's humidity, and is never a hopeful guess.
4. The crew is never in two rooms at once.
5. The crew never works outside its hours.
6. Every step of every room is planned once, in order, with all of its labor.
