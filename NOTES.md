# Notes

## Open questions about the spec
- **When has a bar "had enough air"?** Here, when the pressure never fell below 90% in that bar, as
  the book was given. At 90% the pipes are 22 cents flat.
- **What is a "doubled" note?** Here, one that can go without the chord losing a note name or its
  lowest pitch, in any row that it lasts. So octaves and unisons count, and the bass line stays.
- **What if a stop hole and its cancel hole are in the same row?** Here the stop wins, so that one
  row can cancel everything and choose the next sets of pipes.
- **Does the reservoir start full?** Here it does. The air that fills it counts as pumped.

## Rules that must always hold
1. Air pumped equals air stored, played and spilled, to the unit.
2. A set of pipes stays on until its cancel hole arrives.
3. Suggested cuts never touch the marked melody.
4. Suggested cuts never touch a bar that had enough air.
5. A suggestion only takes out whole doubled notes. It never leaves the organ with less air.
6. Greedy chords sag in pitch, and a pipe with full pressure is in tune.
7. A run never overwrites the book or the organ that it was given.
