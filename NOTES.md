# Notes

## Open questions
- **May two cuts touch?** The spec only speaks of outlines that lie inside others. Two cuts that
  cross have no safe order, since each runs over the other's piece. Cuts that only touch, such as
  tiles that share an edge, burn that edge twice, and a ring of them frees its middle with no
  outline of its own. So both are refused, and a member has to leave a gap.
- **Where do defaults come from?** The spec mentions them and gives none. Here the card may give
  them, for each material and operation. The operation has no default, so nothing is cut by accident.

## What must always hold
1. Everything that I put on a piece is finished before that piece is cut free.
2. A job for a material that isn't on the card doesn't run.
3. No outline runs with an operation, power, speed or number of passes that the card doesn't allow.
4. An option that I misspell or repeat stops the job. It never leaves a default in force.
5. Each of my outlines runs once, with exactly the passes, power and speed that I asked for.
6. A job with any refusal gets no run order, not even for its good outlines.
