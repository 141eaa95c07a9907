# Notes

## Open questions
None.

## What must always hold
1. Everything that I put on a piece is finished before that piece is cut free. Placing a part gets
   around neither this nor any refusal that I'd get if I wrote its copies out by hand.
2. Nothing runs with a material, operation, power, speed or number of passes that the card doesn't
   allow.
3. An option that I misspell or repeat stops the job. It never leaves a default in force.
4. Each outline that I draw runs exactly once, or once in each copy of its part, whole or not. It runs
   where I placed it, with exactly the size, passes, power and speed that I asked for.
5. A job with any refusal gets no run order, not even for its good outlines.
6. No approved job has the same mark twice.
7. No approved outline leaves the card's bed.
8. No two approved cuts come nearer than the card's gap.
9. If I stop a run after any step, at most one of the copies that I asked for whole is half made,
   counting its extra work.
10. Cutting a good card short never gets a job approved that the full card refuses, and never
    changes a setting.

## Other rules

### Text and numbers
- A line ends at LF, CR LF, CR, a vertical tab, a form feed, or Unicode's NEL, LS or PS. One file may
  mix them.
- A comma may end a list of options.
- Numbers have at most three decimals, and are never rounded. A number may have a sign. Any but
  `passes`, `copies`, `across` and `turn` may have decimals or an exponent, as in 5e1.
- Lengths run from -100,000 to 100,000 mm, which also limits the bed's sides, the gap, and a place
  line's X,Y and step. A later copy's 0,0 may lie beyond that, so long as its corners and centers don't.
- Names are single words, and case matters. An outline's name can't have "=" in it. Outlines may share
  a name, since the report gives their lines.

### Cards and jobs
- In a comment that ends a material's lines, tabs and no-break spaces count as spaces. A machine line
  ends nothing.
- A job's material line may be anywhere in the file, even within a part. A job needs an outline.
- A polygon may repeat its first corner at its end. A corner that's repeated at once doesn't make a
  mark a different shape, but an extra corner along a side does.

### Running and timing
- The head starts at 0,0 and doesn't return there.
- An outline's passes run one after another. Each begins and ends at the outline's first corner, or
  at a circle's point of greatest X.
- The estimate is length over speed, where an engraving's length is its area over the spacing.

### Refusals
- A card is refused at its first fault. A job's line is refused for the first fault in its shape or
  options, and then isn't yet compared with the bed or with other lines.
- The bed, crossing cuts, the gap and repeats are checked even if the material is missing or unlisted,
  but settings aren't.
- One line's refusals are the bed first, then a crossing, the gap or a repeat, and then its settings.
  A place line's one refusal for where its copies lie is for the first of their outlines that has any.
- A repeat names the earliest mark of that shape. A cut names the earliest cut that it crosses or
  touches, or if there's none, the earliest that's too near.

### Parts and whole copies
- A part runs from its part line to the next `end`, even if either line is refused. A part line within
  a part begins nothing. If two parts share a name, place lines copy the first.
- A part that's named only by a refused place line isn't also reported as never placed.
- The settings of a part's outlines are compared with the card even if the part has no copies.
- Any line in a part but a material, part or place line is an outline line, even if it's faulty. It
  counts toward the 10,000 outlines, and the part's good outlines are still copied and judged.
- Ordinary outlines don't count toward the 10,000. More than 10,000 copies are refused even if their
  part is empty.
- If one whole copy lies inside another's cut, work on the inner one's pieces is on both, so it's the
  extra work of neither.
- Whether `whole=yes` leaves a safe order is judged only once a job has no other refusal. If it leaves
  none, some copies and outlines all wait for one another, and each place line with a whole copy in
  such a tangle is refused once. It may be enough to change one of them.
