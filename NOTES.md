# Notes

## Open questions
None.

## What must always hold
1. Everything that I put on a piece is finished before that piece is cut free. Placing a part gets
   around neither this nor any refusal that I'd get if I wrote its copies out by hand.
2. Nothing runs with a material, operation, power, speed or number of passes that the card doesn't
   allow.
3. An option that I misspell or repeat stops the job. It never leaves a default in force.
4. Each outline that I draw runs exactly once, or once in each copy of its part, whole or not. It runs
   where I placed it, with exactly the size, passes, power and speed that I asked for.
5. A job with any refusal gets no run order, not even for its good outlines.
6. No approved job has the same mark twice.
7. No approved outline leaves the card's bed.
8. No two approved cuts come nearer than the card's gap.
9. If I stop a run after any step, at most one of the copies that I asked for whole is half made,
   counting its extra work.
10. Cutting a good card short never gets a job approved that the full card refuses, and never
    changes a setting.

## Other rules
- A mark that crosses or touches a cut runs before it, and so does an engraving that covers its piece.
  A score that only goes around a piece may run at any time.
- An outline's passes run one after another. Each begins and ends at the outline's first corner, or
  at a circle's point of greatest X.
- The head starts at 0,0 and doesn't return there.
- The estimate is length over speed, where an engraving's length is its area over the spacing. It
  leaves out speeding up and turning, so a real job takes longer, most of all an engraving.
- Numbers have at most three decimals, and are never rounded. Lengths run from -100,000 to 100,000 mm,
  so neither the bed's sides nor the gap may be above that.
- A number may have a sign. Any but `passes`, `copies`, `across` and `turn` may have decimals or an
  exponent, as in 5e1.
- A job has one material line, anywhere in the file, even within a part, and at least one outline.
- Every faulty line of a job is reported, with the first fault in its shape or options. A line
  with such a fault isn't yet compared with the bed or with other lines. Settings aren't compared
  with the card until the material is on it. A card is refused at its first fault.
- The bed, clashes, the gap and repeats are checked even if the material is missing or unlisted. One
  line's refusals are the bed first, then a clash or a repeat, and then its settings. A place line
  gets just the first of them, for the first of its copies' outlines that has any.
- A repeat names the earliest mark of that shape. A cut names the earliest cut that it crosses or
  touches, or if there's none, the earliest that's too near.
- Names are single words, and case matters. An outline's name can't have "=" in it, and a polygon's
  can't have "," either. Outlines may share a name, since the report gives their lines.
- A line ends at LF, CR LF, CR, a vertical tab, a form feed, or Unicode's NEL, LS or PS. One file may
  mix them.
- A word that begins with "#" starts a comment. A comma may end a list of options.
- A comment ends a material's lines only if its first word is just `material`, so `# Material` and
  `# material:` don't. Tabs and no-break spaces count as spaces there. A machine line ends nothing.
- A polygon may repeat its first corner at its end. A corner that's repeated at once doesn't make a
  mark a different shape, but an extra corner along a side does.
- A part runs from its part line to the next `end`, even if either line is refused. A part line within
  a part begins nothing. If two parts share a name, place lines copy the first.
- A part that's named only by a refused place line isn't also reported as never placed.
- The settings of a part's outlines are compared with the card even if the part has no copies.
- Any line in a part but a material, part or place line is an outline line, even if it's faulty. It
  counts toward the 10,000 outlines, and the part's good outlines are still copied and judged.
- Ordinary outlines don't count toward the 10,000. More than 10,000 copies are refused even if their
  part is empty.
- A place line's X,Y and step are lengths like any other. A later copy's 0,0 may lie beyond the allowed
  lengths, so long as its corners and centers don't.
- Other work that lies on a whole copy's pieces runs before that copy begins. If one whole copy lies
  inside another's cut, work on the inner one's pieces is on both, so it's the extra work of neither.
- Whether `whole=yes` leaves a safe order is judged only once a job has no other refusal. If it leaves
  none, some copies and outlines all wait for one another, and each place line with a whole
  copy in such a tangle is refused once. It may be enough to change one of them.
