# Reviews

## 2027-01-08, at d8598b4

One bug was found, in speed. No job got an unsafe order, a wrong setting, a wrong refusal or a panic.

### Bug: with many place lines, `whole=yes` can take over 30 times as long

This job has 10,000 copied outlines, as 2,500 place lines of two tags each:

    { printf 'material plywood-3mm\npart p\nrect e 0,0 4,4 op=cut\ncircle a 1,1 0.3 op=cut\nend\n'
      seq -f 'place p %g,0 copies=2,across=1,step=0x5,whole=yes' 0 5 12495; } > tmp/slow.job
    time tmp/main examples/shop.card tmp/slow.job

**The right answer** is a run order in about 3 s. The ticket for `whole` says that "a job of 10,000
copied outlines should take about as long to check as it does now", and README.md says that whole
copies "add little". Without `,whole=yes` the job takes 2.7 s, and took 2.5 s before that ticket.

**The program** printed its run order after 86 s.

That job is 12.5 m long, but other parts and shorter sheets show it too. Each of these has a place
line for each column, with X going up from 0 by 5:

| Part | Place lines | Each line | Without | `whole=yes` |
|-|-|-|-|-|
| A washer: cut circles at 2,2, of radius 2 and 1 | 1,666 | `place p X,0 copies=3,across=1,step=0x5` | 2.0 s | 54 s |
| The tag above, on 1000 x 125 mm | 200 | `place p X,120 copies=25,across=1,step=0x-5` | 1.6 s | 8.7 s |

Most other layouts took one to two times as long with the option, and a few took three.

### For the owner to decide

Each of these was tried, and follows README.md and NOTES.md, but could hurt a member.

1. **`# Material acrylic` still lets slate be cut.** With slate's engrave line, that comment and then
   acrylic's cut line, and no blank line among them, a cut on slate is approved. A comment such
   as `# old: material acrylic` ends nothing either. Should such comments end a material too?
2. **A card that's cut short can lose its bed and gap.** If the machine line comes last, and the file
   ends at `spacing=0.1,`, a cut 890 mm wide is approved 0.001 mm from another. README.md warns only
   of a job that's cut short. Should a card's list be allowed to end in a comma?
3. **A mark may run within the beam's width of a loose piece.** With `gap=1`, `rect a 0,0 10,10 op=cut`
   runs before `rect b 10.001,0 20,10 op=score`. Marks need no gap, but should such a mark run first?
4. **Engravings that are all but the same get around the card's passes.** `rect a 0,0 10,10` and
   `rect b 0,0 10,10.001`, each with `op=engrave,passes=2`, burn one area four times. The card allows two.
5. **`whole=yes` refuses a background that bleeds onto the copy before.** Take a part with
   `rect e 0,0 10,10 op=cut` and `rect bg -1,-1 11,11 op=engrave`, and `copies=2,step=11x0,whole=yes`.
   The refusal is safe and clear, but it shows that NOTES.md's open question comes up in ordinary work.
6. **Numbers tell how many are done only within one place line.** `place p 100,0` and then
   `place p 0,0`, each with `copies=2,step=20x0,whole=yes`, run as 3, 4, 1, 2. The ticket allows that,
   but a member who stops after `p[4]` has two.
7. **All that's under "What goes unnoticed" in README.md is still approved.** The owner has accepted
   the first four. In the fifth, a logo that's written after `end` is engraved on just one of two copies.

### What was tried

- 20,000 random jobs with parts, turns, mirrors, gaps and whole copies, against a separate model with
  exact geometry. It agreed on every verdict, on the lines named in all 440 refusals for `whole`, and
  on each order's safety, passes, starts and travel. With whole copies and up to 12 outlines, travel
  was 0.6% above the shortest on average, and 33% at worst.
- About 180 large layouts, with and without `whole=yes`: grids, rows and columns, one huge copy, ties,
  10,000 nested circles, and polygons of 20,000 corners. One was slow either way: 100 stars, with
  1,000 spikes each and only micrometers apart, took 20 s to refuse. No real job is like that.
- The given cases, and the three run orders in examples/. All match, with the change in turns.jsonl.
- Misspelled, repeated and empty options, huge numbers, keywords as names, control characters,
  no-break spaces, and text that isn't UTF-8.
- Files that are empty, cut short, doubled, swapped, linked or piped in, and output to a full disk.
