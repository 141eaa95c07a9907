# Reviews

## 2027-01-08, at d8598b4

One bug was found, in speed. No job got an unsafe order, a wrong setting, a wrong refusal or a panic.

### Bug: with many place lines, `whole=yes` can take over 30 times as long

This job has 10,000 copied outlines, as 2,500 place lines of two tags each:

    { printf 'material plywood-3mm\npart p\nrect e 0,0 4,4 op=cut\ncircle a 1,1 0.3 op=cut\nend\n'
      seq -f 'place p %g,0 copies=2,across=1,step=0x5,whole=yes' 0 5 12495; } > tmp/slow.job
    time tmp/main examples/shop.card tmp/slow.job

**The right answer** is a run order in about 3 s. The ticket for `whole` says that "a job of 10,000
copied outlines should take about as long to check as it does now", and README.md says that whole
copies "add little". Without `,whole=yes` the job takes 2.7 s, and took 2.5 s before that ticket.

**The program** printed its run order after 86 s.

That job is 12.5 m long, but other parts and shorter sheets show it too. Each of these has a place
line for each column, with X going up from 0 by 5:

| Part | Place lines | Each line | Without | `whole=yes` |
|-|-|-|-|-|
| A washer: cut circles at 2,2, of radius 2 and 1 | 1,666 | `place p X,0 copies=3,across=1,step=0x5` | 2.0 s | 54 s |
| The tag above, on 1000 x 125 mm | 200 | `place p X,120 copies=25,across=1,step=0x-5` | 1.6 s | 8.7 s |

Most other layouts took one to two times as long with the option, and a few took three.

### For the owner to decide

Each of these was tried, and follows README.md and NOTES.md, but could hurt a member.

1. **`# Material acrylic` still lets slate be cut.** With slate's engrave line, that comment and then
   acrylic's cut line, and no blank line among them, a cut on slate is approved. A comment such
   as `# old: material acrylic` ends nothing either. Should such comments end a material too?
2. **A card that's cut short can lose its bed and gap.** If the machine line comes last, and the file
   ends at `spacing=0.1,`, a cut 890 mm wide is approved 0.001 mm from another. README.md warns only
   of a job that's cut short. Should a card's list be allowed to end in a comma?
3. **A mark may run within the beam's width of a loose piece.** With `gap=1`, `rect a 0,0 10,10 op=cut`
   runs before `rect b 10.001,0 20,10 op=score`. Marks need no gap, but should such a mark run first?
4. **Engravings that are all but the same get around the card's passes.** `rect a 0,0 10,10` and
   `rect b 0,0 10,10.001`, each with `op=engrave,passes=2`, burn one area four times. The card allows two.
5. **`whole=yes` refuses a background that bleeds onto the copy before.** Take a part with
   `rect e 0,0 10,10 op=cut` and `rect bg -1,-1 11,11 op=engrave`, and `copies=2,step=11x0,whole=yes`.
   The refusal is safe and clear, but it shows that NOTES.md's open question comes up in ordinary work.
6. **Numbers tell how many are done only within one place line.** `place p 100,0` and then
   `place p 0,0`, each with `copies=2,step=20x0,whole=yes`, run as 3, 4, 1, 2. The ticket allows that,
   but a member who stops after `p[4]` has two.
7. **All that's under "What goes unnoticed" in README.md is still approved.** The owner has accepted
   the first four. In the fifth, a logo that's written after `end` is engraved on just one of two copies.

### What was tried

- 20,000 random jobs with parts, turns, mirrors, gaps and whole copies, against a separate model with
  exact geometry. It agreed on every verdict, on the lines named in all 440 refusals for `whole`, and
  on each order's safety, passes, starts and travel. With whole copies and up to 12 outlines, travel
  was 0.6% above the shortest on average, and 33% at worst.
- About 180 large layouts, with and without `whole=yes`: grids, rows and columns, one huge copy, ties,
  10,000 nested circles, and polygons of 20,000 corners. One was slow either way: 100 stars, with
  1,000 spikes each and only micrometers apart, took 20 s to refuse. No real job is like that.
- The given cases, and the three run orders in examples/. All match, with the change in turns.jsonl.
- Misspelled, repeated and empty options, huge numbers, keywords as names, control characters,
  no-break spaces, and text that isn't UTF-8.
- Files that are empty, cut short, doubled, swapped, linked or piped in, and output to a full disk.

## 2027-01-08, at 3a0979e

This second review looked where the first didn't. It found two more bugs, both in speed, and neither
needs `whole=yes`. It saw no wrong answer and no panic. The code hasn't changed, so the first review's
bug is still open.

### Bug 1: an engraved spiral takes minutes to check, most of all in a batch

A photo is often engraved as one long spiral band. This job puts a band of 60 turns, with a corner at
each half degree, on the ticket's 24 coasters. It has 48 outlines, and fits a bed of 600 x 400 mm.

    spiral() { awk -v turns=$1 -v per=$2 -v size=$3 'BEGIN {
      n = turns * per; printf "polygon picture"
      for (k = 0; k < 2 * n; k++) {
        t = (k < n ? k : 2 * n - 1 - k) / per; a = 6.283185307 * t
        r = 2 + size * (t + (k < n ? 0.5 : 0)) / turns
        printf " %.3f,%.3f", r * cos(a), r * sin(a)
      }
      print " op=engrave" }'; }
    { printf 'material plywood-3mm\npart c\ncircle edge 0,0 45 op=cut\n'; spiral 60 720 40
      printf 'end\nplace c 50,50 copies=24,across=6,step=95x95\n'; } > tmp/spiral.job
    time tmp/main examples/shop.card tmp/spiral.job

**The right answer** is a run order in a few seconds. 24 copies of a wavy ring with as many corners,
86,400, take 2.6 s. README.md gives about a second for 400,000 corners in nested contours, and
7 seconds for 20 million in copies. This job has 2 million.

**The program** printed its run order after 119 s. Other spirals show it too:

| Job | Corners drawn | Time |
|-|-|-|
| The 24 coasters, with `spiral 40 360 40` | 28,800 | 17 s |
| Just a material line and `spiral 100 720 190` | 144,000 | 21 s |
| Just a material line and `spiral 150 1440 190` | 432,000 | 159 s, against 2.3 s for a wavy ring |

### Bug 2: parts in long columns or rows can take about 90 times as long

    printf '%s\n' 'material plywood-3mm' 'part p' 'rect e 0,0 3,2 op=cut' 'circle a 2,1 0.3 op=cut' \
      end 'place p 0,0 copies=5000,across=1,step=4x3' > tmp/column.job
    time tmp/main examples/shop.card tmp/column.job

**The right answer** is a run order in about a second, which is what README.md gives for 10,000
outlines. The same tags take 1.3 s with `across=70`, and this column takes 2.3 s with `whole=yes`.
So it's the reverse of the first review's bug.

**The program** printed its run order after 123 s. Half as many copies took 30 s.

That column is 15 m long, so it would take a roll. On sheets, the worst was about 12 s. With
`across=13,step=20x3` the job fits on 250 x 1200 mm, and takes 10 s.

### For the owner to decide

1. **Named coasters can still be left six at a time, even with `whole=yes`.** Take README.md's coaster,
   placed at 5,5 with `copies=24,across=6,step=95x95,whole=yes`. Names differ, so they can't be in the
   part. Write them as ordinary outlines: `rect name 30,20 60,30 op=engrave`, and so on at the same
   step. Steps 19 to 24 then engrave the names on coasters 12 down to 7, before any of those is cut.
   The ticket allows that, but it's the very loss that the ticket describes. Should work that lies on
   just one whole copy run right before that copy?
2. **A card that's cut short within a number can change a default.** If its last line is
   `cut power=40..90,speed=1..30,passes=1..3 defaults power=70,passes=1,speed=12` and loses the final 2,
   cuts are approved at 1 mm/s. Refusing a final comma, as the first review asks, wouldn't catch this.
   Should a card have to end with a line ending?

### What was tried

- About 25 jobs with detailed art: spirals, sunbursts, and rings, hatching or outlines of 200,000 corners
  over 10,000 holes. Apart from spirals, the slowest took 16 s, with 400 engravings on top of each other.
- 530 random layouts of about 10,000 outlines, without `whole=yes`, for their time. Most took under
  3 s. All 13 that took over 15 s were at most three parts wide.
- 3,000 random batches, each with and without `whole=yes`, against a separate sum of each step's
  seconds, the travel and the estimate. All agreed. In 17, travel was longer without the option, by
  26% at worst, which README.md allows.
- The sandbox for the C code: starting through a link or the PATH, with no environment, with closed
  standard streams, with few file handles or with its `.foreign` folder missing, 60 runs at once, a pause
  of 35 s, and lists of options of 5 MB. Each gave the right answer or a clear error.
- Cards with a misspelled `bed`, `gap` or default, or a repeated `gap`, which were all refused, and
  outlines with Japanese, Hebrew and accented names.
