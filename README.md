# lasercheck

lasercheck is for the members of a makerspace who use its laser cutter. You write a *job*, which names
a material and lists the outlines to cut, score or engrave. The shop keeps a *card*, which says what
settings each material allows. lasercheck checks the job against the card, and puts its outlines in an
order that has little travel and lets no piece come loose too early. It prints that order and an
estimated time, or else its reasons for refusing the job. It doesn't drive the laser.

## Checking a job

You need Stet, a C compiler, and Linux with glibc. Build the program from the top of this project. If
you move it, keep `tmp/lasercheck.foreign` beside it.

    stet build -o tmp/lasercheck

The job in examples/tag.job makes a luggage tag and a washer:

    # A luggage tag with an eyelet, and a washer that's cut from the same sheet.
    material plywood-3mm

    rect     tag     10,10 90,50        op=cut,power=80,passes=2
    circle   eyelet  18,30 3            op=cut
    rect     label   30,20 60,40        op=engrave,power=30
    polygon  arrow   66,22 84,30 66,38  op=score
    circle   washer  110,30 12          op=cut,speed=10
    circle   bore    110,30 5           op=cut,speed=10

To check it, name the card and then the job:

    tmp/lasercheck examples/shop.card examples/tag.job

The program prints a step for each outline, in the order to run them. The tag and the washer are each
cut free only after the work on them is done.

    Material: plywood-3mm

    Step  Outline  Line  Operation  Power  Speed  Passes  Start   Seconds
       1  label       6  engrave       30    300       1  30,20      20.0
       2  arrow       7  score         15    100       1  66,22       0.6
       3  bore        9  cut           70     10       1  115,30      3.1
       4  washer      8  cut           70     10       1  122,30      7.5
       5  eyelet      5  cut           70     12       1  21,30       1.6
       6  tag         4  cut           80     12       2  10,10      40.0

    Travel: 252.6 mm in 1.3 s
    Estimated time: 1 min 14 s

Each outline in examples/slips.job has a mistake:

    tmp/lasercheck examples/shop.card examples/slips.job

Such a job gets no run order, but a refusal for each faulty line:

    Refused. Nothing in this job may run.
      line 4: unknown option "pases" (the options are op, power, speed, passes)
      line 5: power is given more than once
      line 6: power=75 is beyond the card's limits of 10..50

The program exits with 0 if the job may run, and with 1 if it's refused. It exits with 2 for a wrong
command line, an unreadable file or a faulty card, and with 3 if its output was lost.

## Writing a card

No job can be checked without a card, and your shop may already have one. It has one machine line,
and a line for each material. Under a material, each operation has a line with its limits and its
defaults. examples/shop.card is a longer card than this one:

    machine travel=200,spacing=0.1
    material plywood-3mm
      cut    power=40..90,speed=5..30,passes=1..3  defaults power=70,speed=12,passes=1
      score  power=5..30,speed=50..200,passes=1    defaults power=15,speed=100,passes=1

`travel` is the head's speed between outlines in mm/s, and `spacing` is the distance between an
engraving's lines in mm. A material allows only the operations under it. Limits include both ends.
Any default may be left out, and a job then has to give that setting. In a card or a job, a word that
begins with `#` starts a comment.

The machine line may also give the bed's width and height in mm, as in `bed=600x400`. Every outline
then has to lie wholly within 0,0 to 600,400, edges included, or it gets a refusal like this:

    line 2: a goes beyond the bed of 600 x 400 mm

It may give a least gap in mm too, as in `gap=0.2`. Two cuts may then come no nearer than that
anywhere, whether they're side by side or one is inside the other. Exactly the gap is allowed, and
scores and engravings need none. The bed's sides and the gap are above zero, and a card without them
sets no limit.

    line 3: the cut b is less than 0.2 mm from the cut a on line 2

A material's lines end at a blank line, or at a comment line whose first word is `material`, such as
`# material acrylic`. An operation after that, and before the next material line, makes the card
faulty. Other comments end nothing, so a single operation can be commented out.

A card's last line has to have a line ending, even if it's only a comment or spaces. A job's needn't.

    lasercheck: the card can't be used: line 3: this line has no line ending, so the card may have been cut short

## Writing a job

A job has one material line, and a line for each outline.

    material plywood-3mm
    rect     tag     10,10 90,50        op=cut,power=80,passes=2   # two opposite corners
    circle   eyelet  18,30 3            op=cut                     # center and radius
    polygon  arrow   66,22 84,30 66,38  op=score                   # three or more corners

Each outline has a shape, a name, its lengths in mm, and then its options, with no spaces in them.

| Option | Value | If it's left out |
|-|-|-|
| `op` | `cut` goes through, `score` marks the line, and `engrave` fills the outline | refused |
| `power` | percent | the card's default |
| `speed` | mm/s | the card's default |
| `passes` | a whole number | the card's default |

An outline *lies on* a cut's piece if it's inside that cut, if it crosses or touches the cut, or if it's
an engraving that covers the piece. It then always runs before that cut. A score that only goes around
a piece may run at any time.

Two cuts may not cross or touch, and a polygon may not cross or touch itself. A polygon's name can't
have a comma in it, so that a corner is never taken for the name.

Scores and engravings are *marks*. Two scores, or two engravings, may not have the same shape, whatever
their names and settings. That's the same circle, or the same corners in the same order, from any corner
and in either direction. A rectangle counts as its four corners. Marks may overlap, and one shape may
have different operations.

    line 3: the score b repeats the score a on line 2

## Making a batch

Draw a part once, between `part NAME` and `end`, and place copies of it below that. This is
examples/coasters.job:

    # Four coasters, in two rows.
    material plywood-3mm

    part coaster
      circle  edge  45,45 45     op=cut
      rect    logo  30,35 60,55  op=engrave
    end

    place coaster 5,5 copies=4,across=2,step=95x95

Check it in the same way:

    tmp/lasercheck examples/shop.card examples/coasters.job

Each outline of each copy is a step, with the line where it's drawn:

    Material: plywood-3mm

    Step  Outline          Line  Operation  Power  Speed  Passes  Start    Seconds
       1  coaster[1].logo     6  engrave       25    300       1  35,40       20.0
       2  coaster[3].logo     6  engrave       25    300       1  35,135      20.0
       3  coaster[3].edge     5  cut           70     12       1  95,145      23.6
       4  coaster[4].logo     6  engrave       25    300       1  130,135     20.0
       5  coaster[1].edge     5  cut           70     12       1  95,50       23.6
       6  coaster[2].logo     6  engrave       25    300       1  130,40      20.0
       7  coaster[2].edge     5  cut           70     12       1  190,50      23.6
       8  coaster[4].edge     5  cut           70     12       1  190,145     23.6

    Travel: 529.5 mm in 2.6 s
    Estimated time: 2 min 57 s

`place NAME X,Y` puts the part's 0,0 at X,Y. Its options are written like an outline's.

| Option | Value | If it's left out |
|-|-|-|
| `copies` | a whole number from 1 | 1 |
| `across` | how many copies make a row | one row |
| `step` | `DXxDY`: to the next copy in a row, and to the next row | refused, for several copies |
| `mirror` | `yes` takes the part's x,y to -x,y | `no` |
| `turn` | 0, 90, 180 or 270 about its 0,0, after mirroring. 90 takes x,y to -y,x | 0 |
| `whole` | `yes` finishes each copy before starting the next | `no` |

A step may be zero or negative, and neither turning nor mirroring changes it. Each part's copies are
numbered row by row, going on through its place lines. A job may have several parts, and ordinary
outlines too, and its copies may have 10,000 outlines in all. A part needs a name of its own with no
"=" or "," in it, an outline, an `end` and a place line. It can't hold a part or place line.

A fault in an outline's shape, options or settings is reported once, on its own line. The bed,
crossing cuts, the gap and repeats are judged on the copies, as if they were written out on their
place line, which gets only the first such refusal.

    line 6: the cut coaster[2].edge crosses or touches the cut coaster[1].edge on line 6

## Finishing one copy at a time

The order above works on two other coasters before it cuts out the first. If you may have to stop early,
add `whole=yes`, as examples/whole.job does:

    place coaster 5,5 copies=4,across=2,step=95x95,whole=yes

Each copy's steps then come one after another, with no other step between them, and the line's copies
run in the order of their numbers. Travel is still kept short, though it may take longer, and no
outline's place, size or settings change.

A whole copy's *extra work* is each outline that's in no whole copy, and has to run before a cut of that
whole copy and of no other. It may be an ordinary outline, such as a name on one coaster, or be in a
copy that isn't whole. It all runs together, right before the copy's first step. So wherever you stop,
at most one whole copy is half made, counting its extra work.

Work that lies on several whole copies just runs at some time before them. Any other outlines and
copies may come before, between or after them.

A piece is still never cut free before the work on it is done. If no order can do both, the job is
refused. That happens when a later copy marks an earlier one's piece, say, or when another cut has
to run between two of a copy's own. Move the outlines, or leave out `whole=yes`.

    line 6: whole=yes leaves no safe order, since the score tag[2].band, drawn on line 4, has to run before the cut tag[1].edge

## Limits

The estimate leaves out speeding up and turning, so a real job takes longer.

An approved job can still have mistakes that the program doesn't notice:
- Marks that differ by a micrometer aren't repeats, so they can burn one place with more passes than
  the card allows. Marks that share only part of a line, or trace it with different corners, aren't
  repeats either.
- A mark that's beside a piece, even within the gap, may run after that piece is cut.
- The gap is only checked between two cuts, so a narrow gap within one polygon is approved.
- An outline that's meant for a part, but is written after its `end`, runs once, where it's drawn.
- A job file that was cut short is checked as it stands.

Whole copies keep the order of their numbers only within one place line. With two lines, copies 3 and 4
may run before 1 and 2, so a number doesn't tell you how many are done.

Whoever edits the card should know these too:
- `# Material acrylic` and `# material: acrylic` don't end a material's lines. With no blank line
  there, the operations below such a comment pass to the material above, if that one lacks them.
- The same happens if a material line is deleted, and there's no blank line above it.
- A card that was cut short just after a line ending is still used. It lacks whole lines, so it can
  only refuse more jobs.

## How long a check takes

An everyday job is checked at once. A job of 10,000 outlines takes a second or two, in a grid or in long
columns or rows, and one of 50,000 takes 40 to 50 seconds. A bed, a gap and whole copies add little.

A map of 200 nested contours, with 2,000 corners each, takes about a second, and so do 24 copies of a
spiral band with 86,400 corners. Very many long, slanted edges side by side are slower: a star with
10,000 spikes takes under a second, and one with 100,000 takes about half a minute.

Copies take about the time and memory of the same outlines written out, so a short file can be a large
job. For example, 10,000 copies of a polygon with 2,000 corners take 4 seconds and 1.5 GB.

## What's proved and what's only tested

A rule is *proved* if Stet's prover has shown that it holds for every card and job. It's *checked on
every run* if the program tests its own answer before it prints it. It's *only tested* if it has just
been tried on examples and on generated cards and jobs.

Some rules start from a fact that other code works out, such as whether an outline lies on a piece.
Where that code is only tested, the rule says "was found to". It then holds for all that the program
found, but a slip in the finding could still break it.

The main rule, that no piece is cut free before the work on it is done, is checked on every run.
Finding what lies on a piece is only tested. All that's said here of outlines holds for copies too.

### Proved

- *The job.* Each outline has the name, shape, operation, power, speed and passes that are written on
  its own line. A line that isn't an outline, a comment, or a material, part, end or place line is
  refused. So is one with an unknown, repeated or valueless option, or a value that can't be read.
- *Parts.* A job's outlines are those outside its parts, and those of each copy, once each. Unless the
  job is refused, every outline that's drawn is among them, either itself or in a copy.
- *Copies.* A place line is refused, or makes just as many copies as it says, of the part above it
  with that name. Each has the part's outlines at the same size, with their operations and settings,
  mirrored, turned and moved as the line says. `whole=yes` changes none of this, and applies to just
  that line's copies.
- *Numbers.* A place line's copies are numbered row by row. A part's numbers start at 1, and none is
  skipped or used twice. That an earlier line gets the lower numbers is only tested.
- *The card.* Its materials are just those that it lists. Each operation's limits and defaults are
  those written under that material, and no such line is passed over or overruled. A card is faulty
  if an operation comes after a line that was found to end its material, or if its last line was
  found to have no ending.
- *Approval.* A job gets a run order only if it has outlines, its material is listed, and the card
  allows every outline's operation and settings. Each outline keeps the settings that it asked for,
  and a default fills only what was left out.
- *The bed.* No approved outline leaves the bed that's written on the card's machine line.
- *The gap.* If that line gives a gap, no two approved cuts cross, touch or come nearer than it anywhere.
- *Crossing cuts.* With no gap, two cuts are refused if they share a point whose X and Y are whole
  micrometers. Circles and slanted lines mostly cross between such points, and that's only tested.
- *Repeats.* No approved job has two scores, or two engravings, of the same shape.
- *Refusals.* A job is refused only if it was found to have a faulty line or to break a rule above,
  or else if it has whole copies, which may leave no safe order.
- *The report.* It's made from the two files that were named. A refused job gets only its refusals.
  In a run order, each step has one row, with its outline's name, line, operation, power, speed and
  passes under those headings.

These proofs cover a card's `bed`, `gap` and defaults only where their names are spelled right. A
misspelled one does make the card faulty, but that isn't proved.

### Checked on every run

Each check is proved to mean what's said here. If one failed, the program would exit with 101 and print
no order.

- Each answer from glibc's `getsubopt`, which runs in a sandbox, has just the items that were written
  between the commas. The proofs about options rest on this check, since nothing is proved about C.
- The order has each of the job's outlines exactly once.
- Nothing runs after the cut of a piece that it was found to lie on. This check shares its geometry
  with the code that makes the order, so it wouldn't catch a slip there. The bounding boxes that speed
  up the search are proved never to change what's found.
- No other step comes between a whole copy's steps, and each line's whole copies run in the order of
  their numbers. What was found to be a copy's extra work runs together, right before it. After any
  step, at most one whole copy is half made, counting that work.

### Only tested

- *Geometry.* The tests cover what lies inside an outline, lines that meet between whole micrometers,
  and whether a polygon touches itself. They also show that lines which are apart aren't found to meet.
  A model that shares none of that code judges generated circles, rectangles and polygons, both in
  pairs and as whole run orders.
- *Needless refusals.* An outline on the bed, cuts that leave the gap and marks that differ aren't
  refused. The same model judges that, and which earlier line a refusal names.
- *Good lines.* A good line of a job or a card is accepted, and a refusal names the right line.
  Generated cards and jobs are compared with a model, from their text to the printed rows.
- *Batches.* A job with parts gets the order, starts, times or refusals that it would if its copies
  were written out by hand. Generated jobs are written both ways, and their reports are compared.
- *Faulty parts.* Each faulty part, end or place line is refused for its first fault. The limit of
  10,000 outlines is kept, and a fault is reported once however many copies have it.
- *A card's layout.* The right lines end a material, and a card has just one machine line.
- *Cards that are cut short.* Such a card is faulty, or has the same machine, limits and defaults as
  far as it goes. Generated cards are cut at each byte of one of their lines.
- *Names.* A missing name or a lost space never changes an outline's shape. The proofs take a line's
  second word as its name.
- *The route.* A safe order is always found if there is one, and it's short. It isn't always the
  shortest.
- *Whole copies.* They're refused only if they leave no safe order, the right lines are named, and
  their extra work is found. A model judges generated jobs whose copies lie on one another.
- *Errors.* Every refusal is printed, and an unreadable file or a faulty card exits with 2.
- *The rest.* Tests alone cover line endings other than LF, the card's travel and spacing, and the
  estimate. The same goes for the report's Material line, its Step and Start columns, laying the cells
  out as a table, and the wording of refusals.

To run the proofs and then the tests, use `stet prove --thorough` and `stet test --thorough --scripts`.
AGENTS.md is a guide to the code.
