# lasercheck

Checks a laser job against a makerspace's material card, and orders its outlines so that no piece
comes loose too early. It prints the run order and the estimated time, or else the refusals.

Build it on Linux with glibc and a C compiler. Keep `tmp/lasercheck.foreign` beside the program.

    stet build -o tmp/lasercheck
    tmp/lasercheck examples/shop.card examples/tag.job

    Material: plywood-3mm

    Step  Outline  Line  Operation  Power  Speed  Passes  Start   Seconds
       1  label       6  engrave       30    300       1  30,20      20.0
       2  arrow       7  score         15    100       1  66,22       0.6
       3  bore        9  cut           70     10       1  115,30      3.1
       4  washer      8  cut           70     10       1  122,30      7.5
       5  eyelet      5  cut           70     12       1  21,30       1.6
       6  tag         4  cut           80     12       2  10,10      40.0

    Travel: 252.6 mm in 1.3 s
    Estimated time: 1 min 14 s

A job with mistakes gets no run order:

    tmp/lasercheck examples/shop.card examples/slips.job

    Refused. Nothing in this job may run.
      line 4: unknown option "pases" (the options are op, power, speed, passes)
      line 5: power is given more than once
      line 6: power=75 is beyond the card's limits of 10..50

It exits with 0 if the job may run, 1 if it's refused, 2 for a wrong command line, an unreadable
file or a faulty card, and 3 if the output was lost.

## Writing a job

    material plywood-3mm
    rect     tag     10,10 90,50        op=cut,power=80,passes=2   # two opposite corners
    circle   eyelet  18,30 3            op=cut                     # center and radius
    polygon  arrow   66,22 84,30 66,38  op=score                   # three or more corners

Each outline has a shape, a name, its lengths in mm, and then its options, with no spaces in them.

| Option | Value | If it's left out |
|-|-|-|
| `op` | `cut` goes through, `score` marks the line, and `engrave` fills the outline | refused |
| `power` | percent | the card's default |
| `speed` | mm/s | the card's default |
| `passes` | a whole number | the card's default |

Two cuts may not cross or touch, and a polygon may not cross or touch itself.

## Writing a card

    machine travel=200,spacing=0.1
    material plywood-3mm
      cut    power=40..90,speed=5..30,passes=1..3  defaults power=70,speed=12,passes=1
      score  power=5..30,speed=50..200,passes=1    defaults power=15,speed=100,passes=1

`travel` is the head's speed between outlines in mm/s, and `spacing` is the distance between an
engraving's lines in mm. A material allows only the operations under it. Limits include both ends.
Any default may be left out, and a job then has to give that setting.

## How sure it is

**Proved**
- Once a list of options has been split, an unknown, repeated or valueless one is refused, and no
  value is lost. A power, speed or number of passes that can't be read never counts as left out.
- Once a job and a card have been read, the job is approved exactly when it has outlines, no line was
  faulty, its material is listed, no two cuts were found to meet, and the card allows every
  outline's operation and settings.
- Each approved outline has the passes, power and speed that it asked for. A default fills only what
  was left out.
- A run order is made only for an approved job, and from all of its outlines.

**Checked on every run.** Before anything is printed, the order is checked to have each outline
exactly once, and to put nothing after the cut of a piece that it was found to lie on. The check is
proved to mean that. If it failed, the program would stop with 101 and print no order.

**Only tested**
- The splitting, which glibc's `getsubopt` does in a sandbox, and the rest of reading the two files.
- Finding which outlines meet or lie on a piece. It uses exact whole numbers, and is compared with
  simpler models.
- That a safe order is always found, and that it's short. It isn't always the shortest.
- The estimate, and the printed report.

A job of 10,000 outlines takes about a second, and one of 50,000 about half a minute.
