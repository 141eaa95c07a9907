// Where outlines may lie, which the bed, the gap and repeats decide, and which of them run first.
import ../main { verdict_on }
import ./helpers { approved, printed_rows, refused, report_on, shop_card }

test "a mark that's repeated is refused, whatever its name and settings" {
  expect report_on("", [
    "rect a 10,10 50,30 op=score,passes=2",
    "rect b 10,10 50,30 op=score,passes=2",
    "polygon c 50,30 50,10 10,10 10,30 op=score",
    "rect d 10,10 50,30 op=engrave",
    "rect e 10,10 50,31 op=score",
    "circle f 80,20 5 op=engrave",
    "circle g 80.0,20 5 op=engrave,power=40",
  ])
    == refused([
      "line 3: the score b repeats the score a on line 2",
      "line 4: the score c repeats the score a on line 2",
      "line 8: the engrave g repeats the engrave f on line 7",
    ])
}

test "an outline that goes beyond the bed is refused" {
  expect report_on("bed=600x400", [
    "rect a -50,10 14000,30 op=cut",
    "circle b 590,100 10.001 op=score",
    "circle c 590,200 10 op=cut",
    "polygon d 10,390 30,390 20,400.001 op=engrave",
  ])
    == refused([
      "line 2: a goes beyond the bed of 600 x 400 mm",
      "line 3: b goes beyond the bed of 600 x 400 mm",
      "line 5: d goes beyond the bed of 600 x 400 mm",
    ])
}

test "cuts that are nearer than the gap are refused, side by side or one inside the other" {
  expect report_on("gap=0.2", [
    "rect a 0,0 30,10 op=cut",
    "rect b 0,10.001 10,20 op=cut",
    "rect c 30.12,10.16 40,20 op=cut",
    "circle d 20,5 4.801 op=cut",
    "circle e 60,10 5 op=cut",
    "circle f 60,10 4.9 op=cut",
  ])
    == refused([
      "line 3: the cut b is less than 0.2 mm from the cut a on line 2",
      "line 5: the cut d is less than 0.2 mm from the cut a on line 2",
      "line 7: the cut f is less than 0.2 mm from the cut e on line 6",
    ])
}

test "one line's refusals are the bed, then a clash or a repeat, and then its settings" {
  expect report_on("bed=100x50.5,gap=0.2", [
    "rect a 0,0 30,10 op=cut",
    "rect b 40,0 60,10 op=cut",
    "rect c 30.1,-1 40,10 op=cut,power=99",
  ])
    == refused([
      "line 4: c goes beyond the bed of 100 x 50.5 mm",
      "line 4: the cut c crosses or touches the cut b on line 3",
      "line 4: power=99 is beyond the card's limits of 40..90",
    ])

  expect report_on("bed=9x9", ["circle a 0,0 1 op=score", "circle b 0,0 1 op=score,passes=3"])
    == refused([
      "line 2: a goes beyond the bed of 9 x 9 mm",
      "line 3: b goes beyond the bed of 9 x 9 mm",
      "line 3: the score b repeats the score a on line 2",
      "line 3: passes=3 is beyond the card's limits of 1..2",
    ])
}

test "a job may fill the bed and leave just the gap, on a card with an operation commented out" {
  card = [
    "machine travel=200,spacing=0.1,bed=60x60,gap=0.2",
    "material ply",
    "  cut power=40..90,speed=5..30,passes=1..3 defaults power=70,speed=12,passes=1",
    "  # engrave power=10..50,speed=100..400,passes=1",
    "  score power=5..30,speed=50..200,passes=1..2 defaults power=15,speed=100,passes=1\n",
  ].join("\n")

  job = [
    "material ply",
    "rect tile 0,0 60,60 op=cut",
    "circle hole 30,30 29.8 op=cut",
    "circle rim 30,30 29.8 op=score",
  ]

  expect verdict_on(card, job.join("\n")) == approved([
    "Step  Outline  Line  Operation  Power  Speed  Passes  Start    Seconds",
    "   1  rim         4  score         15    100       1  59.8,30      1.9",
    "   2  hole        3  cut           70     12       1  59.8,30     15.6",
    "   3  tile        2  cut           70     12       1  0,0         20.0",
    "",
    "Travel: 133.8 mm in 0.7 s",
    "Estimated time: 38 s",
  ])
}

test "with an unlisted material, the bed and the cuts are judged, but not the settings" {
  job = [
    "rect a 0,0 30,10 op=cut,power=99",
    "circle b 30,5 2 op=cut",
    "material pvc",
    "rect c 590,0 601,10 op=score",
    "material ply",
  ]

  expect verdict_on(shop_card("bed=600x400"), job.join("\n")) == refused([
    "line 2: the cut b crosses or touches the cut a on line 1",
    "line 3: pvc isn't on the card (it lists ply, slate)",
    "line 4: c goes beyond the bed of 600 x 400 mm",
    "line 5: the job already has a material",
  ])
}

test "an engraving over a piece runs first, but not a score around it, with any line endings" {
  job = "rect piece 10,10 20,20 op=cut # the piece\r"
    + "rect fill 25,25 5,5 op=engrave\r\n"
    + "rect border 60,60 2,2 op=score,\u{2028}"
    + "material ply\n"

  expect verdict_on(shop_card(), job) == approved([
    "Step  Outline  Line  Operation  Power  Speed  Passes  Start  Seconds",
    "   1  fill        2  engrave       25    300       1  25,25     13.3",
    "   2  piece       1  cut           70     12       1  10,10      3.3",
    "   3  border      3  score         15    100       1  60,60      2.3",
    "",
    "Travel: 127.3 mm in 0.6 s",
    "Estimated time: 20 s",
  ])
}

test "marks that differ by a micrometer aren't repeats" {
  marks = ["rect a 0,0 10,10 op=engrave,passes=2", "rect b 0,0 10,10.001 op=engrave,passes=2"]
  expect printed_rows(report_on("", marks), ["Outline"]) == [["a"], ["b"]]
}

test "a mark that's beside a piece may run after it's cut, even within the gap" {
  report = report_on("gap=1", ["rect piece 0,0 10,10 op=cut", "rect mark 10.001,0 20,10 op=score"])
  expect printed_rows(report, ["Outline"]) == [["piece"], ["mark"]]
}
