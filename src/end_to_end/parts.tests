// Jobs that draw a part once, and place copies of it.
import random
import ./helpers { approved, printed_rows, refused, report_on, tag_part }
import ./job_model { ModelJob }

test "a part that's never placed, a stray end and an empty part are refused" {
  expect report_on("", [
    "rect base 0,0 50,50 op=cut",
    "part lid",
    "  rect edge 0,0 50,50 op=cut",
    "end",
    "end",
    "part blank",
    "end",
  ])
    == refused([
      "line 3: the part lid is never placed",
      "line 6: there's no part to end",
      "line 7: the part blank has no outlines",
    ])
}

test "a place line within a part that has no end is refused, and so is the part" {
  expect report_on("", ["part tag", "  rect edge 0,0 30,20 op=cut", "place tag 10,10"])
    == refused(["line 2: the part tag has no end", "line 4: a place line can't be within a part"])
}

test "each outline of each copy is a step, with the line where it's drawn" {
  expect report_on("bed=600x400,gap=0.2", [
    tag_part,
    "place tag 10,10 copies=3,across=2,step=40x100",
  ])
    == approved([
      "Step  Outline      Line  Operation  Power  Speed  Passes  Start   Seconds",
      "   1  tag[1].hole     4  cut           70     12       1  17,15       1.0",
      "   2  tag[1].edge     3  cut           80     12       2  10,10      16.7",
      "   3  tag[2].hole     4  cut           70     12       1  57,15       1.0",
      "   4  tag[2].edge     3  cut           80     12       2  50,10      16.7",
      "   5  tag[3].hole     4  cut           70     12       1  17,115      1.0",
      "   6  tag[3].edge     3  cut           80     12       2  10,110     16.7",
      "",
      "Travel: 205.8 mm in 1.0 s",
      "Estimated time: 54 s",
    ])
}

test "a part's settings are refused once, and each place line for its first misfit" {
  expect report_on("bed=600x400", [
    "part coaster",
    "  circle edge 45,45 45 op=cut,power=95",
    "  rect logo 30,35 60,55 op=engrave",
    "end",
    "place coaster 5,5 copies=6,across=3,step=90x95",
    "place coaster 325,205 copies=8,across=4,step=95x95",
  ])
    == refused([
      "line 3: power=95 is beyond the card's limits of 40..90",
      "line 6: the cut coaster[2].edge crosses or touches the cut coaster[1].edge on line 6",
      "line 7: coaster[9].edge goes beyond the bed of 600 x 400 mm",
    ])
}

test "copies are mirrored, and then turned" {
  expect report_on("", [
    "part flag",
    "  polygon edge 2,1 32,1 2,21 op=cut",
    "  circle dot 8,6 2 op=engrave",
    "end",
    "place flag 50,50 turn=90",
    "place flag 150,50 mirror=yes",
    "place flag 250,50 turn=90,mirror=yes",
    "place flag 350,50 turn=270,mirror=no",
  ])
    == approved([
      "Step  Outline       Line  Operation  Power  Speed  Passes  Start   Seconds",
      "   1  flag[1].dot      4  engrave       25    300       1  46,58       0.4",
      "   2  flag[1].edge     3  cut           70     12       1  49,52       7.2",
      "   3  flag[2].dot      4  engrave       25    300       1  144,56      0.4",
      "   4  flag[2].edge     3  cut           70     12       1  148,51      7.2",
      "   5  flag[3].dot      4  engrave       25    300       1  246,42      0.4",
      "   6  flag[3].edge     3  cut           70     12       1  249,48      7.2",
      "   7  flag[4].dot      4  engrave       25    300       1  358,42      0.4",
      "   8  flag[4].edge     3  cut           70     12       1  351,48      7.2",
      "",
      "Travel: 405.7 mm in 2.0 s",
      "Estimated time: 32 s",
    ])
}

test "a copy may lie in another's hole, and on a larger piece" {
  expect report_on("bed=100x100,gap=0.2", [
    "rect sheet 0,0 100,100 op=cut",
    "part ring",
    "  circle rim 0,0 40 op=cut",
    "  circle bore 0,0 30 op=cut,speed=10",
    "end",
    "part chip",
    "  rect edge -10,-5 10,5 op=cut",
    "  rect logo -6,-3 6,3 op=engrave",
    "end",
    "place ring 50,50",
    "place chip 50,50 turn=180",
  ])
    == approved([
      "Step  Outline       Line  Operation  Power  Speed  Passes  Start  Seconds",
      "   1  chip[1].logo     9  engrave       25    300       1  56,53      2.4",
      "   2  chip[1].edge     8  cut           70     12       1  60,55      5.0",
      "   3  ring[1].bore     5  cut           70     10       1  80,50     18.8",
      "   4  ring[1].rim      4  cut           70     12       1  90,50     20.9",
      "   5  sheet            2  cut           70     12       1  0,0       33.3",
      "",
      "Travel: 215.1 mm in 1.1 s",
      "Estimated time: 1 min 22 s",
    ])
}

test "the gap and repeats are judged between copies, and against later lines" {
  expect report_on("gap=0.2", [
    "part tile",
    "  rect edge 0,0 20,10 op=cut",
    "end",
    "part mark",
    "  rect box -5,-5 5,5 op=score",
    "end",
    "place tile 100,0 copies=3,step=-20.2x0",
    "circle peg 69.6,15.1 5 op=cut",
    "place mark 200,50",
    "place mark 200,50 turn=90",
  ])
    == refused([
      "line 9: the cut peg is less than 0.2 mm from the cut tile[3].edge on line 8",
      "line 11: the score mark[2].box repeats the score mark[1].box on line 10",
    ])
}

test "each faulty place line is refused, and uses no numbers" {
  expect report_on("bed=600x400", [
    "part tag",
    "  rect edge 0,0 30,20 op=cut",
    "  circle hole 5,5 2 op=cut,pases=2",
    "end",
    "place tag 0,0 copys=4,step=40x0",
    "place tag 0,30 turn=90,turn=180",
    "place tag 0,60 copies=4",
    "place tag 0,90 copies=1000000000,step=40x0",
    "place tga 0,120",
    "place tag 580,150",
  ])
    == refused([
      `line 4: unknown option "pases" (the options are op, power, speed, passes)`,
      `line 6: unknown option "copys" (the options are copies, across, step, mirror, turn, whole)`,
      "line 7: turn is given more than once",
      "line 8: step isn't given, and several copies need it",
      "line 9: the job's copies would have more than 10000 outlines",
      "line 10: there's no part tga above this line",
      "line 11: tag[1].edge goes beyond the bed of 600 x 400 mm",
    ])
}

test "each faulty length or shape is refused, on an outline's line or on a place line" {
  expect report_on("", [
    "rect a 0,0 100000.001,10 op=cut",
    "circle b 5,5 0 op=cut",
    "polygon c 0,0 9,9 9,0 0,9 op=cut",
    "polygon 0,0 9,0 9,9 0,9 op=cut",
    "part p",
    "  rect e 0,0 30,20 op=cut",
    "end",
    "place p 0,0 copies=2,step=40",
    "place p 0,0 copies=2,step=40x0.0001",
    "place p 99970.001,0",
    "place p 99970,0",
  ])
    == refused([
      `line 2: "100000.001" isn't a length from -100000 to 100000 mm, with up to 3 decimals`,
      "line 3: the radius has to be above 0",
      "line 4: the polygon crosses or touches itself",
      `line 5: expected the polygon's name, with no "," in it, but found "0,0"`,
      `line 9: expected step=DXxDY, but found "40"`,
      `line 10: "0.0001" isn't a length from -100000 to 100000 mm, with up to 3 decimals`,
      "line 11: a copy would have a corner or center beyond -100000 to 100000 mm",
    ])
}

test "a job with parts is approved, ordered, timed or refused as if it were written out by hand" (
  seed: u64,
) {
  var rng = random.new(seed)
  mm = [0.001, 1.0, 100.0][rng.below(3)]
  job = ModelJob.draw(mm, [2, 30, 100][rng.below(3)], edit rng)
  (side, gap) = ((600.0 * mm).to_fixed(3), mm.to_fixed(3))
  limits = ["", "bed={side}x{side}", "bed={side}x{side},gap={gap}"][rng.below(3)]
  placed = report_on(limits, [job.lines.join("\n")])
  by_hand = report_on(limits, [job.by_hand.join("\n")])
  expect placed.exit_code == by_hand.exit_code
  if placed.exit_code != 0 {
    expect placed.stdout.lines()[1..].map(line => Text(line.trim()))
      == job.expected_refusals(by_hand.stdout)
    return
  }

  headings = ["Step", "Outline", "Operation", "Power", "Speed", "Passes", "Start", "Seconds"]
  expect printed_rows(placed, headings) == printed_rows(by_hand, headings)
  expect printed_rows(placed, ["Line"]).map(row => row[0])
    == printed_rows(by_hand, ["Line"]).map(row => "{job.origin_of(row[0]).0}")
  expect placed.stdout.lines().last_items(2) == by_hand.stdout.lines().last_items(2)
}
