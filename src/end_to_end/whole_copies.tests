// Jobs with whole=yes: the turns that copies take, their extra work, and when no order is safe.
import random
import ./helpers { approved, printed_rows, refused, report_on, tag_part }
import ./job_model { ModelJob, has_safe_order }

const plain_tag_part = """
  part tag
    rect edge 0,0 30,20 op=cut
    circle hole 5,5 2 op=cut
  end
  """

// Its band reaches 15 mm past its edge.
const banded_tag_part = """
  part tag
    rect edge 0,0 30,20 op=cut
    rect band 20,5 45,9 op=score
  end
  """

const coaster_part = """
  part coaster
    circle edge 45,45 45 op=cut
    rect logo 30,35 60,55 op=engrave
  end
  """

test "whole copies are finished one at a time" {
  expect report_on("", [coaster_part, "place coaster 5,5 copies=4,across=2,step=95x95,whole=yes"])
    == approved([
      "Step  Outline          Line  Operation  Power  Speed  Passes  Start    Seconds",
      "   1  coaster[1].logo     4  engrave       25    300       1  35,40       20.0",
      "   2  coaster[1].edge     3  cut           70     12       1  95,50       23.6",
      "   3  coaster[2].logo     4  engrave       25    300       1  130,40      20.0",
      "   4  coaster[2].edge     3  cut           70     12       1  190,50      23.6",
      "   5  coaster[3].logo     4  engrave       25    300       1  35,135      20.0",
      "   6  coaster[3].edge     3  cut           70     12       1  95,145      23.6",
      "   7  coaster[4].logo     4  engrave       25    300       1  130,135     20.0",
      "   8  coaster[4].edge     3  cut           70     12       1  190,145     23.6",
      "",
      "Travel: 546.0 mm in 2.7 s",
      "Estimated time: 2 min 57 s",
    ])
}

test "whole copies run in the order of their numbers, though the last is nearest" {
  expect report_on("", [tag_part, "place tag 210,10 whole=yes,copies=3,step=-100x0"]) == approved([
    "Step  Outline      Line  Operation  Power  Speed  Passes  Start   Seconds",
    "   1  tag[1].hole     4  cut           70     12       1  217,15      1.0",
    "   2  tag[1].edge     3  cut           80     12       2  210,10     16.7",
    "   3  tag[2].hole     4  cut           70     12       1  117,15      1.0",
    "   4  tag[2].edge     3  cut           80     12       2  110,10     16.7",
    "   5  tag[3].hole     4  cut           70     12       1  17,15       1.0",
    "   6  tag[3].edge     3  cut           80     12       2  10,10      16.7",
    "",
    "Travel: 429.6 mm in 2.1 s",
    "Estimated time: 55 s",
  ])
}

test "with whole=no, the nearest copy runs first" {
  expect report_on("", [tag_part, "place tag 210,10 whole=no,copies=3,step=-100x0"]) == approved([
    "Step  Outline      Line  Operation  Power  Speed  Passes  Start   Seconds",
    "   1  tag[3].hole     4  cut           70     12       1  17,15       1.0",
    "   2  tag[3].edge     3  cut           80     12       2  10,10      16.7",
    "   3  tag[2].hole     4  cut           70     12       1  117,15      1.0",
    "   4  tag[2].edge     3  cut           80     12       2  110,10     16.7",
    "   5  tag[1].hole     4  cut           70     12       1  217,15      1.0",
    "   6  tag[1].edge     3  cut           80     12       2  210,10     16.7",
    "",
    "Travel: 262.7 mm in 1.3 s",
    "Estimated time: 54 s",
  ])
}

test "an ordinary outline may run between whole copies" {
  expect report_on("", [
    tag_part,
    "place tag 10,10 copies=2,step=200x0,whole=yes",
    "circle disc 110,20 5 op=cut",
  ])
    == approved([
      "Step  Outline      Line  Operation  Power  Speed  Passes  Start   Seconds",
      "   1  tag[1].hole     4  cut           70     12       1  17,15       1.0",
      "   2  tag[1].edge     3  cut           80     12       2  10,10      16.7",
      "   3  disc            7  cut           70     12       1  115,20      2.6",
      "   4  tag[2].hole     4  cut           70     12       1  217,15      1.0",
      "   5  tag[2].edge     3  cut           80     12       2  210,10     16.7",
      "",
      "Travel: 247.5 mm in 1.2 s",
      "Estimated time: 39 s",
    ])
}

test "nothing interrupts a single whole copy, even if it's on the way" {
  expect report_on("", [
    "part ruler",
    "  rect edge 200,0 0,20 op=cut",
    "  circle hole 10,10 2 op=cut",
    "end",
    "place ruler 10,10 whole=yes",
    "circle dot 100,40 3 op=score",
  ])
    == approved([
      "Step  Outline        Line  Operation  Power  Speed  Passes  Start   Seconds",
      "   1  ruler[1].hole     4  cut           70     12       1  22,20       1.0",
      "   2  ruler[1].edge     3  cut           70     12       1  210,10     36.7",
      "   3  dot               7  score         15    100       1  103,40      0.2",
      "",
      "Travel: 329.1 mm in 1.6 s",
      "Estimated time: 40 s",
    ])
}

test "the whole copies of two lines may take turns" {
  expect report_on("", [
    tag_part,
    "place tag 110,10 copies=2,step=200x0,whole=yes",
    "place tag 40,10 copies=2,step=200x0,mirror=yes,whole=yes",
  ])
    == approved([
      "Step  Outline      Line  Operation  Power  Speed  Passes  Start   Seconds",
      "   1  tag[3].hole     4  cut           70     12       1  37,15       1.0",
      "   2  tag[3].edge     3  cut           80     12       2  40,10      16.7",
      "   3  tag[1].hole     4  cut           70     12       1  117,15      1.0",
      "   4  tag[1].edge     3  cut           80     12       2  110,10     16.7",
      "   5  tag[4].hole     4  cut           70     12       1  237,15      1.0",
      "   6  tag[4].edge     3  cut           80     12       2  240,10     16.7",
      "   7  tag[2].hole     4  cut           70     12       1  317,15      1.0",
      "   8  tag[2].edge     3  cut           80     12       2  310,10     16.7",
      "",
      "Travel: 350.2 mm in 1.8 s",
      "Estimated time: 1 min 13 s",
    ])
}

test "whole follows the rules of the other options" {
  expect report_on("", [
    tag_part,
    "place tag 0,0 whole=always",
    "place tag 0,30 whole=yes,whole=no",
    "place tag 0,60 whole",
    "place tag 0,90 hole=yes",
    "place tag 0,120 copies=2,step=30x0,whole=yes",
  ])
    == refused([
      `line 6: whole "always" isn't yes or no`,
      "line 7: whole is given more than once",
      `line 8: whole needs "=" and a value`,
      `line 9: unknown option "hole" (the options are copies, across, step, mirror, turn, whole)`,
      "line 10: the cut tag[2].edge crosses or touches the cut tag[1].edge on line 10",
    ])
}

test "each name runs right before its coaster" {
  expect report_on("", [
    coaster_part,
    "place coaster 5,5 copies=4,across=2,step=95x95,whole=yes",
    "rect name1 30,20 60,30 op=engrave",
    "rect name2 125,20 155,30 op=engrave",
    "rect name3 30,115 60,125 op=engrave",
    "rect name4 125,115 155,125 op=engrave",
  ])
    == approved([
      "Step  Outline          Line  Operation  Power  Speed  Passes  Start    Seconds",
      "   1  name1               7  engrave       25    300       1  30,20       10.0",
      "   2  coaster[1].logo     4  engrave       25    300       1  35,40       20.0",
      "   3  coaster[1].edge     3  cut           70     12       1  95,50       23.6",
      "   4  name2               8  engrave       25    300       1  125,20      10.0",
      "   5  coaster[2].logo     4  engrave       25    300       1  130,40      20.0",
      "   6  coaster[2].edge     3  cut           70     12       1  190,50      23.6",
      "   7  name3               9  engrave       25    300       1  30,115      10.0",
      "   8  coaster[3].logo     4  engrave       25    300       1  35,135      20.0",
      "   9  coaster[3].edge     3  cut           70     12       1  95,145      23.6",
      "  10  name4              10  engrave       25    300       1  125,115     10.0",
      "  11  coaster[4].logo     4  engrave       25    300       1  130,135     20.0",
      "  12  coaster[4].edge     3  cut           70     12       1  190,145     23.6",
      "",
      "Travel: 619.4 mm in 3.1 s",
      "Estimated time: 3 min 37 s",
    ])
}

test "each of 24 names runs right before its coaster, though the next name is nearer" {
  names = List.filled_by(24, i => {
    (x, y) = (i % 6 * 95, i / 6 * 95)
    "rect name{i + 1} {x + 30},{y + 20} {x + 60},{y + 30} op=engrave"
  })

  report = report_on("", [
    coaster_part,
    "place coaster 5,5 copies=24,across=6,step=95x95,whole=yes",
    names.join("\n"),
  ])

  expect printed_rows(report, ["Outline"]).map(row => row[0].cut('.').0).join(" ")
    == List.filled_by(24, i => "name{i + 1} coaster[{i + 1}] coaster[{i + 1}]").join(" ")
}

test "a copy that isn't whole may be a whole copy's extra work" {
  expect report_on("", [
    plain_tag_part,
    "part stamp",
    "  circle ring 0,0 3 op=score",
    "end",
    "place tag 210,10 copies=3,step=-100x0,whole=yes",
    "place stamp 30,20 copies=3,step=100x0",
  ])
    == approved([
      "Step  Outline        Line  Operation  Power  Speed  Passes  Start   Seconds",
      "   1  stamp[3].ring     7  score         15    100       1  233,20      0.2",
      "   2  tag[1].hole       4  cut           70     12       1  217,15      1.0",
      "   3  tag[1].edge       3  cut           70     12       1  210,10      8.3",
      "   4  stamp[2].ring     7  score         15    100       1  133,20      0.2",
      "   5  tag[2].hole       4  cut           70     12       1  117,15      1.0",
      "   6  tag[2].edge       3  cut           70     12       1  110,10      8.3",
      "   7  stamp[1].ring     7  score         15    100       1  33,20       0.2",
      "   8  tag[3].hole       4  cut           70     12       1  17,15       1.0",
      "   9  tag[3].edge       3  cut           70     12       1  10,10       8.3",
      "",
      "Travel: 465.2 mm in 2.3 s",
      "Estimated time: 31 s",
    ])
}

test "work on two whole copies is the extra work of neither, and nor is a cut around them" {
  expect report_on("", [
    plain_tag_part,
    "place tag 110,10 copies=2,step=-100x0,whole=yes",
    "rect band 35,26 115,28 op=score",
    "circle window 28,18 3 op=cut",
    "circle dot 128,18 3 op=engrave",
    "rect frame 2,2 150,40 op=cut",
  ])
    == approved([
      "Step  Outline      Line  Operation  Power  Speed  Passes  Start   Seconds",
      "   1  band            7  score         15    100       1  35,26       1.6",
      "   2  dot             9  engrave       25    300       1  131,18      0.9",
      "   3  tag[1].hole     4  cut           70     12       1  117,15      1.0",
      "   4  tag[1].edge     3  cut           70     12       1  110,10      8.3",
      "   5  window          8  cut           70     12       1  31,18       1.6",
      "   6  tag[2].hole     4  cut           70     12       1  17,15       1.0",
      "   7  tag[2].edge     3  cut           70     12       1  10,10       8.3",
      "   8  frame          10  cut           70     12       1  2,2        31.0",
      "",
      "Travel: 276.5 mm in 1.4 s",
      "Estimated time: 55 s",
    ])
}

test "work on a whole copy that lies within another's cut is the extra work of neither" {
  expect report_on("", [
    "part tray",
    "  rect edge 0,0 200,60 op=cut",
    "end",
    "part tag",
    "  rect edge 0,40 30,0 op=cut",
    "end",
    "place tray 2,2 whole=yes",
    "place tag 120,10 copies=2,step=-100x0,whole=yes",
    "circle name1 135,16 3 op=engrave",
    "circle name2 35,16 3 op=engrave",
  ])
    == approved([
      "Step  Outline       Line  Operation  Power  Speed  Passes  Start   Seconds",
      "   1  name2           11  engrave       25    300       1  38,16       0.9",
      "   2  name1           10  engrave       25    300       1  138,16      0.9",
      "   3  tag[1].edge      6  cut           70     12       1  120,50     11.7",
      "   4  tag[2].edge      6  cut           70     12       1  20,50      11.7",
      "   5  tray[1].edge     3  cut           70     12       1  2,2        43.3",
      "",
      "Travel: 331.0 mm in 1.7 s",
      "Estimated time: 1 min 10 s",
    ])
}

fn no_safe_order(line: Int, work: Str, drawn_on: Int, piece: Str) -> Text {
  "line {line}: whole=yes leaves no safe order, since the {work}, drawn on line {drawn_on}, "
    + "has to run before the cut {piece}"
}

test "whole copies are refused if a later one marks an earlier one, but not the other way round" {
  expect report_on("", [banded_tag_part, "place tag 0,0 copies=3,step=-40x0,whole=yes"])
    == refused([no_safe_order(6, "score tag[2].band", 4, "tag[1].edge")])
  expect report_on("", [banded_tag_part, "place tag 0,0 copies=3,step=-40x0"]).exit_code == 0
  expect report_on("", [banded_tag_part, "place tag 0,0 copies=3,step=40x0,whole=yes"]).exit_code
    == 0
}

test "whole copies are refused if a background bleeds onto the copy before" {
  expect report_on("", [
    "part p\nrect e 0,0 10,10 op=cut\nrect bg -1,-1 11,11 op=engrave\nend",
    "place p 5,5 copies=2,step=11x0,whole=yes",
  ]) == refused([no_safe_order(6, "engrave p[2].bg", 4, "p[1].e")])
}

test "a whole copy is refused if another cut has to run between two of its own" {
  lines = [
    "part ring\ncircle rim 0,0 40 op=cut\ncircle bore 0,0 10 op=cut\nend",
    "place ring 50,50 whole=yes",
    "place ring 150,50 whole=yes",
    "rect sheet 0,0 200,100 op=cut",
  ].join("\n")

  expect report_on("", [lines, "circle groove 50,50 20 op=cut"])
    == refused([no_safe_order(6, "cut groove", 9, "ring[1].rim")])
  expect report_on("", [lines, "circle groove 50,50 20 op=score"]).exit_code == 0
  expect report_on("", [lines, "circle groove 50,50 20 op=cut,power=95"])
    == refused(["line 9: power=95 is beyond the card's limits of 40..90"])
}

test "a cut between two of a whole copy's own is blamed on just that copy's line" {
  expect report_on("", [
    "part ring",
    "  circle rim 0,0 40 op=cut",
    "  circle bore 0,0 10 op=cut",
    "end",
    "place ring 50,50 whole=yes",
    "place ring 150,50 whole=yes",
    "circle groove 150,50 20 op=cut",
  ]) == refused([no_safe_order(7, "cut groove", 8, "ring[2].rim")])
}

test "two lines whose whole copies mark each other are both refused, and either may give way" {
  (left, right) = (each("yes", "no"), each("yes", "no"))
  report = report_on("", [
    banded_tag_part,
    "place tag 0,0 whole={left}",
    "place tag 70,0 mirror=yes,whole={right}",
  ])
  if left == "no" or right == "no" {
    expect report.exit_code == 0
  } else {
    expect report == refused([
      no_safe_order(6, "score tag[2].band", 4, "tag[1].edge"),
      no_safe_order(7, "score tag[1].band", 4, "tag[2].edge"),
    ])
  }
}

test "whole copies run safely, in turn, unchanged and right after their extra work, if they can" (
  seed: u64,
) {
  var rng = random.new(seed), whole_lines = List<Int>()
  job = ModelJob.draw_crowded(edit rng)
  for at, line in job.lines {
    if line.starts_with("place") and rng.below(3) > 0 { whole_lines.push(at + 2) }
  }

  // Taking whole=yes off the lines that are refused is always enough.
  if not has_safe_order(job.tasks(whole_lines)) {
    refusal = job.report(whole_lines)
    blamed = whole_lines.filter(line => refusal.stdout.contains("  line {line}: whole=yes leaves"))
    expect refusal.exit_code == 1 and refusal.stdout.lines().size == blamed.size + 1
    whole_lines.retain(line => not blamed.has(line))
  }

  report = job.report(whole_lines)
  expect report.exit_code == 0
  headings = ["Outline", "Line", "Operation", "Power", "Speed", "Passes", "Start", "Seconds"]
  rows = printed_rows(report, headings)
  expect rows.sorted() == printed_rows(job.report([]), headings).sorted()

  names = rows.map(row => row[0])
  for work in job.outlines {
    for piece in job.outlines {
      if work.burns(piece) { expect work.step_in(names) <= piece.step_in(names) }
    }
  }

  var last_steps = Map<Int, Int>()
  tasks = job.tasks(whole_lines)
  for task in tasks {
    line = task.whole_line else continue
    steps = task.outlines.map(outline => outline.step_in(names)).sorted()
    expect steps.last() == steps[0] + steps.size - 1
    if last_steps.get(line) is some(last) { expect last < steps[0] }
    last_steps[line] = steps[steps.size - 1]

    extra = task.extra_work(tasks).map(outline => outline.step_in(names)).sorted()
    expect extra == List.filled_by(extra.size, i => steps[0] - extra.size + i)
  }
}
