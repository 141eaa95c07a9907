// These tests run the real main on a simulated machine.
import random
import server/scenarios { CommandResult, run_command, write_file }
import ./end_to_end/card_model { Knob, ModelCard, ModelLine, job_of, materials }
import ./end_to_end/helpers { approved, printed_rows, refused, report_on, tag_part }
import ./end_to_end/job_model { ModelJob, has_safe_order }

const shop: Str = embed "../examples/shop.card"
const tag: Str = embed "../examples/tag.job"
const tag_report: Str = embed "../examples/tag.out"
const slips: Str = embed "../examples/slips.job"

fn with_tool(scene: fn()) {
  scenarios.run(
    main,
    autostart: false,
    files: [("card", shop), ("tag", tag), ("slips", slips)],
    scene,
  )
}

// What the command prints for a good card, with no machine to simulate. This lets the tests in
// end_to_end/ reach `judge`.
pub fn verdict_on(card: Str, job: Str) -> CommandResult {
  verdict = judge(cards.read(card), job)
  CommandResult { exit_code: verdict.exit_code, stdout: verdict.report }
}

test "a good job gets its run order and its time" with scenarios {
  with_tool(() => {
    expect run_command("card tag") == CommandResult { stdout: tag_report }
  })
}

test "the times are those of the card's own machine, and a start keeps its signs" {
  card = shop.replace("travel=200,spacing=0.1", "spacing=0.5,travel=25")
  report = verdict_on(card, "material slate\nrect a -30,-40 70,0 op=engrave,power=20")

  // That's 80 lines of 100 mm at 200 mm/s.
  expect printed_rows(report, ["Start", "Seconds"]) == [["-30,-40", "40.0"]]
  expect report.stdout.ends_with("Travel: 50.0 mm in 2.0 s\nEstimated time: 42 s\n")
}

test "a refused job gets every refusal, and no run order" with scenarios {
  with_tool(() => {
    expect run_command("card slips") == refused([
      `line 4: unknown option "pases" (the options are op, power, speed, passes)`,
      "line 5: power is given more than once",
      "line 6: power=75 is beyond the card's limits of 10..50",
    ])

    write_file("job", "{tag}circle extra 200,30 5 op=cut,passes=4\n")
    expect run_command("card job")
      == refused(["line 10: passes=4 is beyond the card's limits of 1..3"])

    write_file("job", "")
    expect run_command("card job")
      == refused(["the job has no outlines", "the job has no material line"])
  })
}

test "a job can't send control codes to the terminal" with scenarios {
  with_tool(() => {
    write_file("job", tag.replace("plywood-3mm", "pvc\u{1b}[2J"))
    expect run_command("card job")
      == refused(["line 2: pvc\u{fffd}[2J isn't on the card (it lists plywood-3mm, slate)"])

    write_file("job", tag.replace("bore", "bor\u{1b}"))
    expect run_command("card job").stdout == tag_report.replace("bore", "bor\u{fffd}")
  })
}

test "a missing file or a faulty card gives no verdict" with scenarios {
  with_tool(() => {
    for arguments in ["card x", "x tag"] {
      expect run_command(arguments)
        == CommandResult { exit_code: 2, stderr: "lasercheck: \"x\": no such file or folder\n" }
    }

    write_file("card", "material oak")
    expect run_command("card tag") == CommandResult {
      exit_code: 2,
      stderr: "lasercheck: the card can't be used: there's no machine line\n",
    }
  })
}

// Stet damages no input of a test that calls C, so this test does it.
test "a damaged card or job never causes a panic" (is_card: Bool, position: u16, new_byte: u8?) {
  var damaged = copy (if is_card { shop } else { tag }).bytes
  at = Int(position) % damaged.size
  if new_byte is some(byte) { damaged[at] = byte } else { _ = damaged.remove(at) }
  text = damaged.utf8_lossy()
  card = cards.read(if is_card { text } else { shop }) catch _ { return }
  verdict = judge(card, if is_card { tag } else { text })
  expect verdict.report.contains("Estimated time") == (verdict.exit_code == 0)
}

const line_endings: List<Text> = [
  "\n",
  "\r\n",
  "\r",
  "\u{b}",
  "\u{c}",
  "\u{85}",
  "\u{2028}",
  "\u{2029}",
]

// A job is judged by the machine, and by the recipes that it uses. It's refused if one is missing.
test "a card that's cut short anywhere is faulty, or only lacks whole recipes" (seed: u64) {
  var rng = random.new(seed)
  var lines = ModelCard.draw(edit rng).text.lines()[1..].map(line => Text(line))
  lines.insert(rng.below(lines.size + 1), "machine travel=200,spacing=0.1,gap=0.25,bed=600x400")
  for edit line in lines { line.add(line_endings[rng.below(line_endings.size)]) }
  (text, damaged) = (lines.join(""), rng.below(lines.size))
  (full, start) = (cards.read(text), lines[..damaged].sum(line => line.size))
  for size in start..start + lines[damaged].size {
    short = cards.read(text.first_bytes(size)) catch _ { continue }
    expect short.machine == full.machine
    for name, material in short.materials {
      for operation, recipe in material.recipes {
        expect full.materials.get(name)?.recipes.get(operation) == recipe
      }
    }
  }
}

test "just the lines that a model refuses are refused, and the rest print their own settings" (
  seed: u64,
) {
  var rng = random.new(seed)
  model = ModelCard.draw(edit rng)
  material = materials[rng.below(3)]
  lines = List.filled_by(12, _ => ModelLine.draw(model, material, edit rng))

  var faulty = List<Text>()
  for i, line in lines {
    if line.settings is none { faulty.push("  line {i + 1}") }
  }

  if not faulty.is_empty() {
    refusal = verdict_on(model.text, job_of(material, lines))
    expect refusal.exit_code == 1
    expect refusal.stdout.lines()[1..].map(line => Text(line.cut(':').0)) == faulty
  }

  good = lines.filter(line => line.settings is not none)
  if good.is_empty() { return }
  var expected = List<List<Text>>()
  for i, line in good {
    var row: List<Text> = ["n{i + 1}", "{i + 1}", line.operation]
    row.extend(line.settings else panic("the line is good"))
    expected.push(row)
  }

  verdict = verdict_on(model.text, job_of(material, good))
  headings = ["Outline", "Line", "Operation"] + Knob.all.map(knob => knob.heading)
  expect verdict.exit_code == 0
  expect printed_rows(verdict, headings).sorted() == expected.sorted()
  expect verdict_on(model.text, job_of("OAK", good)).exit_code == 1
}

test "an operation that has lost its material line makes the card faulty" with scenarios {
  card = [
    "machine travel=200,spacing=0.1",
    "material slate",
    "  engrave power=10..50,speed=100..400,passes=1..2 defaults power=25,speed=300,passes=1",
    each("# material acrylic", ""),
    "  cut power=40..90,speed=5..30,passes=1..3 defaults power=70,speed=12,passes=1",
  ].join("\n")

  with_tool(() => {
    write_file("card", card)
    write_file("job", "material slate\nrect a 0,0 30,10 op=cut\n")
    expect run_command("card job") == CommandResult {
      exit_code: 2,
      stderr: "lasercheck: the card can't be used: "
        + "line 5: cut is under no material, since the lines of slate end at line 4\n",
    }
  })
}

test "a card that's cut short within its last line gives no verdict" with scenarios {
  machine = "machine travel=200,spacing=0.1,"
  ply = "material ply\n  cut power=40..90,speed=1..30,passes=1..3 defaults power=70,passes=1,speed="

  // The first has lost the 2 of its speed, and the second its bed and gap.
  (card, line) = each(("{machine}\n{ply}1", 3), ("{ply}12\n\n{machine}", 4))
  with_tool(() => {
    write_file("card", card)
    write_file("job", "material ply\nrect a 0,0 890,10 op=cut\n")
    expect run_command("card job") == CommandResult {
      exit_code: 2,
      stderr: "lasercheck: the card can't be used: "
        + "line {line}: this line has no line ending, so the card may have been cut short\n",
    }
  })
}

test "a card may end with CR, and a job needs no final line ending" {
  card = "machine travel=200,spacing=0.1,\rmaterial ply\r"
    + "  cut power=40..90,speed=1..30,passes=1..3 defaults power=70,passes=1,speed=12\r"

  expect verdict_on(card, "material ply\nrect a 0,0 10,10 op=cut") == approved([
    "Step  Outline  Line  Operation  Power  Speed  Passes  Start  Seconds",
    "   1  a           2  cut           70     12       1  0,0        3.3",
    "",
    "Travel: 0.0 mm in 0.0 s",
    "Estimated time: 3 s",
  ])
}

test "a mark that's repeated is refused, whatever its name and settings" {
  expect report_on("", [
    "rect a 10,10 50,30 op=score,passes=2",
    "rect b 10,10 50,30 op=score,passes=2",
    "polygon c 50,30 50,10 10,10 10,30 op=score",
    "rect d 10,10 50,30 op=engrave",
    "rect e 10,10 50,31 op=score",
    "circle f 80,20 5 op=engrave",
    "circle g 80.0,20 5 op=engrave,power=40",
  ])
    == refused([
      "line 3: the score b repeats the score a on line 2",
      "line 4: the score c repeats the score a on line 2",
      "line 8: the engrave g repeats the engrave f on line 7",
    ])
}

test "an outline that goes beyond the bed is refused" {
  expect report_on("bed=600x400", [
    "rect a -50,10 14000,30 op=cut",
    "circle b 590,100 10.001 op=score",
    "circle c 590,200 10 op=cut",
    "polygon d 10,390 30,390 20,400.001 op=engrave",
  ])
    == refused([
      "line 2: a goes beyond the bed of 600 x 400 mm",
      "line 3: b goes beyond the bed of 600 x 400 mm",
      "line 5: d goes beyond the bed of 600 x 400 mm",
    ])
}

test "cuts that are nearer than the gap are refused, side by side or one inside the other" {
  expect report_on("gap=0.2", [
    "rect a 0,0 30,10 op=cut",
    "rect b 0,10.001 10,20 op=cut",
    "rect c 30.12,10.16 40,20 op=cut",
    "circle d 20,5 4.801 op=cut",
    "circle e 60,10 5 op=cut",
    "circle f 60,10 4.9 op=cut",
  ])
    == refused([
      "line 3: the cut b is less than 0.2 mm from the cut a on line 2",
      "line 5: the cut d is less than 0.2 mm from the cut a on line 2",
      "line 7: the cut f is less than 0.2 mm from the cut e on line 6",
    ])
}

test "one line's refusals are the bed, then a clash or a repeat, and then its settings" {
  expect report_on("bed=100x50.5,gap=0.2", [
    "rect a 0,0 30,10 op=cut",
    "rect b 40,0 60,10 op=cut",
    "rect c 30.1,-1 40,10 op=cut,power=99",
  ])
    == refused([
      "line 4: c goes beyond the bed of 100 x 50.5 mm",
      "line 4: the cut c crosses or touches the cut b on line 3",
      "line 4: power=99 is beyond the card's limits of 40..90",
    ])

  expect report_on("bed=9x9", ["circle a 0,0 1 op=score", "circle b 0,0 1 op=score,passes=3"])
    == refused([
      "line 2: a goes beyond the bed of 9 x 9 mm",
      "line 3: b goes beyond the bed of 9 x 9 mm",
      "line 3: the score b repeats the score a on line 2",
      "line 3: passes=3 is beyond the card's limits of 1..2",
    ])
}

test "a job may fill the bed and leave just the gap, on a card with an operation commented out" {
  card = [
    "machine travel=200,spacing=0.1,bed=60x60,gap=0.2",
    "material ply",
    "  cut power=40..90,speed=5..30,passes=1..3 defaults power=70,speed=12,passes=1",
    "  # engrave power=10..50,speed=100..400,passes=1",
    "  score power=5..30,speed=50..200,passes=1..2 defaults power=15,speed=100,passes=1\n",
  ].join("\n")

  job = [
    "material ply",
    "rect tile 0,0 60,60 op=cut",
    "circle hole 30,30 29.8 op=cut",
    "circle rim 30,30 29.8 op=score",
  ]

  expect verdict_on(card, job.join("\n")) == approved([
    "Step  Outline  Line  Operation  Power  Speed  Passes  Start    Seconds",
    "   1  rim         4  score         15    100       1  59.8,30      1.9",
    "   2  hole        3  cut           70     12       1  59.8,30     15.6",
    "   3  tile        2  cut           70     12       1  0,0         20.0",
    "",
    "Travel: 133.8 mm in 0.7 s",
    "Estimated time: 38 s",
  ])
}

test "a part that's never placed, a stray end and an empty part are refused" {
  expect report_on("", [
    "rect base 0,0 50,50 op=cut",
    "part lid",
    "  rect edge 0,0 50,50 op=cut",
    "end",
    "end",
    "part blank",
    "end",
  ])
    == refused([
      "line 3: the part lid is never placed",
      "line 6: there's no part to end",
      "line 7: the part blank has no outlines",
    ])
}

test "a place line within a part that has no end is refused, and so is the part" {
  expect report_on("", ["part tag", "  rect edge 0,0 30,20 op=cut", "place tag 10,10"])
    == refused(["line 2: the part tag has no end", "line 4: a place line can't be within a part"])
}

test "each outline of each copy is a step, with the line where it's drawn" {
  expect report_on("bed=600x400,gap=0.2", [
    tag_part,
    "place tag 10,10 copies=3,across=2,step=40x100",
  ])
    == approved([
      "Step  Outline      Line  Operation  Power  Speed  Passes  Start   Seconds",
      "   1  tag[1].hole     4  cut           70     12       1  17,15       1.0",
      "   2  tag[1].edge     3  cut           80     12       2  10,10      16.7",
      "   3  tag[2].hole     4  cut           70     12       1  57,15       1.0",
      "   4  tag[2].edge     3  cut           80     12       2  50,10      16.7",
      "   5  tag[3].hole     4  cut           70     12       1  17,115      1.0",
      "   6  tag[3].edge     3  cut           80     12       2  10,110     16.7",
      "",
      "Travel: 205.8 mm in 1.0 s",
      "Estimated time: 54 s",
    ])
}

test "a part's settings are refused once, and each place line for its first misfit" {
  expect report_on("bed=600x400", [
    "part coaster",
    "  circle edge 45,45 45 op=cut,power=95",
    "  rect logo 30,35 60,55 op=engrave",
    "end",
    "place coaster 5,5 copies=6,across=3,step=90x95",
    "place coaster 325,205 copies=8,across=4,step=95x95",
  ])
    == refused([
      "line 3: power=95 is beyond the card's limits of 40..90",
      "line 6: the cut coaster[2].edge crosses or touches the cut coaster[1].edge on line 6",
      "line 7: coaster[9].edge goes beyond the bed of 600 x 400 mm",
    ])
}

test "copies are mirrored, and then turned" {
  expect report_on("", [
    "part flag",
    "  polygon edge 2,1 32,1 2,21 op=cut",
    "  circle dot 8,6 2 op=engrave",
    "end",
    "place flag 50,50 turn=90",
    "place flag 150,50 mirror=yes",
    "place flag 250,50 turn=90,mirror=yes",
    "place flag 350,50 turn=270,mirror=no",
  ])
    == approved([
      "Step  Outline       Line  Operation  Power  Speed  Passes  Start   Seconds",
      "   1  flag[1].dot      4  engrave       25    300       1  46,58       0.4",
      "   2  flag[1].edge     3  cut           70     12       1  49,52       7.2",
      "   3  flag[2].dot      4  engrave       25    300       1  144,56      0.4",
      "   4  flag[2].edge     3  cut           70     12       1  148,51      7.2",
      "   5  flag[3].dot      4  engrave       25    300       1  246,42      0.4",
      "   6  flag[3].edge     3  cut           70     12       1  249,48      7.2",
      "   7  flag[4].dot      4  engrave       25    300       1  358,42      0.4",
      "   8  flag[4].edge     3  cut           70     12       1  351,48      7.2",
      "",
      "Travel: 405.7 mm in 2.0 s",
      "Estimated time: 32 s",
    ])
}

test "a copy may lie in another's hole, and on a larger piece" {
  expect report_on("bed=100x100,gap=0.2", [
    "rect sheet 0,0 100,100 op=cut",
    "part ring",
    "  circle rim 0,0 40 op=cut",
    "  circle bore 0,0 30 op=cut,speed=10",
    "end",
    "part chip",
    "  rect edge -10,-5 10,5 op=cut",
    "  rect logo -6,-3 6,3 op=engrave",
    "end",
    "place ring 50,50",
    "place chip 50,50 turn=180",
  ])
    == approved([
      "Step  Outline       Line  Operation  Power  Speed  Passes  Start  Seconds",
      "   1  chip[1].logo     9  engrave       25    300       1  56,53      2.4",
      "   2  chip[1].edge     8  cut           70     12       1  60,55      5.0",
      "   3  ring[1].bore     5  cut           70     10       1  80,50     18.8",
      "   4  ring[1].rim      4  cut           70     12       1  90,50     20.9",
      "   5  sheet            2  cut           70     12       1  0,0       33.3",
      "",
      "Travel: 215.1 mm in 1.1 s",
      "Estimated time: 1 min 22 s",
    ])
}

test "the gap and repeats are judged between copies, and against later lines" {
  expect report_on("gap=0.2", [
    "part tile",
    "  rect edge 0,0 20,10 op=cut",
    "end",
    "part mark",
    "  rect box -5,-5 5,5 op=score",
    "end",
    "place tile 100,0 copies=3,step=-20.2x0",
    "circle peg 69.6,15.1 5 op=cut",
    "place mark 200,50",
    "place mark 200,50 turn=90",
  ])
    == refused([
      "line 9: the cut peg is less than 0.2 mm from the cut tile[3].edge on line 8",
      "line 11: the score mark[2].box repeats the score mark[1].box on line 10",
    ])
}

test "each faulty place line is refused, and uses no numbers" {
  expect report_on("bed=600x400", [
    "part tag",
    "  rect edge 0,0 30,20 op=cut",
    "  circle hole 5,5 2 op=cut,pases=2",
    "end",
    "place tag 0,0 copys=4,step=40x0",
    "place tag 0,30 turn=90,turn=180",
    "place tag 0,60 copies=4",
    "place tag 0,90 copies=1000000000,step=40x0",
    "place tga 0,120",
    "place tag 580,150",
  ])
    == refused([
      `line 4: unknown option "pases" (the options are op, power, speed, passes)`,
      `line 6: unknown option "copys" (the options are copies, across, step, mirror, turn, whole)`,
      "line 7: turn is given more than once",
      "line 8: step isn't given, and several copies need it",
      "line 9: the job's copies would have more than 10000 outlines",
      "line 10: there's no part tga above this line",
      "line 11: tag[1].edge goes beyond the bed of 600 x 400 mm",
    ])
}

const plain_tag_part = """
  part tag
    rect edge 0,0 30,20 op=cut
    circle hole 5,5 2 op=cut
  end
  """

// Its band reaches 15 mm past its edge.
const banded_tag_part = """
  part tag
    rect edge 0,0 30,20 op=cut
    rect band 20,5 45,9 op=score
  end
  """

const coaster_part = """
  part coaster
    circle edge 45,45 45 op=cut
    rect logo 30,35 60,55 op=engrave
  end
  """

test "whole copies are finished one at a time" {
  expect report_on("", [coaster_part, "place coaster 5,5 copies=4,across=2,step=95x95,whole=yes"])
    == approved([
      "Step  Outline          Line  Operation  Power  Speed  Passes  Start    Seconds",
      "   1  coaster[1].logo     4  engrave       25    300       1  35,40       20.0",
      "   2  coaster[1].edge     3  cut           70     12       1  95,50       23.6",
      "   3  coaster[2].logo     4  engrave       25    300       1  130,40      20.0",
      "   4  coaster[2].edge     3  cut           70     12       1  190,50      23.6",
      "   5  coaster[3].logo     4  engrave       25    300       1  35,135      20.0",
      "   6  coaster[3].edge     3  cut           70     12       1  95,145      23.6",
      "   7  coaster[4].logo     4  engrave       25    300       1  130,135     20.0",
      "   8  coaster[4].edge     3  cut           70     12       1  190,145     23.6",
      "",
      "Travel: 546.0 mm in 2.7 s",
      "Estimated time: 2 min 57 s",
    ])
}

test "whole copies run in the order of their numbers, though the last is nearest" {
  expect report_on("", [tag_part, "place tag 210,10 whole=yes,copies=3,step=-100x0"]) == approved([
    "Step  Outline      Line  Operation  Power  Speed  Passes  Start   Seconds",
    "   1  tag[1].hole     4  cut           70     12       1  217,15      1.0",
    "   2  tag[1].edge     3  cut           80     12       2  210,10     16.7",
    "   3  tag[2].hole     4  cut           70     12       1  117,15      1.0",
    "   4  tag[2].edge     3  cut           80     12       2  110,10     16.7",
    "   5  tag[3].hole     4  cut           70     12       1  17,15       1.0",
    "   6  tag[3].edge     3  cut           80     12       2  10,10      16.7",
    "",
    "Travel: 429.6 mm in 2.1 s",
    "Estimated time: 55 s",
  ])
}

test "with whole=no, the nearest copy runs first" {
  expect report_on("", [tag_part, "place tag 210,10 whole=no,copies=3,step=-100x0"]) == approved([
    "Step  Outline      Line  Operation  Power  Speed  Passes  Start   Seconds",
    "   1  tag[3].hole     4  cut           70     12       1  17,15       1.0",
    "   2  tag[3].edge     3  cut           80     12       2  10,10      16.7",
    "   3  tag[2].hole     4  cut           70     12       1  117,15      1.0",
    "   4  tag[2].edge     3  cut           80     12       2  110,10     16.7",
    "   5  tag[1].hole     4  cut           70     12       1  217,15      1.0",
    "   6  tag[1].edge     3  cut           80     12       2  210,10     16.7",
    "",
    "Travel: 262.7 mm in 1.3 s",
    "Estimated time: 54 s",
  ])
}

test "an ordinary outline may run between whole copies" {
  expect report_on("", [
    tag_part,
    "place tag 10,10 copies=2,step=200x0,whole=yes",
    "circle disc 110,20 5 op=cut",
  ])
    == approved([
      "Step  Outline      Line  Operation  Power  Speed  Passes  Start   Seconds",
      "   1  tag[1].hole     4  cut           70     12       1  17,15       1.0",
      "   2  tag[1].edge     3  cut           80     12       2  10,10      16.7",
      "   3  disc            7  cut           70     12       1  115,20      2.6",
      "   4  tag[2].hole     4  cut           70     12       1  217,15      1.0",
      "   5  tag[2].edge     3  cut           80     12       2  210,10     16.7",
      "",
      "Travel: 247.5 mm in 1.2 s",
      "Estimated time: 39 s",
    ])
}

test "nothing interrupts a single whole copy, even if it's on the way" {
  expect report_on("", [
    "part ruler",
    "  rect edge 200,0 0,20 op=cut",
    "  circle hole 10,10 2 op=cut",
    "end",
    "place ruler 10,10 whole=yes",
    "circle dot 100,40 3 op=score",
  ])
    == approved([
      "Step  Outline        Line  Operation  Power  Speed  Passes  Start   Seconds",
      "   1  ruler[1].hole     4  cut           70     12       1  22,20       1.0",
      "   2  ruler[1].edge     3  cut           70     12       1  210,10     36.7",
      "   3  dot               7  score         15    100       1  103,40      0.2",
      "",
      "Travel: 329.1 mm in 1.6 s",
      "Estimated time: 40 s",
    ])
}

test "the whole copies of two lines may take turns" {
  expect report_on("", [
    tag_part,
    "place tag 110,10 copies=2,step=200x0,whole=yes",
    "place tag 40,10 copies=2,step=200x0,mirror=yes,whole=yes",
  ])
    == approved([
      "Step  Outline      Line  Operation  Power  Speed  Passes  Start   Seconds",
      "   1  tag[3].hole     4  cut           70     12       1  37,15       1.0",
      "   2  tag[3].edge     3  cut           80     12       2  40,10      16.7",
      "   3  tag[1].hole     4  cut           70     12       1  117,15      1.0",
      "   4  tag[1].edge     3  cut           80     12       2  110,10     16.7",
      "   5  tag[4].hole     4  cut           70     12       1  237,15      1.0",
      "   6  tag[4].edge     3  cut           80     12       2  240,10     16.7",
      "   7  tag[2].hole     4  cut           70     12       1  317,15      1.0",
      "   8  tag[2].edge     3  cut           80     12       2  310,10     16.7",
      "",
      "Travel: 350.2 mm in 1.8 s",
      "Estimated time: 1 min 13 s",
    ])
}

test "whole follows the rules of the other options" {
  expect report_on("", [
    tag_part,
    "place tag 0,0 whole=always",
    "place tag 0,30 whole=yes,whole=no",
    "place tag 0,60 whole",
    "place tag 0,90 hole=yes",
    "place tag 0,120 copies=2,step=30x0,whole=yes",
  ])
    == refused([
      `line 6: whole "always" isn't yes or no`,
      "line 7: whole is given more than once",
      `line 8: whole needs "=" and a value`,
      `line 9: unknown option "hole" (the options are copies, across, step, mirror, turn, whole)`,
      "line 10: the cut tag[2].edge crosses or touches the cut tag[1].edge on line 10",
    ])
}

test "each name runs right before its coaster" {
  expect report_on("", [
    coaster_part,
    "place coaster 5,5 copies=4,across=2,step=95x95,whole=yes",
    "rect name1 30,20 60,30 op=engrave",
    "rect name2 125,20 155,30 op=engrave",
    "rect name3 30,115 60,125 op=engrave",
    "rect name4 125,115 155,125 op=engrave",
  ])
    == approved([
      "Step  Outline          Line  Operation  Power  Speed  Passes  Start    Seconds",
      "   1  name1               7  engrave       25    300       1  30,20       10.0",
      "   2  coaster[1].logo     4  engrave       25    300       1  35,40       20.0",
      "   3  coaster[1].edge     3  cut           70     12       1  95,50       23.6",
      "   4  name2               8  engrave       25    300       1  125,20      10.0",
      "   5  coaster[2].logo     4  engrave       25    300       1  130,40      20.0",
      "   6  coaster[2].edge     3  cut           70     12       1  190,50      23.6",
      "   7  name3               9  engrave       25    300       1  30,115      10.0",
      "   8  coaster[3].logo     4  engrave       25    300       1  35,135      20.0",
      "   9  coaster[3].edge     3  cut           70     12       1  95,145      23.6",
      "  10  name4              10  engrave       25    300       1  125,115     10.0",
      "  11  coaster[4].logo     4  engrave       25    300       1  130,135     20.0",
      "  12  coaster[4].edge     3  cut           70     12       1  190,145     23.6",
      "",
      "Travel: 619.4 mm in 3.1 s",
      "Estimated time: 3 min 37 s",
    ])
}

test "each of 24 names runs right before its coaster, though the next name is nearer" {
  names = List.filled_by(24, i => {
    (x, y) = (i % 6 * 95, i / 6 * 95)
    "rect name{i + 1} {x + 30},{y + 20} {x + 60},{y + 30} op=engrave"
  })

  report = report_on("", [
    coaster_part,
    "place coaster 5,5 copies=24,across=6,step=95x95,whole=yes",
    names.join("\n"),
  ])

  expect printed_rows(report, ["Outline"]).map(row => row[0].cut('.').0).join(" ")
    == List.filled_by(24, i => "name{i + 1} coaster[{i + 1}] coaster[{i + 1}]").join(" ")
}

test "a copy that isn't whole may be a whole copy's extra work" {
  expect report_on("", [
    plain_tag_part,
    "part stamp",
    "  circle ring 0,0 3 op=score",
    "end",
    "place tag 210,10 copies=3,step=-100x0,whole=yes",
    "place stamp 30,20 copies=3,step=100x0",
  ])
    == approved([
      "Step  Outline        Line  Operation  Power  Speed  Passes  Start   Seconds",
      "   1  stamp[3].ring     7  score         15    100       1  233,20      0.2",
      "   2  tag[1].hole       4  cut           70     12       1  217,15      1.0",
      "   3  tag[1].edge       3  cut           70     12       1  210,10      8.3",
      "   4  stamp[2].ring     7  score         15    100       1  133,20      0.2",
      "   5  tag[2].hole       4  cut           70     12       1  117,15      1.0",
      "   6  tag[2].edge       3  cut           70     12       1  110,10      8.3",
      "   7  stamp[1].ring     7  score         15    100       1  33,20       0.2",
      "   8  tag[3].hole       4  cut           70     12       1  17,15       1.0",
      "   9  tag[3].edge       3  cut           70     12       1  10,10       8.3",
      "",
      "Travel: 465.2 mm in 2.3 s",
      "Estimated time: 31 s",
    ])
}

test "work on two whole copies is the extra work of neither, and nor is a cut around them" {
  expect report_on("", [
    plain_tag_part,
    "place tag 110,10 copies=2,step=-100x0,whole=yes",
    "rect band 35,26 115,28 op=score",
    "circle window 28,18 3 op=cut",
    "circle dot 128,18 3 op=engrave",
    "rect frame 2,2 150,40 op=cut",
  ])
    == approved([
      "Step  Outline      Line  Operation  Power  Speed  Passes  Start   Seconds",
      "   1  band            7  score         15    100       1  35,26       1.6",
      "   2  dot             9  engrave       25    300       1  131,18      0.9",
      "   3  tag[1].hole     4  cut           70     12       1  117,15      1.0",
      "   4  tag[1].edge     3  cut           70     12       1  110,10      8.3",
      "   5  window          8  cut           70     12       1  31,18       1.6",
      "   6  tag[2].hole     4  cut           70     12       1  17,15       1.0",
      "   7  tag[2].edge     3  cut           70     12       1  10,10       8.3",
      "   8  frame          10  cut           70     12       1  2,2        31.0",
      "",
      "Travel: 276.5 mm in 1.4 s",
      "Estimated time: 55 s",
    ])
}

fn no_safe_order(line: Int, work: Str, drawn_on: Int, piece: Str) -> Text {
  "line {line}: whole=yes leaves no safe order, since the {work}, drawn on line {drawn_on}, "
    + "has to run before the cut {piece}"
}

test "whole copies are refused if a later one marks an earlier one, but not the other way round" {
  expect report_on("", [banded_tag_part, "place tag 0,0 copies=3,step=-40x0,whole=yes"])
    == refused([no_safe_order(6, "score tag[2].band", 4, "tag[1].edge")])
  expect report_on("", [banded_tag_part, "place tag 0,0 copies=3,step=-40x0"]).exit_code == 0
  expect report_on("", [banded_tag_part, "place tag 0,0 copies=3,step=40x0,whole=yes"]).exit_code
    == 0
}

test "whole copies are refused if a background bleeds onto the copy before" {
  expect report_on("", [
    "part p\nrect e 0,0 10,10 op=cut\nrect bg -1,-1 11,11 op=engrave\nend",
    "place p 5,5 copies=2,step=11x0,whole=yes",
  ]) == refused([no_safe_order(6, "engrave p[2].bg", 4, "p[1].e")])
}

test "a whole copy is refused if another cut has to run between two of its own" {
  lines = [
    "part ring\ncircle rim 0,0 40 op=cut\ncircle bore 0,0 10 op=cut\nend",
    "place ring 50,50 whole=yes",
    "place ring 150,50 whole=yes",
    "rect sheet 0,0 200,100 op=cut",
  ].join("\n")

  expect report_on("", [lines, "circle groove 50,50 20 op=cut"])
    == refused([no_safe_order(6, "cut groove", 9, "ring[1].rim")])
  expect report_on("", [lines, "circle groove 50,50 20 op=score"]).exit_code == 0
  expect report_on("", [lines, "circle groove 50,50 20 op=cut,power=95"])
    == refused(["line 9: power=95 is beyond the card's limits of 40..90"])
}

test "two lines whose whole copies mark each other are both refused, and either may give way" {
  (left, right) = (each("yes", "no"), each("yes", "no"))
  report = report_on("", [
    banded_tag_part,
    "place tag 0,0 whole={left}",
    "place tag 70,0 mirror=yes,whole={right}",
  ])
  if left == "no" or right == "no" {
    expect report.exit_code == 0
  } else {
    expect report == refused([
      no_safe_order(6, "score tag[2].band", 4, "tag[1].edge"),
      no_safe_order(7, "score tag[1].band", 4, "tag[2].edge"),
    ])
  }
}

test "a job with parts is approved, ordered, timed or refused as if it were written out by hand" (
  seed: u64,
) {
  var rng = random.new(seed)
  mm = [0.001, 1.0, 100.0][rng.below(3)]
  job = ModelJob.draw(mm, [2, 30, 100][rng.below(3)], edit rng)
  (side, gap) = ((600.0 * mm).to_fixed(3), mm.to_fixed(3))
  limits = ["", "bed={side}x{side}", "bed={side}x{side},gap={gap}"][rng.below(3)]
  placed = report_on(limits, [job.lines.join("\n")])
  by_hand = report_on(limits, [job.by_hand.join("\n")])
  expect placed.exit_code == by_hand.exit_code
  if placed.exit_code != 0 {
    expect placed.stdout.lines()[1..].map(line => Text(line.trim()))
      == job.expected_refusals(by_hand.stdout)
    return
  }

  headings = ["Step", "Outline", "Operation", "Power", "Speed", "Passes", "Start", "Seconds"]
  expect printed_rows(placed, headings) == printed_rows(by_hand, headings)
  expect printed_rows(placed, ["Line"]).map(row => row[0])
    == printed_rows(by_hand, ["Line"]).map(row => "{job.origin_of(row[0]).0}")
  expect placed.stdout.lines().last_items(2) == by_hand.stdout.lines().last_items(2)
}

test "whole copies run safely, in turn, unchanged and right after their extra work, if they can" (
  seed: u64,
) {
  var rng = random.new(seed), whole_lines = List<Int>()
  job = ModelJob.draw_crowded(edit rng)
  for at, line in job.lines {
    if line.starts_with("place") and rng.below(3) > 0 { whole_lines.push(at + 2) }
  }

  // Taking whole=yes off the lines that are refused is always enough.
  if not has_safe_order(job.tasks(whole_lines)) {
    refusal = job.report(whole_lines)
    blamed = whole_lines.filter(line => refusal.stdout.contains("  line {line}: whole=yes leaves"))
    expect refusal.exit_code == 1 and refusal.stdout.lines().size == blamed.size + 1
    whole_lines.retain(line => not blamed.has(line))
  }

  report = job.report(whole_lines)
  expect report.exit_code == 0
  headings = ["Outline", "Line", "Operation", "Power", "Speed", "Passes", "Start", "Seconds"]
  rows = printed_rows(report, headings)
  expect rows.sorted() == printed_rows(job.report([]), headings).sorted()

  names = rows.map(row => row[0])
  for work in job.outlines {
    for piece in job.outlines {
      if work.burns(piece) { expect work.step_in(names) <= piece.step_in(names) }
    }
  }

  var last_steps = Map<Int, Int>()
  tasks = job.tasks(whole_lines)
  for task in tasks {
    line = task.whole_line else continue
    steps = task.outlines.map(outline => outline.step_in(names)).sorted()
    expect steps.last() == steps[0] + steps.size - 1
    if last_steps.get(line) is some(last) { expect last < steps[0] }
    last_steps[line] = steps[steps.size - 1]

    extra = task.extra_work(tasks).map(outline => outline.step_in(names)).sorted()
    expect extra == List.filled_by(extra.size, i => steps[0] - extra.size + i)
  }
}
