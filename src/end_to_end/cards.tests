// How a card decides a job's settings and times, and what a card's line endings mean.
import random
import ../cards
import ../main { verdict_on }
import ./card_model { Knob, ModelCard, ModelLine, job_of, materials }
import ./helpers { approved, printed_rows, refused, report_on, shop_card }

test "each line is refused for its own fault in its options, or against its material's recipe" {
  job = [
    "material slate",
    "rect a 0,0 10,10 op=cut",
    "rect b 20,0 30,10 op=engrave",
    "rect c 40,0 50,10 op=engrave,power=30,power=30",
    "rect d 60,0 70,10 op=engrave, power=30",
    "rect e 80,0 90,10 power=30",
    "rect f 100,0 110,10 op=engrave,power=60.001",
    "rect g 120,0 130,10 op=engrave,power=60,",
  ]

  expect verdict_on(shop_card(), job.join("\n")) == refused([
    "line 2: the card doesn't allow op=cut on this material",
    "line 3: power isn't given, and the card has no default for it",
    "line 4: power is given more than once",
    "line 5: the options have to come last, with commas and no spaces between them",
    "line 6: op isn't given, and it has no default",
    "line 7: power=60.001 is beyond the card's limits of 20..60",
  ])
}

test "just the lines that a model refuses are refused, and the rest print their own settings" (
  seed: u64,
) {
  var rng = random.new(seed)
  model = ModelCard.draw(edit rng)
  material = materials[rng.below(3)]
  lines = List.filled_by(12, _ => ModelLine.draw(model, material, edit rng))

  var faulty = List<Text>()
  for i, line in lines {
    if line.settings is none { faulty.push("  line {i + 1}") }
  }

  if not faulty.is_empty() {
    refusal = verdict_on(model.text, job_of(material, lines))
    expect refusal.exit_code == 1
    expect refusal.stdout.lines()[1..].map(line => Text(line.cut(':').0)) == faulty
  }

  good = lines.filter(line => line.settings is not none)
  if good.is_empty() { return }
  var expected = List<List<Text>>()
  for i, line in good {
    var row: List<Text> = ["n{i + 1}", "{i + 1}", line.operation]
    row.extend(line.settings else panic("the line is good"))
    expected.push(row)
  }

  verdict = verdict_on(model.text, job_of(material, good))
  headings = ["Outline", "Line", "Operation"] + Knob.all.map(knob => knob.heading)
  expect verdict.exit_code == 0
  expect printed_rows(verdict, headings).sorted() == expected.sorted()
  expect verdict_on(model.text, job_of("OAK", good)).exit_code == 1
}

test "the times are those of the card's own machine, and a start keeps its signs" {
  card = shop_card().replace("travel=200,spacing=0.1", "spacing=0.5,travel=25")
  report = verdict_on(card, "material slate\nrect a -30,-40 70,0 op=engrave,power=20")

  // That's 80 lines of 100 mm at 200 mm/s.
  expect printed_rows(report, ["Start", "Seconds"]) == [["-30,-40", "40.0"]]
  expect report.stdout.ends_with("Travel: 50.0 mm in 2.0 s\nEstimated time: 42 s\n")
}

test "a number may have an exponent or a sign, and a long job is timed in hours" {
  expect report_on("", ["rect photo 120,160 520,460 op=engrave,speed=2e2,passes=+2"]) == approved([
    "Step  Outline  Line  Operation  Power  Speed  Passes  Start    Seconds",
    "   1  photo       2  engrave       25    200       2  120,160  12000.0",
    "",
    "Travel: 200.0 mm in 1.0 s",
    "Estimated time: 3 h 20 min 1 s",
  ])
}

test "a card may end with CR, and a job needs no final line ending" {
  card = "machine travel=200,spacing=0.1,\rmaterial ply\r"
    + "  cut power=40..90,speed=1..30,passes=1..3 defaults power=70,passes=1,speed=12\r"

  expect verdict_on(card, "material ply\nrect a 0,0 10,10 op=cut") == approved([
    "Step  Outline  Line  Operation  Power  Speed  Passes  Start  Seconds",
    "   1  a           2  cut           70     12       1  0,0        3.3",
    "",
    "Travel: 0.0 mm in 0.0 s",
    "Estimated time: 3 s",
  ])
}

const line_endings: List<Text> = [
  "\n",
  "\r\n",
  "\r",
  "\u{b}",
  "\u{c}",
  "\u{85}",
  "\u{2028}",
  "\u{2029}",
]

// A job is judged by the machine, and by the recipes that it uses. It's refused if one is missing.
test "a card that's cut short anywhere is faulty, or only lacks whole recipes" (seed: u64) {
  var rng = random.new(seed)
  var lines = ModelCard.draw(edit rng).text.lines()[1..].map(line => Text(line))
  lines.insert(rng.below(lines.size + 1), "machine travel=200,spacing=0.1,gap=0.25,bed=600x400")
  for edit line in lines { line.add(line_endings[rng.below(line_endings.size)]) }
  (text, damaged) = (lines.join(""), rng.below(lines.size))
  (full, start) = (cards.read(text), lines[..damaged].sum(line => line.size))
  for size in start..start + lines[damaged].size {
    short = cards.read(text.first_bytes(size)) catch _ { continue }
    expect short.machine == full.machine
    for name, material in short.materials {
      for operation, recipe in material.recipes {
        expect full.materials.get(name)?.recipes.get(operation) == recipe
      }
    }
  }
}
