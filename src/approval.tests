import random
import ./sketches { Sketch, Spot }

const shop: Str = embed "../examples/shop.card"
const tag: Str = embed "../examples/tag.job"

// `limits` has further options for the card's machine line.
fn complaints(lines: [Str], limits: Str = "") -> List<Text> {
  card = cards.read(shop.replace("spacing=0.1", "spacing=0.1,{limits}"))
  _ = approve(card, jobs.read(lines.join("\n"))) catch Refused(stopped) {
    return stopped.refusals.map(refusal => refusal.describe())
  }

  []
}

test "an approved outline has its own settings, and the card's defaults for the rest" {
  approved = approve(cards.read(shop), jobs.read(tag))
  expect approved.material == "plywood-3mm" and approved.outlines.size == 6
  expect approved.outlines[0].settings == Settings { power: 80, speed: 12, passes: 2 }
  expect approved.outlines[2].settings == Settings { power: 30, speed: 300, passes: 1 }
}

test "a job needs a listed material, and an outline" {
  expect complaints(["material pvc", "circle a 0,0 1 op=cut"])
    == ["line 1: pvc isn't on the card (it lists plywood-3mm, slate)"]
  expect complaints(["circle a 0,0 1 op=cut"]) == ["the job has no material line"]
  expect complaints(["material slate"]) == ["the job has no outlines"]
}

test "the limits are those of the job's own material, and every faulty line is named" {
  expect complaints([
    "circle a 0,0 1 op=cut",
    "circle b 0,0 2 op=engrave,pwr=20",
    "circle c 0,0 3 op=engrave,power=10",
    "circle d 0,0 4 op=engrave",
    "circle e 0,0 5 op=engrave,power=60",
    "material slate",
  ])
    == [
      "line 1: the card doesn't allow op=cut on this material",
      `line 2: unknown option "pwr" (the options are op, power, speed, passes)`,
      "line 3: power=10 is beyond the card's limits of 20..60",
      "line 4: power isn't given, and the card has no default for it",
    ]
}

test "cuts that cross, touch or are the same are refused, but a mark may lie on a cut" {
  first = "material plywood-3mm\nrect a 0,0 10,10 op=cut"
  for shape in ["5,5 15,15", "10,0 20,10", "0,2 5,5", "0,0 10,10"] {
    expect complaints([first, "rect b {shape} op=cut"])
      == ["line 3: the cut b crosses or touches the cut a on line 2"]
    expect complaints([first, "rect b {shape} op=score"]) == []
  }

  expect complaints([first, "rect b 10.001,0 20,10 op=cut"]) == []
}

test "circles of different sizes are refused from where they touch inside to where they part" {
  first = "material plywood-3mm\ncircle a 20,20 10 op=cut"
  expect complaints([first, "circle b 20,{each(25, 32, 35)} 5 op=cut"])
    == ["line 3: the cut b crosses or touches the cut a on line 2"]
  expect complaints([first, "circle b 20,{each("24.999", "35.001")} 5 op=cut"]) == []
}

test "just the marks that the model finds repeated are refused, naming the earliest" (seed: u64) {
  var rng = random.new(seed), drawn = List<(Sketch, Text)>(), expected = List<Text>()
  var lines = List<Text>()
  originals = List.filled_by(3, _ => Sketch.draw(edit rng))
  for line in 1..=16 {
    sketch = originals[rng.below(3)].varied(edit rng)
    operation = ["score", "engrave"][rng.below(2)]
    if drawn.find_where(other => other.1 == operation and other.0.is_same_as(sketch)) is some(at) {
      earlier = "the {operation} n{at + 1} on line {at + 1}"
      expected.push("line {line}: the {operation} n{line} repeats {earlier}")
    }

    drawn.push((sketch, operation))
    lines.push(sketch.line("n{line}", "op={operation},power={10 + line}"))
  }

  expect complaints([lines.join("\n"), "material plywood-3mm"]) == expected
}

test "a repeated corner doesn't make a mark different, but an extra one does" {
  first = "material plywood-3mm\nrect a 0,0 10,10 op=score"
  expect complaints([first, "polygon b 10,0 10,0 0,0 0,10 10,10 10,0 op=score"])
    == ["line 3: the score b repeats the score a on line 2"]
  expect complaints([first, "polygon b 0,0 5,0 10,0 10,10 0,10 op=score"]) == []
}

test "the same corners in another order are another mark" {
  expect complaints([
    "material plywood-3mm",
    "polygon a 0,0 10,0 5,3 5,10 op=engrave",
    "polygon b 0,0 5,3 10,0 5,10 op=engrave",
  ]) == []
}

// The grid's step in mm, from the smallest that a job can have to nearly the largest.
const scales = [0.001, 1.0, 2500.0]

test "an outline is refused just when the model finds any of it off the bed" (seed: u64) {
  var rng = random.new(seed)
  mm = scales[rng.below(3)]
  (width, height) = (F64(8 + rng.below(12)), F64(8 + rng.below(12)))
  size = [width, height].map(side => (side * mm).to_fixed(3).without_trailing_zeros()).join(" x ")
  for operation in Operation.all {
    sketch = Sketch.draw(edit rng).moved(Spot { x: 7.0, y: 7.0 })
    lines = ["material plywood-3mm", sketch.line("a", "op={operation.name}", mm)]
    found = complaints(lines, "bed={size.replace(" ", "")}")
    if sketch.fits(width, height) {
      expect found == []
    } else {
      expect found == ["line 2: a goes beyond the bed of {size} mm"]
    }
  }
}

test "a cut is refused just when the model finds that it meets or nears an earlier one" (
  seed: u64,
) {
  var rng = random.new(seed), lines = List<Text>(), expected = List<Text>()
  var cuts = List<(Sketch, Text)>()
  mm = scales[rng.below(3)]
  gap = F64(1 + rng.below(5))
  shown = (gap * mm).to_fixed(3).without_trailing_zeros()
  for line in 1..=8 {
    sketch = Sketch.draw(edit rng).moved(Spot { x: 0.0, y: 0.0 }.nudged(8, edit rng))
    if line == 4 {
      lines.push(sketch.line("mark", "op=score", mm))
      continue
    }

    if cuts.first_where(cut => cut.0.meets(sketch)) is some((_, other)) {
      expected.push("line {line}: the cut n{line} crosses or touches {other}")
    } else if cuts.first_where(cut => cut.0.is_near(sketch, gap)) is some((_, other)) {
      expected.push("line {line}: the cut n{line} is less than {shown} mm from {other}")
    }

    cuts.push((sketch, "the cut n{line} on line {line}"))
    lines.push(sketch.line("n{line}", "op=cut", mm))
  }

  expect complaints([lines.join("\n"), "material plywood-3mm"], "gap={shown}") == expected
}

test "the bed, the gap and repeats are checked even if the material is missing or unlisted" {
  outlines = [
    "circle a 5,5 1 op=cut",
    "circle b 5,5 1.1 op=cut",
    "circle c 5,5 6 op=score",
    "circle d 5,5 6 op=score",
  ]

  faults: List<Text> = [
    "line 2: the cut b is less than 0.2 mm from the cut a on line 1",
    "line 3: c goes beyond the bed of 20 x 20 mm",
    "line 4: d goes beyond the bed of 20 x 20 mm",
    "line 4: the score d repeats the score c on line 3",
  ]

  limits = "bed=20x20,gap=0.2"
  expect complaints(outlines, limits) == ["the job has no material line"] + faults
  expect complaints([outlines.join("\n"), "material pvc"], limits)
    == faults + ["line 5: pvc isn't on the card (it lists plywood-3mm, slate)"]
}

test "one micrometer decides the gap, even on a slant and at the largest size" {
  (first, second, gap) = each(
    ("polygon a 0,0 40,30 40,0", "polygon b 17,19 0,30 0,20", 5000),
    ("polygon a 0,0 40,30 40,0", "circle b 14,23 5", 5000),
    ("circle a 0,0 10", "circle b 3,4 2", 3000),
    ("circle a 0,0 10", "rect b -3,-4 3,4", 5000),
    ("circle a -1e5,-1e5 1e5", "circle b 1e5,-1e5 50000.001", 49_999_999),
    ("rect a -1e5,-1e5 1e5,1e5", "circle b 0,0 0.001", 99_999_999),
    ("polygon a -1e5,-75e3 1e5,75e3 1e5,-1e5", "polygon b -3e4,4e4 -1e5,1e5 -3e4,1e5", 50_000_000),
  )

  lines = ["material plywood-3mm", "{first} op=cut", "{second} op=cut"]
  wider = show_length(gap + 1)
  expect complaints(lines, "gap={show_length(gap)}") == []
  expect complaints(lines, "gap={wider}")
    == ["line 3: the cut b is less than {wider} mm from the cut a on line 2"]
}

test "a fault in a part's settings is reported once, however many copies there are" {
  part = "material plywood-3mm\npart a\ncircle b 0,0 1 op=cut,power=95\nend"
  fault: Text = "line 3: power=95 is beyond the card's limits of 40..90"
  expect complaints([part, "place a 0,0"]) == [fault]
  expect complaints([part, "place a 0,0", "place a 5,0", "place a 9,0"]) == [fault]
  expect complaints([part]) == ["line 2: the part a is never placed", fault]
}

test "a part isn't judged where it's drawn" {
  expect complaints(
    [
      "material plywood-3mm",
      "part a\ncircle b 0,0 5 op=cut\ncircle c 5,5 1 op=score\nend",
      "circle d 5,5 4 op=cut\ncircle e 5,5 1 op=score",
      "place a 20,20",
    ],
    "bed=30x30,gap=1",
  ) == []
}

test "a place line gets its first outline's first refusal, and the rest still count later" {
  lines = [
    "material plywood-3mm",
    "part a\ncircle mark 0,0 1 op=score\ncircle edge 0,0 5 op=cut\nend",
    "circle b 3,3 1 op=score",
    "place a 3,3",
    "circle c 9,3 1 op=cut",
    "place a 3,4",
  ]

  expect complaints(lines, "bed=30x30") == [
    "line 7: the score a[1].mark repeats the score b on line 6",
    "line 8: the cut c crosses or touches the cut a[1].edge on line 7",
    "line 9: a[2].edge goes beyond the bed of 30 x 30 mm",
  ]
}

test "a part's own outlines may clash, which is blamed on each line that places it" {
  part = "part a\ncircle b 0,0 2 op=cut\ncircle c 1,0 2 op=cut\nend"
  expect complaints(["material plywood-3mm", part, "place a 0,0", "place a 50,0"]) == [
    "line 6: the cut a[1].c crosses or touches the cut a[1].b on line 6",
    "line 7: the cut a[2].c crosses or touches the cut a[2].b on line 7",
  ]
}
