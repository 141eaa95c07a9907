import random

const shop: Str = embed "../examples/shop.card"
const top = "machine travel=200,spacing=0.1\nmaterial oak\n"
const limits = "power=40..90,speed=5..30,passes=1..3"

fn complaint(text: Str) -> Text? {
  _ = read(text) catch refusal { return refusal.describe() }
  none
}

test "a card gives each material its own recipes" {
  card = read(shop)
  expect card.machine == Machine { travel: 200, spacing: 0.1 }
  expect card.materials.keys() == ["plywood-3mm", "slate"]
  expect card.materials.get("plywood-3mm")?.recipes.size == 3
  slate = card.materials.get("slate") else panic("it's listed")
  expect slate.recipes.keys() == [:engrave]
  expect slate.recipes.get(:engrave) == Recipe {
    least: Settings { power: 20, speed: 100, passes: 1 },
    most: Settings { power: 60, speed: 300, passes: 1 },
    defaults: Choices { speed: 200, passes: 1 },
  }
}

test "a card has one whole machine line" {
  expect complaint("material oak") == "there's no machine line"
  expect complaint("{top}machine travel=1,spacing=1") == "line 3: there's already a machine line"
  expect complaint("machine") == "line 1: expected machine travel=SPEED,spacing=MM"
  expect complaint("machine travel=200") == "line 1: the machine needs both travel and spacing"
  expect complaint("machine travel=200,spacing=0")
    == `line 1: spacing "0" isn't a number above 0, with up to 3 decimals`
}

test "the bed's sides and the gap are lengths above zero" {
  machine = "machine travel=200,spacing=0.1"
  expect read("{machine},bed=6e2x0.001\n").machine.bed == Bed { width: 600_000, height: 1 }
  expect read("{machine},gap=0.20\n").machine == Machine { travel: 200, spacing: 0.1, gap: 200 }
  expect complaint("{machine},bed=600") == `line 1: expected bed=WIDTHxHEIGHT, but found "600"`
  expect complaint("{machine},bed=1x1,bed=1x1") == "line 1: bed is given more than once"

  side = each("0", "-1", "", "0.0001", "100000.001", "4mm")
  fault = "\"{side}\" isn't a length from 0.001 to 100000 mm, with up to 3 decimals"
  expect complaint("{machine},bed={side}x400") == "line 1: the bed's width {fault}"
  expect complaint("{machine},bed=600x{side}") == "line 1: the bed's height {fault}"
  expect complaint("{machine},gap={side}") == "line 1: the gap {fault}"
}

test "nothing is listed twice, or under no material" {
  expect complaint("{top}material oak") == "line 3: oak is listed more than once"
  expect complaint("{top}material red oak") == "line 3: expected material NAME"
  expect complaint("{top}cut {limits}\ncut {limits}") == "line 4: oak already has a line for cut"
  expect complaint("cut {limits}") == "line 1: a material line has to come first"
}

test "a recipe has all its limits, and defaults within them" {
  expect complaint("{top}cut {limits}\n") is none
  expect complaint("{top}cut power=40..90,speed=5..30")
    == "line 3: power, speed and passes all need limits"
  expect complaint("{top}cut power=90..40,speed=5..30,passes=1")
    == "line 3: a range has to give its lower limit first"
  expect complaint("{top}cut power=40..,speed=5..30,passes=1")
    == `line 3: power "" isn't a number from 0 to 100, with up to 3 decimals`
  expect complaint("{top}cut {limits} defaults speed=31")
    == "line 3: speed=31 is beyond the card's limits of 5..30"
  expect complaint("{top}cut {limits} default speed=10")
    == "line 3: expected OPERATION LIMITS, or OPERATION LIMITS defaults OPTIONS"
  expect complaint("{top}cut {limits},power=0..100") == "line 3: power is given more than once"
  expect complaint("{top}etch {limits}")
    == `line 3: unknown operation "etch" (the operations are cut, score, engrave)`
}

test "each setting's range has to rise, and to hold its default" {
  (rising, falling) = each(("40..90", "90..40"), ("5..30", "30..5"), ("1..3", "3..1"))
  expect complaint("{top}cut {limits.replace(rising, falling)}")
    == "line 3: a range has to give its lower limit first"

  (default, range) = each(("power=39", "40..90"), ("speed=4", "5..30"), ("passes=4", "1..3"))
  expect complaint("{top}cut {limits} defaults {default}")
    == "line 3: {default} is beyond the card's limits of {range}"
}

test "the last line needs an ending whatever it holds, but any other fault comes first" {
  ending = each("\n", "\r\n", "\r", "\u{b}", "\u{c}", "\u{85}", "\u{2028}", "\u{2029}")
  card = top.replace("\n", ending)
  for last in ["cut {limits}", "material ash", "# the end", " ", "\t"] {
    expect complaint(card + last)
      == "line 3: this line has no line ending, so the card may have been cut short"
    expect complaint(card + last + ending) is none
  }

  expect complaint("{card}cut power=4") == "line 3: power, speed and passes all need limits"
  expect complaint("{card}material oak{ending}#") == "line 3: oak is listed more than once"
  expect complaint("material oak{ending}# machine") == "there's no machine line"
  expect complaint("") == "there's no machine line"
}

const endings: List<Text> = ["\n", "\r\n", "\r", "\u{2028}"]

const comment_marks: List<Text> = ["#", "# ", "## ", "  #\t", "# # ", "#\u{a0}"]

test "commenting out any lines of a card never allows anything new" (seed: u64) {
  var rng = random.new(seed), lines: List<Text> = ["machine travel=200,spacing=0.1"]
  for material in 1..=4 {
    lines.push("material m{material}")
    for operation in Operation.all {
      if rng.below(3) == 0 {
        lines.push("{operation.name} power={material},speed=5,passes=1")
      }
    }
  }

  lines.push("")  // This ends the last line.
  whole = read(lines.join("\n"))
  for edit line in lines[1..lines.size - 1] {
    if rng.below(3) == 0 { line = comment_marks[rng.below(comment_marks.size)] + line }
  }

  edited = read(lines.join(endings[rng.below(endings.size)])) catch _ { return }
  for name, material in edited.materials {
    for operation, recipe in material.recipes {
      expect whole.materials.get(name)?.recipes.get(operation) == recipe
    }
  }
}

const enders: List<Text> = ["", " \t", "# material ash", "#material", " ## # material of old # x"]

const remarks: List<Text> = [
  "#",
  "# materials",
  "# Material ash",
  "# material: ash",
  "# material#",
  "# the material ash",
  "# cut {limits}",
]

test "a card is faulty at just the first operation that's below its material's end" (seed: u64) {
  var rng = random.new(seed), lines: List<Text> = ["material m0"]
  var unused = Operation.all.list(), has_ended = false, stray: Text? = none
  machine_line = 2 + rng.below(11)
  for line in 2..=12 {
    kind = rng.below(8)
    if line == machine_line {
      lines.push("machine travel=200,spacing=0.1")
    } else if kind == 0 {
      lines.push(enders[rng.below(enders.size)])
      has_ended = true
    } else if kind <= 2 {
      lines.push(remarks[rng.below(remarks.size)])
    } else if kind <= 5 and unused.pop() is some(operation) {
      lines.push("{operation.name} {limits} # material ash")
      if has_ended and stray is none { stray = "line {line}" }
    } else {
      lines.push("material m{line}")
      unused = Operation.all.list()
      has_ended = false
    }
  }

  lines.push("")  // This ends the last line.
  fault = complaint(lines.join(endings[rng.below(endings.size)]))
  expect fault.map(message => Text(message.cut(':').0)) == stray
}
