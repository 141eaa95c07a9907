// Draws cards, and lines of jobs whose settings a card allows or refuses. It shares no code with
// the program.
import random { Rng }

// The model keeps each setting as a whole number of thousandths.
pub table Knob | heading: Str | step: Int | largest: Int {
  power        | "Power"      | 1         | 100_000
  speed        | "Speed"      | 1         | 2_000_000
  passes       | "Passes"     | 1000      | 40_000
}

pub data Range { low: Int, high: Int, default: Int? }

pub const materials: List<Text> = ["oak", "Oak", "oak-3mm"]
const operations: List<Text> = ["cut", "score", "engrave"]

// For each material and operation that's allowed, `ranges` has a range for each knob.
pub data ModelCard { text: Text, ranges: Map<(Text, Text), List<Range>> }

// `settings` is none if the line has to be refused.
pub data ModelLine { operation: Text, options: Text, settings: List<Text>? }

fn spelled(thousandths: Int) -> Text { "{F64(thousandths) / 1000.0}" }

fn Knob.between(self, low: Int, high: Int, edit rng: Rng) -> Int {
  low + @step * rng.below((high - low) / @step + 1)
}

pub fn ModelCard.draw(edit rng: Rng) -> ModelCard {
  var card = ModelCard { text: "machine travel=200,spacing=0.1\n", ranges: Map() }
  for material in materials {
    card.text.add("material {material}\n")
    for operation in operations {
      if rng.below(8) == 0 { continue }
      var ranges = List<Range>(), limits = List<Text>(), defaults = List<Text>()
      for knob in Knob.all {
        low = knob.between(knob.step, knob.largest, edit rng)
        high = if rng.below(4) == 0 { low } else { knob.between(low, knob.largest, edit rng) }
        default: Int? = if rng.below(3) == 0 { none } else { knob.between(low, high, edit rng) }
        ranges.push(Range { low, high, default })
        limits.push(
          "{knob.name}={spelled(low)}" + (if low == high { "" } else { "..{spelled(high)}" })
        )
        if default is some(value) { defaults.push("{knob.name}={spelled(value)}") }
      }

      rng.shuffle(edit limits)
      card.text.add("{operation} {limits.join(",")}")
      card.text.add(if defaults.is_empty() { "\n" } else { " defaults {defaults.join(",")}\n" })
      card.ranges[(material, operation)] = ranges
    }
  }

  card
}

// Most lines are good. The rest are just past a limit, lack a setting, or have a slip in them.
pub fn ModelLine.draw(card: ModelCard, material: Text, edit rng: Rng) -> ModelLine {
  operation = operations[rng.below(3)]
  ranges = card.ranges.get((material, operation))
    else return ModelLine { operation, options: "op={operation}", settings: none }

  var items: List<Text> = ["op={operation}"], allowed = List<Text>()
  for knob in Knob.all {
    Range { low, high, default } = ranges[Int(knob)]
    chosen: Int? = match rng.below(40) {
      0 => low - knob.step
      1 => high + knob.step
      2..=7 => low
      8..=13 => high
      14..=23 => none
      else => knob.between(low, high, edit rng)
    }

    if chosen is some(value) { items.push("{knob.name}={spelled(value)}") }
    if (chosen else default) is some(value) and low <= value <= high {
      allowed.push(spelled(value))
    }
  }

  has_slip = rng.below(8) == 0
  if has_slip {
    item = items[rng.below(items.size)]
    items.push([item, item.replace("=", "s="), item.upper_ascii()][rng.below(3)])
  }

  rng.shuffle(edit items)
  is_good = allowed.size == ranges.size and not has_slip
  ModelLine { operation, options: items.join(","), settings: if is_good { allowed } else { none } }
}

// The outlines are apart, and don't run in the order of their lines.
pub fn job_of(material: Str, lines: [ModelLine]) -> Text {
  var job = ""
  for i, line in lines {
    job.add("circle n{i + 1} {i * 7 % 23 * 10},0 1 {line.options}\n")
  }

  "{job}material {material}\n"
}
