// The shop's material card: its machine, and what may be done to each material.
import unicode
import ./geometry { Bounds, Length }
import ./lengths
import ./options { is_well_formed, value_in }
import ./problems { Problem, Refusal }
import ./settings { Choices, Operation, Quantity, Recipe, Settings, Speed, spells }
import ./statements { Statement }

pub type Spacing = Quantity where it > 0

// The bed reaches from 0,0 to width,height.
pub data Bed { width: Length, height: Length }

pub fn Bed.holds(self, area: Bounds) -> Bool {
  area.low.x >= 0 and area.low.y >= 0 and area.high.x <= @width and area.high.y <= @height
}

// `travel` is the head's speed between outlines, and `spacing` the mm between an engraving's lines.
// `gap` is the least distance between two cuts.
pub data Machine { travel: Speed, spacing: Spacing, bed: Bed? = none, gap: Length? = none }
pub data Material { recipes: Map<Operation, Recipe> = Map() }
pub data Card { machine: Machine, materials: Map<Text, Material> }

// The part of a card that has been read. Recipes belong to the material that was named last, until
// its lines end, at the line `end`.
type Draft {
  machine: Machine? = none,
  materials: Map<Text, Material> = Map(),
  latest: Text? = none,
  end: Int? = none,
}

// Whether the machine has just the limits that the list of options gives.
spec fn Machine.has_limits_of(self, list: [u8]) -> Bool {
  has_bed = if value_in(list, "bed") is some(size) {
    @bed is some(bed)
      and size.cut('x') is (width, some(height))
      and spells(width, Quantity.units(bed.width))
      and spells(height, Quantity.units(bed.height))
  } else {
    @bed is none
  }

  has_gap = if value_in(list, "gap") is some(length) {
    @gap is some(gap) and spells(length, Quantity.units(gap))
  } else {
    @gap is none
  }

  has_bed and has_gap
}

spec fn Machine.is_written_in(self, written: [Statement]) -> Bool {
  any statement in written {
    statement.words is ["machine", list] and @has_limits_of(list)
  }
}

// The name on the last material line.
spec fn last_material(written: [Statement]) -> Text? {
  last = try written.last()
  if last.words is ["material", name] { name } else { last_material(written[..written.size - 1]) }
}

// Whether the words are a line for this operation, with just this recipe's limits and defaults.
spec fn gives_recipe(words: [Text], operation: Operation, recipe: Recipe) -> Bool {
  (words is [_, _] or words is [_, _, "defaults", _])
    and words[0] == operation.name
    and gives_limits(words[1], recipe.least, recipe.most)
    and recipe.defaults.are_written_in(words.get(3) else "")
}

spec fn gives_limits(list: [u8], least: Settings, most: Settings) -> Bool {
  is_well_formed(list, settings.names)
    and value_in(list, "power") is some(power)
    and value_in(list, "speed") is some(speed)
    and value_in(list, "passes") is some(passes)
    and spells(ends_of(power).0, least.power)
    and spells(ends_of(power).1, most.power)
    and spells(ends_of(speed).0, least.speed)
    and spells(ends_of(speed).1, most.speed)
    and parsed_int(ends_of(passes).0) == least.passes
    and parsed_int(ends_of(passes).1) == most.passes
}

// The two ends of "LOW..HIGH". A single value is both.
spec fn ends_of(range: [u8]) -> ([u8], [u8]) {
  dots = first_split_index(range, "..", 0)
  if dots < 0 { (range, range) } else { (range[..dots], range[dots + 2..]) }
}

// Whether each material is one that the statements list, and each of its recipes stands under it.
pub spec fn are_written(materials: Map<Text, Material>, written: [Statement]) -> Bool {
  every name, material in materials {
    (any statement in written { statement.words == ["material", name] })
      and every operation, recipe in material.recipes {
        any at, statement in written {
          last_material(written[..at]) == name and gives_recipe(statement.words, operation, recipe)
        }
      }
  }
}

// Whether the materials have all that the statement at `at` says about them.
spec fn is_kept(materials: Map<Text, Material>, written: [Statement], at: Int) -> Bool {
  require 0 <= at < written.size

  match written[at].words {
    ["machine", _] => true
    ["material", name] => materials.has(name)
    else => last_material(written[..at]) is some(name)
      and materials.get(name) is some(material)
      and any operation, recipe in material.recipes {
        gives_recipe(written[at].words, operation, recipe)
      }
  }
}

// Whether a material's lines run from its name down to this line, with nothing to end them.
spec fn is_under_material(line: Int, written: [Statement], lines: [Str]) -> Bool {
  any named in written {
    named.words is ["material", _]
      and named.line <= line
      and material_goes_on(lines, named.line, line)
  }
}

// Whether no line after the one numbered `above`, down to `last`, ends a material.
spec fn material_goes_on(lines: [Str], above: Int, last: Int) -> Bool {
  every index, line in lines {
    if above <= index < last { not ends_material(line) }
  }
}

// Fails at the first fault, since a card with any fault can't be trusted.
pub fn read(text: Str) -> Card {
  claim if succeeds { are_written(result.materials, statements.split(text)) }
  claim if succeeds { result.machine.is_written_in(statements.split(text)) }

  // No line is passed over, or overruled by a later one.
  claim if succeeds {
    every at in 0..statements.split(text).size {
      is_kept(result.materials, statements.split(text), at)
    }
  }

  // No operation comes after the end of a material's lines.
  claim if succeeds {
    every statement in statements.split(text) {
      statement.words is ["machine", _]
        or is_under_material(
          statement.line,
          statements.split(text),
          statements.with_line_feeds(text).lines(),
        )
    }
  }

  // A last line that isn't ended may have lost anything, so no such card is used.
  claim if succeeds { statements.with_line_feeds(text).ends_with("\n") }

  var draft = Draft {}
  plain_text = statements.with_line_feeds(text)
  lines = plain_text.lines()
  written = statements.of_lines(lines)
  for at, statement in written {
    invariant draft.latest == last_material(written[..at])
    invariant are_written(draft.materials, written)
    invariant every earlier in 0..at { is_kept(draft.materials, written, earlier) }
    invariant every earlier in written[..at] {
      earlier.words is ["machine", _] or is_under_material(earlier.line, written, lines)
    }

    invariant if draft.latest is not none and draft.end is none {
      at > 0 and is_under_material(written[at - 1].line, written, lines)
    }

    // The prover finds this by itself, but only after a long search.
    invariant if draft.machine is some(given) { given.is_written_in(written) }

    above = if at == 0 { 0 } else { written[at - 1].line }
    if draft.end is none { draft.end = first_end(lines, above, statement.line) }
    draft.add(statement.words) catch problem { fail problem.at(statement.line) }
  }

  machine = draft.machine else fail Refusal { line: none, message: "there's no machine line" }
  if not plain_text.ends_with("\n") {
    message = "this line has no line ending, so the card may have been cut short"
    fail Refusal { line: lines.size, message }
  }

  Card { machine, materials: draft.materials }
}

fn first_end(lines: [Str], above: Int, last: Int) -> Int? {
  require 0 <= above <= last <= lines.size
  claim (result is none) == material_goes_on(lines, above, last)

  for index in above..last {
    if ends_material(lines[index]) { return index + 1 }
  }

  none
}

// Whether the line is blank, or is a material line, even one that's commented out.
fn ends_material(line: Str) -> Bool {
  (_, rest) = unicode.split_prefix_where(line, c => c == '#' or c.is_space())
  line.is_blank() or unicode.words(rest).first() == "material"
}

fn Draft.add(edit self, words: [Text]) {
  match words {
    ["machine", list] => {
      if @machine is not none { fail Problem { message: "there's already a machine line" } }
      @machine = read_machine(list)
    }
    ["machine", ..] => fail Problem { message: "expected machine travel=SPEED,spacing=MM" }
    ["material", name] => {
      if @materials.has(name) { fail Problem { message: "{name} is listed more than once" } }
      @materials[name] = Material {}
      @latest = name
      @end = none
    }
    ["material", ..] => fail Problem { message: "expected material NAME" }
    [operation, limits] => @add_recipe(operation, limits, "")
    [operation, limits, "defaults", defaults] => @add_recipe(operation, limits, defaults)
    else => fail Problem {
      message: "expected OPERATION LIMITS, or OPERATION LIMITS defaults OPTIONS",
    }
  }
}

fn Draft.add_recipe(edit self, operation_name: Str, limits: Str, defaults: Str) {
  operation = settings.read_operation(operation_name)
  name = @latest else fail Problem { message: "a material line has to come first" }
  if @end is some(end) {
    fail Problem {
      message: "{operation.name} is under no material, since the lines of {name} end at line {end}",
    }
  }

  edit material = @materials.get(name) else panic("the latest material is listed")
  if material.recipes.has(operation) {
    fail Problem { message: "{name} already has a line for {operation.name}" }
  }

  material.recipes[operation] = read_recipe(limits, defaults)
}

fn read_machine(list: Str) -> Machine {
  claim if succeeds { result.has_limits_of(list) }

  values = options.read(list, ["travel", "spacing", "bed", "gap"])
  (some(travel), some(spacing)) = (values.get("travel"), values.get("spacing"))
    else fail Problem { message: "the machine needs both travel and spacing" }

  var machine = Machine { spacing: read_spacing(spacing), travel: settings.read_speed(travel) }
  if values.get("bed") is some(size) { machine.bed = read_bed(size) }
  if values.get("gap") is some(length) { machine.gap = lengths.read_positive("the gap", length) }
  machine
}

fn read_spacing(text: Str) -> Spacing {
  if Quantity.read(text) is some(number) and Spacing.of(number) is some(spacing) { return spacing }
  fail Problem { message: "spacing \"{text}\" isn't a number above 0, with up to 3 decimals" }
}

fn read_bed(size: Str) -> Bed {
  (width, some(height)) = size.cut('x')
    else fail Problem { message: "expected bed=WIDTHxHEIGHT, but found \"{size}\"" }

  Bed {
    width: lengths.read_positive("the bed's width", width),
    height: lengths.read_positive("the bed's height", height),
  }
}

fn read_recipe(limits: Str, defaults: Str) -> Recipe {
  claim if succeeds { gives_limits(limits, result.least, result.most) }
  claim if succeeds { result.defaults.are_written_in(defaults) }

  (lows, highs) = split_ranges(options.read(limits, settings.names))
  least = read_limits(lows)
  most = read_limits(highs)
  if least.power > most.power or least.speed > most.speed or least.passes > most.passes {
    fail Problem { message: "a range has to give its lower limit first" }
  }

  chosen = settings.read_choices(options.read(defaults, settings.names))
  recipe = Recipe { least, most, defaults: chosen }

  // This refuses a default that's beyond its limits. The lower limit stands in for a missing one.
  _ = recipe.settle(Choices {
    power: chosen.power else least.power,
    speed: chosen.speed else least.speed,
    passes: chosen.passes else least.passes,
  })

  recipe
}

fn split_ranges(ranges: Map<Text, Text>) -> (Map<Text, Text>, Map<Text, Text>) {
  claim every name: Text {
    if ranges.get(name) is some(range) {
      result.0.get(name) == ends_of(range).0 and result.1.get(name) == ends_of(range).1
    } else {
      not result.0.has(name) and not result.1.has(name)
    }
  }

  var lows = Map<Text, Text>(), highs = Map<Text, Text>()
  for name, range in ranges {
    (low, high) = range.cut_text("..")
    lows[name] = low
    highs[name] = high else low
  }

  (lows, highs)
}

fn read_limits(values: Map<Text, Text>) -> Settings {
  Choices { power: some(power), speed: some(speed), passes: some(passes) } = settings.read_choices(
    values
  ) else fail Problem { message: "power, speed and passes all need limits" }
  Settings { power, speed, passes }
}
