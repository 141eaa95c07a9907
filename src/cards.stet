// The shop's material card: its machine, and what may be done to each material.
import ./options
import ./problems { Problem, Refusal }
import ./settings { Choices, Operation, Quantity, Recipe, Settings, Speed }
import ./statements

pub type Spacing = Quantity where it > 0

// `travel` is the head's speed between outlines, and `spacing` the mm between an engraving's lines.
pub data Machine { travel: Speed, spacing: Spacing }
pub data Material { recipes: Map<Operation, Recipe> = Map() }
pub data Card { machine: Machine, materials: Map<Text, Material> }

// The part of a card that has been read. Recipes belong to the material that was named last.
type Draft {
  machine: Machine? = none,
  materials: Map<Text, Material> = Map(),
  latest: Text? = none,
}

// Fails at the first fault, since a card with any fault can't be trusted.
pub fn read(text: Str) -> Card {
  var draft = Draft {}
  for statement in statements.split(text) {
    draft.add(statement.words) catch problem { fail problem.at(statement.line) }
  }

  machine = draft.machine else fail Refusal { line: none, message: "there's no machine line" }
  Card { machine, materials: draft.materials }
}

fn Draft.add(edit self, words: [Text]) {
  match words {
    ["machine", list] => {
      if @machine is not none { fail Problem { message: "there's already a machine line" } }
      @machine = read_machine(list)
    }
    ["machine", ..] => fail Problem { message: "expected machine travel=SPEED,spacing=MM" }
    ["material", name] => {
      if @materials.has(name) { fail Problem { message: "{name} is listed more than once" } }
      @materials[name] = Material {}
      @latest = name
    }
    ["material", ..] => fail Problem { message: "expected material NAME" }
    [operation, limits] => @add_recipe(operation, limits, "")
    [operation, limits, "defaults", defaults] => @add_recipe(operation, limits, defaults)
    else => fail Problem {
      message: "expected OPERATION LIMITS, or OPERATION LIMITS defaults OPTIONS",
    }
  }
}

fn Draft.add_recipe(edit self, operation_name: Str, limits: Str, defaults: Str) {
  operation = settings.read_operation(operation_name)
  name = @latest else fail Problem { message: "a material line has to come first" }
  edit material = @materials.get(name) else panic("the latest material is listed")
  if material.recipes.has(operation) {
    fail Problem { message: "{name} already has a line for {operation.name}" }
  }

  material.recipes[operation] = read_recipe(limits, defaults)
}

fn read_machine(list: Str) -> Machine {
  values = options.read(list, ["travel", "spacing"])
  (some(travel), some(gap)) = (values.get("travel"), values.get("spacing"))
    else fail Problem { message: "the machine needs both travel and spacing" }

  if Quantity.read(gap) is some(number) and Spacing.of(number) is some(spacing) {
    return Machine { travel: settings.read_speed(travel), spacing }
  }

  fail Problem { message: "spacing \"{gap}\" isn't a number above 0, with up to 3 decimals" }
}

fn read_recipe(limits: Str, defaults: Str) -> Recipe {
  var lows = Map<Text, Text>(), highs = Map<Text, Text>()
  for name, range in options.read(limits, settings.names) {
    (low, high) = range.cut_text("..")
    lows[name] = low
    highs[name] = high else low
  }

  least = read_limits(lows)
  most = read_limits(highs)
  if least.power > most.power or least.speed > most.speed or least.passes > most.passes {
    fail Problem { message: "a range has to give its lower limit first" }
  }

  chosen = settings.read_choices(options.read(defaults, settings.names))
  recipe = Recipe { least, most, defaults: chosen }

  // This refuses a default that's beyond its limits. The lower limit stands in for a missing one.
  _ = recipe.settle(Choices {
    power: chosen.power else least.power,
    speed: chosen.speed else least.speed,
    passes: chosen.passes else least.passes,
  })

  recipe
}

fn read_limits(values: Map<Text, Text>) -> Settings {
  Choices { power: some(power), speed: some(speed), passes: some(passes) } = settings.read_choices(
    values
  ) else fail Problem { message: "power, speed and passes all need limits" }
  Settings { power, speed, passes }
}
