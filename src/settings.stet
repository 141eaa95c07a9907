// The laser's settings, and the limits that a card puts on them.
import ./options { value_in }
import ./problems { Problem }

// Only a cut goes through the sheet. A score marks the line, and an engraving fills the outline.
pub type Operation = cut | score | engrave

pub type Quantity = Decimal(3)
pub type Power = Quantity where 0 <= it <= 100  // In percent.
pub type Speed = Quantity where it > 0          // In mm/s.
pub type Passes = Int where it >= 1

pub data Settings { power: Power, speed: Speed, passes: Passes }

// Settings as someone wrote them, so any may be left out.
pub data Choices { power: Power? = none, speed: Speed? = none, passes: Passes? = none }

// What the card says about one operation on one material.
pub data Recipe { least: Settings, most: Settings, defaults: Choices = Choices {} }

pub const names: List<Text> = ["power", "speed", "passes"]

pub fn read_operation(text: Str) -> Operation {
  claim if succeeds { result.name == text }

  Operation.from_name(text) else fail Problem {
    message: "unknown operation \"{text}\" (the operations are cut, score, engrave)",
  }
}

fn read_power(text: Str) -> Power {
  if Quantity.read(text) is some(number) and Power.of(number) is some(power) { return power }
  fail Problem { message: "power \"{text}\" isn't a number from 0 to 100, with up to 3 decimals" }
}

pub fn read_speed(text: Str) -> Speed {
  if Quantity.read(text) is some(number) and Speed.of(number) is some(speed) { return speed }
  fail Problem { message: "speed \"{text}\" isn't a number above 0, with up to 3 decimals" }
}

fn read_passes(text: Str) -> Passes {
  if text.to_int() is some(number) and Passes.of(number) is some(passes) { return passes }
  fail Problem { message: "passes \"{text}\" isn't a whole number from 1 up" }
}

// Whether the bytes are a text that reads as this number.
pub spec fn spells(text: [u8], quantity: Quantity) -> Bool {
  any valid: Text { valid == text and Quantity.read(valid) == quantity }
}

// Whether each setting is the one that the list of options gives, or is left out of both.
pub spec fn Choices.are_written_in(self, list: [u8]) -> Bool {
  (power, speed, passes) =
    (value_in(list, "power"), value_in(list, "speed"), value_in(list, "passes"))
  (if @power is some(number) {
    power is some(text) and spells(text, number)
  } else {
    power is none
  })
    and (if @speed is some(number) {
      speed is some(text) and spells(text, number)
    } else {
      speed is none
    })
    and (if @passes is some(number) {
      passes is some(text) and parsed_int(text) == number
    } else {
      passes is none
    })
}

pub fn read_choices(values: Map<Text, Text>) -> Choices {
  // A value that can't be read is never treated as left out.
  claim if succeeds {
    if values.get("power") is some(text) {
      result.power is some(power) and Quantity.read(text) == power
    } else {
      result.power is none
    }
  }

  claim if succeeds {
    if values.get("speed") is some(text) {
      result.speed is some(speed) and Quantity.read(text) == speed
    } else {
      result.speed is none
    }
  }

  claim if succeeds {
    if values.get("passes") is some(text) {
      result.passes is some(passes) and text.to_int() == passes
    } else {
      result.passes is none
    }
  }

  var choices = Choices {}
  if values.get("power") is some(text) { choices.power = read_power(text) }
  if values.get("speed") is some(text) { choices.speed = read_speed(text) }
  if values.get("passes") is some(text) { choices.passes = read_passes(text) }
  choices
}

pub spec fn Recipe.allows(self, settings: Settings) -> Bool {
  @least.power <= settings.power <= @most.power
    and @least.speed <= settings.speed <= @most.speed
    and @least.passes <= settings.passes <= @most.passes
}

// Whether each setting is the one that was chosen, or the default if none was.
pub spec fn Recipe.honors(self, choices: Choices, settings: Settings) -> Bool {
  (choices.power else @defaults.power) == settings.power
    and (choices.speed else @defaults.speed) == settings.speed
    and (choices.passes else @defaults.passes) == settings.passes
}

// Whether every setting has a value, chosen or by default, that's within its limits.
pub spec fn Recipe.accepts(self, choices: Choices) -> Bool {
  (choices.power else @defaults.power) is some(power)
    and (choices.speed else @defaults.speed) is some(speed)
    and (choices.passes else @defaults.passes) is some(passes)
    and @allows(Settings { power, speed, passes })
}

// Fills in the defaults. A setting beyond its limits is refused, and never brought within them.
pub fn Recipe.settle(self, choices: Choices) -> Settings {
  claim succeeds == @accepts(choices)
  claim if succeeds { @allows(result) and @honors(choices, result) }

  power = (choices.power else @defaults.power) else fail no_default("power")
  speed = (choices.speed else @defaults.speed) else fail no_default("speed")
  passes = (choices.passes else @defaults.passes) else fail no_default("passes")
  if not (@least.power <= power <= @most.power) {
    fail beyond_limits("power", show(power), show(@least.power), show(@most.power))
  }

  if not (@least.speed <= speed <= @most.speed) {
    fail beyond_limits("speed", show(speed), show(@least.speed), show(@most.speed))
  }

  if not (@least.passes <= passes <= @most.passes) {
    fail beyond_limits("passes", "{passes}", "{@least.passes}", "{@most.passes}")
  }

  Settings { power, speed, passes }
}

fn no_default(name: Str) -> Problem {
  Problem { message: "{name} isn't given, and the card has no default for it" }
}

fn beyond_limits(name: Str, value: Str, least: Str, most: Str) -> Problem {
  Problem { message: "{name}={value} is beyond the card's limits of {least}..{most}" }
}

pub fn show(quantity: Quantity) -> Text {
  claim Quantity.read(result) == quantity

  // std promises that the full text reads back, but says nothing of the shorter one.
  short = quantity.text().without_trailing_zeros()
  if Quantity.read(short) == quantity { short } else { quantity.text() }
}
