const recipe = Recipe {
  least: Settings { power: 40, speed: 5, passes: 1 },
  most: Settings { power: 90, speed: 30, passes: 3 },
  defaults: Choices { power: 70, passes: 1 },
}

fn complaint(name: Str, value: Str) -> Text? {
  var values = Map<Text, Text>()
  values["speed"] = "12"
  values[name] = value
  _ = recipe.settle(read_choices(values)) catch problem { return problem.message }
  none
}

test "a default fills only what was left out" {
  expect recipe.settle(Choices { speed: 12.5, passes: 3 })
    == Settings { power: 70, speed: 12.5, passes: 3 }
  expect recipe.settle(Choices {}) fails Problem {
    message: "speed isn't given, and the card has no default for it",
  }
}

test "the limits themselves are allowed" {
  for settings in [recipe.least, recipe.most] {
    choices = Choices { power: settings.power, speed: settings.speed, passes: settings.passes }
    expect recipe.settle(choices) == settings
  }
}

test "a setting just past a limit is refused" {
  expect complaint("power", "39.999") == "power=39.999 is beyond the card's limits of 40..90"
  expect complaint("power", "90.001") == "power=90.001 is beyond the card's limits of 40..90"
  expect complaint("speed", "4.999") == "speed=4.999 is beyond the card's limits of 5..30"
  expect complaint("speed", "30.001") == "speed=30.001 is beyond the card's limits of 5..30"
  expect complaint("passes", "4") == "passes=4 is beyond the card's limits of 1..3"
}

test "a value that can't be read isn't rounded or left to the default" {
  for value in ["", "80%", "8O", "-1", "101", "90.0004", "nan", "1e99"] {
    expect complaint("power", value)
      == "power \"{value}\" isn't a number from 0 to 100, with up to 3 decimals"
  }

  for value in ["", "0", "-12", "inf"] {
    expect complaint("speed", value)
      == "speed \"{value}\" isn't a number above 0, with up to 3 decimals"
  }

  for value in ["", "0", "1.5", "two", "18446744073709551617"] {
    expect complaint("passes", value) == "passes \"{value}\" isn't a whole number from 1 up"
  }
}

test show {
  0      => "0"
  0.001  => "0.001"
  12.5   => "12.5"
  100    => "100"
  -10.05 => "-10.05"
}
