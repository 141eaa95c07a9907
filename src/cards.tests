const shop: Str = embed "../examples/shop.card"
const top = "machine travel=200,spacing=0.1\nmaterial oak\n"
const limits = "power=40..90,speed=5..30,passes=1..3"

fn complaint(text: Str) -> Text? {
  _ = read(text) catch refusal { return refusal.describe() }
  none
}

test "a card gives each material its own recipes" {
  card = read(shop)
  expect card.machine == Machine { travel: 200, spacing: 0.1 }
  expect card.materials.keys() == ["plywood-3mm", "slate"]
  expect card.materials.get("plywood-3mm")?.recipes.size == 3
  slate = card.materials.get("slate") else panic("it's listed")
  expect slate.recipes.keys() == [:engrave]
  expect slate.recipes.get(:engrave) == Recipe {
    least: Settings { power: 20, speed: 100, passes: 1 },
    most: Settings { power: 60, speed: 300, passes: 1 },
    defaults: Choices { speed: 200, passes: 1 },
  }
}

test "a card has one whole machine line" {
  expect complaint("material oak") == "there's no machine line"
  expect complaint("{top}machine travel=1,spacing=1") == "line 3: there's already a machine line"
  expect complaint("machine") == "line 1: expected machine travel=SPEED,spacing=MM"
  expect complaint("machine travel=200") == "line 1: the machine needs both travel and spacing"
  expect complaint("machine travel=200,spacing=0")
    == `line 1: spacing "0" isn't a number above 0, with up to 3 decimals`
}

test "nothing is listed twice, or under no material" {
  expect complaint("{top}material oak") == "line 3: oak is listed more than once"
  expect complaint("{top}material red oak") == "line 3: expected material NAME"
  expect complaint("{top}cut {limits}\ncut {limits}") == "line 4: oak already has a line for cut"
  expect complaint("cut {limits}") == "line 1: a material line has to come first"
}

test "a recipe has all its limits, and defaults within them" {
  expect complaint("{top}cut {limits}") is none
  expect complaint("{top}cut power=40..90,speed=5..30")
    == "line 3: power, speed and passes all need limits"
  expect complaint("{top}cut power=90..40,speed=5..30,passes=1")
    == "line 3: a range has to give its lower limit first"
  expect complaint("{top}cut power=40..,speed=5..30,passes=1")
    == `line 3: power "" isn't a number from 0 to 100, with up to 3 decimals`
  expect complaint("{top}cut {limits} defaults speed=31")
    == "line 3: speed=31 is beyond the card's limits of 5..30"
  expect complaint("{top}cut {limits} default speed=10")
    == "line 3: expected OPERATION LIMITS, or OPERATION LIMITS defaults OPTIONS"
  expect complaint("{top}cut {limits},power=0..100") == "line 3: power is given more than once"
  expect complaint("{top}etch {limits}")
    == `line 3: unknown operation "etch" (the operations are cut, score, engrave)`
}

test "each setting's range has to rise, and to hold its default" {
  (rising, falling) = each(("40..90", "90..40"), ("5..30", "30..5"), ("1..3", "3..1"))
  expect complaint("{top}cut {limits.replace(rising, falling)}")
    == "line 3: a range has to give its lower limit first"

  (default, range) = each(("power=39", "40..90"), ("speed=4", "5..30"), ("passes=4", "1..3"))
  expect complaint("{top}cut {limits} defaults {default}")
    == "line 3: {default} is beyond the card's limits of {range}"
}
