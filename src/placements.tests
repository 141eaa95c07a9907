fn placement_of(text: Str) -> Placement { read(text.words().map(word => Text(word))) }

fn complaint(text: Str) -> Text {
  _ = placement_of(text) catch problem { return problem.message }
  ""
}

// Where each copy's 0,0 goes, in mm.
fn origins(text: Str) -> List<(Int, Int)> {
  placement = placement_of(text)
  List.filled_by(placement.copies, index => {
    motion = placement.motion(index)
    (motion.x / 1000, motion.y / 1000)
  })
}

test "copies fill a row at a time, and the last row may be short" {
  expect origins("1,2 copies=5,across=2,step=10x-100")
    == [(1, 2), (11, 2), (1, -98), (11, -98), (1, -198)]
  expect origins("1,2 step=0x5,across=1,copies=2,") == [(1, 2), (1, 7)]
}

test "there's one copy and one row, unless the options say otherwise" {
  expect origins("1,2{each("", " copies=1", " across=3", " step=5x5")}") == [(1, 2)]
  expect origins("0,0 copies=3,step=-1e1x7{each("", ",across=9")}") == [(0, 0), (-10, 0), (-20, 0)]
}

test "no slip in a place line's options leaves a default in force" {
  expect complaint("0,0 copys=2")
    == `unknown option "copys" (the options are copies, across, step, mirror, turn, whole)`
  expect complaint("0,0 across=2,across=2") == "across is given more than once"
  expect complaint("0,0 copies") == `copies needs "=" and a value`
  expect complaint("0,0 copies=2,across=1") == "step isn't given, and several copies need it"
  expect complaint("0,0 step=5,copies=2") == `expected step=DXxDY, but found "5"`
  expect complaint("copies=2,step=5x5") == usage().message
  expect complaint("0,0 {each("copies=2, step=5x5", "step=5x5 copies=2", "copies =2")}")
    == "the options have to come last, with commas and no spaces between them"
}

test "a count is a whole number from 1, and a step is two lengths" {
  for text in ["0", "-1", "1.5", "1e1", "", "9223372036854775808"] {
    name = each("copies", "across")
    expect complaint("0,0 step=1x1,{name}={text}")
      == "{name} \"{text}\" isn't a whole number from 1 up"
  }

  for text in ["", "1x1", "0.0001", "100000.001"] {
    expect complaint("0,0 step=1x{text}")
      == "\"{text}\" isn't a length from -100000 to 100000 mm, with up to 3 decimals"
  }
}

test "a part is mirrored and then turned, and neither changes the step" {
  (list, x, y) = each(
    ("mirror=no,turn=0", 2, 1),
    ("turn=90", -1, 2),
    ("turn=180", -2, -1),
    ("turn=270", 1, -2),
    ("mirror=yes", -2, 1),
    ("turn=90,mirror=yes", -1, -2),
    ("mirror=yes,turn=180", 2, -1),
    ("mirror=yes,turn=270", 1, 2),
  )

  last = placement_of("1,2 copies=4,across=2,step=10x20,{list}").motion(3)
  expect last.apply(Point { x: 2, y: 1 }) == Point { x: 11_000 + x, y: 22_000 + y }
}

test "mirror and turn take only their own values" {
  for text in ["", "Yes", "true", "-90", "45", "360", "9e1"] {
    expect complaint("0,0 mirror={text}") == "mirror \"{text}\" isn't yes or no"
    expect complaint("0,0 turn={text}") == "turn \"{text}\" isn't 0, 90, 180 or 270"
  }
}

test "copies are whole only if the line says yes, and whole takes no value but that or no" {
  expect placement_of("0,0 whole=yes") == Placement { ..placement_of("0,0"), is_whole: true }
  expect not placement_of("0,0{each("", " whole=no", " mirror=yes")}").is_whole
  for text in ["", "Yes", "true", "1"] {
    expect complaint("0,0 whole={text}") == "whole \"{text}\" isn't yes or no"
  }
}
