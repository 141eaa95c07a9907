// These tests call the real getsubopt, in its sandbox.

const names: List<Text> = ["power", "speed"]

test "a list is split into names and values" {
  expect Suboptions.split("speed=12,power=8=0", names) == [:known(1, "12"), :known(0, "8=0")]
  expect Suboptions.split("power,power=", names) == [:known(0, none), :known(0, "")]
  expect Suboptions.split("", names) == []
}

test "only a name's exact spelling is known" {
  for item in ["pow=1", "powers=1", "Power=1", "pöwer", "=1"] {
    expect Suboptions.split(item, names) == [:unknown(item)]
  }
}

test "a zero byte can't hide the options after it" {
  expect Suboptions.split("power=1\0,speed=2", names) fails ZeroByte {}
}

table Piece | text: Str {
  power     | "power"
  speed     | "speed"
  comma     | ","
  equals    | "="
  digit     | "7"
  accent    | "é"
}

test "getsubopt agrees with a plain split at commas" (pieces: List<Piece>) {
  list = pieces.map(piece => piece.text).join("")
  var items = list.split(',').list()
  if items.last() == "" { _ = items.pop() }  // A comma at the end begins no item.

  var expected = List<Suboption>()
  for item in items {
    (name, value) = item.cut('=')
    position = names.find_where(known => known == name)
    expected.push(if position is some(at) { :known(at, value) } else { :unknown(item) })
  }

  expect Suboptions.split(list, names) == expected
}

test "an answer from C that loses, adds or changes an item is rejected" {
  list = "power=8,sped=1"
  expect is_faithful([:known(0, "8"), :unknown("sped=1")], list, names)
  wrong: List<List<Suboption>> = [
    [:known(0, "8")],
    [:known(0, "8"), :unknown("sped=1"), :known(1, "1")],
    [:known(0, "8"), :known(1, "1")],
    [:known(0, "80"), :unknown("sped=1")],
    [:known(2, "8"), :unknown("sped=1")],
    [:unknown("power=8"), :unknown("sped=1")],
  ]

  for found in wrong { expect not is_faithful(found, list, names) }
}
