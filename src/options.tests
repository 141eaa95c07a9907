const names: List<Text> = ["power", "speed"]

fn complaint(list: Str) -> Text? {
  _ = read(list, names) catch problem { return problem.message }
  none
}

test "each name gets its value, in any order" {
  expect read("speed=12,power=80", names) == Map.of_pairs([("power", "80"), ("speed", "12")])
  expect read("speed=12,", names) == Map.of_pairs([("speed", "12")])
}

test "a misspelling is refused" {
  expect complaint("speed=12,pwoer=80") == `unknown option "pwoer" (the options are power, speed)`
  expect complaint("speed=12,,power=80") == `unknown option "" (the options are power, speed)`
}

test "a repeat is refused, even with the same value" {
  expect complaint("power=80,speed=12,power={each(12, 80)}") == "power is given more than once"
}

test "a name needs a value" {
  expect complaint("power,speed=12") == `power needs "=" and a value`
}

test "a zero byte is refused" {
  expect complaint("power=1\0,speed=2") == "the options have a zero byte in them"
}
