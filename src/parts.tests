const dot = "circle dot 0,0 1 op=cut"

fn layout_of(lines: [Str]) -> Layout { find(statements.split(lines.join("\n"))) }

fn complaints(lines: [Str]) -> List<Text> {
  layout_of(lines).refusals.map(refusal => refusal.describe())
}

test "a part runs to its end, and may hold comments, the material and faulty outlines" {
  layout = layout_of([dot, "part a", "# why", dot, "material oak", "square", "end", dot, "place a"])
  expect layout.refusals == []
  expect layout.parts.get("a") == Part { line: 2, end: 7, outline_lines: 2 }
  expect layout.inner_lines.keys() == [4, 5, 6, 7]
}

test "a part line is refused for its first fault" {
  expect complaints(["part a", dot, "end", "place a", "part a"])
    == ["line 5: there's already a part a on line 1"]
  expect complaints(["part a"]) == ["line 1: the part a has no end"]
  expect complaints(["part a", "material oak", "end"]) == ["line 1: the part a has no outlines"]
  expect complaints(["part a", dot, "end", "place A"]) == ["line 1: the part a is never placed"]
}

test "a name stays with the first part that had it, even a faulty one" {
  layout = layout_of(["part a", "end", "part a", dot, "end", "place a"])
  expect layout.parts.get("a")?.line == 1
  expect layout.refusals.map(refusal => refusal.line) == [1, 3]
}

test "a part line with a faulty name still begins a part" {
  expect complaints([each("part", "part a b"), dot, "end"]) == ["line 1: expected part NAME"]
  for name in ["a=b", "0,0"] {
    expect complaints(["part {name}", dot, "end", "place {name}"])
      == ["line 1: expected the part's name, with no \"=\" or \",\" in it, but found \"{name}\""]
  }
}

test "parts don't nest, and the first end closes the outer one" {
  expect complaints(["part a", "part b", dot, "end", "end", "place a"])
    == ["line 2: a part line can't be within a part", "line 5: there's no part to end"]
}

test "an end with more words is refused, but still ends its part" {
  expect complaints(["part a", dot, "end a", "place a"]) == ["line 3: expected nothing after end"]
}
