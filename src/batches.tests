import ./jobs
import ./settings { show_length }

// Lines 1 to 4.
const tag = "part tag\nrect edge 0,0 30,20 op=cut,passes=2\ncircle hole 5,5 2 op=cut\nend"

fn job_of(lines: [Str]) -> jobs.Job { jobs.read(lines.join("\n")) }

// Each outline's name and start.
fn starts(lines: [Str]) -> List<Text> {
  job_of(lines).requests.map(request => {
    start = request.shape.start
    "{request.name} {show_length(start.x)},{show_length(start.y)}"
  })
}

fn complaints(lines: [Str]) -> List<Text> {
  job_of(lines).refusals.map(refusal => refusal.describe())
}

test "a copy is its part's outlines moved, with the lines and the settings that they're drawn with" {
  job = job_of([tag, "place tag 10,-0.5"])
  by_hand = job_of([
    "",
    "rect tag[1].edge 10,-0.5 40,19.5 op=cut,passes=2",
    "circle tag[1].hole 15,4.5 2 op=cut",
  ])
  expect job.refusals == []
  expect job.requests == by_hand.requests.map(request => Request { ..request, place_line: 5 })
}

test "copies stand at their place line, and each part numbers its own" {
  expect starts([
    tag,
    "part pin\ncircle head 0,0 1 op=cut\nend",
    "place pin 1,1",
    "rect plain 7,7 8,8 op=score",
    "place tag 100,0",
    "place pin 2,2",
  ])
    == ["pin[1].head 2,1", "plain 7,7", "tag[1].edge 100,0", "tag[1].hole 107,5", "pin[2].head 3,2"]
}

test "a place line needs a part above it, and is the only line refused for that" {
  expect complaints(["place tag 0,0", tag]) == ["line 1: there's no part tag above this line"]
  expect complaints([
    tag,
    "part pair",
    "circle a 0,0 1 op=cut",
    "place tag 0,0",
    "end",
    "place pair 0,0",
  ]) == ["line 7: a place line can't be within a part"]
}

test "a faulty place line makes no copies and uses no numbers" {
  (line, message) = each(
    ("place", "expected place NAME X,Y"),
    ("place tag", "expected place NAME X,Y"),
    ("place Tag 0,0", "there's no part Tag above this line"),
    ("place tag 5", `expected X,Y, but found "5"`),
    ("place tag 99970.001,0", "a copy would have a corner or center beyond -100000 to 100000 mm"),
  )

  lines = [tag, line, "place tag 0,0"]
  expect complaints(lines) == ["line 5: {message}"]
  expect starts(lines) == ["tag[1].edge 0,0", "tag[1].hole 7,5"]
}

test "corners and centers may reach the allowed lengths, and a circle's line may pass them" {
  expect complaints([tag, "place tag 99970,99980", "place tag -1e5,-1e5"]) == []
  disc = "part disc\ncircle rim 1,-1 1e5 op=cut\nend"
  expect starts([disc, "place disc 99999,-99999"]) == ["disc[1].rim 200000,-100000"]
  expect complaints([disc, "place disc {each("99999.001,0", "0,-99999.001")}"]).size == 1
}
