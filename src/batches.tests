import ./jobs
import ./lengths { show_length }

// Lines 1 to 4.
const tag = "part tag\nrect edge 0,0 30,20 op=cut,passes=2\ncircle hole 5,5 2 op=cut\nend"

const too_many = "the job's copies would have more than 10000 outlines"
const too_far = "a copy would have a corner or center beyond -100000 to 100000 mm"

fn job_of(lines: [Str]) -> jobs.Job { jobs.read(lines.join("\n")) }

// Each outline's name and start.
fn starts(lines: [Str]) -> List<Text> {
  job_of(lines).requests.map(request => {
    start = request.shape.start
    "{request.name} {show_length(start.x)},{show_length(start.y)}"
  })
}

fn complaints(lines: [Str]) -> List<Text> {
  job_of(lines).refusals.map(refusal => refusal.describe())
}

test "a copy is its part's outlines moved, with the lines and the settings that they're drawn with" {
  job = job_of([tag, "place tag 10,-0.5"])
  by_hand = job_of([
    "",
    "rect tag[1].edge 10,-0.5 40,19.5 op=cut,passes=2",
    "circle tag[1].hole 15,4.5 2 op=cut",
  ])
  expect job.refusals == []
  expect job.requests == by_hand.requests.map(request => Request { ..request, place_line: 5 })
}

test "copies stand at their place line, and each part numbers its own" {
  expect starts([
    tag,
    "part pin\ncircle head 0,0 1 op=cut\nend",
    "place pin 1,1",
    "rect plain 7,7 8,8 op=score",
    "place tag 100,0",
    "place pin 2,2",
  ])
    == ["pin[1].head 2,1", "plain 7,7", "tag[1].edge 100,0", "tag[1].hole 107,5", "pin[2].head 3,2"]
}

test "a place line needs a part above it, and is the only line refused for that" {
  expect complaints(["place tag 0,0", tag]) == ["line 1: there's no part tag above this line"]
  expect complaints([
    tag,
    "part pair",
    "circle a 0,0 1 op=cut",
    "place tag 0,0",
    "end",
    "place pair 0,0",
  ]) == ["line 7: a place line can't be within a part"]
}

test "a faulty place line makes no copies and uses no numbers" {
  (line, message) = each(
    ("place", "expected place NAME X,Y, and then any options"),
    ("place tag", "expected place NAME X,Y, and then any options"),
    ("place Tag 0,0", "there's no part Tag above this line"),
    ("place tag 5", `expected X,Y, but found "5"`),
    ("place tag 0,0 copies=2", "step isn't given, and several copies need it"),
    ("place tag 0,0 copies=5001,step=1e5x0", too_many),
    ("place tag 0,0 copies=3,step=5e4x0", too_far),
    ("place tag 99970.001,0", too_far),
  )

  lines = [tag, line, "place tag 0,0"]
  expect complaints(lines) == ["line 5: {message}"]
  expect starts(lines) == ["tag[1].edge 0,0", "tag[1].hole 7,5"]
}

test "corners and centers may reach the allowed lengths, and a circle's line may pass them" {
  expect complaints([tag, "place tag 99970,99980", "place tag -1e5,-1e5"]) == []
  disc = "part disc\ncircle rim 1,-1 1e5 op=cut\nend"
  expect starts([disc, "place disc 99999,-99999"]) == ["disc[1].rim 200000,-100000"]
  expect complaints([disc, "place disc {each("99999.001,0", "0,-99999.001")}"]).size == 1
}

test "a copy's own 0,0 may lie beyond the allowed lengths" {
  expect starts(["part a\ncircle b -1e5,0 1 op=cut\nend", "place a 1e5,0 copies=2,step=1e5x0"])
    == ["a[1].b 1,0", "a[2].b 100001,0"]
}

test "numbers go on through a part's place lines, copy by copy" {
  expect starts([tag, "place tag 0,0 copies=2,step=40x0", "place tag 0,50"]) == [
    "tag[1].edge 0,0",
    "tag[1].hole 7,5",
    "tag[2].edge 40,0",
    "tag[2].hole 47,5",
    "tag[3].edge 0,50",
    "tag[3].hole 7,55",
  ]
}

test "all the parts' copies may have just 10,000 outlines, besides the job's own" {
  job = job_of([
    tag,
    "part pin\ncircle head 0,0 1 op=cut\nend",
    "circle plain 0,0 1 op=cut",
    "place tag 0,0 copies=4999,step=0x0",
    "place pin 0,0 copies=3,step=0x0",
    "place tag 1e5,0",
    "place pin 0,0 copies=2,step=0x0",
    "place pin 0,0",
  ])

  expect job.refusals.map(refusal => refusal.describe())
    == ["line 10: {too_many}", "line 11: {too_far}", "line 13: {too_many}"]
  expect job.requests.size == 10_001 and job.requests.last()?.name == "pin[2].head"
}

test "a billion copies or more are refused at once, even of a part with no good outlines" {
  part = each(tag, "part tag\n\nsquare\nend", "part tag\n\n\nend")
  line = "place tag 0,0 copies={each(1_000_000_000, Int.max_value())},step=0x0"
  expect complaints([part, line]).last() == "line 5: {too_many}"
}

test "a faulty outline counts toward the limit, since it's meant to run" {
  part = "part tag\ncircle a 0,0 1 op=cut\ncircle b 0,0 0 op=cut\nend"
  expect complaints([part, "place tag 0,0 copies=5001,step=0x0"]).last() == "line 5: {too_many}"
}
