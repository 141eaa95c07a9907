import ./jobs

const shop: Str = embed "../examples/shop.card"

fn estimate(outlines: Str) -> Estimate {
  card = cards.read(shop)
  approved = approval.approve(card, jobs.read("material plywood-3mm\n{outlines}"))
  Estimate.of(Plan(approved.outlines), card.machine)
}

test "a cut or a score follows its line once for each pass" {
  expect estimate("rect a 30,40 50,50 op=cut,speed=10,passes=3")
    == Estimate { travel_mm: 50.0, travel_seconds: 0.25, work_seconds: 18.0 }
  expect estimate("rect a 0,0 20,5 op=score,speed=50").work_seconds == 1.0
}

test "an engraving fills its area with lines" {
  // That's 100 lines of 20 mm, twice.
  expect estimate("rect a 0,0 20,10 op=engrave,speed=100,passes=2").work_seconds == 40.0
}

test "travel goes from each start to the next, in the order that they run" {
  expect estimate("rect outer 0,0 90,90 op=cut\nrect inner 60,80 70,85 op=cut").travel_mm == 200.0
}
