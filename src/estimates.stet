// How long a plan takes. The head is taken to move at full speed, with no time to speed up or turn.
import ./approval { Outline }
import ./cards { Machine }
import ./geometry
import ./plans { Plan }

const micrometers_per_mm = 1000.0

pub data Estimate { travel_mm: F64, travel_seconds: F64, work_seconds: F64 }

// The head starts at home, and stays where the last outline ends.
pub fn Estimate.of(plan: Plan, machine: Machine) -> Estimate {
  var here = plans.home, travel_mm = 0.0, work = 0.0
  for index in plan.order {
    outline = plan.outlines[index]
    travel_mm += geometry.distance(here, outline.shape.start) / micrometers_per_mm
    work += work_seconds(outline, machine)
    here = outline.shape.start
  }

  Estimate { travel_mm, travel_seconds: travel_mm / F64(machine.travel), work_seconds: work }
}

// The time for all of the outline's passes.
pub fn work_seconds(outline: Outline, machine: Machine) -> F64 {
  mm_per_pass = match outline.operation {
    :cut | :score => outline.shape.perimeter() / micrometers_per_mm
    :engrave => outline.shape.area() / micrometers_per_mm.powi(2) / F64(machine.spacing)
  }

  mm_per_pass * F64(outline.settings.passes) / F64(outline.settings.speed)
}
