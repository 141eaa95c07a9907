// What the command prints.
import printf
import unicode { Align }
import ./approval { Outline }
import ./cards { Machine }
import ./estimates { Estimate }
import ./lengths { show_length }
import ./plans { Plan }
import ./problems { Refusal }
import ./settings { show, spells }

table Column | heading: Str | align: Align {
  step       | "Step"       | :right
  outline    | "Outline"    | :left
  line       | "Line"       | :right
  operation  | "Operation"  | :left
  power      | "Power"      | :right
  speed      | "Speed"      | :right
  passes     | "Passes"     | :right
  start      | "Start"      | :left
  seconds    | "Seconds"    | :right
}

// The row's cell under this heading.
spec fn under(heading: [u8], headings: [Text], row: [Text]) -> Text? {
  row.get(try headings.find_where(each => each == heading))
}

spec fn shows(headings: [Text], row: [Text], outline: Outline) -> Bool {
  under("Outline", headings, row) == outline.name
    and under("Line", headings, row) == "{outline.line}"
    and under("Operation", headings, row) == outline.operation.name
    and under("Power", headings, row) is some(power)
    and spells(power, outline.settings.power)
    and under("Speed", headings, row) is some(speed)
    and spells(speed, outline.settings.speed)
    and under("Passes", headings, row) == "{outline.settings.passes}"
}

pub fn run_order(material: Str, plan: Plan, machine: Machine) -> Text {
  claim result.contains(step_table(plan, machine))

  Estimate { travel_mm, travel_seconds, work_seconds } = Estimate.of(plan, machine)
  "Material: {printf.replace_control_chars(material)}\n\n"
    + step_table(plan, machine)
    + "\nTravel: {travel_mm.to_fixed(1)} mm in {travel_seconds.to_fixed(1)} s\n"
    + "Estimated time: {duration(work_seconds + travel_seconds)}\n"
}

fn step_table(plan: Plan, machine: Machine) -> Text {
  // Below the headings, each step has one row, with its own outline's settings.
  claim any unicode.format_table(cells, _) returned text {
    result == text
      and cells.size == plan.order.size + 1
      and every at, index in plan.order { shows(cells[0], cells[at + 1], plan.outlines[index]) }
  }

  var rows: List<List<Text>> = [Column.all.map(column => Text(column.heading))]
  for at, index in plan.order {
    rows.push(Column.all.map(column => cell(column, at + 1, plan.outlines[index], machine)))
  }

  unicode.format_table(rows, Column.all.map(column => column.align))
}

fn cell(column: Column, step: Int, outline: Outline, machine: Machine) -> Text {
  start = outline.shape.start
  match column {
    :step => "{step}"
    :outline => outline.name
    :line => "{outline.line}"
    :operation => outline.operation.name
    :power => show(outline.settings.power)
    :speed => show(outline.settings.speed)
    :passes => "{outline.settings.passes}"
    :start => "{show_length(start.x)},{show_length(start.y)}"
    :seconds => estimates.work_seconds(outline, machine).to_fixed(1)
  }
}

// This stays in floats, since a card may allow a job whose seconds don't fit in an Int.
fn duration(exact_seconds: F64) -> Text {
  total = exact_seconds.round()
  hours = (total / 3600.0).floor().to_fixed(0)
  minutes = (total / 60.0).floor().floor_mod(60.0).to_fixed(0)
  seconds = total.floor_mod(60.0).to_fixed(0)
  if total >= 3600.0 { return "{hours} h {minutes} min {seconds} s" }
  if total >= 60.0 { "{minutes} min {seconds} s" } else { "{seconds} s" }
}

expect duration(0.4) == "0 s" and duration(59.6) == "1 min 0 s"
expect duration(3599.0) == "59 min 59 s" and duration(90_061.0) == "25 h 1 min 1 s"

pub fn refusals(faults: [Refusal]) -> Text {
  var report = "Refused. Nothing in this job may run.\n"
  for fault in faults {
    report.add("  {printf.replace_control_chars(fault.describe())}\n")
  }

  report
}
