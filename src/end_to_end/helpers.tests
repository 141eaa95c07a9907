// What the tests in this folder share. Each goes from a card's and a job's text to the report.
import server/scenarios { CommandResult }
import ../main

// `limits` has further options for the machine line.
pub fn shop_card(limits: Str = "") -> Text {
  [
    "machine travel=200,spacing=0.1,{limits}",
    "material ply",
    "  cut power=40..90,speed=5..30,passes=1..3 defaults power=70,speed=12,passes=1",
    "  score power=5..30,speed=50..200,passes=1..2 defaults power=15,speed=100,passes=1",
    "  engrave power=10..50,speed=100..400,passes=1..2 defaults power=25,speed=300,passes=1",
    "",
    "material slate",
    "  engrave power=20..60,speed=100..300,passes=1 defaults speed=200,passes=1\n",
  ].join("\n")
}

// The report on a job for ply with these lines, which begin at line 2.
pub fn report_on(limits: Str, lines: [Str]) -> CommandResult {
  main.verdict_on(shop_card(limits), "material ply\n{lines.join("\n")}\n")
}

// The report of a job for ply, with these lines below its material.
pub fn approved(lines: [Str]) -> CommandResult {
  CommandResult { stdout: "Material: ply\n\n{lines.join("\n")}\n" }
}

pub fn refused(reasons: [Str]) -> CommandResult {
  lines = reasons.map(reason => "  {reason}\n").join("")
  CommandResult { exit_code: 1, stdout: "Refused. Nothing in this job may run.\n{lines}" }
}

// The cells under these headings, for each of the report's rows.
pub fn printed_rows(report: CommandResult, wanted: [Str]) -> List<List<Text>> {
  table_lines = report.stdout.lines().split_where(line => line.is_empty())[1]
  rows = table_lines.map(line => line.words().list())
  columns = wanted.map(heading => rows[0].find(heading) else panic("a heading is missing"))
  rows[1..].map(row => columns.map(column => Text(row[column])))
}

pub const tag_part = """
  part tag
    rect edge 0,0 30,20 op=cut,power=80,passes=2
    circle hole 5,5 2 op=cut
  end
  """
