// Tests of the command: its files, its exit codes and what it sends to the terminal. Most run the
// real main on a simulated machine. The tests of what a report says are in end_to_end/.
import server/scenarios { CommandResult, run_command, write_file }
import ./end_to_end/helpers { refused, shop_card }

const shop: Str = embed "../examples/shop.card"
const tag: Str = embed "../examples/tag.job"
const tag_report: Str = embed "../examples/tag.out"
const slips: Str = embed "../examples/slips.job"

fn with_tool(scene: fn()) {
  scenarios.run(
    main,
    autostart: false,
    files: [("card", shop), ("tag", tag), ("slips", slips)],
    scene,
  )
}

// What the command prints for a good card, with no machine to simulate. This lets the tests in
// end_to_end/ reach `judge`.
pub fn verdict_on(card: Str, job: Str) -> CommandResult {
  verdict = judge(cards.read(card), job)
  CommandResult { exit_code: verdict.exit_code, stdout: verdict.report }
}

test "a good job gets its run order and its time" with scenarios {
  with_tool(() => {
    expect run_command("card tag") == CommandResult { stdout: tag_report }
  })
}

test "a refused job gets every refusal, and no run order" with scenarios {
  with_tool(() => {
    expect run_command("card slips") == refused([
      `line 4: unknown option "pases" (the options are op, power, speed, passes)`,
      "line 5: power is given more than once",
      "line 6: power=75 is beyond the card's limits of 10..50",
    ])

    write_file("job", "{tag}circle extra 200,30 5 op=cut,passes=4\n")
    expect run_command("card job")
      == refused(["line 10: passes=4 is beyond the card's limits of 1..3"])

    write_file("job", "")
    expect run_command("card job")
      == refused(["the job has no outlines", "the job has no material line"])
  })
}

test "a job can't send control codes to the terminal" with scenarios {
  with_tool(() => {
    write_file("job", tag.replace("plywood-3mm", "pvc\u{1b}[2J"))
    expect run_command("card job")
      == refused(["line 2: pvc\u{fffd}[2J isn't on the card (it lists plywood-3mm, slate)"])

    write_file("job", tag.replace("bore", "bor\u{1b}"))
    expect run_command("card job").stdout == tag_report.replace("bore", "bor\u{fffd}")
  })
}

test "a missing file or a faulty card gives no verdict" with scenarios {
  with_tool(() => {
    for arguments in ["card x", "x tag"] {
      expect run_command(arguments)
        == CommandResult { exit_code: 2, stderr: "lasercheck: \"x\": no such file or folder\n" }
    }

    write_file("card", "material oak")
    expect run_command("card tag") == CommandResult {
      exit_code: 2,
      stderr: "lasercheck: the card can't be used: there's no machine line\n",
    }
  })
}

test "a gap beyond the allowed lengths makes the card faulty" with scenarios {
  with_tool(() => {
    write_file("card", shop_card("gap=100000.001"))
    write_file("job", "material ply\nrect a 0,0 10,10 op=cut\n")
    expect run_command("card job") == CommandResult {
      exit_code: 2,
      stderr: "lasercheck: the card can't be used: line 1: "
        + "the gap \"100000.001\" isn't a length from 0.001 to 100000 mm, with up to 3 decimals\n",
    }
  })
}

test "an operation that has lost its material line makes the card faulty" with scenarios {
  card = [
    "machine travel=200,spacing=0.1",
    "material slate",
    "  engrave power=10..50,speed=100..400,passes=1..2 defaults power=25,speed=300,passes=1",
    each("# material acrylic", ""),
    "  cut power=40..90,speed=5..30,passes=1..3 defaults power=70,speed=12,passes=1",
  ].join("\n")

  with_tool(() => {
    write_file("card", card)
    write_file("job", "material slate\nrect a 0,0 30,10 op=cut\n")
    expect run_command("card job") == CommandResult {
      exit_code: 2,
      stderr: "lasercheck: the card can't be used: "
        + "line 5: cut is under no material, since the lines of slate end at line 4\n",
    }
  })
}

test "a card that's cut short within its last line gives no verdict" with scenarios {
  machine = "machine travel=200,spacing=0.1,"
  ply = "material ply\n  cut power=40..90,speed=1..30,passes=1..3 defaults power=70,passes=1,speed="

  // The first has lost the 2 of its speed, and the second its bed and gap.
  (card, line) = each(("{machine}\n{ply}1", 3), ("{ply}12\n\n{machine}", 4))
  with_tool(() => {
    write_file("card", card)
    write_file("job", "material ply\nrect a 0,0 890,10 op=cut\n")
    expect run_command("card job") == CommandResult {
      exit_code: 2,
      stderr: "lasercheck: the card can't be used: "
        + "line {line}: this line has no line ending, so the card may have been cut short\n",
    }
  })
}

// Stet damages no input of a test that calls C, so this test does it.
test "a damaged card or job never causes a panic" (is_card: Bool, position: u16, new_byte: u8?) {
  var damaged = copy (if is_card { shop } else { tag }).bytes
  at = Int(position) % damaged.size
  if new_byte is some(byte) { damaged[at] = byte } else { _ = damaged.remove(at) }
  text = damaged.utf8_lossy()
  card = cards.read(if is_card { text } else { shop }) catch _ { return }
  verdict = judge(card, if is_card { tag } else { text })
  expect verdict.report.contains("Estimated time") == (verdict.exit_code == 0)
}
