// lasercheck CARD JOB
//
// Exits with 0 if the job may run, 1 if it's refused, 2 if it couldn't be checked, and 3 if the
// output was lost.
import cli
import io
import system
import ./approval
import ./cards { Card }
import ./jobs
import ./plans { Plan }
import ./reports

// Checks a laser job against the shop's material card, and prints the order to run it in.
data Arguments {
  card: cli.File,  // the shop's material card
  job: cli.File,   // the job's material and outlines
}

Arguments is cli.Cli { card as "CARD", job as "JOB" }

data Verdict { report: Text, exit_code: u8 }

// A run order is only ever made for a job that was approved, and has all of that job's outlines.
claim before reports.run_order(material, plan, _) {
  any approval.approve(_, _) returned approved {
    material == approved.material and plan.outlines == approved.outlines
  }
}

// The card and the job that are judged are those in the files that were named.
claim before judge(card, job_text) {
  any cli.read<Arguments>(_, _, _, _, _) returned arguments {
    was_read(arguments.job, job_text) and any cards.read(card_text) returned listed {
      identical(card, listed) and was_read(arguments.card, card_text)
    }
  }
}

// Nothing is printed but that verdict's report, or the help.
claim before io.write_stdout(printed) {
  any judge(_, _) returned verdict { printed == verdict.report }
}

claim never uses Stdout except [io.write_stdout, cli.read, cli.report]

spec fn was_read(file: cli.File, text: [u8]) -> Bool {
  any io.read_text(path, _) returned contents { path == file.path() and text == contents }
}

fn judge(card: Card, job_text: Str) -> Verdict {
  claim before approval.approve(limits, job) {
    identical(limits, card)
      and any jobs.read(text) returned asked { text == job_text and asked == job }
  }

  // An approved job gets its run order, unless its whole copies leave no safe one. Any other gets
  // only its refusals.
  claim (result.exit_code == 0
      and any reports.run_order(_, _, _) returned report { result.report == report })
    or (result.exit_code == 1 and any approval.approve(_, _) failed refused {
      result.report == reports.refusals(refused.refusals)
    })
    or (result.exit_code == 1
      and any Plan.new(_) failed refused { result.report == reports.refusals(refused.refusals) })

  approved = approval.approve(card, jobs.read(job_text)) catch refused { return refuse(refused) }
  plan = Plan(approved.outlines) catch refused { return refuse(refused) }
  Verdict { report: reports.run_order(approved.material, plan, card.machine), exit_code: 0 }
}

fn refuse(refused: approval.Refused) -> Verdict {
  Verdict { report: reports.refusals(refused.refusals), exit_code: 1 }
}

// Prints the message on standard error, with any control characters escaped, and returns the code.
fn report_error(exit_code: u8, message: Str) -> u8 {
  io.report(exit_code, "lasercheck: {system.unquoted_line(message)}")
}

fn main() -> u8 {
  claim io.write_stdout.calls.size <= 1
  claim every judge(_, _) returned verdict {
    result == if io.write_stdout returned _ { verdict.exit_code } else { 3 }
  }

  arguments = cli.read<Arguments>("lasercheck") catch e { return cli.report(e) }
  card_text = io.read_text(arguments.card.path()) catch e { return report_error(2, "{e}") }
  job_text = io.read_text(arguments.job.path()) catch e { return report_error(2, "{e}") }
  card = cards.read(card_text) catch fault {
    return report_error(2, "the card can't be used: {fault.describe()}")
  }

  verdict = judge(card, job_text)
  io.write_stdout(verdict.report) catch e {
    return report_error(3, "the output is incomplete: {e}")
  }

  verdict.exit_code
}
