// lasercheck CARD JOB
import cli

// Checks a laser job against the shop's material card, and prints the order to run it in.
data Arguments { card: cli.File, job: cli.File }

Arguments is cli.Cli { card as "CARD", job as "JOB" }

fn main() -> u8 {
  _ = cli.read<Arguments>("lasercheck") catch e { return cli.report(e) }
  0
}
