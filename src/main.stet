// sniff [PERCENT...]
import cli
import ./row { Row, Strength, percent }

// Guides a blind sniff test, and estimates the weakest dilution that a perfumer can detect.
data Options {
  strengths: List<Strength>,  // each bottle's strength (default: 10 3 1 0.3 ... 0.0003)
}

Options is cli.Cli { strengths as "PERCENT" }

fn Options.row(self) -> Row {
  if @strengths.is_empty() { Row.standard() } else { Row.of(@strengths) }
}

fn main() -> u8 {
  options = cli.read<Options>("sniff") catch e { return cli.report(e) }
  bottles = options.row() catch problem { return cli.report(cli.invalid("sniff", problem.message)) }
  Console.print(bottles.strengths.map(strength => percent(strength)).join(" "))
  0
}
