// Ways to read a report, which the tests share.
import auditor { Cost, Options, Ratio, Report, Summary, describe }

pub fn ratio(numerator: Cost, denominator: Int = 1) -> Ratio { Ratio { numerator, denominator } }

// Each town is shown as its number, after the prefix.
pub fn text_of(report: Report<Int>, prefix: Str = "") -> Text {
  describe(report, town => "{prefix}{town}")
}

pub fn first_line(report: Report<Int>) -> Text { text_of(report).lines()[0] }

pub fn last_line(report: Report<Int>) -> Text { text_of(report).lines().last() else never }

// The cells of each row of the text's table, from its name on.
pub fn cells_of(report: Report<Int>) -> List<List<Text>> {
  text_of(report).split_text("\n\n").list()[1].lines()[1..].map(line => {
    line.split_text("  ").filter(cell => not cell.is_blank()).map(cell => "{cell.trim()}")
  })
}

pub fn weights(report: Report<Int>) -> List<Text> { report.findings.map(found => "{found.weight}") }

pub fn weighted_names(report: Report<Int>) -> List<Text> {
  report.weighted.map(found => found.name)
}

pub fn summary_of(reports: [Report<Int>]) -> Summary {
  var summary = Summary()
  for report in reports { summary.add(report) }
  summary
}

pub fn is_within_limit(promise: Ratio?, options: Options) -> Bool {
  promise is some(kept)
    and options.tolerance is some(tolerance)
    and 100 * i128(kept.numerator) <= (100 + i128(tolerance)) * kept.denominator
}
