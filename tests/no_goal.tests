// Instances that were explored completely, and have no goal among their states.
import auditor { Options, Report, Summary, audit }
import ./roads { listed, road_map }

// Roads lead from 0 to 1 to 2. The estimate "a" is far too high at 0, if a goal lies ahead.
fn line(starts: [Int], goal: Int, options: Options = Options {}) -> Report<Int> {
  instance = road_map(starts, [goal], [(0, 1, 1), (1, 2, 1)])
  audit(instance, [listed("a", [100]), listed("b", [])], options)
}

test "a mistyped goal certifies nothing, and calls no factor safe" {
  report = line([0], 9)
  combination = report.combination else panic("neither estimate was caught")
  for found in report.findings + [combination.findings] {
    expect not found.verdict.is_certified and found.scale == :unknown
  }

  var summary = Summary()
  summary.add(report)
  expect summary.by_name["a"].certified_on == 0 and summary.by_name["a"].scale == :unknown
}
