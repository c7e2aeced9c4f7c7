// The last line of the text, for a user who does just what it says. The start is 0 and the goal is
// 9 in the examples.
import auditor { Estimate, Options, Places, Report, audit }
import ./roads { listed, road_map }
import ./trade { text_of }

fn last_line(report: Report<Int>) -> Text { text_of(report).lines().last() else never }

// A guess of 10 at town 1 would send a search down the road that costs 11, and not 10.
fn close_call(estimate: Estimate<Int>, weight_places: Places?) -> Report<Int> {
  roads = road_map([0], [9], [(0, 1, 1), (1, 9, 9), (0, 9, 11)])
  audit(roads, [estimate], Options { tolerance: 0, weight_places })
}

test "a factor that isn't whole comes with how to round" {
  expect last_line(close_call(listed("a", [0, 16]), 1))
    == "For routes at most 0% longer, use a * 0.6, and round each guess down."
  expect last_line(close_call(listed("a", [0, 16]), none))
    == "For routes at most 0% longer, use a * 9/16, and round each guess down."
}

test "a supplied estimate isn't rounded, whatever it's named" {
  expect last_line(close_call(listed("a * 0.6", [0, 9]), 1))
    == "For routes at most 0% longer, use a * 0.6."
}
