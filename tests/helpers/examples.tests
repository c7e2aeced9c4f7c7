// The example audits that several files of tests look at.
import auditor { Estimate, Options, Places, Report, audit, from_edges }
import ./maps { listed, shortcut }

// The estimate misleads a search from each start, and knows that town 4 is a dead end.
pub fn two_detours(options: Options = Options {}) -> Report<Int> {
  roads = from_edges(
    [0, 2],
    [9],
    [(0, 1, 50), (1, 9, 50), (0, 9, 110), (2, 3, 5), (3, 9, 5), (2, 9, 15), (0, 4, 1), (4, 5, 1)],
  )

  audit(roads, [listed("a", [0, 75, 0, 12, 1_000])], options)
}

// The routes through towns 1, 2 and 3 cost 25, 24 and 31.
pub fn three_routes(options: Options, goal: Int = 9) -> Report<Int> {
  roads =
    from_edges([0], [goal], [(0, 1, 15), (1, 9, 10), (0, 2, 4), (2, 9, 20), (0, 3, 3), (3, 9, 28)])
  audit(roads, [listed("a", [0, 10, 20]), listed("b", [0, 0, 0, 28])], options)
}

pub fn cut_short() -> Report<Int> { three_routes(Options { tolerance: 20, max_states: 1 }) }

pub fn without_goal() -> Report<Int> { three_routes(Options { tolerance: 20 }, goal: 8) }

pub fn patchy_shortcut(options: Options) -> Report<Int> {
  audit(shortcut(), [listed("a", [0, 4])], options)
}

// "a" is exact, "b" is one too high everywhere, and "z" is 0.
pub fn one_route(options: Options) -> Report<Int> {
  b = listed("b", [25, 11, 0, 0, 0, 0, 0, 0, 0, 1])
  audit(
    from_edges([0], [9], [(0, 1, 14), (1, 9, 10)]),
    [listed("a", [24, 10]), b, listed("z", [])],
    options,
  )
}

pub fn dear_road(options: Options) -> Report<Int> {
  audit(from_edges([0, 0, 0], [9], [(0, 9, 1 << 62)]), [listed("a", [1])], options)
}

pub fn with_places(weight_places: Places?) -> Options { Options { tolerance: 0, weight_places } }

pub fn in_tenths(reopens: Bool) -> Options { Options { tolerance: 0, reopens, weight_places: 1 } }

// The closer the weight is to 4/3, the less of the dear route a search expands.
pub fn four_thirds(options: Options) -> Report<Int> {
  roads = from_edges([0], [9], [(0, 1, 100), (1, 9, 400), (0, 2, 50), (2, 3, 50), (3, 9, 900)])
  audit(roads, [listed("a", [0, 300, 340, 330])], options)
}

pub fn one_move(cost: Int, guess: Int, options: Options) -> Report<Int> {
  audit(from_edges([0], [9], [(0, 9, cost)]), [listed("a", [guess])], options)
}

// Scaled by 0.7, the estimate would send a search down the road that costs 305, and not 300.
pub fn close_call(options: Options) -> Report<Int> {
  roads = from_edges([0], [9], [(0, 1, 100), (1, 9, 200), (0, 9, 305)])
  audit(roads, [listed("a", [0, 300])], options)
}

// The route through town 1 costs 20, and the one through towns 2 and 3 costs 102.
pub fn dear_branch(estimates: [Estimate<Int>], weight_places: Places? = none) -> Report<Int> {
  roads = from_edges([0], [9], [(0, 1, 10), (1, 9, 10), (0, 2, 1), (2, 3, 1), (3, 9, 100)])
  audit(roads, estimates, Options { tolerance: 0, weight_places })
}

// The rest are estimates for that map. This one's weight is 5/7.
pub fn steep(name: Str) -> Estimate<Int> { listed(name, [0, 14, 100, 100]) }

// These two have a weight of 2.
pub fn halved_a() -> Estimate<Int> { listed("a", [0, 5, 10, 10]) }
pub fn halved_b() -> Estimate<Int> { listed("b", [0, 5]) }

// It overestimates, and its weight is 1/2.
pub fn doubled(name: Str) -> Estimate<Int> { listed(name, [0, 20]) }
