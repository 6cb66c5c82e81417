// The grids that these tests share. A search across one of them from each of its sites would take
// minutes, and go past the limit on a test's time.

import hubs { Problem }

// A grid on which every length and demand is 1, so that its answers are known.
pub const even_side = 316
pub const middle = 50_086

// A grid with drawn lengths, demand and prices, and nodes in any order.
pub const drawn_side = 200

// No two nodes of a drawn grid are this far apart.
pub const generous = 2 * drawn_side * 9

pub fn any_seed() -> Int { each(0..3) }

pub fn marked_up(problem: Problem, extra: Int) -> Problem {
  Problem { ..problem, prices: problem.prices.map(prices => prices.map(price => price + extra)) }
}
