// Works out exact costs, and rounds them so that they still add up.
import ./tariffs { Price }

// An exact cost. Its unit is what a joule costs at the lowest price above 0, so adding costs up
// never rounds. A year at the highest power and price is too much for an Int.
pub type Cost = i128 where it >= 0

const joules_per_kwh = 3_600_000

// A price has five places, so a hundredth is 1,000 of its units.
pub const hundredth = 1000 * joules_per_kwh

pub fn energy_cost(joules: Int, price: Price) -> Cost {
  require joules >= 0

  i128(joules) * price.units
}

pub fn fixed_cost(charge: Price) -> Cost { i128(charge.units) * joules_per_kwh }

// Returns each cost in hundredths. They add up to the nearest hundredth to the exact total.
pub fn round_costs(exact: [Cost]) -> List<Int> {
  claim result.size == exact.size
  claim result.sum() == (exact.sum() + hundredth / 2) / hundredth

  // None is negative, or a hundredth or more from its exact cost.
  claim every i, cost in exact {
    result[i] >= 0 and cost - hundredth < result[i] * hundredth < cost + hundredth
  }

  // One that's rounded up would have lost more than one that's rounded down, or is the earlier.
  claim every up in 0..exact.size {
    every down in 0..exact.size {
      if result[up] * hundredth > exact[up] and result[down] * hundredth <= exact[down] {
        exact[up] % hundredth > exact[down] % hundredth
          or (exact[up] % hundredth == exact[down] % hundredth and up < down)
      }
    }
  }

  var rounded = exact.map(cost => Int(cost / hundredth))
  var lost = exact.map(cost => Int(cost % hundredth))
  while lost.sum() >= hundredth / 2 {
    invariant rounded.sum() * hundredth + lost.sum() == exact.sum() and lost.sum() >= -hundredth / 2
    invariant every i, cost in exact {
      rounded[i] * hundredth + lost[i] == cost and -hundredth < lost[i] < hundredth
    }

    at = lost.find_max_by(each => each) else panic("something was lost")
    rounded[at] += 1
    lost[at] -= hundredth
  }

  rounded
}

// Whether a rounded cost is under a hundredth from the exact one.
pub fn is_close(hundredths: Int, exact: Cost) -> Bool {
  exact - hundredth < i128(hundredths) * hundredth < exact + hundredth
}

pub fn text(hundredths: Int) -> Text { "{hundredths / 100}.{(hundredths % 100).zero_pad(2)}" }
