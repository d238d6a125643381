// Rounds costs that are given in ten-thousandths.
fn rounded(costs: [Int]) -> List<Int> {
  round_costs(costs.map(cost => Cost(i128(cost) * hundredth / 100)))
}

test "a kWh costs its price" {
  expect energy_cost(3_600_000, 0.3) == 30 * hundredth and fixed_cost(0.3) == 30 * hundredth
}

test "the total is rounded to the nearest hundredth, and a half goes up" {
  expect round_costs([hundredth / 2 - 1]) == [0] and round_costs([hundredth / 2]) == [1]
  expect rounded([]) == [] and rounded([20, 120, 9]) == [0, 1, 0]
}

test "the hundredths left over go to those that lost most, and the earlier of equals" {
  expect rounded([64, 56, 460, 60, 0]) == [1, 0, 5, 0, 0]
  expect rounded([0, 25, 125, 25]) == [0, 1, 1, 0]
  expect rounded([99, 100, 99, 99]) == [1, 1, 1, 1]
}

test "a year at the highest power and price is exact" {
  year = energy_cost(100_000 * 366 * 86_400, 999.99999)
  expect round_costs([year, 366 * fixed_cost(999.99999)]).map(cost => text(cost))
    == ["878399991.21", "366000.00"]  // from 878,399,991.216 and 365,999.99634
}

type Twentieths = Int where 0 <= it <= 60

test "costs are rounded as the rule is worded" (twentieths: [Twentieths]) {
  var expected = twentieths.map(cost => cost / 20)
  left_over = (twentieths.sum() + 10) / 20 - expected.sum()
  by_loss = List.filled_by(twentieths.size, i => i).sorted_by(i => (-(twentieths[i] % 20), i))
  for i in by_loss[..left_over] { expected[i] += 1 }
  expect rounded(twentieths.map(cost => 5 * cost)) == expected
}

expect text(0) == "0.00" and text(105) == "1.05"
