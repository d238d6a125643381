type Tenths = Int where 0 <= it <= 25  // of a hundredth

fn usage_of(tenths: Tenths) -> Usage {
  Usage { joules: 1000 * tenths, cost: i128(tenths) * money.hundredth / 10 }
}

fn full_bill(appliances: [Tenths], rest: [Tenths; 3] = [0, 0, 0]) -> List<Charge> {
  var bill = Bill {
    background: usage_of(rest[0]),
    unexplained: usage_of(rest[1]),
    standing: usage_of(rest[2]).cost,
  }

  for i, tenths in appliances { bill.appliances["#{i + 1}"] = usage_of(tenths) }
  charges_for(bill.items())
}

fn costs_of(charges: [Charge]) -> List<Int> { charges.map(charge => charge.hundredths) }

test "other has its lines' cost while that's under a hundredth from its exact cost" {
  full = full_bill([4, 4, 4])
  expect costs_of(full) == [1, 0, 0, 0, 0, 0]
  expect costs_of(shorten(full, 1)) == [1, 0, 0, 0, 0]  // Rounding afresh would give other the 1.
}

test "a short bill is rounded afresh if other would be just a hundredth too low, or too high" {
  low = full_bill([5, 5, 5, 5])
  expect costs_of(low) == [1, 1, 0, 0, 0, 0, 0] and costs_of(shorten(low, 2)) == [1, 0, 1, 0, 0, 0]

  high = full_bill([5, 5], rest: [5, 5, 0])
  expect costs_of(high) == [1, 1, 0, 0, 0] and costs_of(shorten(high, 0)) == [1, 1, 0, 0]
}

test "a short bill keeps the full bill's costs exactly when they're all close enough" (
  appliances: [Tenths],
  rest: [Tenths; 3],
) {
  full = full_bill(appliances, rest)
  costs = costs_of(full)
  exact = appliances.sorted().reversed()
  for count in 0..exact.size {
    short = costs_of(shorten(full, count))
    expect short.sum() == costs.sum()
    tenths =
      exact[..count].map(each => Int(each)) + [exact[count..].sum(), rest[0], rest[1], rest[2]]
    for i, cost in tenths { expect (10 * short[i] - cost).abs() < 10 }

    added = costs[count..exact.size].sum()
    is_close = (10 * added - tenths[count]).abs() < 10
    expect (short == costs[..count] + [added] + costs[exact.size..]) == is_close
  }
}
