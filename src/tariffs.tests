test "a price is digits, perhaps with a point and one to five more, and is under 1000" {
  expect parse_price("0") == Price(0) and parse_price("999.99999") == Price(999.99999)
  expect parse_price("{"0".repeat(40)}7.50") == Price(7.5)
  for bad in ["", ".", ".3", "1.", "-0", "+1", "1e2", "1.e1", "1,5", "1.2.3", "0.100000", "١"] {
    expect parse_price(bad) is none
  }

  for large in ["1000", "1000.0", "9".repeat(40)] { expect parse_price(large) is none }
}

test "every price is read back as it's printed" (price: Price) {
  expect parse_price("{price}") == price
}

test "a time is two digits each for the hour and the minute" {
  expect parse_time("00:00") == 0 and parse_time("23:59") == 1439
  for bad in ["", "24:00", "00:60", "7:00", "07:0", "+7:00", "07:-0", "07.00", "07:00:00", "é:é"] {
    expect parse_time(bad) is none
  }
}

test "a minute has the price of the last time at or before it, or else the tariff's last price" {
  tariff = Tariff {
    standing: 0,
    rates: [
      Rate { from: 30, price: 1 },
      Rate { from: 270, price: 2 },
      Rate { from: 1439, price: 3 },
    ],
  }

  (time, price) = each((0, 3), (29, 3), (30, 1), (269, 1), (270, 2), (1438, 2), (1439, 3))
  expect tariff.price_at(time).units == 100_000 * price
}
