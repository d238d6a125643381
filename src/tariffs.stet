// What the supplier charges.

pub type FivePlaces = Decimal(5)

// The charge for a kWh, or a day's standing charge.
pub type Price = FivePlaces where 0 <= it < 1000

// Minutes since midnight, on the house's clock.
pub type ClockTime = Int where 0 <= it < 24 * 60

pub data Rate { from: ClockTime, price: Price }

pub type Rates = List<Rate>
  where 1 <= it.size <= 24 and every i in 1..it.size { it[i - 1].from < it[i].from }

pub data Tariff { standing: Price, rates: Rates }

// This stands in for the tariff of a day that has none.
pub const free: Tariff = Tariff { standing: 0, rates: [Rate { from: 0, price: 0 }] }

// Before the first rate's time, the last rate holds.
pub fn Tariff.price_at(self, time: ClockTime) -> Price {
  claim if time < @rates[0].from { result == @rates[@rates.size - 1].price }
  claim every i, rate in @rates {
    if rate.from <= time and every later in @rates[i + 1..] { time < later.from } {
      result == rate.price
    }
  }

  @rates[@rates.find_last_where(rate => rate.from <= time) else @rates.size - 1].price
}

// Reads digits, perhaps with a point and one to five more.
pub fn parse_price(text: Str) -> Price? {
  (whole, fraction) = text.cut('.')
  if not is_digits(whole) { return none }
  if fraction is some(places) and not (is_digits(places) and places.size <= 5) { return none }
  Price.of(try FivePlaces.read(text))
}

// Reads a time from 00:00 to 23:59.
pub fn parse_time(text: Str) -> ClockTime? {
  if text.size != 5 or text[2] != ':' { return none }
  hour = try text.bytes[..2].parse_digits(10)
  minute = try text.bytes[3..].parse_digits(10)
  if hour < 24 and minute < 60 { 60 * hour + minute } else { none }
}

fn is_digits(text: Str) -> Bool { not text.is_empty() and text.bytes.all(c => c.is_digit()) }

// Writes a tariff as it's given in a request.
pub fn Tariff.terms(self) -> Text {
  rates = @rates.map(rate => {
    "{(rate.from / 60).zero_pad(2)}:{(rate.from % 60).zero_pad(2)} {rate.price}"
  })

  "{@standing} {rates.join(" ")}"
}
