// Parses a reader's line into a request. README.md lists the commands.
import time
import unicode
import ./groups { GroupId, Name }
import ./tariffs { Rate, Rates, Tariff }

const max_bill_days = 366

// The client is sent "ERR" and the case's name.
pub type Rejection =
  | unknown  // There's no such command.
  | syntax   // An argument is missing, left over or malformed.
  | range    // A bill's dates are out of order, or too far apart.
  | denied   // Only the family may do that.
  | missing  // There's no such group or tariff.
  | down     // The work was cut short. A change may or may not have been saved.

// A date of none means today. A bill with no count lists every appliance.
pub type Request =
  | day(time.Date?)
  | runs(time.Date?)
  | groups
  | now
  | set_name(GroupId, Name?)
  | tariffs
  | set_tariff(time.Date, Tariff?)
  | bill(time.Date, time.Date, Size?)

pub fn parse(line: [u8]) -> Request fails Rejection {
  text = line.utf8() else fail :unknown
  (command, rest) = text.trim().cut(' ')
  arguments = (rest else "").trim()
  match command {
    "DAY" => :day(parse_optional_date(arguments))
    "RUNS" => :runs(parse_optional_date(arguments))
    "GROUPS" => if arguments.is_empty() { :groups } else { fail :syntax }
    "NOW" => if arguments.is_empty() { :now } else { fail :syntax }
    "NAME" => {
      (id, name) = arguments.cut(' ')
      :set_name(parse_group(id), parse_name(name else ""))
    }
    "UNNAME" => :set_name(parse_group(arguments), none)
    "TARIFFS" => if arguments.is_empty() { :tariffs } else { fail :syntax }
    "TARIFF" => {
      (date, terms) = arguments.cut(' ')
      :set_tariff(parse_date(date), parse_tariff(terms else ""))
    }
    "UNTARIFF" => :set_tariff(parse_date(arguments), none)
    "BILL" => {
      words = arguments.words().list()
      [first, last, ..] = words else fail :syntax
      from = parse_date(first)
      to = parse_date(last)
      count = parse_optional_count(words[2..])
      if not (0 <= time.days_between(from, to) < max_bill_days) { fail :range }
      :bill(from, to, count)
    }
    else => fail :unknown
  }
}

fn parse_date(text: Str) -> time.Date fails Rejection { time.Date.parse(text) else fail :syntax }

fn parse_optional_date(text: Str) -> time.Date? fails Rejection {
  if text.is_empty() { none } else { parse_date(text) }
}

// A count is one to three digits, and is a request's last word.
fn parse_optional_count(words: [Str]) -> Size? fails Rejection {
  match words {
    [] => none
    [digits] if digits.size <= 3 => Size(digits.parse_digits(10) else fail :syntax)
    else => fail :syntax
  }
}

// Reads `STANDING TIME PRICE [TIME PRICE]...`.
fn parse_tariff(text: Str) -> Tariff fails Rejection {
  words = text.words().list()
  standing = tariffs.parse_price(words.first() else fail :syntax) else fail :syntax
  var rates = List<Rate>()
  for pair in words[1..].chunks(2) {
    [from, price] = pair else fail :syntax
    rates.push(Rate {
      from: tariffs.parse_time(from) else fail :syntax,
      price: tariffs.parse_price(price) else fail :syntax,
    })
  }

  Tariff { standing, rates: Rates.of(rates) else fail :syntax }
}

// A group is written as 3, or as #3 as it is in reports.
fn parse_group(text: Str) -> GroupId fails Rejection {
  GroupId.of(text.trim_prefix("#").to_int() else fail :syntax) else fail :missing
}

// Case and spacing are dropped, so that "Washing  Machine" and "washing machine" are one appliance.
fn parse_name(text: Str) -> Name fails Rejection {
  spaced = unicode.split_where(text, c => c.is_space() and not c.is_unsafe_to_print()).join(" ")
  name = unicode.name_key(spaced.words().list().join(" "))

  // This isn't one of Name's rules, since a name that's already saved may break it.
  if name.char_list().first() is some(c) and unicode.is_default_ignorable(c) { fail :syntax }
  Name.of(name) else fail :syntax
}
