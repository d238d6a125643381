// Adds up what each part of the house used over several days, and what that cost.
import ./energy { Division, Portion }
import ./money { Cost }
import ./tariffs { Price }

pub data Usage { joules: Int = 0, cost: Cost = 0 } where joules >= 0

pub data Bill {
  appliances: Map<Text, Usage> = Map(),  // in the order of their first runs
  background: Usage = Usage {},
  unexplained: Usage = Usage {},
  standing: Cost = 0,
}

// `other` stands for the appliances that a short bill doesn't list, and has their number.
pub type Part = appliance(Text) | other(Size) | background | unexplained | standing

// One of the lines below a bill's total. Its energy isn't an `energy.Amount`, since `other` adds up
// watt-hours that are already rounded, and can be further from its joules than that type allows.
pub data Item { part: Part, joules: Int, watt_hours: Int, cost: Cost }
  where joules >= 0, watt_hours >= 0

// An item, with what its exact cost has been rounded to.
pub data Charge { item: Item, hundredths: Int }

pub spec fn Bill.joules(self) -> Int {
  @appliances.values().sum(usage => usage.joules) + @background.joules + @unexplained.joules
}

spec fn Bill.cost(self) -> Int {
  @appliances.values().sum(usage => usage.cost) + @background.cost + @unexplained.cost + @standing
}

spec fn Bill.is_shown_by(self, item: Item) -> Bool {
  found: Usage? = match item.part {
    :appliance(name) => @appliances.get(name)
    :other(_) => none
    :background => @background
    :unexplained => @unexplained
    :standing => Usage { cost: @standing }
  }

  found is some(usage) and item.joules == usage.joules and item.cost == usage.cost
}

// Whether these portions were added, with each joule at the price of its own minute.
spec fn has_gained(before: Usage, after: Usage, portions: [Portion], prices: [Price]) -> Bool {
  after.joules == before.joules + energy.joules_from(portions)
    and after.cost
      == before.cost + portions.sum(each => each.joules * (prices.get(each.minute)?.units else 0))
}

// `prices` has the price of each of the day's minutes.
pub fn Bill.add_day(edit self, day: Division, prices: [Price], standing: Price) {
  // Each part gains its own energy and what that cost, and nothing else.
  claim every name: Text {
    if day.appliances.get(name) is some(portions) {
      @appliances.get(name) is some(usage)
        and has_gained((old @appliances).get(name) else Usage {}, usage, portions, prices)
    } else {
      @appliances.get(name) == (old @appliances).get(name)
    }
  }

  claim has_gained(old @background, @background, day.background, prices)
  claim has_gained(old @unexplained, @unexplained, day.unexplained, prices)
  claim @standing == old @standing + 3_600_000 * standing.units
  claim @joules() == (old self).joules() + day.joules()

  for appliance, portions in day.appliances {
    @appliances.get_or_insert(appliance, Usage {}).add(portions, prices)
  }

  @background.add(day.background, prices)
  @unexplained.add(day.unexplained, prices)
  @standing += money.fixed_cost(standing)
}

fn Usage.add(edit self, portions: [Portion], prices: [Price]) {
  claim has_gained(old self, self, portions, prices)

  for portion in portions {
    @joules += portion.joules
    @cost += money.energy_cost(portion.joules, prices[portion.minute])
  }
}

// Whether the appliances are dearest first, and are followed by the parts that every bill has.
pub spec fn is_in_order(items: [Item]) -> Bool {
  end = items.size - 3
  end >= 0
    and items[end].part is :background
    and items[end + 1].part is :unexplained
    and items[end + 2].part is :standing
    and every later in 0..end {
      items[later].part is :appliance(_)
        and every earlier in 0..later { items[earlier].cost >= items[later].cost }
    }
}

// Returns the appliances, dearest first, and then the other parts. Watt-hours are rounded before
// they're sorted, as a day's are.
pub fn Bill.items(self) -> List<Item> {
  // No joule, watt-hour or cost is lost or listed twice, and each item has its own part's.
  claim result.sum(item => item.joules) == @joules()
  claim result.sum(item => item.watt_hours) == @joules() / 3600
  claim result.sum(item => item.cost) == @cost()
  claim result.size == @appliances.size + 3 and every item in result { @is_shown_by(item) }
  claim every item in result {
    item.joules / 3600 <= item.watt_hours <= item.joules.ceil_div(3600)
  }

  claim is_in_order(result)

  var appliances = List<Item>(), listed = 0
  for appliance, usage in @appliances {
    invariant listed == appliances.sum(item => item.joules)
    invariant listed / 3600 == appliances.sum(item => item.watt_hours)
    invariant every item in appliances { item.part is :appliance(_) and @is_shown_by(item) }
    invariant listed + _rest.entry_list().sum(each => each.value.joules)
      == @appliances.values().sum(each => each.joules)
    invariant appliances.sum(item => item.cost) + _rest.entry_list().sum(each => each.value.cost)
      == @appliances.values().sum(each => each.cost)

    appliances.push(item_after(listed, :appliance(appliance), usage))
    listed += usage.joules
  }

  appliances.sort_by(item => (-item.cost, -item.joules, item.name()))
  prove appliances.sum(item => item.joules) == listed
  prove appliances.sum(item => item.watt_hours) == listed / 3600
  prove listed == @appliances.values().sum(each => each.joules)
  appliances + [
    item_after(listed, :background, @background),
    item_after(listed + @background.joules, :unexplained, @unexplained),
    item_after(0, :standing, Usage { cost: @standing }),
  ]
}

fn item_after(listed: Int, part: Part, usage: Usage) -> Item {
  watt_hours = energy.amount_after(listed, usage.joules).watt_hours
  Item { part, joules: usage.joules, watt_hours, cost: usage.cost }
}

fn Item.name(self) -> Str {
  if @part is :appliance(name) { name } else { "" }
}

// Whether the costs add up to the nearest hundredth to their exact total, and none is negative, or
// a hundredth or more from its exact cost.
pub spec fn is_well_rounded(charges: [Charge]) -> Bool {
  charges.sum(charge => charge.hundredths)
      == (charges.sum(charge => charge.item.cost) + 1_800_000_000) / 3_600_000_000
    and every charge in charges {
      charge.hundredths >= 0
        and (charge.hundredths * 3_600_000_000 - charge.item.cost).abs() < 3_600_000_000
    }
}

pub fn charges_for(items: [Item]) -> List<Charge> {
  claim result.size == items.size and every i, item in items { result[i].item == item }
  claim result.sum(charge => charge.item.joules) == items.sum(item => item.joules)
  claim result.sum(charge => charge.item.watt_hours) == items.sum(item => item.watt_hours)
  claim result.sum(charge => charge.item.cost) == items.sum(item => item.cost)
  claim is_well_rounded(result)

  costs = money.round_costs(items.map(item => item.cost))
  List.filled_by(items.size, i => Charge { item: items[i], hundredths: costs[i] })
}

// Keeps the first `count` appliances of a full bill, and replaces the rest by one charge.
pub fn shorten(full: [Charge], count: Size) -> List<Charge> {
  // Nothing is lost or counted twice, and every cost is still close to its exact one.
  claim result.sum(charge => charge.item.joules) == full.sum(charge => charge.item.joules)
  claim result.sum(charge => charge.item.watt_hours) == full.sum(charge => charge.item.watt_hours)
  claim result.sum(charge => charge.item.cost) == full.sum(charge => charge.item.cost)
  claim if is_well_rounded(full) { is_well_rounded(result) }

  // Only the appliances after the first `count` are replaced.
  spec appliances = full.size - 3
  claim if appliances <= count {
    result == full
  } else {
    result.size == count + 4
      and result[count].item.part is :other(replaced)
      and replaced == appliances - count
      and every i in 0..count { result[i].item == full[i].item }
      and every i in 0..3 { result[count + 1 + i].item == full[appliances + i].item }
  }

  // If the sum of their costs is close enough, it's used, and nothing else changes.
  claim if count < appliances {
    spec added = full[count..appliances].sum(charge => charge.hundredths)
    spec exact = full[count..appliances].sum(charge => charge.item.cost)
    if (added * 3_600_000_000 - exact).abs() < 3_600_000_000 {
      result[count].hundredths == added
        and result == full[..count] + [result[count]] + full[appliances..]
    }
  }

  end = full.size - 3  // The background, the unexplained rest and the standing charge come last.
  if count >= end { return full }

  other = other_for(full[count..end])
  short = full[..count] + [other] + full[end..]
  if money.is_close(other.hundredths, other.item.cost) { return short }

  // The hidden costs' rounding can add up to a hundredth, and no cost may be that far out (rule 9
  // in NOTES.md). Only then is a short bill rounded afresh.
  charges_for(short.map(charge => charge.item))
}

fn other_for(hidden: [Charge]) -> Charge {
  item = Item {
    part: :other(hidden.size),
    joules: hidden.sum(charge => charge.item.joules),
    watt_hours: hidden.sum(charge => charge.item.watt_hours),
    cost: hidden.sum(charge => charge.item.cost),
  }

  Charge { item, hundredths: hidden.sum(charge => charge.hundredths) }
}
