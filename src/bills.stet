// Adds up what each part of the house used over several days, and what that cost.
import ./energy { Amount, Division, Portion }
import ./money { Cost }
import ./tariffs { Price }

pub data Usage { joules: Int = 0, cost: Cost = 0 } where joules >= 0

pub data Bill {
  appliances: Map<Text, Usage> = Map(),  // in the order of their first runs
  background: Usage = Usage {},
  unexplained: Usage = Usage {},
  standing: Cost = 0,
}

pub type Part = appliance(Text) | background | unexplained | standing

// One of the lines below a bill's total.
pub data Item { part: Part, amount: Amount, cost: Cost }

// `prices` has the price of each of the day's minutes.
pub fn Bill.add_day(edit self, day: Division, prices: [Price], standing: Price) {
  for appliance, portions in day.appliances {
    @appliances.get_or_insert(appliance, Usage {}).add(portions, prices)
  }

  @background.add(day.background, prices)
  @unexplained.add(day.unexplained, prices)
  @standing += money.fixed_cost(standing)
}

fn Usage.add(edit self, portions: [Portion], prices: [Price]) {
  for portion in portions {
    @joules += portion.joules
    @cost += money.energy_cost(portion.joules, prices[portion.minute])
  }
}

// Returns the appliances, dearest first, and then the other parts. Watt-hours are rounded before
// they're sorted, as a day's are.
pub fn Bill.items(self) -> List<Item> {
  var appliances = List<Item>(), listed = 0
  for appliance, usage in @appliances {
    appliances.push(item_after(listed, :appliance(appliance), usage))
    listed += usage.joules
  }

  appliances.sort_by(item => (-item.cost, -item.amount.joules, item.name()))
  appliances + [
    item_after(listed, :background, @background),
    item_after(listed + @background.joules, :unexplained, @unexplained),
    item_after(0, :standing, Usage { cost: @standing }),
  ]
}

fn item_after(listed: Int, part: Part, usage: Usage) -> Item {
  Item { part, amount: energy.amount_after(listed, usage.joules), cost: usage.cost }
}

fn Item.name(self) -> Str {
  if @part is :appliance(name) { name } else { "" }
}
