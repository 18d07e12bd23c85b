// The orders that build up a plan, and what each does to it.
import ./place { Place }
import ./plan { Hunt, Plan, Spawning }
import ./side { Side }

pub type Order = crawl(Place) | pry(Hunt) | regrow(List<Side>) | spawn(Spawning) | clear

// Returns the plan with each order in place of the last one of its kind.
pub fn revise(take plan: Plan, orders: [Order]) -> Plan {
  claim if has_no_clash(orders) { has_every_order(result, orders) }

  for order in orders {
    match order {
      :crawl(place) => plan.destination = place
      :pry(hunt) => plan.hunt = hunt
      :regrow(arms) => plan.regrow = arms
      :spawn(spawning) => plan.spawn = spawning
      :clear => plan = Plan {}
    }
  }

  plan
}

// No order replaces an earlier one, apart from those that a clear follows.
pub spec fn has_no_clash(orders: [Order]) -> Bool {
  every j in 0..orders.size {
    every i in 0..j { not replaces(orders[j], orders[i]) or is_cleared(orders, i) }
  }
}

spec fn replaces(later: Order, earlier: Order) -> Bool {
  match later {
    :crawl(_) => earlier is :crawl(_)
    :pry(_) => earlier is :pry(_)
    :regrow(_) => earlier is :regrow(_)
    :spawn(_) => earlier is :spawn(_)
    :clear => false
  }
}

// The plan has each of these orders, apart from those that a clear follows.
pub spec fn has_every_order(plan: Plan, orders: [Order]) -> Bool {
  every i in 0..orders.size { has_order(plan, orders[i]) or is_cleared(orders, i) }
}

spec fn has_order(plan: Plan, order: Order) -> Bool {
  match order {
    :crawl(place) => plan.destination == place
    :pry(hunt) => plan.hunt == hunt
    :regrow(arms) => plan.regrow == arms
    :spawn(spawning) => plan.spawn == spawning
    :clear => true
  }
}

spec fn is_cleared(orders: [Order], at: Int) -> Bool {
  any later in 0..orders.size { later > at and orders[later] is :clear }
}
