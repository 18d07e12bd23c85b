const b2 = Place { side: :b, height: :shelf }

test "a later order replaces an earlier one, and clear drops them all" {
  expect revise(Plan { destination: b2 }, [:spawn(:all), :spawn(:up_to(1))])
    == Plan { destination: b2, spawn: :up_to(1) }

  expect revise(Plan { destination: b2 }, [:clear, :regrow([:a])]) == Plan { regrow: [:a] }
}

test "only the last order of each kind counts, since the last clear" (orders: List<Order>) {
  start = orders.find_last_where(order => order is :clear) else 0
  kept = orders[start..]
  expect revise(Plan {}, orders) == Plan {
    destination: if kept.last_where(order => order is :crawl(_)) is some(:crawl(place)) {
      place
    } else {
      none
    },
    hunt: if kept.last_where(order => order is :pry(_)) is some(:pry(hunt)) { hunt } else { none },
    regrow: if kept.last_where(order => order is :regrow(_)) is some(:regrow(arms)) {
      arms
    } else {
      []
    },
    spawn: if kept.last_where(order => order is :spawn(_)) is some(:spawn(amount)) {
      amount
    } else {
      :up_to(0)
    },
  }
}

test "orders mean the same on one line or on two" (first: List<Order>, second: List<Order>) {
  expect revise(revise(Plan {}, first), second) == revise(Plan {}, first + second)
}
