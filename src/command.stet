// Reads one line of the player's.
import ./order { Order, has_every_order, has_no_clash, revise }
import ./place { Place, Prey, places }
import ./plan { Hunt, Plan, Spawning }
import ./side { Side }

pub type Command =
  | plan(orders: List<Order>, then_go: Bool)
  | shed(Side)
  | cling
  | settle(List<Place>)
  | look
  | diary
  | help
  | quit

pub table Mistake | message: Str {
  unknown         | "That isn't a command. Type help for the list."
  crawl           | "Crawl to a place from a1 to e3, as in: crawl b2"
  pry             | "Pry mussels, barnacles, limpets or clams with some arms, as in: pry mussels a b"
  regrow          | "Name the arms to regrow, as in: regrow c"
  spawn           | "Say how much food to spend, as in: spawn 10, or: spawn all"
  shed            | "Name one arm to shed, as in: shed c"
  settle          | "On a line of its own, name places from a1 to e3, as in: settle a2 b2"
  early_go        | "Put go at the end of the line."
  crawl_twice     | "Give one crawl order to a line."
  pry_twice       | "Give one pry order to a line, with all its arms, as in: pry mussels a b"
  regrow_twice    | "Give one regrow order to a line, with all its arms, as in: regrow b c"
  spawn_twice     | "Give one spawn order to a line."
  pry_comma       | "Arms are separated by spaces, not commas, as in: pry mussels a c"
  regrow_comma    | "Arms are separated by spaces, not commas, as in: regrow a c"
}

pub fn parse(line: Str) -> Command {
  // No order on the line is dropped, whatever the plan was, unless the line says clear after it.
  claim if succeeds and result is :plan(given, _) {
    every earlier: Plan { has_every_order(revise(earlier, given), given) }
  }

  lower = line.lower_ascii()
  parts = lower.split(',').map(part => part.words().list()).filter(words => not words.is_empty())
  if parts is [words] and parse_alone(words) is some(command) { return command }

  var orders = List<Order>(), then_go = false
  for words in parts {
    invariant has_no_clash(orders)

    if then_go { fail Mistake.early_go }
    if orders.last() is some(order) and stray_arms(order, words) is some(mistake) { fail mistake }
    if words is ["go" | "g"] { then_go = true } else { add_order(edit orders, parse_order(words)) }
  }

  :plan(orders, then_go)
}

// Finds arms that a comma has cut off from their order. `c b2` is a crawl, and not arms.
fn stray_arms(order: Order, words: [Str]) -> Mistake? {
  if words.any(word => Side.from_name(word) is none) { return none }
  match order {
    :pry(_) => :pry_comma
    :regrow(_) => :regrow_comma
    :crawl(_) | :spawn(_) | :clear => none
  }
}

// Fails if the order would replace one that the line has given since its last clear.
fn add_order(edit orders: List<Order>, order: Order) {
  claim if succeeds and has_no_clash(old orders) { has_no_clash(orders) }

  for earlier in reverse orders {
    if earlier is :clear { break }
    if clash(earlier, order) is some(mistake) { fail mistake }
  }

  orders.push(order)
}

table clash(earlier: Order, later: Order) -> Mistake? {
  :crawl(_)  | :crawl(_)  => :crawl_twice
  :pry(_)    | :pry(_)    => :pry_twice
  :regrow(_) | :regrow(_) => :regrow_twice
  :spawn(_)  | :spawn(_)  => :spawn_twice
  _          | _          => none
}

// Reads the commands that need a line to themselves.
fn parse_alone(words: [Str]) -> Command? {
  match words {
    ["shed", ..] => {
      some([side]) = parse_arms(words[1..]) else fail Mistake.shed
      :shed(side)
    }
    ["cling"] => :cling
    ["settle", ..] => :settle(parse_places(words[1..]) else fail Mistake.settle)
    ["look" | "l"] => :look
    ["diary" | "d"] => :diary
    ["help" | "h" | "?"] => :help
    ["quit"] => :quit
    else => none
  }
}

fn parse_order(words: [Str]) -> Order {
  match words {
    ["crawl" | "c", ..] => :crawl(parse_place(words[1..]) else fail Mistake.crawl)
    ["pry" | "p", ..] => :pry(parse_hunt(words[1..]) else fail Mistake.pry)
    ["regrow" | "r", ..] => :regrow(parse_arms(words[1..]) else fail Mistake.regrow)
    ["spawn" | "s", ..] => :spawn(parse_spawning(words[1..]) else fail Mistake.spawn)
    ["clear"] => :clear
    ["settle", ..] => fail Mistake.settle
    else => fail Mistake.unknown
  }
}

fn parse_place(words: [Str]) -> Place? {
  [name] = words else return none
  place_named(name)
}

// Reads one or more places, and keeps any that's repeated.
fn parse_places(words: [Str]) -> List<Place>? {
  var named = List<Place>()
  for name in words { named.push(try place_named(name)) }
  if named.is_empty() { none } else { named }
}

fn place_named(name: Str) -> Place? { places.first_where(place => place.name() == name) }

// The start of a prey's name is enough, since no two begin with the same letter.
fn parse_hunt(words: [Str]) -> Hunt? {
  name = try words.first()
  prey = try Prey.all.first_where(prey => prey.plural.starts_with(name))
  Hunt { prey, arms: try parse_arms(words[1..]) }
}

// Reads one or more arms, with or without spaces between them.
fn parse_arms(words: [Str]) -> List<Side>? {
  var arms = List<Side>()
  for letter in words.join("").chars { arms.push_unique(try Side.from_name("{letter}")) }
  if arms.is_empty() { none } else { arms }
}

fn parse_spawning(words: [Str]) -> Spawning? {
  [amount] = words else return none
  if amount == "all" { :all } else { :up_to(try Size.of(try amount.to_int())) }
}
