const b2 = Place { side: :b, height: :shelf }

test "a line holds several orders, in full or for short" {
  expected = Command.plan(
    [:crawl(b2), :pry(Hunt { prey: :mussel, arms: [:a, :e] }), :regrow([:c]), :spawn(:up_to(7))],
    true,
  )

  expect parse("crawl b2, pry mussels a e, regrow c, spawn 7, go") == expected
  expect parse("  C B2,p m aea ,r c,s 7,,g") == expected
}

test "the other commands stand alone" {
  expect parse("shed c") == :shed(:c) and parse("cling") == :cling and parse("?") == :help
  expect parse("Settle B2 b2") == :settle([b2, b2])
  expect parse("") == :plan([], false)
  expect parse("look, go") fails :unknown
}

test "each mistake has its own message" {
  expect parse("dance") fails :unknown
  expect parse(each("crawl", "crawl f1", "crawl a4", "crawl a1 a2")) fails :crawl
  expect parse(each("pry", "pry mussels", "pry gulls a", "pry mussels af", "pry a b")) fails :pry
  expect parse(each("regrow", "regrow é")) fails :regrow
  expect parse(each("spawn", "spawn -1", "spawn 99999999999999999999")) fails :spawn
  expect parse(each("shed", "shed a b")) fails :shed
  expect parse(each("settle", "settle a2 f1", "settle a2, b2", "settle a2, go")) fails :settle
  expect parse("go, crawl b2") fails :early_go
}

// Each kind of order, in full and for short.
table Phrase | kind: Str | text: Str {
  crawl_b2   | "crawl"   | "crawl b2"
  crawl_a2   | "crawl"   | "c a2"
  pry_a      | "pry"     | "pry limpets a"
  pry_b      | "pry"     | "P m b"
  regrow_b   | "regrow"  | "regrow b"
  regrow_cd  | "regrow"  | "r cd"
  spawn_none | "spawn"   | "spawn 0"
  spawn_all  | "spawn"   | "s all"
  clear      | "clear"   | "clear"
}

type Phrases = List<Phrase> where it.size <= 7

fn orders_on(line: Str) -> List<Order> {
  :plan(orders, _) = parse(line) else panic("not a plan: {line}")
  orders
}

test "a line keeps all its orders, or is refused for a kind that it repeats before a clear" (
  phrases: Phrases,
  then_go: Bool,
) {
  line = phrases.map(phrase => phrase.text).join(", ") + if then_go { ", go" } else { "" }
  stretches = phrases.split_where(phrase => phrase == :clear)
  repeated = ["crawl", "pry", "regrow", "spawn"].filter(kind => {
    stretches.any(stretch => stretch.count(phrase => phrase.kind == kind) > 1)
  })

  orders = orders_on(line) catch mistake {
    expect repeated.any(kind => mistake.message.contains("one {kind} order"))
    return
  }

  expect repeated.is_empty() and orders == phrases.flat_map(phrase => orders_on(phrase.text))
}

type Gaps = List<(Bool, Side)> where it.size <= 4

test "arms are read with spaces between them, and any comma there gets an example of that" (
  first: Side,
  others: Gaps,
) {
  opening = each("pry mussels", "P l", "regrow", "crawl b2, r", "r a, p c")
  var line = "{opening} {first.name}"
  for (has_comma, side) in others { line.add("{if has_comma { "," } else { "" }} {side.name}") }
  line.add(each("", ", spawn 1, go"))

  _ = parse(line) catch mistake {
    (advice, some(example)) = mistake.message.cut_text(", as in: ") else panic("no example")
    expect others.any(gap => gap.0) and advice == "Arms are separated by spaces, not commas"
    expect example[0] == if opening is "regrow" | "crawl b2, r" { 'r' } else { 'p' }
    expect orders_on(example).size == 1
    return
  }

  expect not others.any(gap => gap.0)
}

test "what isn't a lone arm just after pry or regrow keeps its own mistake" {
  expect parse(each("c", "spawn 1, c", "r a, clear, c", "r a, c f1", "r a, crawl")) fails :crawl
  expect parse(
    each("a", "crawl b2, a", "regrow a, f", "regrow a, bad", "regrow a, b2")
  ) fails :unknown
  expect parse("pry mussels, a") fails :pry
  expect parse("regrow a, go, b") fails :early_go
}

test "any line is read or refused, with no panic" (line: Text) {
  _ = parse(line) catch _ {}
}
