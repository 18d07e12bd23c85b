const c2 = Place { side: :c, height: :shelf }
const d1 = Place { side: :d, height: :rim }

test "losing an arm shortens a crawl" {
  var body = Body.new(4)
  plan = Plan { destination: d1 }
  expect plan.flaw(body, c2) is none and plan.budget(c2, 0, holds: true).living == 4
  _ = body.shed(:a)
  expect plan.flaw(body, c2) == :too_far(d1, 1)
}

test "a hunt needs arms that can open prey that lives there" {
  var body = Body.new(4)
  _ = body.shed(:a)
  expect Plan { hunt: Hunt { prey: :limpet, arms: [:b] } }.flaw(body, c2) is none
  expect Plan { hunt: Hunt { prey: :limpet, arms: [:b, :a] } }.flaw(body, c2) == :missing_arm(:a)

  clams = Plan { hunt: Hunt { prey: :clam, arms: [:b, :c] } }
  expect clams.flaw(body, c2) == :wrong_height(:clam, c2)
  expect clams.flaw(body, Place { side: :c, height: :floor }) == :too_weak(:clam, 10)
}

test "only an arm that's short of its limit can regrow" {
  var body = Body.new(4)
  _ = body.shed(:a)
  expect Plan { regrow: [:a] }.flaw(body, c2) is none
  expect Plan { regrow: [:a, :b] }.flaw(body, c2) == :fully_grown(:b)
}
