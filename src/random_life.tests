// The one way that tests play a random life. A new kind of play goes here. What's told after each
// move is checked in transcript.tests, and what's told before it in promises.tests.
import bytes
import random { Rng }
import ./game { Game, Report, Seizure }
import ./helpers { refusal }
import ./place { Prey, places }
import ./plan { Hunt, Plan }
import ./players { Player }
import ./senses { sense }
import ./session { Session }
import ./side { Side }
import ./weather { Year }

pub type Style =
  | wary       // Plays well, apart from lapses, in which it makes a rash plan or clings.
  | whimsical  // May not mind gulls or regrow, and in a lapse makes any plan at all. Never clings.
  | fumbling   // Gives orders at random, a few to a line, and is often refused.

// `replies` has the reply to every line, even one that was refused or made no move.
pub data Life { turns: List<Turn> = [], previewed: List<Previewed> = [], replies: List<Text> = [] }

// One move: its reply, what it added to the diary, and how things really stood afterward. `line`
// asks for the whole move, even if its plan was built up over several.
pub data Turn { year: Int, tide: Int, line: Text, reply: Text, entries: Text, game: Game }

// The last preview of a plan, and then the reply to go, with what really happened.
pub data Previewed {
  plan: Plan,
  preview: Text,
  reply: Text,
  report: Report,
  before: Game,
  after: Game,
}

// Makes the same moves in a session and in a bare game, until the life ends. It checks that the two
// stay alike, that no move takes more than a tide, and that every reply fits the screen.
pub fn play_life(style: Style, seed: Int, years: Year = 1) -> Life {
  var rng = random.new(seed)
  is_wary = style == :wary

  // A long life takes more care.
  lapse_odds = rng.below(if is_wary { 50 } else { 70 }) / (years * years)
  player = Player { minds_gulls: is_wary or years > 1, regrows: is_wary or rng.below(2) == 0 }
  var sitting = Sitting {
    style,
    player,
    lapse_odds,
    rng,
    session: Session.new(seed, years),
    game: Game.new(seed, years),
  }

  while sitting.game.phase is not :over(_) {
    expect sitting.session.awaits_line() and sitting.life.replies.size < 20_000
    sitting.say_next_line()
  }

  expect not sitting.session.awaits_line()
  sitting.life
}

// `game` and `plan` are kept beside the session's own, as the truth to check its words against.
type Sitting {
  style: Style,
  player: Player,
  lapse_odds: Int,
  rng: Rng,
  session: Session,
  game: Game,
  plan: Plan = Plan {},
  preview: Text? = none,  // The last that was shown on this tide.
  life: Life = Life {},
}

fn Sitting.rolls(edit self, percent: Int) -> Bool { @rng.below(100) < percent }

fn Sitting.say_next_line(edit self) {
  if @rolls(if @preview is none { 10 } else { 50 }) {
    @say_aside()
  } else if @game.phase is :seized(seizure) {
    @answer_gull(seizure)
  } else if @game.yearlings.waiting > 0 and @rolls(if @style == :wary { 6 } else { 30 }) {
    @settle()
  } else if @preview is not none and (@style != :fumbling or @rolls(20)) {
    @go("go")
  } else {
    @give_orders()
  }
}

// Says a line that keeps the plan and makes no move, and may be refused.
fn Sitting.say_aside(edit self) {
  asides: List<Text> = if @game.phase is :seized(seizure) {
    not_held = Side.all.filter(side => not seizure.arms.has(side))
    ["", "look", "go", "shed {pick(edit @rng, not_held).name}"]
  } else {
    ["", "look", "help", "cling", "settle a1 a1", "spawn 1, spawn 2"]
  }

  @read(@session.respond(pick(edit @rng, asides)) catch refused { refused.message })
}

fn Sitting.answer_gull(edit self, seizure: Seizure) {
  before = copy @game
  cling_odds = match @style {
    :wary => @lapse_odds
    :whimsical => 0
    :fumbling => 12
  }

  if @rolls(cling_odds) {
    _ = @game.cling()
    _ = @say_move(before, "cling")
  } else {
    side = pick(edit @rng, seizure.arms)
    _ = @game.shed(side)
    _ = @say_move(before, "shed {side.name}")
  }
}

// Places one yearling or several, often where a meal would open a place.
fn Sitting.settle(edit self) {
  before = copy @game
  free = places.filter(place => not before.yearlings.placed.has(place))
  barely_choked = free.filter(place => before.whole_pool().at(place).mussels == 6)
  choices = if barely_choked.is_empty() or @rolls(50) { free } else { barely_choked }
  most = if @rolls(50) { 1 } else { min(before.yearlings.waiting, choices.size) }
  count = @rng.between(1, most)
  chosen = @rng.sample(choices, count)
  @game.settle(chosen)
  _ = @say_move(before, "settle {chosen.map(place => place.name()).join(" ")}")
}

fn Sitting.give_orders(edit self) {
  (orders, plan) = @choose_orders()
  then_go = @style != :whimsical and @rolls(50)
  line = if then_go { "{orders}, go" } else { orders }
  if plan.flaw(@game.body, @game.place) is not none {
    @read(refusal(edit @session, line) else panic("a flawed plan was accepted: {line}"))
    return
  }

  @plan = plan
  @preview = none
  if then_go { @go(line) } else { @read(@session.respond(line)) }
}

// Returns some orders, and the plan that they make.
fn Sitting.choose_orders(edit self) -> (Text, Plan) {
  lapses = @rolls(@lapse_odds)
  plan = match @style {
    :fumbling => return any_orders(@plan, edit @rng)
    :wary if lapses => rash_plan(@game, edit @rng)
    :whimsical if lapses => any_plan(@game, edit @rng)
    :wary | :whimsical => @player.choose(sense(@game))
  }

  (orders_for(plan), plan)
}

// Carries out the plan, by a line that ends in go.
fn Sitting.go(edit self, line: Str) {
  before = copy @game
  plan = replace(edit @plan, Plan {})
  last_preview = @preview.take()
  report = @game.live(plan)
  reply = @say_move(before, line, in_full: "{orders_for(plan)}, go")
  if last_preview is some(preview) {
    @life.previewed.push(Previewed { plan, preview, reply, report, before, after: @game })
  }
}

// Asks the session for the move that the bare game has just made, and returns the reply.
fn Sitting.say_move(edit self, before: Game, line: Str, in_full: Str? = none) -> Text {
  written = @session.respond("diary").trim_end().size
  reply = @session.respond(line)
  expect bytes.encode(@session.to_save().game) == bytes.encode(@game)
  expect 36 * (@game.year - before.year) + @game.tide - before.tide is 0 | 1
  @read(reply)
  @life.turns.push(Turn {
    year: before.year,
    tide: before.tide,
    line: in_full else line,
    reply,
    entries: @session.respond("diary")[written..],
    game: @game,
  })

  reply
}

fn Sitting.read(edit self, reply: Str) {
  expect reply.lines().all(line => line.size < 80)
  @life.replies.push(reply)
  if reply.find_bytes("Plan: ") is some(at) { @preview = reply[at..] }
}

// Either spawns everything, or pries with every arm and leaves none on the rock.
fn rash_plan(game: Game, edit rng: Rng) -> Plan {
  arms = Side.all.filter(side => game.body.arm(side).length > 0)
  greedy = Plan { hunt: Hunt { prey: :mussel, arms } }
  if rng.below(2) == 0 and greedy.flaw(game.body, game.place) is none { return greedy }
  Plan { spawn: :all }
}

// Makes up a plan that's allowed, however unwise.
fn any_plan(game: Game, edit rng: Rng) -> Plan {
  loop {
    plan = Plan {
      destination: pick(edit rng, places),
      hunt: if rng.below(20) == 0 { none } else { any_hunt(edit rng) },
      regrow: Side.all.filter(side => game.body.arm(side).can_grow() and rng.below(2) == 0),
      spawn: if rng.below(6) == 0 { :all } else { :up_to(rng.below(4)) },
    }

    if plan.flaw(game.body, game.place) is none { return plan }
  }
}

// Makes up orders that are well formed, though often against the rules, and returns them with what
// they'd make of the plan.
fn any_orders(plan: Plan, edit rng: Rng) -> (Text, Plan) {
  if rng.below(20) == 0 { return ("clear", Plan {}) }
  given = Plan {
    destination: if rng.below(3) > 0 { pick(edit rng, places) } else { none },
    hunt: if rng.below(9) > 0 { any_hunt(edit rng) } else { none },
    regrow: if rng.below(2) == 0 { [pick(edit rng, Side.all)] } else { [] },
    spawn: if rng.below(9) == 0 { :up_to(rng.below(20)) } else { plan.spawn },
  }

  revised = Plan {
    destination: given.destination else plan.destination,
    hunt: given.hunt else plan.hunt,
    regrow: if given.regrow.is_empty() { plan.regrow } else { given.regrow },
    spawn: given.spawn,
  }

  (orders_for(given, says_spawn: given.spawn != plan.spawn), revised)
}

fn any_hunt(edit rng: Rng) -> Hunt {
  Hunt { prey: pick(edit rng, Prey.all), arms: rng.sample(Side.all, rng.between(1, 5)) }
}

fn pick<T: Copy>(edit rng: Rng, choices: [T]) -> T { choices[rng.below(choices.size)] }

fn orders_for(plan: Plan, says_spawn: Bool = true) -> Text {
  var orders = List<Text>()
  if plan.destination is some(place) { orders.push("crawl {place.name()}") }
  if plan.hunt is some(hunt) { orders.push("pry {hunt.prey.plural} {letters(hunt.arms)}") }
  if not plan.regrow.is_empty() { orders.push("regrow {letters(plan.regrow)}") }
  if says_spawn {
    orders.push(if plan.spawn is :up_to(food) { "spawn {food}" } else { "spawn all" })
  }

  orders.join(", ")
}

fn letters(arms: [Side]) -> Text { arms.map(side => side.name).join("") }

test "a life that's played at random still comes to its last page" (seed: u32) {
  expect play_life(:fumbling, seed).replies.last()?.contains("The last page") == true
}

test "yearlings are settled both before a plan is given and after its preview" {
  turns = List.filled_by(10, seed => play_life(:whimsical, seed, 3)).flat_map(life => life.turns)
  for has_plan in [true, false] {
    expect turns.any(
      turn => turn.line.starts_with("settle") and turn.reply.contains("Plan: ") == has_plan
    )
  }
}

test "fumbling meets each refusal of a plan or of an answer to a gull" {
  text = List.filled_by(30, seed => play_life(:fumbling, seed).replies.join("")).join("")
  for phrase in [
    "is too far",
    "so it can't pry",
    "which is on the",
    "takes a pull of",
    "can't grow any longer",
    "The gull won't wait",
    "The gull has you by",
    "No gull has hold",
  ] {
    expect text.contains(phrase)
  }
}
