// A conversation with the player: each line of theirs gets a reply, with no ports used.
import ./command { Command }
import ./diary { Diary }
import ./drawing
import ./game { Ending, Game }
import ./narration
import ./order { Order, revise }
import ./place { Place }
import ./plan { Plan }
import ./save { Save }
import ./screen
import ./senses { View, sense }
import ./side { Side }
import ./weather { Year }

const help: [u8] = embed "help.txt"

fn introduction(years: Year) -> Text {
  span = if years == 1 { "a year" } else { "{years} years" }
  """
    FIVE ARMS, ONE STOMACH

    You're a starfish, with {span} to leave as many young as you can. Your arms
    are your legs, your tools and your pantry. Eat, keep the mussels from choking
    the pool, and save up to spawn under the moon. A good year leaves 6,000.
    Start with --years to live up to 5, among yearlings of your own that eat
    mussels, and with --save FILE to put a life down and take it up again.
    Type help for the rules. To begin, try: pry limpets a b
    """
}

pub type Session {
  seed: Int,
  game: Game,
  diary: Diary,
  plan: Plan = Plan {},
  pub readonly has_quit: Bool = false,
  has_save_file: Bool,  // If so, quitting puts the life down and doesn't end it.
}

pub data Refusal { message: Text }

pub fn Session.new(seed: Int, years: Year = 1, has_save_file: Bool = false) -> Session {
  game = Game.new(seed, years)
  Session { seed, game, diary: Diary.new(sense(game)), has_save_file }
}

pub fn Session.to_save(self) -> Save { Save { seed: @seed, game: @game, diary: @diary } }

pub fn Session.resume(take saved: Save) -> Session {
  Save { seed, game, diary } = take saved
  Session { seed, game, diary, has_save_file: true }
}

// A life that's taken up is the one that was put down, apart from its plan.
pub proof fn resumes_as_it_was(session: Session) {
  require session.has_save_file

  claim identical(Session.resume(session.to_save()), Session {
    ..session,
    plan: Plan {},
    has_quit: false,
  })
}

pub fn Session.awaits_line(self) -> Bool { not @has_quit and @game.phase is not :over(_) }

// Quitting always stops the conversation, but ends the life only if no file keeps it.
fn Session.has_life_ended(self) -> Bool {
  @game.phase is :over(_) or (@has_quit and not @has_save_file)
}

pub fn Session.opening(self) -> Text { "{introduction(@game.years)}\n\n{@situation()}" }
pub fn Session.reopening(self) -> Text { drawing.wrap(@situation()) }

// Returns none for a life that will go on, since its seed would let the player look ahead.
pub fn Session.closing_hint(self) -> Text? {
  claim (result is none) == (@game.phase is not :over(_) and (@has_save_file or not @has_quit))

  if not @has_life_ended() { return none }
  if @game.years == 1 { return "To live this year again, start with --seed {@seed}" }
  "To live this life again, start with --seed {@seed} --years {@game.years}"
}

pub fn Session.respond(edit self, line: Str) -> Text {
  // A line that's refused changes nothing, even if it began with orders that were good.
  claim if fails { identical(self, old self) }

  // A line that's understood is refused only if the rules forbid it. It makes the move that it
  // names, and a line that names none leaves the game alone.
  claim if command.parse(line) returns asked { succeeds == is_allowed(old self, asked) }
  claim if succeeds and command.parse(line) returns asked {
    match asked {
      :plan(orders, true) => Game.live(plan: revise(old @plan, orders)) returned _
        and @plan == Plan {}
      :plan(orders, false) =>
        identical(self, Session { ..old self, plan: revise(old @plan, orders) })
      :shed(side) => Game.shed(side: side) returned _
      :cling => Game.cling returned _
      :settle(chosen) => Game.settle(chosen: chosen) returned _ and @plan == old @plan
      :look | :diary | :help => identical(self, old self)
      :quit => identical(@game, old @game)
        and if @has_save_file { identical(self, Session { ..old self, has_quit: true }) }
    } and @has_quit == (old @has_quit or asked is :quit)
  }

  // A plan that's under way is previewed again whenever it or the game changes.
  claim if succeeds and (old @game).phase is :planning and @plan != Plan {} {
    (@plan == old @plan and identical(@game, old @game))
      or narration.preview(view: sense(@game), plan: @plan) returned _
  }

  claim @has_save_file == old @has_save_file and @seed == old @seed

  // Nothing changes the game before the move does.
  claim before Game.live(start, _) { identical(start, old @game) }
  claim before Game.shed(start, _) { identical(start, old @game) }
  claim before Game.cling(start) { identical(start, old @game) }
  claim before Game.settle(start, _) { identical(start, old @game) }

  // No move is tried on a copy of the game, which would find out what can't be sensed.
  claim Game.live.calls.size + Game.shed.calls.size + Game.cling.calls.size + Game.settle.calls.size
    <= 1
  claim every Game.live(moved, _) returned _ { identical(moved, @game) }
  claim every Game.shed(moved, _) returned _ { identical(moved, @game) }
  claim every Game.cling(moved) returned _ { identical(moved, @game) }
  claim every Game.settle(moved, _) returned _ { identical(moved, @game) }

  parsed = command.parse(line) catch mistake { fail Refusal { message: mistake.message } }
  reply = match parsed {
    :plan(orders, then_go) => @follow(orders, then_go)
    :shed(side) => @shed(side)
    :cling => @cling()
    :settle(chosen) => @settle(chosen)
    :look => @situation()
    :diary => @diary.text
    :help => help.utf8_lossy()
    :quit => @quit()
  }

  drawing.wrap(reply)
}

spec fn is_allowed(session: Session, asked: Command) -> Bool {
  game = session.game
  match asked {
    :plan(orders, _) =>
      game.phase is :planning and revise(session.plan, orders).is_possible(game.body, game.place)
    :shed(side) => game.phase is :seized(seizure) and seizure.arms.has(side)
    :cling => game.phase is :seized(_)
    :settle(chosen) => game.phase is :planning and game.yearlings.can_settle(chosen)
    :look | :diary | :help | :quit => true
  }
}

fn Session.follow(edit self, orders: [Order], then_go: Bool) -> Text {
  if @game.phase is not :planning { fail gull_first() }
  revised = revise(@plan, orders)
  if revised.flaw(@game.body, @game.place) is some(flaw) {
    fail Refusal { message: narration.flaw_text(flaw) }
  }

  if not then_go {
    @plan = revised
    return @preview()
  }

  start = sense(@game)
  report = @game.live(revised)
  @diary.note_report(start.tide, @game.body, report)
  @plan = Plan {}
  "{narration.report_text(report)}\n{@carry_on(start)}"
}

fn Session.preview(self) -> Text {
  narration.preview(sense(@game), @plan) + "Add or change an order, or say go.\n"
}

fn Session.shed(edit self, side: Side) -> Text {
  :seized(seizure) = @game.phase else fail no_gull()
  if not seizure.arms.has(side) {
    fail Refusal { message: "The gull has you by {narration.arm_names(seizure.arms)}." }
  }

  start = sense(@game)
  food = @game.shed(side)
  @diary.note(start.tide, @game.body, "Shed arm {side.name} to a gull, with {food} food in it.")
  "You let go of arm {side.name}. The gull flies off with it, and its {food} food.\n\n{@carry_on(start)}"
}

fn Session.cling(edit self) -> Text {
  if @game.phase is not :seized(_) { fail no_gull() }
  start = sense(@game)
  if not @game.cling() {
    return "You cling, but the gull is stronger.\n\n{@carry_on(start)}"
  }

  @diary.note(start.tide, @game.body, "Clung on until a gull gave up.")
  "You cling. The gull tugs, slips and gives up.\n\n{@carry_on(start)}"
}

fn Session.settle(edit self, chosen: [Place]) -> Text {
  if @game.phase is not :planning { fail gull_first() }
  if @game.yearlings.obstacle(chosen) is some(obstacle) {
    fail Refusal { message: narration.obstacle_text(obstacle) }
  }

  @game.settle(chosen)
  news = narration.settling_text(chosen)
  @diary.note(@game.tide, @game.body, news)
  reply = "{news}\n\n{@situation()}"
  if @plan == Plan {} { reply } else { "{reply}\n{@preview()}" }
}

// A life that's put down gets no reply here, since only main can find out whether it's saved.
fn Session.quit(edit self) -> Text {
  @has_quit = true
  if @has_save_file { return "" }
  @write_endings(sense(@game))
  @closed_diary("You leave the starfish to its pool.")
}

fn gull_first() -> Refusal {
  Refusal { message: "The gull won't wait. Shed an arm, or cling." }
}

fn no_gull() -> Refusal { Refusal { message: "No gull has hold of you." } }

// Follows a tide or an answer to a gull. Here and below, `start` is how things stood before it.
fn Session.carry_on(edit self, start: View) -> Text {
  if @game.phase is not :seized(_) {
    @write_up_tide(start)
    @write_endings(start)
  }

  @what_comes_next(start)
}

fn Session.write_up_tide(edit self, start: View) {
  view = sense(@game)
  @diary.note_pool(start.tide, view)
  has_survived_year = @game.year > start.year or @game.phase == :over(:survived)
  if has_survived_year {
    @diary.note_leaving(start.tide, view.body, start.yearlings.count())
  }

  // The last page has a sketch of its own.
  if not @has_life_ended() { @diary.sketch_if_season_ends(start.tide, view) }
}

// Closes the diary's year if it's over, however that came about. Then comes the last page, or else
// the next year.
fn Session.write_endings(edit self, start: View) {
  if @game.year == start.year and not @has_life_ended() { return }
  if @game.years > 1 { @diary.close_year(start.year, @young_of_year(start)) }
  if @has_life_ended() { @write_last_page() } else { @diary.open_year(sense(@game)) }
}

fn Session.young_of_year(self, start: View) -> Int { @game.young - start.earlier_young }

fn Session.write_last_page(edit self) {
  proved require @has_life_ended()  // This page shows the blind sides too.

  year = if @game.years > 1 { " of year {@game.year}" } else { "" }
  @diary.close("The last page, at tide {@game.tide}{year}.", @game.body, @game.whole_pool())
}

fn Session.what_comes_next(self, start: View) -> Text {
  if @game.year == start.year { return @situation() }
  young = @young_of_year(start).with_commas()
  "Year {start.year} has left {young} young, and a new summer begins.\n\n{@situation()}"
}

fn Session.closed_diary(self, farewell: Str) -> Text {
  "{@diary.text}\n{farewell} Young settled: {@game.young.with_commas()}.\n"
}

fn Session.situation(self) -> Text {
  view = sense(@game)
  match @game.phase {
    :planning => screen.tide_screen(view) + "What's your plan?\n"
    :seized(seizure) => narration.seizure_text(view, seizure)
    :over(ending) => @closed_diary(epitaph(ending))
  }
}

table epitaph(ending: Ending) -> Str {
  :survived => "The year is over, and you're still on the rock."
  :starved  => "You have starved."
  :armless  => "With no arm left to hold on by, you wash out to sea."
  :eaten    => "You have been eaten."
}
