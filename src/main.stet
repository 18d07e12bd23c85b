// five-arms [--seed N] [--years N]
//
// Plays one starfish's life, a line at a time.
import cli
import io
import ./game { Game }
import ./senses { sense }
import ./session { Session }
import ./weather { Year }

// The pool and the weather reach the player only through the starfish's senses and what happens to
// it, until the diary's last page shows the whole pool.
claim never uses Game.whole_pool except [sense, Session.last_page]
claim never uses Game.whole_weather except [sense]

// Nor can they be found out by trying a move, except in `respond`, whose own claims rule that out.
claim never uses Game.live except [Session.respond]
claim never uses Game.shed except [Session.respond]
claim never uses Game.cling except [Session.respond]
claim never uses Game.settle except [Session.respond]

// Live as a tide pool starfish.
data Options {
  seed: Int?,    // play the same pool and weather again
  years: Year?,  // live for 1 to 5 years, and not just one
}

Options is cli.Cli { seed as "--seed N", years as "--years N" }

fn main() -> u8 {
  options = cli.read<Options>("five-arms") catch e { return cli.report(e) }
  seed = options.seed else Random.below(1_000_000)
  years = options.years else 1
  play(Session.new(seed, years)) catch e { return io.report(2, "five-arms: {e}") }
  Console.print(closing_hint(seed, years))
  0
}

fn closing_hint(seed: Int, years: Year) -> Text {
  if years == 1 { return "To live this year again, start with --seed {seed}" }
  "To live this life again, start with --seed {seed} --years {years}"
}

fn play(take session: Session) {
  var input = io.stdin()
  show(session.opening())
  while not session.is_over() {
    line = if input.read_line() is some(bytes) { bytes.utf8_lossy() } else { "quit" }
    show(session.respond(line) catch refusal { refusal.message })
  }
}

fn show(text: Str) { Console.print("{text.trim_end()}\n") }
