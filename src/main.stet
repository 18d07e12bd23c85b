// five-arms [--seed N]
//
// Plays one starfish's year, a line at a time.
import cli
import io
import ./game { Game }
import ./senses { sense }
import ./session { Session }

// The pool and the weather reach the player only through the starfish's senses and what happens to
// it, until the diary's last page shows the whole pool.
claim never uses Game.whole_pool except [sense, Session.last_page]
claim never uses Game.whole_weather except [sense]

// Nor can they be found out by trying a move, except in `respond`, whose own claims rule that out.
claim never uses Game.live except [Session.respond]
claim never uses Game.shed except [Session.respond]
claim never uses Game.cling except [Session.respond]

// Live a year as a tide pool starfish.
data Options {
  seed: Int?,  // play the same pool and weather again
}

Options is cli.Cli { seed as "--seed N" }

fn main() -> u8 {
  options = cli.read<Options>("five-arms") catch e { return cli.report(e) }
  seed = options.seed else Random.below(1_000_000)
  play(Session.new(seed)) catch e { return io.report(2, "five-arms: {e}") }
  Console.print("To live this year again, start with --seed {seed}")
  0
}

fn play(take session: Session) {
  var input = io.stdin()
  show(session.opening())
  while not session.is_over() {
    line = if input.read_line() is some(bytes) { bytes.utf8_lossy() } else { "quit" }
    show(session.respond(line) catch refusal { refusal.message })
  }
}

fn show(text: Str) { Console.print("{text.trim_end()}\n") }
