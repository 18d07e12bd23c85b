// five-arms [--seed N] [--years N] [--save FILE]
//
// Plays one starfish's life, a line at a time.
import bytes
import cli
import io
import ./game { Game }
import ./save { Problem, Save }
import ./save_file { NotSaved, SaveFile }
import ./senses { sense }
import ./session { Session }
import ./weather { Year }

// The pool and the weather reach the player only through the starfish's senses and what happens to
// it, until the diary's last page shows the whole pool.
claim never uses Game.whole_pool except [sense, Session.write_last_page]
claim never uses Game.whole_weather except [sense]

// A save holds them too, so its bytes are made only for its file.
claim never uses bytes.encode except [
  SaveFile.was_last_seen_holding,
  SaveFile.confirm,
  SaveFile.write,
]

claim never uses bytes.encode_to except [
  SaveFile.was_last_seen_holding,
  SaveFile.confirm,
  SaveFile.write,
]

// Nor can they be found out by trying a move, except in `respond`, whose own claims rule that out.
claim never uses Game.live except [Session.respond]
claim never uses Game.shed except [Session.respond]
claim never uses Game.cling except [Session.respond]
claim never uses Game.settle except [Session.respond]

// Live as a tide pool starfish.
data Options {
  seed: Int?,       // play the same pool and weather again
  years: Year?,     // live for this many years, in place of one
  save: cli.File?,  // keep the life in this file, or take it up from there
}

Options is cli.Cli {
  seed as "--seed N", years as "--years N", save as "--save FILE"
}

fn main() -> u8 {
  options = cli.read<Options>("five-arms") catch e { return cli.report(e) }
  start(options) catch e {
    return match e {
      Problem(problem) => io.report(2, "five-arms: can't use the --save file: {problem.message}")
      NotSaved(:changed) =>
        io.report(2, "five-arms: the life isn't saved: the --save file no longer holds it")
      NotSaved(:unreadable(reason)) => io.report(2, "five-arms: the life isn't saved: {reason}")
      io.Error(reason) => io.report(2, "five-arms: {reason}")
    }
  }

  0
}

// Takes up the saved life if there is one, and otherwise begins a new one.
fn start(options: Options) {
  file: SaveFile? = if options.save is some(named) { SaveFile.open(named.path()) } else { none }
  if file?.read() is some(saved) {
    saved.check(options.seed, options.years)
    session = Session.resume(saved)
    play(session.reopening(), session, file)
  } else {
    seed = options.seed else Random.below(1_000_000)
    session = Session.new(seed, options.years else 1, has_save_file: file is not none)
    play(session.opening(), session, file)
  }
}

fn play(opening: Str, take session: Session, take file: SaveFile?) {
  // Even a life that's just been read is written, so that a file that can't be is refused at once.
  if edit file is some(kept) { kept.write(session.to_save()) }
  show(opening)

  var input = io.stdin()
  while session.awaits_line() {
    line = if input.read_line() is some(typed) { typed.utf8_lossy() } else { "quit" }
    reply = session.respond(line) catch refusal { refusal.message }
    if edit file is some(kept) {
      life = session.to_save()
      if not kept.was_last_seen_holding(life) { kept.write(life) }
      if session.has_quit { return put_down(life, kept) }
    }

    show(reply)
  }

  if session.closing_hint() is some(hint) { Console.print(hint) }
}

fn put_down(life: Save, file: SaveFile) {
  file.confirm(life)
  show("The life is saved.")
}

fn show(text: Str) { Console.print("{text.trim_end()}\n") }
