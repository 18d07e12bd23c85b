import ./helpers { session_after }
import ./moves { first_year }
import ./random_life { Style, play_life }
import ./session { Session }
import ./weather { Year }

fn reopened(session: Session) -> Session { Session.resume(decode(encode(session.to_save()))) }

test "a life that's put down after every move goes as it does in one sitting" (
  seed: u32,
  years: Year,
) {
  var session = reopened(Session.new(seed, years))
  var one_sitting = Session.new(seed, years)
  for turn in play_life(each(Style.all), seed, years).turns {
    reply = one_sitting.respond(turn.line)
    expect session.respond(turn.line) == reply
    expect turn.reply.starts_with(reply)  // There, a settle may also have shown a plan's preview.
    session = reopened(session)

    // Taking it up shows the end of the last reply again, and nothing more.
    expect reply.ends_with(session.reopening())
    expect session.reopening() == one_sitting.respond("look")
  }

  expect not session.awaits_line() and session.respond("diary") == one_sitting.respond("diary")
}

test "a plan isn't saved" {
  var session = Session.new(1)
  before = encode(session.to_save())
  _ = session.respond("crawl c1, spawn all")
  expect encode(session.to_save()) == before
  session = reopened(session)
  expect session.respond("").starts_with("Plan: stay at c2.")
}

fn second_year_save() -> List<u8> {
  var session = session_after(first_year.lines(), seed: 1, years: 2)
  _ = session.respond("settle a2")
  encode(session.to_save())
}

fn problem_at(position: Int) -> Problem {
  if position < mark.size { :not_a_save } else { :damaged }
}

fn problem_with(contents: [u8]) -> Problem? {
  _ = decode(contents) catch problem { return problem }
  none
}

test "a save that's cut anywhere, has any byte changed or is added to is refused" {
  whole = second_year_save()
  expect problem_with(whole) is none and problem_with(whole + [0]) == :damaged
  var changed = copy whole
  for at in 0..whole.size {
    expect problem_with(whole[..at]) == problem_at(at)
    changed[at] ^= 1
    expect problem_with(changed) == problem_at(at)
    changed[at] = whole[at]
  }
}

test "a good checksum doesn't make other bytes a save" (other: List<u8>) {
  expect problem_with(concat([mark, crc32(0, other).be_bytes(), other])) == :damaged
}
