// A life as it's kept in a file: a mark, a checksum of the rest, and then the life.
import bytes { Bytes }
import crc { crc32 }
import ./diary { Diary }
import ./game { Game }
import ./weather { Year }

pub const mark = "Five Arms, One Stomach: a saved life\n"

// This holds the state and not the moves, so that a later change to the rules can't rewrite a
// life's past.
pub data Save { seed: Int, game: Game, diary: Diary }

Save is Bytes { is_saved = true }

// None of these gives the saved seed, which would let the player look ahead.
pub table Problem | message: LogLine {
  not_a_save      | "it isn't a saved life"
  damaged         | "the save is damaged"
  other_seed      | "the life that's saved there has another seed"
  other_years     | "the life that's saved there lasts another number of years"
}

// Fails unless this is the life that the player asked for, as far as they said.
pub fn Save.check(self, seed: Int?, years: Year?) {
  claim succeeds == ((seed is none or seed == @seed) and (years is none or years == @game.years))

  if seed is some(given) and given != @seed { fail Problem.other_seed }
  if years is some(given) and given != @game.years { fail Problem.other_years }
}

pub fn encode(save: Save) -> List<u8> {
  life = bytes.encode(save)
  concat([mark, crc32(0, life).be_bytes(), life])
}

pub fn decode(contents: [u8]) -> Save {
  rest = contents.strip_prefix(mark) else fail Problem.not_a_save
  checksum = rest.be32(0) else fail Problem.damaged
  life = rest[4..]
  if crc32(0, life) != checksum { fail Problem.damaged }
  bytes.try_decode<Save>(life) else fail Problem.damaged
}
