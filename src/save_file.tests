// These tests run the real main with --save, on a simulated machine.
import server/scenarios {
  CommandResult, HostProcess, becomes_true, check_all_or_nothing, main_host, read_file_bytes,
  remove_file, run_command, set_disk_fault, start_command, wait, write_file,
}
import ./helpers { marked_places, with_game }
import ./moves { first_year, five_years }

const into_gull = "crawl c1, pry mussels a b, go\n"
const farewell = "The life is saved.\n\n"

fn save_at_gull() -> List<u8> {
  expect run_command("--seed 1 --save life", input: into_gull).exit_code == 0
  read_file_bytes("life") else panic("nothing was saved")
}

// Returns what's printed before the life is put down.
fn sitting(input: Str, options: Str = "") -> Text {
  played = run_command("--save life {options}", input: input)
  expect played.exit_code == 0 and played.stderr == "" and played.stdout.ends_with(farewell)
  played.stdout.trim_suffix(farewell)
}

test "a life is put down at a gull's offer, and goes on as in one sitting" with scenarios {
  with_game(() => {
    moves = "shed b\nregrow b, spawn 5, go\n"
    first = sitting(into_gull, "--seed 1")
    offer = sitting("")
    expect offer.starts_with("The water drops, and a GULL has you by arms b, a!\n")
    expect first.ends_with(offer) and not first.contains("SHORE DIARY")

    second = sitting(moves).trim_prefix(offer)
    for text in ["Tide 3 of 36", " b   1/4 ", "Food 9/", "Young 75\n"] {
      expect second.contains(text)
    }

    expect run_command("--seed 1", input: into_gull + moves).stdout.starts_with(first + second)
  })
}

test "quitting says only that the life is saved, and leaves it alone" with scenarios {
  with_game(() => {
    opening = sitting("")
    before = read_file_bytes("life")
    screen = sitting("quit\ngo\n")
    expect screen.starts_with("~~~ Tide 1 of 36") and opening.ends_with(screen)
    expect read_file_bytes("life") == before and sitting("") == screen
  })
}

test "one line to each run leaves the same screen and diary as one run" with scenarios {
  with_game(() => {
    lines = "{first_year}\nsettle a2 b2 d3 e2\nspawn 5, go\nspawn 5, go\n"
    one_run = run_command("--seed 1 --years 2", input: lines + "look\ndiary\n").stdout
    _ = sitting("", "--seed 1 --years 2")
    for line in lines.lines() { _ = sitting(line) }
    resumed = sitting("diary\n")
    expect resumed.contains("Young 4,871\n") and one_run.contains("{resumed}SHORE DIARY")
  })
}

test "a finished life shows its last page again" with scenarios {
  with_game(() => {
    (options, moves) =
      each(("--seed 1", first_year), ("--seed 1 --years 2", "spawn all, crawl c3, go\ngo\ngo\ngo"))
    finished = run_command("{options} --save life", input: moves)
    expect finished == run_command(options, input: moves)
    for _ in 0..2 {
      again = run_command("--save life", input: "go\n")
      expect again.exit_code == 0 and again.stdout.starts_with("SHORE DIARY\n")
      expect finished.stdout.ends_with(again.stdout)
    }
  })
}

// An earlier build wrote this, after `to_second_moon` and `settle b1 b2`. It stands for the saves
// that players have, so don't write it again.
const earlier_save: [u8] = embed "../test/second_moon.save"

test "a save from an earlier build is taken up where it was put down" with scenarios {
  with_game(() => {
    write_file("life", earlier_save)
    screen = sitting("", "--seed 7 --years 5")
    expect screen.starts_with("~~~ Tide 6 of 36, summer, year 2 of 5,")
    expect screen.contains("Young 8,713\n") and screen.contains(" 6 yearlings waiting")
    expect marked_places(screen) == ["b1", "b2"]
    expect sitting("spawn 10, go\n").contains(" 270 young find room")
  })
}

fn expect_refusal(options: Str, reason: Str) {
  before = read_file_bytes("life")
  refused = run_command("--save life {options}", input: "shed b\n")
  expect refused == CommandResult { exit_code: 2, stderr: "five-arms: {reason}\n" }
  expect read_file_bytes("life") == before
}

test "a save has to agree with a seed or a length that's given" with scenarios {
  with_game(() => {
    _ = save_at_gull()
    prefix = "can't use the --save file: the life that's saved there"
    expect_refusal("--seed 2", "{prefix} has another seed")
    expect_refusal("--years 3", "{prefix} lasts another number of years")
    expect sitting("", each("--seed 1", "--years 1", "--seed 1 --years 1")).contains("GULL")
  })
}

test "a file that's damaged or isn't a save is refused, and left as it was" with scenarios {
  with_game(() => {
    whole = save_at_gull()
    write_file("life", whole[..whole.size / 2])
    expect_refusal("", "can't use the --save file: the save is damaged")
    write_file("life", each("", "hello", "hello\n".repeat(100)))
    expect_refusal("--seed 1", "can't use the --save file: it isn't a saved life")
  })
}

test "a file that can't be written is refused before any play" with scenarios {
  with_game(() => {
    if each(true, false) { _ = save_at_gull() }
    set_disk_fault(:full)
    expect_refusal("", `"life": the disk is full`)
  })
}

fn start_at_gull() -> HostProcess {
  game = start_command("--save life")
  expect becomes_true(1s, () => game.stdout().contains("GULL"))
  game
}

test "an outcome that can't be saved isn't shown" with scenarios {
  with_game(() => {
    before = save_at_gull()
    game = start_at_gull()
    offer = game.stdout()
    set_disk_fault(:full)
    game.type_text("cling\n")
    expect game.wait_for_exit(1s) == 2 and game.stdout() == offer
    expect read_file_bytes("life") == before
  })
}

test "a kill, a power cut or a failing disk leaves the life before the move or after it"
    with scenarios {
  with_game(() => {
    _ = save_at_gull()
    check_all_or_nothing("--save life", input: "shed b\n", reads: ["--save life"])
  })
}

test "the same failures, as a life begins, leave no save or a whole one" with scenarios {
  with_game(() => check_all_or_nothing("--seed 1 --save life", reads: ["--seed 1 --save life"]))
}

test "of two games on one save, the second to move is stopped" with scenarios {
  with_game(() => {
    _ = save_at_gull()
    games = [start_at_gull(), start_at_gull()]
    for index, game in games {
      game.type_text("shed {["a", "b"][index]}\n")
      game.close_input()
    }

    codes = games.map(game => game.wait_for_exit(1m) else panic("still running"))
    expect codes.sorted() == [0, 2]
    (winner, loser) = if codes[0] == 0 { (games[0], games[1]) } else { (games[1], games[0]) }
    expect winner.stdout().ends_with(sitting("") + farewell)
      and not loser.stdout().contains("let go")
    expect loser.stderr() == "five-arms: \"life\": it has changed since it was read\n"
  })
}

fn start_at_tide_11() -> HostProcess {
  game = start_command("--seed 7 --years 5 --save life")
  for line in five_years.lines()[..10] { game.type_text("{line}\n") }
  expect becomes_true(1s, () => game.stdout().contains("Tide 11 of 36"))
  game
}

type Leaving = quit | end_of_input

// Returns the exit code, and what the game prints from here on.
fn leave(game: HostProcess, leaving: Leaving) -> CommandResult {
  shown = game.stdout()
  match leaving {
    :quit => game.type_text("quit\n")
    :end_of_input => game.close_input()
  }

  exit_code = game.wait_for_exit(1m) else panic("still running")
  CommandResult { exit_code, stdout: game.stdout().trim_prefix(shown), stderr: game.stderr() }
}

const not_saved = CommandResult {
  exit_code: 2,
  stderr: "five-arms: the life isn't saved: the --save file no longer holds it\n",
}

test "a life whose file was removed isn't called saved, and no file is made" with scenarios {
  with_game(() => {
    game = start_at_tide_11()
    remove_file("life")
    expect leave(game, each(Leaving.all)) == not_saved
    expect read_file_bytes("life") is none
  })
}

test "a life whose file was cut short isn't called saved, and the file stays cut" with scenarios {
  with_game(() => {
    game = start_at_tide_11()
    whole = read_file_bytes("life") else panic("nothing was saved")
    write_file("life", whole[..20])
    expect leave(game, :quit) == not_saved
    expect read_file_bytes("life") == whole[..20]
  })
}

test "a life is still saved once another game has only opened its file" with scenarios {
  with_game(() => {
    game = start_at_tide_11()
    _ = sitting("quit\n")
    expect leave(game, :quit) == CommandResult { stdout: farewell }
    expect sitting("").starts_with("~~~ Tide 11 of 36")
  })
}

test "a life isn't called saved once another game has moved, and that move is kept" with scenarios {
  with_game(() => {
    game = start_at_tide_11()
    moved = sitting("go\nquit\n")
    expect leave(game, :quit) == not_saved
    resumed = sitting("")
    expect moved.ends_with(resumed) and not resumed.contains("Tide 11 of 36")
  })
}

test "a life whose file can't be read isn't called saved, and the reason is given" with scenarios {
  with_game(() => {
    game = start_at_tide_11()
    main_host().edit_disk(disk => disk.denied.push("life"))
    expect leave(game, :quit) == CommandResult {
      exit_code: 2,
      stderr: "five-arms: the life isn't saved: \"life\": access is denied\n",
    }
  })
}

// What something else may do to the file while a game waits.
type Meddling =
  | remove
  | cut(size: u16)
  | change_byte(at: u16)
  | add_byte(u8)
  | put_back
  | put_older_copy
  | put_other_life
  | open_in_other_game
  | move_in_other_game

type Meddlings = List<Meddling> where it.size <= 4

fn meddle(meddling: Meddling, latest: [u8], older: [u8]) {
  var contents = read_file_bytes("life") else []
  match meddling {
    :remove => if read_file_bytes("life") is not none { remove_file("life") }
    :cut(size) => write_file("life", contents.first_items(size))
    :change_byte(at) => if not contents.is_empty() {
      contents[Int(at) % contents.size] ^= 1
      write_file("life", contents)
    }
    :add_byte(byte) => write_file("life", contents + [byte])
    :put_back => write_file("life", latest)
    :put_older_copy => write_file("life", older)
    :put_other_life => {
      _ = run_command("--seed 2 --save other")
      write_file("life", read_file_bytes("other") else panic("nothing was saved"))
    }
    :open_in_other_game => _ = run_command("--save life")
    :move_in_other_game => _ = run_command("--save life", input: "shed b\ngo\n")
  }
}

// Returns what the game prints for these lines.
fn ask(game: HostProcess, lines: Str) -> Text {
  shown = game.stdout()
  game.type_text(lines)
  wait(1s)
  game.stdout().trim_prefix(shown)
}

test "a life is called saved exactly when the next run takes it up where it was put down" (
  has_moved: Bool,
  meddlings: Meddlings,
  leaving: Leaving,
) with scenarios {
  with_game(() => {
    older = save_at_gull()
    game = start_at_gull()
    if has_moved { expect ask(game, "shed b\n").starts_with("You let go") }
    latest = read_file_bytes("life") else panic("nothing was saved")
    for meddling in meddlings { meddle(meddling, latest, older) }

    found = read_file_bytes("life")
    put_down = ask(game, "look\ndiary\n")
    left = leave(game, leaving)
    expect read_file_bytes("life") == found

    is_taken_up = run_command("--save life", input: "diary\n").stdout == put_down + farewell
    expect left == if is_taken_up { CommandResult { stdout: farewell } } else { not_saved }
  })
}
