// These tests run the real main on a simulated machine.
import server/scenarios { run_command }
import ./helpers { between, with_game }

test "a starfish that never hunts starves, and later lines are left unread" with scenarios {
  with_game(() => {
    played = run_command("--seed 1", input: "crawl c3, spawn all, go\ngo\ngo\ngo\nhelp\n")
    expect played.exit_code == 0 and played.stderr == ""
    expect played.stdout.contains("You have starved. Young settled: 180.")
    expect not played.stdout.contains("Plan each tide")
  })
}

test "the end of the input is the same as quit" with scenarios {
  with_game(() => {
    expect run_command("--seed 5", input: "go") == run_command("--seed 5", input: "go\r\nquit\r\n")
  })
}

test "a refused line gets its message, and the game goes on as if it hadn't been typed"
    with scenarios {
  with_game(() => {
    plain = run_command("--seed 1", input: "help\ngo\n").stdout
    muddled = run_command("--seed 1", input: "help\nspawn all, dance\ngo\n").stdout
    message = "That isn't a command. Type help for the list.\n\n"
    expect plain.contains("Plan each tide") and muddled.contains(message)
    expect muddled.replace(message, "") == plain
  })
}

test "a game with no seed says which one plays it again" with scenarios {
  with_game(() => {
    first = run_command("", input: "go\n")
    seed = first.stdout.words().last() else panic("nothing was printed")
    expect run_command("--seed {seed}", input: "go\n") == first
  })
}

test "a wrong option is refused" with scenarios {
  with_game(() => { expect run_command("--seed x").exit_code == 2 })
}

test "a life lasts from one year to five, and the closing hint names more than one" with scenarios {
  with_game(() => {
    for years in ["0", "6", "-1", "two", "1.5"] {
      refused = run_command("--years {years}")
      expect refused.exit_code == 2 and refused.stdout == ""
    }

    one_year = run_command("--seed 1", input: "go\n")
    expect one_year.stdout.ends_with("To live this year again, start with --seed 1\n")
    expect run_command("--seed 1 --years 1", input: "go\n") == one_year
    expect run_command("--seed 1 --years 5").stdout.ends_with("start with --seed 1 --years 5\n")
  })
}

const readme: [u8] = embed "../README.md"

test "the example in README.md runs as shown" with scenarios {
  with_game(() => {
    example = between(readme.utf8_lossy(), "```text\n", "```") else panic("no example")
    typed = example.lines().filter_map(line => line.strip_prefix("> ")).join("\n")
    shown = example.lines().filter(line => not line.starts_with("> ")).join("\n")
    expect run_command("--seed 1", input: typed).stdout.contains(shown)
  })
}
