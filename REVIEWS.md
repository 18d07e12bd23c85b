# Reviews

## 2027-01-08, at f43b264

### Bug: `quit` says "The life is saved." when it isn't, and the life is lost
**Input.** Remove the save while the game waits, and then quit:

    (head -10 test/five_years.txt; sleep 1; rm life; echo quit) |
      tmp/main --seed 7 --years 5 --save life
    tmp/main --save life

**The right answer.** Either the second run takes up tide 11, or the first says that the life isn't saved and exits with 2. README.md says that `quit` puts a life down and `--save life` takes it up again. A `go` in place of the `quit` does exit with 2.

**What it did.** It printed "The life is saved." and exited with 0, and the second run began a new life. It says the same if the file was cut short (the next run finds it damaged), or replaced by an older copy or another life (the next run opens that). Something other than the game has to touch the file, so this should be rare.

### For the owner to decide
These are gaps that README.md or NOTES.md already names.
- **Should `settle` show the preview again?** With `--seed 7 --years 5`, after 42 lines of test/five_years.txt, `spawn 10` previews 240 young. `settle b1 b2` keeps the plan and shows no new count, and `go` settles 270. So the last preview that the player saw doesn't come true, as rule 11 in NOTES.md says it will. The surprise can only be more young.
- **Is a range good enough while a side is blind?** The ticket asks for a count. With `--seed 1`, after `crawl c1, pry mussels a b, go` and `shed b`, `regrow b, spawn 5` previews "60-75 young", and 75 settle. This is the open question in NOTES.md.
- **Should a hunt in an unsensed place preview the young of a meal?** Go on from there with `go`, and then `crawl b1, pry mussels a c, spawn all`. The only figure is for finding nothing: 6 food and 72-90 young. `go` finds a meal, and spawns 18 food for 270 young.

### What else was tried, with nothing wrong
- The ticket's seven cases, on the built program.
- 1,500 lives of up to five years (101,836 tides), against a separate model of the rules. It checked each arm's food and length, the beds, the other prey, yearlings, wave forecasts, the odds of clinging, endings and the last accounts. All 29,504 previews of young came true, 5,543 of them as ranges and 786 on being torn off. None of these lives lost its last arm or previewed a spawn with no place open.
- Odd lines: capitals, tabs, CR LF, a byte-order mark, letters that aren't ASCII, huge and negative numbers, a line of 20 MB, and the game's own output or save as its input. The largest and smallest seeds, and `--years` of 0 and 6.
- Saves reached through links, dangling links and odd names, and ones that are empty, cut short or in a missing folder. Each of 100 games that were killed as they played left a save that opens.
- Two games on one save. Just one won each of 300 races to move and 200 races to create the file, and opening a save again and again never disturbed the game that was playing it.

## 2027-01-08, at be5d6b0

A second review of the same code, which looked where the first didn't. It found no new bug. The bug above, where `quit` calls a lost life saved, is still there.

### For the owner to decide
- **Should two orders of one kind on a line be joined, or refused?** With `--seed 1`, `pry limpets a, pry limpets b, go` pries with arm b alone, for 3 food, where `pry limpets a b, go` gets 9. Likewise `regrow a, regrow b, go` regrows only b. NOTES.md says that a later order replaces an earlier one, but the help says only "Commas join orders", and a line that ends in `go` shows no preview. So the tide is spent before the player can see that an order was dropped.

### What was tried, with nothing wrong
- **Saves from before the ticket.** 402 lives were begun on a build of ca61b35, put down at a random move (40 of them in a gull's hold) and finished on this build. Each went as it did in one sitting. The two builds also print the same words for those lives, apart from the previews' young.
- **The states that the first review never reached.** In 102 lives that let all 15 places choke, the preview said "0 young", and 0 settled. Another 1,200 lives (127,810 tides) shed 325 arms that could never regrow, and lost a last arm once to a gull and once to hunger. Their warnings of death and previews of young all came true, and no line was wider than 79 columns.
- **A real terminal.** Ctrl-D, Ctrl-D in the middle of a line, Ctrl-C and a hang-up each left the last move saved.
- **Failing input and output.** A write that's stopped by a limit on file size exits with 2, and the save opens at the last screen that was shown. Input that's closed, or is a folder, gets an error. If the output is closed or full, the game plays and saves the rest of its input, and then says so and exits with 101.
- **Files.** Twelve games saving in one folder at once, two games making the same move on one save, a folder that's renamed or a link that's pointed elsewhere during play, names of 255 bytes or that aren't UTF-8, a save that's held by `flock`, and the game's output appended to its own save. A save keeps its mode, and a second hard link to it keeps the older life.
- **Options** that are repeated, misspelt, negative or joined by `=`.

Still not tried: a save that can't be written for lack of permission, as this session's user can write any file, and a year with more than 8 yearlings.
