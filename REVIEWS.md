# Reviews

## 2027-01-08, at f43b264

### Bug: `quit` says "The life is saved." when it isn't, and the life is lost
**Input.** Remove the save while the game waits, and then quit:

    (head -10 test/five_years.txt; sleep 1; rm life; echo quit) |
      tmp/main --seed 7 --years 5 --save life
    tmp/main --save life

**The right answer.** Either the second run takes up tide 11, or the first says that the life isn't saved and exits with 2. README.md says that `quit` puts a life down and `--save life` takes it up again. A `go` in place of the `quit` does exit with 2.

**What it did.** It printed "The life is saved." and exited with 0, and the second run began a new life. It says the same if the file was cut short (the next run finds it damaged), or replaced by an older copy or another life (the next run opens that). Something other than the game has to touch the file, so this should be rare.

### For the owner to decide
These are gaps that README.md or NOTES.md already names.
- **Should `settle` show the preview again?** With `--seed 7 --years 5`, after 42 lines of test/five_years.txt, `spawn 10` previews 240 young. `settle b1 b2` keeps the plan and shows no new count, and `go` settles 270. So the last preview that the player saw doesn't come true, as rule 11 in NOTES.md says it will. The surprise can only be more young.
- **Is a range good enough while a side is blind?** The ticket asks for a count. With `--seed 1`, after `crawl c1, pry mussels a b, go` and `shed b`, `regrow b, spawn 5` previews "60-75 young", and 75 settle. This is the open question in NOTES.md.
- **Should a hunt in an unsensed place preview the young of a meal?** Go on from there with `go`, and then `crawl b1, pry mussels a c, spawn all`. The only figure is for finding nothing: 6 food and 72-90 young. `go` finds a meal, and spawns 18 food for 270 young.

### What else was tried, with nothing wrong
- The ticket's seven cases, on the built program.
- 1,500 lives of up to five years (101,836 tides), against a separate model of the rules. It checked each arm's food and length, the beds, the other prey, yearlings, wave forecasts, the odds of clinging, endings and the last accounts. All 29,504 previews of young came true, 5,543 of them as ranges and 786 on being torn off. None of these lives lost its last arm or previewed a spawn with no place open.
- Odd lines: capitals, tabs, CR LF, a byte-order mark, letters that aren't ASCII, huge and negative numbers, a line of 20 MB, and the game's own output or save as its input. The largest and smallest seeds, and `--years` of 0 and 6.
- Saves reached through links, dangling links and odd names, and ones that are empty, cut short or in a missing folder. Each of 100 games that were killed as they played left a save that opens.
- Two games on one save. Just one won each of 300 races to move and 200 races to create the file, and opening a save again and again never disturbed the game that was playing it.
