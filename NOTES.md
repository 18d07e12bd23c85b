# Notes

## Rules that must always hold
1. A shed arm takes exactly its own reserves with it. My other arms keep all that they had, and the shed one never grows as long again.
2. Regrowth is gradual and paid for. An arm gains at most one length a tide, and each length costs food that I ate.
3. An arm that pries doesn't grip. A wave tears me off only if it's stronger than the arms that are left on the rock.
4. Food never comes from nowhere, nor from a yearling's meal, and is never spent twice. What goes to regrowth can't also go to spawning.
5. Mussels spread wherever I stop hunting, and never where I've just hunted or have a yearling. A yearling never eats its bed below 3.
6. I know only what my arms can sense. A side whose arm has no eye is hidden from me, and yearlings lend me no senses. Only the count of young, once they've settled, may reflect the blind sides.
7. A refused line or a preview costs me nothing and leaves my life as it was, however many there are.
8. No order on an accepted line is dropped, unless that line says `clear` after it.
9. What the last preview of my plan said of my young comes true when I say `go` and the wave goes that way, whatever I've settled meanwhile.
10. A new year gives me nothing back: no scar heals, no food appears, and no bed is reset.
11. When the game says that my life is saved, that file takes it up just where I put it down. At whatever point that was, the life goes on exactly as it would have in one sitting, and shows me nothing more.

## Other rules
SPEC.md is a brief, so the game's numbers are ours. The game's `help` (src/help.txt) gives the commands, costs and yields. These are the rules that it and README.md leave out.

### Lines
- Only `go`, `shed`, `cling` and `settle` change the starfish, its yearlings or the pool. A line that's understood is refused only if the rules forbid it. A plan lasts one tide, and the end of the input is the same as `quit`.
- Two orders of one kind on a line are refused even if they're alike or a `clear` follows both. The refusal names the kind, and for `pry` and `regrow` shows several arms in one order. A line with several mistakes is told of the first.
- A lone letter from a to e that a comma has cut off from a `pry` or `regrow` order is refused, with advice on spaces and an example. So are several, as in `pry mussels a, b c`. `pry mussels a, c b2` is a crawl to b2.

### Senses and previews
- The starfish senses the place underfoot, and each side whose arm has an eye, as it does from length 3, with any swell or gull from that side. A gull's odds are withheld only where an unseen gull could reach.
- A preview gives the food and the gull's odds for holding on, for being torn off, or for both if the wave may go either way. An empty line shows it again.
- Each outcome that spawns food gives its young beside that food, even if they're 0, and any other says nothing of young. They're counted as the tide will count them, with the yearlings that are placed so far.
- The young are exact if every place is sensed. Otherwise they're a range, from all the unsensed places being choked to all being open. A hunt in such a place gives food and young only for finding nothing, and for being torn off.
- A choice that's shown to kill is still allowed.

### A tide
- A tide runs in this order: crawl, wave, meal, the yearlings' meals, dividing the food, the pool's growth, and then the gull.
- A starfish that's torn off lands on the floor of that side. Its hunt catches nothing, and doesn't hold the bed back. It still regrows and spawns as planned, and meets the gull where it lands.
- A hunt opens the prey that's named until there's none left, or the prying arms can't open another. That's the only food, apart from one meal that the starfish arrives with, which is counted like any other.
- The meal and the stored food pay for living first, then regrowth in the arms' order, and then spawning. Each gets all that it asks for while the food lasts. What can't be paid for is skipped, and the preview says so.
- Spare food fills the prying arms first, and what no arm has room for is wasted. Spending draws on the fullest arm.
- A hungry tide spends whatever food there is on living, without saying how much. Hunger shortens the longest arm without scarring it.
- Young settle in the whole pool as it is after the yearlings' meals. Nothing else changes their count, however the life ends.
- A bed loses only the mussels that are eaten. A yearling or any hunt restarts its growth toward the next mussel, even a hunt for other prey or one that finds nothing.
- A bed's neighbors are the places one step away. Any that's choked after the yearlings' meals doubles its growth, and a second adds nothing.
- The other prey fall only by being eaten or choked, and come back when they're due and have room.

### Gulls
- A gull holds the two remaining arms nearest its side, or the only one, and shedding any that it holds always escapes it. The most that the arm can regrow to then falls by one.
- Clinging works with odds of 30% plus 2% for each length of the arms that weren't prying, as they are after that tide's regrowth or hunger, and is otherwise fatal.
- Answering a gull leaves the young, the count of hungry tides, the place and the pool alone, and clinging leaves the body alone too.
- When arms tie as the nearest, the fullest or the longest, the earlier letter is taken. So gulls hold arms a and b more often than d and e.

### Years and endings
- Apart from `quit`, a life ends only by having no arms, starving, clinging and losing, or finishing tide 36 of its last year. If several fit, having no arms comes before starving, and either comes before surviving the year or starting the next. No gull comes for a dead starfish.
- A new year begins once any other tide 36 is survived and any gull is answered. A year's weather is the same however long the life is.
- `--years` exits with 2 for any number but 1 to 5.
- Only in a life of several years do the heading and the diary name the year, and the closing hint include `--years`. Its diary gives each year's young, even for a year that's cut short.

### Yearlings
- A life starts with no yearlings, and those that come don't lower the count of young.
- `settle` works on any tide, but not while a gull has hold. It takes no tide, and leaves the plan and the rest of the game alone. The whole line is refused if it names no place, a place twice, a place that has a yearling, or more places than there are yearlings waiting.
- If a plan is under way, the reply to `settle` ends with its new preview. A plan that asks for nothing, as after `clear` or just `spawn 0`, isn't under way.
- A yearling eats even if the starfish is torn off, and its meals aren't reported. It eats no other prey, nothing harms it, and the starfish may still hunt there.
- From the second year, the screen says how many are waiting. The map marks those that are placed, even on blind sides.
- They all leave when their year is survived, placed or not. The diary notes their placing and leaving.

### Saving
- `--save FILE` writes the life at its start, and after every tide, answer to a gull and `settle`, before the outcome is shown. If that write fails, the outcome isn't shown. Killing the game at any moment leaves a save that opens.
- A life resumes at the same screen or gull's offer, with its whole diary, an empty plan and no introduction. A finished life shows its last page and closing hint again.
- With `--save`, `quit` reads FILE again. If it holds the life as it stands, the game says only that the life is saved, and exits with 0. Otherwise, or if FILE can't be read, it says on standard error that the life isn't saved, exits with 2, and leaves FILE as it was found, or missing. Neither these nor a refusal gives the seed or the last page, which would let the player look ahead.
- The game exits with 2 and leaves FILE as it was if it's damaged, isn't a save, can't be written, or disagrees with a `--seed` or `--years` that was given. A file that can't be written is refused even for a finished life.
- Of two games on one save, the first to move keeps it. The other exits with 2 at its next move or `quit`. Only opening the save doesn't disturb the other game.
