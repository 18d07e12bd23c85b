# Notes

## Rules that must always hold
1. A shed arm takes exactly its own reserves with it. My other arms keep all that they had, and the shed one never grows as long again.
2. Regrowth is gradual and paid for. An arm gains at most one length a tide, and each length costs food that I ate.
3. An arm that pries doesn't grip. A wave tears me off only if it's stronger than the arms that are left on the rock.
4. Food never comes from nowhere, nor from a yearling's meal, and is never spent twice. What goes to regrowth can't also go to spawning.
5. Mussels spread wherever I stop hunting, and never where I've just hunted or have a yearling. A yearling never eats its bed below 3.
6. I know only what my arms can sense. A side whose arm has no eye is hidden from me, and yearlings lend me no senses. Only the count of young, once they've settled, may reflect the blind sides.
7. A refused line or a preview costs me nothing and leaves my life as it was, however many there are.
8. No order on an accepted line is dropped, unless that line says `clear` after it.
9. What the last preview of my plan said of my young comes true when I say `go` and the wave goes that way, whatever I've settled meanwhile.
10. A new year gives me nothing back: no scar heals, no food appears, and no bed is reset.
11. When the game says that my life is saved, that file takes it up just where I put it down. At whatever point that was, the life goes on exactly as it would have in one sitting, and shows me nothing more.

## Other rules
SPEC.md is a brief, so the game's numbers are ours. The game's `help` (src/help.txt) gives the costs and yields. These are the rules that it leaves out.
- A tide runs in this order: crawl, wave, meal, the yearlings' meals, dividing the food, the pool's growth, and then the gull.
- Food pays for living first, then regrowth in the arms' order, and then spawning. What can't be paid for is skipped, and the preview says so.
- Stored food may pay for regrowth. The starfish arrives having eaten one meal, which is counted like any other.
- Each time an arm is shed, the most that it can regrow to falls by one, for good.
- Spare food fills the prying arms first, and what no arm has room for is wasted. Spending draws on the fullest arm.
- A preview gives the food and the gull's odds for holding on, for being torn off, or for both if the wave may go either way.
- Each outcome that spawns food gives its young beside that food, even if they're 0, and any other says nothing of young. They're counted as the tide will count them, with the yearlings that are placed so far.
- If some places aren't sensed, the young are a range, from all of those being choked to all being open. A hunt in such a place gives food and young only for finding nothing, and for being torn off.
- A plan lasts one tide, and an order on a later line replaces an earlier one of its kind.
- A line with two orders of one kind and no `clear` between them is refused, even if they're alike or a `clear` follows. The refusal names the kind, and for `pry` and `regrow` shows several arms in one order. A line with several mistakes is told of the first.
- A lone letter from a to e that a comma has cut off from a `pry` or `regrow` order is refused, with advice on spaces and an example. So are several, as in `pry mussels a, b c`. `pry mussels a, c b2` is a crawl to b2.
- A grip that equals the wave holds. A starfish that's torn off lands on the floor of that side, and its hunt doesn't count. It still regrows and spawns as planned, and meets the gull where it lands.
- Any hunt restarts that bed's growth, even one for other prey or one that finds nothing.
- A bed's neighbors are the places one step away. Any that's choked after the yearlings' meals doubles its growth, and a second adds nothing.
- A gull holds the two remaining arms nearest its side. Clinging works with odds of 30% plus 2% for each length of the arms that weren't prying, as they are after that tide's regrowth or hunger, and is otherwise fatal.
- When arms tie as the nearest, the fullest or the longest, the earlier letter is taken. So gulls hold arms a and b more often than d and e.
- Answering a gull leaves the young, the count of hungry tides, the place and the pool alone.
- A hungry tide spends whatever food there is on living, without saying how much. Hunger shortens the longest arm without scarring it.
- A preview or a gull's offer says so if the choice kills, and the choice is still allowed.
- If several endings fit, having no arms comes before starving, and either comes before surviving the year or starting the next. No gull comes for a dead starfish.
- Young count once they've settled, however the life ends. Their number reflects the whole pool as it is after the yearlings' meals, including the blind sides.
- The diary notes only what's sensed, until the life's last page, which shows the whole pool.
- A seed gives the same pool and weather however it's played. The end of the input is the same as `quit`.

### Years
- A life lasts from 1 to 5 years of 36 tides, and `--years` exits with 2 for any other number. A life of one year names no year.
- A new year begins once tide 36 is survived and any gull is answered. The body, scars, food, hungry tides, place, young and pool carry over.
- Each year has new weather. A year's weather is the same however long the life is.
- In a life of several years, the heading and the diary name the year, the diary gives each year's young, even for a year that's cut short, and the closing hint includes `--years`.

### Yearlings
- Only the year just ended counts toward yearlings, and they don't lower the count of young.
- `settle` works on any tide, but not while a gull has hold. It's free and final, takes no tide and keeps the plan. The whole line is refused if it names no place, a place twice, a place that has a yearling, or more places than there are yearlings waiting.
- If a plan is under way, the reply to `settle` ends with its new preview, as an empty line gives it. A plan that asks for nothing, as after `clear` or just `spawn 0`, isn't under way.
- A yearling eats even if the starfish is torn off, and its meals aren't reported. It eats no other prey, nothing harms it, and the starfish may still hunt there.
- From the second year, the screen says how many are waiting. The map marks those that are placed, even on blind sides.
- They all leave when their year is survived, placed or not. The diary notes their placing and leaving.

### Saving
- `--save FILE` writes the life at its start, and after every tide, answer to a gull and `settle`, before the outcome is shown. If that write fails, the outcome isn't shown. Killing the game at any moment leaves a save that opens.
- A life resumes at the same screen or gull's offer, with its whole diary, an empty plan and no introduction. A finished life shows its last page and closing hint again.
- With `--save`, `quit` reads FILE again. If it holds the life as it stands, the game says only that the life is saved, and exits with 0. Otherwise, or if FILE can't be read, it says on standard error that the life isn't saved, exits with 2, and leaves FILE as it was found, or missing. Neither these nor a refusal gives the seed or the last page, which would let the player look ahead.
- The game exits with 2 and leaves FILE as it was if it's damaged, isn't a save, can't be written, or disagrees with a `--seed` or `--years` that was given. A file that can't be written is refused even for a finished life.
- Of two games on one save, the first to move keeps it. The other exits with 2 at its next move or `quit`. Only opening the save doesn't disturb the other game.
