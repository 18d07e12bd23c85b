# Notes

## Open questions
SPEC.md is a brief, so every number in the game is ours. These readings of it could have gone another way.
- **May stored food pay for regrowth?** Yes. It was eaten, and the arms are the pantry. The starfish arrives having eaten one meal, which is counted like any other.
- **What is the lasting price of shedding?** A scar. Each time an arm is shed, the most that it can regrow to falls by one, for good.
- **Does a life end?** It lasts one year of 36 tides at most, in one sitting. Nothing is saved, and the diary is printed.
- **May the count of young hint at the blind sides?** For now, yes. Young settle in the whole pool, so a player who spawns can work out how many blind places are choked. That bends rule 6. The alternative is to keep the count back until the last page.
- **Should a hunt that takes no mussels hold them back?** For now, yes: any hunt restarts that bed's growth, even one for other prey or one that finds nothing. The alternative is to count only a hunt that opens a mussel.
- **Should a length that has just regrown help against that tide's gull?** For now, yes, since the gull comes after the food is divided. The alternative is to use the grip that met the wave.

## Rules that must always hold
1. A shed arm takes exactly its own reserves with it. My other arms keep all that they had, and the shed one never grows as long again.
2. Regrowth is gradual and paid for. An arm gains at most one length a tide, and each length costs food that I ate.
3. Food never comes from nowhere, and is never spent twice. What goes to regrowth can't also go to spawning.
4. An arm that pries doesn't grip. A wave tears me off only if it's stronger than the arms that are left on the rock.
5. Mussels spread wherever I stop hunting, and never where I've just hunted.
6. I know only what my arms can sense. A side whose arm has no eye is hidden from me.
7. A line that the game refuses costs me nothing.

## Other rules
The game's `help` (src/help.txt) gives the costs and yields. These are the rules that it leaves out.
- A tide runs in this order: crawl, wave, meal, dividing the food, the pool's growth, and then the gull.
- Food pays for living first, then regrowth in the arms' order, and then spawning. What can't be paid for is skipped, and the preview says so.
- Spare food fills the prying arms first, and what no arm has room for is wasted. Spending draws on the fullest arm.
- A preview gives the food and the gull's odds for holding on, for being torn off, or for both if the wave may go either way.
- A plan lasts one tide, and a later order replaces an earlier one of its kind.
- A grip that equals the wave holds. A starfish that's torn off lands on the floor of that side, and its hunt doesn't count. It still regrows and spawns as planned, and meets the gull where it lands.
- A bed's neighbors are the places one step away. Any that's choked after the meal doubles its growth, and a second adds nothing.
- A gull holds the two remaining arms nearest its side. Clinging works with odds of 30% plus 2% for each length of the arms that weren't prying, as they are after that tide's regrowth or hunger, and is otherwise fatal.
- When arms tie as the nearest, the fullest or the longest, the earlier letter is taken. So gulls hold arms a and b more often than d and e.
- Answering a gull leaves the young, the count of hungry tides, the place and the pool alone.
- A hungry tide spends whatever food there is on living, without saying how much. Hunger shortens the longest arm without scarring it.
- A preview or a gull's offer says so if the choice kills, and the choice is still allowed.
- If several endings fit, having no arms comes before starving, and either comes before surviving the year. No gull comes for a dead starfish.
- Young count once they've settled, however the life ends. Their number reflects the whole pool as it is after the meal, including the blind sides.
- The diary notes only what's sensed, until its last page, which shows the whole pool.
- A seed gives the same pool and weather however it's played. The end of the input is the same as `quit`.
