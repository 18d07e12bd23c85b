Plan each tide with any of these orders, and then say go:
  crawl b2           Move up, down or round the pool. Side e is next to side a.
  pry mussels a b    Open prey with those arms. Only the others grip the rock.
  regrow c           Spend 3 food on one length of each arm that you name.
  spawn 10           Spend up to that much food on young. Or: spawn all
  clear              Start the plan again.
  go                 Let the tide come in.
Commas join orders. First letters will do, except for clear: c b2, p m ab, g
A line with two orders of one kind is refused, unless clear comes between them.
An order on a later line replaces the earlier one of its kind.
At any time: look, diary, help, quit
While you plan, on a line of its own:
  settle a2 b2       Place waiting yearlings, one to a place. Free, and final.

PREY      pull  food                             Each length of an arm gives
barnacle     2  2, on the rim                    1 pull or 1 grip, and holds
limpet       3  3, on the shelf                  2 food. From length 3, it
clam        12  13, on the floor                 senses its side of the pool.
mussel       5  6 rim, 4 shelf, 3 floor

LIVING   A tide takes 2 food, and each step takes 1. You crawl 2 steps while
         your arms add up to 22, and otherwise 1. Hunger withers an arm, and
         three hungry tides in a row kill you.
WAVES    A wave that's stronger than your grip costs you the meal and 3 food.
GULLS    Shed an arm to escape. Its food goes with it, and it regrows shorter.
         Or cling, and risk being eaten. Losing your last arm kills you.
MUSSELS  Beds spread wherever you don't hunt. At 6 (MMMMMM) they choke a place,
         starve out its other prey, and spread twice as fast next door.
YOUNG    Each food that you spawn settles one young in each place that isn't
         choked, or three on a moon tide, which is every sixth.
         A preview counts them, as a range if you can't sense every place.
YEARS    Start with --years N to live for 1 to 5 years. Your body, scars, food,
         hunger, place, young and the pool all carry over to the next summer.
YEARLINGS
         Each full 1,000 young of the year just ended gives one, 15 at most,
         for the new year only. Each tide, after your meal, one that's placed
         eats a mussel if its bed has more than 3. That bed never spreads.
SAVING   Start with --save FILE to keep the life after every move. quit then
         puts it down, and the same option takes it up, with an empty plan.
THE MAP  [Brackets] mark where you are. Each place shows its mussels, its other
         prey, the range of this tide's wave, and the odds that a gull takes
         hold of you there. ? is whatever your arms can't sense, and * marks a
         yearling, which lends you no senses.
