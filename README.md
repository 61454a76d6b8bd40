# The Twitching Wire

A strategy game on one page of HTML and SVG. It's 1821, and you own a wire that circles a magnet.
You have fifty years to grow a laboratory beside five rival workshops, and for each discovery you
choose to **keep it secret**, **sell licences** or **publish it**. A secret can be **copied**, by you
or by them. In 1871 the lit town and a family tree of ideas show who profited from whom.

Choose a bright card in the web of inventions, fund it, and press *Skip ahead*. *How to play* has
the numbers. The town number is the seed, which decides each invention's prerequisites, price and
supplier. The game is saved in the browser, and a move can be undone until its year ends.
A new game asks before it replaces the saved one, whether that's in progress or finished.

    stet run --watch    # serves it at http://127.0.0.1:8080
    stet test           # runs the tests, some of them in Chromium
    stet prove          # proves the claims
    stet release        # writes the site to site/dist

It's written in Stet, whose pages are experimental. It needs Node 22.15 or later to build, and has
only been tried in Chromium.

## Copying

Any workshop may begin a copy of another's secret, even a theory. It needs a free bench and access to
all the prerequisites, and pays what the experiment would cost it that year, with its discount and
licence fees. A copy takes twice the experiment's years, and must finish by 1871. An invention is
copied only once.

- **Once a copy is begun,** the invention can never be patented. Its inventor may still publish it
  before the copy's due year, for the usual renown. A rival lets it out in its usual year, and
  publishes where it would have patented. The copy goes on regardless, and gives no access meanwhile.
- **The copy finishes** as its due year begins, before rivals let anything out. If the invention is
  still secret, it's now *out*: anyone builds on it free, its inventor keeps 40% of the demand, and it
  can never be published.
- **The copier is then a second maker.** It takes 40% of the demand, orders included, and owes
  royalties on that as any maker does. Those takings count toward its fortune, and in *Who profited
  from whom* they're all made from the inventor. A copy brings no question and no renown.
- **Rivals** weigh copies and experiments together, and copy each other too. A copy's gain is what it
  would add to this year's income if it finished now.
- **Your secret is *at risk*** when a rival has the bench, access, time and money to begin a copy now.
- **Skip ahead** also stops when you can fund a copy, or a secret is at risk, that wasn't so when you
  pressed it. It stops as soon as a rival has begun copying your secret, in your last year to publish
  that secret, and when your own copy finishes.

A rival's secret is copied from its card, which says when it will come out, and Undo works as for
funding. Your secret's card and question say who could copy it, or who is. The web marks what's at
risk, being copied or out, and what you could copy now. Copies also show in your workshop, the
Gazette, the Rivals tab, the Accounts and the family tree. Games that were saved before there was
copying can't be continued.

## Letting rivals use your patent free

The card of a patent that you invented has *Let rivals use it free*, while the patent is in force and
before 1871, and says how much of this year's income you'd give up. It asks no question. Undo takes
it back in that year, and after that it's for good. Rivals never do it with their own patents.

- **From that moment** no rival pays you a licence fee or a royalty under the patent, for that year
  or a later one, even on the devices and copies that it already makes. Its prices are that much
  lower, and it chooses by the new prices and gains.
- **It's still a patent.** You keep 60% of the demand, the town's makers pay their 25%, and it wins no
  renown. Nothing is paid back, and a device that's built on two patents pays in full under the other.
- **You give up only your own share.** Each fee and royalty is split as ever, and your part is then
  left unpaid. So a rival that holds a quarter is still paid its part, whether it bought that before
  or after, and a quarter's price doesn't change. A quarter that you buy back earns you only the
  town's royalties. The ticket didn't mention quarters, and the brief has royalties split exactly
  among the rights holders.

The code calls this *waiving* the patent. While the patent lasts, its card says since when you've let
rivals off, and the web marks it *Free to rivals*, or *Your part is free* if a rival holds a quarter.
The Gazette reports it. Games that were saved before there was such a button go on as they were.

## The rules that it keeps

The proofs are about the game's rules, and don't rule out a panic. Every figure and drawing on the
page is only tested, as are the honours and who profited from whom.

**Nobody develops an invention without access to all its prerequisites.** You have access to what
you've found, and to whatever is patented, published or out.

- Proved: whoever has begun or finished an invention, or a copy of one, has access to each
  prerequisite. This is a claim on the type that records all work, so no move can break it
  (`rules/registry.stet`).
- Proved: you can fund an experiment just when nobody has begun it and you have that access, a free
  bench, the time and the money. The same goes for a copy of a rival's secret that nobody has copied
  (`rules/game.stet`).
- Proved: whoever begins either pays the experiment's full price. That includes a licence fee for each
  prerequisite that's under another inventor's patent, less any part that you've let rivals off
  (`rules/prospects.stet`).
- Proved: no workshop has more experiments and copies than benches, which is one for a rival, and one
  to four for you. Nothing is discovered before its stated years have passed. These are claims on the
  game's and the registry's types.
- Proved: expanding moves you up one step, for its listed price (`rules/game.stet`).
- Only tested: that a discovery doesn't arrive late, that you can expand whenever you can afford to,
  and the list of the premises' prices.

**A secret opens only when its inventor lets it out or in its copy's stated year, and nothing is ever
both copied and patented.**

- Proved: nothing that has a copy, begun or finished, is patented. A copy is due twice the
  experiment's years after it's begun, and is never called off, replaced or moved. Nothing is out
  without a finished copy, nothing with one is still a secret, and what's out stays out
  (`rules/registry.stet`).
- Proved: a copy is finished in its stated year, neither sooner nor later, and by 1871. A rival's
  patent or publication dates from its usual year. These are claims on the game's type.
- Proved: unless a copy puts it out, your secret stays one until you let it out, and it's then
  patented or published in that year, as you chose. Before 1871 you can always publish it, even while
  it's being copied (`play` in `rules/game.stet`).
- Proved: the rivals who put your secret at risk are just those with the bench, access, time and
  money to begin a copy now (`would_be_copiers` in `rules/game.stet`). That doesn't make an unmarked
  secret safe. A licence fee that a rival is paid as the year ends can still let it begin a copy.
- Only tested: that a rival does let its secret out when its year comes, and in which way. So are
  that you can still patent an older secret that nobody has copied, where Skip ahead stops, and that
  a copy brings no question or renown.

**Rivals pursue the affordable project with the best return they can see.** A return is what the
invention would add to this year's income on the rival's usual terms, for each pound of its price.
A project is an experiment or a copy. Returns are compared exactly, though the Rivals tab shows whole
percentages. Rivals don't look ahead or wait for something better, so they foresee no new customer,
craze or expiry.

- Proved: ending a year gives each of the five rivals one turn. In its turn, a rival with a free
  bench begins a project that it can afford, and none of either kind that it can afford has a better
  return, however slightly. An exact tie goes to the earlier invention. It only waits if it can
  afford none (`rules/rivals.stet`, and `end_year` and `take_turn` in `rules/game.stet`).
- Proved: what each project costs a rival, which ones it can afford, and whether it weighs one as a
  secret, a patent, a publication or a copy. A rival that had a free bench never ends a year without
  a new project, unless the others took all that it could afford (`rules/year_rules.stet`).
- Only tested: what an invention or a copy would add to a rival's income, which those claims share
  with the code, and who picks first.

**Royalties split exactly among the rights holders, and stop on the stated turn.** A patent of 1830
says "until 1844". It pays for 1843, and not for 1844. Each royalty and licence fee is split in whole
pounds, in the order you, Quill, Thorne, Bellamy, Voss, Okoro, and each passes its leftover fraction
to the next. The split begins with nothing in hand in the year of the grant, then ¼ of a pound, ½, ¾,
nothing again and so on, whatever is sold. That fraction is left at the end, and isn't paid. Letting
rivals use a patent free changes no split, and only leaves your own part of a rival's sum unpaid.

- Proved: a patent expires 14 years after it's granted, and no change to the registry moves that
  year, even when a quarter is sold. The books never have a royalty or a licence fee for that year
  or a later one. That's a claim on the game's type, so no move can break it.
- Proved: before that year, a licence costs 40% of the patented experiment, each maker of a device
  that's built on the patent owes 30% of its own sales and orders, and the town owes 25% of the
  patented device's demand. A copier is a maker once its copy is finished. Only the patent's inventor
  is excused, even after selling quarters, and a workshop that has bought one isn't. There are no
  other royalties (`rules/royalty_rules.stet`, `rules/prospects.stet`).
- Proved: each of those sums is split to the last pound, among the patent's holders alone, and each
  part is within a pound of its exact share. The odd pounds go round as above, so over any four years
  running with the same sum and holders, each part comes to exactly its share (`rules/patent.stet`).
- Proved: ending a year puts all those royalties into the books, but for any part that you've let
  rivals off, with the rest of the income that was due. Skipping ahead passes no year without ending
  it in that way. Before 1871 neither is refused, and each passes at least a year (`rules/game.stet`).
- Proved: a bid for a quarter comes from the richest rival, and an offer from the poorest that has
  one to spare (`rules/broker.stet`). A deal moves one quarter and books its price, and the
  inventor's first quarter never moves.
- Only tested: a device's demand and each maker's sales and orders, from which the royalties are
  worked out. So are lectures and the trade, a quarter's price, when there's a deal to be had, and
  that no quarter moves without one.

**Once you've let rivals use a patent free, none pays you a licence fee or a royalty under it again.
A game in which you never do so plays as it did before there was such a button.**

- Proved: no move takes that back, or has a rival pay you such a fee or royalty
  (`rules/waiver_rules.stet`). That covers only your own part. Rivals still pay for every quarter
  that a rival holds, even one that you sell afterwards.
- Proved: nothing else is left unpaid. The town's royalties, the other holders' parts and the sums
  under other patents are all paid, and a rival's price falls by just your part of the fee
  (`rules/income.stet`, `rules/prospects.stet`).
- Proved: you can do it just when it's your own patent, in force, before 1871, and you haven't done so
  yet. It moves no money, and changes neither the patent's term nor its holders. Only your pressing
  the button lets rivals off, and never under a rival's patent (`rules/game.stet`,
  `rules/registry.stet`).
- Only tested: the sum that the card says you'd give up, Undo, and that your 60%, your renown and a
  quarter's price stay as they were. Recorded games test that a game plays as before if you never
  press the button.

**You get the choice for every discovery, even one that arrives in 1871.** Those last answers are all
that can be done in that year, and the ending waits for them and counts them. Undo asks again, but
never goes back to 1870. In any year, a question that follows an answer has its own Undo button. A
saved game is asked whatever it hasn't answered. Nothing is paid in 1871, as a patent's card and the
Accounts then say.

- Proved: an experiment only leaves your bench as a secret with a question open, which accepts any
  of the three answers. The question stays until you answer it or end the year, and the game isn't
  over while one is open. In 1871 every other move is refused, nobody's cash changes, and no
  invention changes unless you were being asked about it (`play` in `rules/game.stet`).
- Only tested: that the page puts each open question to you, what it says each answer would earn,
  that the questions of 1871 are just that year's discoveries, that the honours count the answers,
  and Undo and reloading.

**1870 is the last year to license or publish an older secret, and the page says so.** An earlier
question names that year, as does *How to play*. In 1870 the question and each secret's card say that
this is the last year. A secret that's being copied names its own last year, which may be sooner.
Skip ahead doesn't stop just because it's 1870.

- Only tested: those words, against what the rules go on to allow (`views/last_year.tests`).

**A question's figures differ from each other by exactly what your income would.** Its *royalties
owed* are only what goes to other holders. The Accounts also show what you pay to your own quarters,
as going out under the device and coming in under the patent.

- Only tested: for each secret in each year of generated games, against the plain model's income
  after each answer (`rules/audit.tests`).

**Tapping where Next year or Skip ahead is never answers a question that it brought up.** A question
opens clear of their bar, and scrolls if it doesn't fit in the rest of the screen.

- Only tested: by tapping in Chromium's emulation of phones, and by measuring there on 19 screens
  from 320 by 568 up, upright and on their sides (`views/tapping.tests`).

**A saved game continues exactly as you left it, or you're told that it can't.** A save names its
rules. If it has moves, it can't be continued when it names other rules or none, or when a move is
refused or can't be read. The title then says so and why, and fills in the town's number. The save
stays as it is until you open the laboratory.

- Proved: a save with moves is continued just when it names today's rules and its replay refuses no
  move. The replay plays as many moves as were saved. Neither a move nor Undo changes a save that
  fails to replay (`rules/history.stet`).
- Only tested: that the replay is the game that you left, saves that can't be read, and all that the
  title does. Nothing proves that a change of rules was given a new number.

It's also proved that a refused move changes nothing, that every move is refused once the game is
over, which leaves only Undo, and that each workshop's cash is the sum of its recorded payments. That
a payer has the money is checked on every payment, so cash is never negative.

Simulated players play whole games in generated towns, and copy, trade quarters and let rivals off as
they go. After each move, the game is compared with a plain model that calls none of its rules
(`rules/audit.tests`, `rules/model.tests`). That checks which moves are refused, every payment, where
a skip stops, and that each rival took the affordable project with the best return. The model does
share the seeded web, which has its own tests.

Page tests read the page's figures, lists and drawings back, and compare them with sums worked by
hand. They also undo each move of two games, and check that Tab reaches whatever has a tooltip.

Choosing an invention, in the web or by any link, leaves its card's name wholly in view and clear of
the bars. That's tested by measuring it in Chromium, for each kind of link on 19 screens.

A card or a family-tree idea that Tab reaches comes into view, however the chart is zoomed. That's
tested by measuring each stop in Chromium, on four screens.

In the family tree, no idea's words overlap another's. The wire's are beside it, and a copier's mark
is narrowed if the next idea is close. That's tested by measuring 40 endings in Chromium, in the one
font that the tests have.

*Deals in quarters* are one of the four parts of *Who profited from whom*. They are a quarter's price,
which the seller made from the buyer, and the town's royalties to any holder but the inventor, which
that holder made from the inventor. What a workshop pays under a patent counts as licences and
royalties, whoever holds it. The simulated games test that none of those payments is missed or
counted twice, and that *Receipts so far* has all that you were paid, with quarters sold.

In *Who profited from whom*, all the bars share one scale at any width from 320 pixels up, and a
figure with no room beside its bar goes under it. That's tested by measuring them in Chromium, to
within two pixels, at eight widths.

## Where the brief was silent

- An invention belongs to the first workshop to begin it, and you pick before the rivals each year.
  A secret leaks only by a copy, and each rival lets its own out after a set number of years.
- *At risk* goes by the money that a rival has now, and not by what it may have when its turn comes.
- In the family tree, an idea's size and its lines count its copier's takings and royalties too. The
  copier's mark appears in the year that the copy is finished.
- To sell a discovery is to patent it. Anyone may then buy a licence, and three of the patent's four
  quarters can be sold outright.
- A rival takes its best project even if the return is nil. Nobody may begin one that would end
  after 1871.
- There are three honours: the greatest fortune, the greatest renown and a lit town. A tie goes to
  the rival.

## The code

All of it is in site/src.

| | |
|-|-|
| `rules/` | The game, with no vars or views. Start at `game.stet` |
| `session.stet` | The saved game, which is a seed, the number of its rules and a list of moves that's replayed |
| `views/` | The title, the web, the cards, the accounts and the gazette |
| `town/` | The town and its landmarks |
| `ending/` | The honours, the family tree and who profited from whom |

**When a rule changes,** in any way that could alter how a saved game replays, such as a number, a
rounding, a rival's choice or the seeded web:

1. Add one to `current_rules` in `rules/history.stet`. Never use a number again, and don't keep the
   old rules. Players are then told that their games can't be continued.
2. Put that number in the save in `rules/saved_games.tests`, and record its figures afresh. Those
   tests are there to notice such a change, but they try only a few games, so raise the number even
   if they pass.
3. Change the claims, `rules/model.tests` and *How to play* too. The first two have their own copies
   of the rates on purpose.

The page uses Stet's look, data_table, zoomable, icons, dialog, tabs, toasts and tooltips. It leaves
out tree_view, since an idea has two parents and is placed by its year, and shortcuts, since a turn
is one button and every control can be reached with Tab.
