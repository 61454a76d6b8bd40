# The Twitching Wire

This is a strategy game on one page of HTML and SVG. It's 1821, and you own a wire that circles a
magnet. You have fifty years to grow a laboratory beside five rival workshops. For each discovery
you choose to **keep it secret**, **sell licences** or **publish it**. In 1871 the lit town and a
family tree of ideas show who profited from whom.

## Running it

    stet run --watch    # serves it at http://127.0.0.1:8080
    stet test           # runs the tests, some of them in Chromium
    stet prove          # proves the claims
    stet release        # writes the site to site/dist

It's written in Stet, whose pages are experimental, and it needs Node 22.15 or later to build.

## An opening

1. Leave the town number at 1821, and press *Open the laboratory*. You have £600, and you're asked
   about the wire. It would earn £15 a year as a secret, £12 with licences, or £36 if published.
2. Press *Sell licences*. With the £140 that you earn by making instruments, your income is £152.
3. Choose the Constant cell, one of the six bright cards in the web of inventions, and press
   *Fund it for £210 · 2 years*. That leaves you £390.
4. Press *Skip ahead*. It stops in 1823, when you discover the cell. You have £804, since you've had
   two years' income and each rival has paid £22 for a licence to use the wire.
5. The cell would earn £30, £25 or £22 a year. Press *Sell licences*, and your income is £177.
6. Press *Skip ahead* again. It stops in 1824, when you have £981 and the town is 1% lit. Four
   experiments and one copy are ready to fund.

Go on in that way until 1871. *How to play*, in the top bar, has the rules for demand and renown.

## The rules

### Experiments

The town number decides each invention's prerequisites, price and supplier. You have *access* to
what you've found, and to whatever is patented, published or out (see Copying).

To begin an experiment, a workshop needs access to all its prerequisites, a free bench, the money,
and the time to finish by 1871. It pays the whole price at once, with any licence fees, and a rival
gets a quarter off the experiment's cost in its own specialty. An invention belongs to the first
workshop to begin it. A rival has one bench. You start with one, and can expand three times, for
£250, £1,200 and £5,000, to have four.

### The question

You're asked about every discovery that you make, and the question stays until you answer it.

- **A secret** gives you the whole demand, and nobody else can build on it. It opens only when you let
  it out from its card, or when a copy is finished.
- **Selling licences** patents it. You keep 60% of the demand, and others pay to build on it.
- **Publishing** leaves you 40% of the demand and wins renown, which your lectures pay for.

The question's three figures differ by exactly what your income would. Its *royalties owed* are only
what goes to other holders.

1870 is the last year to license or publish an older secret. Earlier questions and *How to play*
name that year, and in 1870 the question and each secret's card say that it has come. A secret
that's being copied names its own last year, which may be sooner.

### Copying

Any workshop may copy another's secret, even a theory, and you do so from its card. A copy needs and
costs what the experiment would that year, but takes twice as long. An invention is copied only
once, and a copy is never called off.

- Once a copy is begun, the invention can never be patented. Its inventor may still publish it before
  the copy's due year, for the usual renown. The copy goes on regardless, and gives no access
  meanwhile.
- The copy finishes as its due year begins, before rivals let anything out. If the invention is still
  secret, it's now *out*. Anyone builds on it free, its inventor keeps 40% of the demand, and it can
  never be published.
- The copier is then a second maker, and takes 40% of the demand, orders included. That counts toward
  its fortune. A copy brings no question and no renown.

Your secret is *at risk* when a rival has the bench, access, time and money to begin a copy now. Its
card and its question say who could copy it, or who is. The card of a rival's secret says when it
will come out. The web marks what's at risk, being copied or out, and what you could copy now.
Copies also show in your workshop, the Gazette, the Rivals tab and the Accounts.

### Patents

A patent lasts 14 years. One of 1830 says "until 1844", and pays for 1843 but not for 1844. Until
then, its holders get these three sums and no others:

- Whoever begins an experiment or a copy that's built on it pays a licence fee, which is 40% of what
  the patented experiment cost.
- Each maker of a device that's built on it pays a royalty of 30% of its own sales and orders.
- The town pays a royalty of 25% of the patented device's demand.

Only the patent's inventor is excused, even after selling quarters. A workshop that has bought a
quarter isn't.

A patent is held in four quarters, and the inventor's first is never sold. You can sell a quarter to
the richest rival, or buy one from the poorest that has one to spare.

Each sum is split exactly among the holders, in whole pounds. They're paid in the order you, Quill,
Thorne, Bellamy, Voss, Okoro, and each passes its leftover fraction to the next. The split begins
with nothing in hand in the year of the grant, then ¼ of a pound, ½, ¾, nothing again and so on,
whatever is sold. That fraction is left at the end, and isn't paid.

### Letting rivals use your patent free

The card of a patent that you invented has *Let rivals use it free*, while the patent is in force
and before 1871. It says how much of this year's income you'd give up, and asks no question. Once
the year ends, it's for good. Rivals never do it.

- From that moment, no rival pays you a licence fee or a royalty under the patent, even on what it
  already makes. Its prices are that much lower, and it chooses by the new prices and gains.
- You give up only your own share. Each sum is split as ever, and your part of a rival's is left
  unpaid. A rival that holds a quarter is still paid, whenever it bought it, and a quarter's price
  doesn't change. A quarter that you buy back earns you only the town's royalties.
- It's still a patent, with the same term and holders. You keep your share of the demand, the town
  still pays, and it wins no renown. Nothing is paid back, and other patents are still paid in full.

The Gazette reports it. While the patent lasts, its card says since when you've let rivals off, and
the web marks it *Free to rivals*, or *Your part is free* if a rival holds a quarter.

### Rivals

You pick first each year, and each rival has one turn as the year ends. If its bench is free, it
begins the affordable experiment or copy with the best return, even if that's nil. Rivals copy each
other too.

A return is what the project would add to this year's income if it finished now, on the rival's
usual terms, for each pound of its price. Returns are compared exactly, though the Rivals tab shows
whole percentages, and a tie goes to the earlier invention. Rivals don't look ahead or wait for
something better, so they foresee no new customer, craze or expiry.

Each rival lets its secrets out after a set number of years, which the Rivals tab gives. If a copy
has been begun, it publishes where it would have patented.

### Time

*Next year* ends one year and pays its income. *Skip ahead* ends up to five, and stops early for any
of these, but not just because it's 1870:

- You've made a discovery, or your own copy has finished.
- You can fund an experiment or a copy, or a secret is at risk, that wasn't so when you pressed it.
- A rival has just begun to copy your secret, or it's your last year to publish that secret.

*Undo* takes back any move until its year ends. A question that follows an answer has its own Undo
button.

### The ending

In 1871 you can only answer for that year's discoveries, and the ending waits for those answers and
counts them. Nothing is paid in that year, as a patent's card and the Accounts then say. Once the
game is over, only Undo is left.

There are three honours: the greatest fortune, the greatest renown and a lit town. A fortune is cash
plus five years of sales and lectures, and a tie goes to the rival.

In the family tree, an idea's size and its lines count its copier's takings and royalties too. The
copier's mark appears in the year that the copy is finished.

*Who profited from whom* counts all of a copier's takings as made from the inventor. What a workshop
pays under a patent counts as licences and royalties, whoever holds it. *Deals in quarters* are a
quarter's price, which the seller made from the buyer, and the town's royalties to any holder but
the inventor, which that holder made from the inventor.

### Saved games

The game is saved in the browser, and continues exactly as you left it, with any open question. A
new game asks before it replaces the saved one, whether that's in progress or finished.

A save names its rules. If it has moves, it can't be continued when it names other rules or none, or
when a move is refused or can't be read. The title then says why, and fills in the town's number.
The save stays as it is until you open the laboratory.

### The screen

- A question opens clear of *Next year* and *Skip ahead*, so one tap too many never answers it. It
  scrolls if it doesn't fit.
- Choosing an invention, in the web or by any link, leaves its card's name wholly in view.
- Tab reaches whatever has a tooltip. A card or an idea that it reaches comes into view, however the
  chart is zoomed.
- In the family tree, no idea's words overlap another's. The wire's are beside it, and a copier's mark
  is narrowed if the next idea is close.
- The profit bars share one scale at any width from 320 pixels up, and a figure with no room beside
  its bar goes under it.

## Known limits

- **What you pay to your own quarters counts as both a cost and a receipt.** It's in the price on the
  button and in *Receipts so far*, though it never leaves your cash. The Accounts show such a royalty
  going out under the device and coming in under the patent.
- **Selling quarters undoes most of *Let rivals use it free*.** Rivals pay you the full price for
  them, and then owe fees and royalties to the buyers. Buying one back costs far more than it earns.
- **Letting rivals off can put a secret at risk,** by making a copy cheaper, and the button doesn't
  say so. The secret is marked at once, while you can still undo.
- **A secret can be copied although its card says "No rival could copy it now."** Risk goes by the
  money that a rival has now, and a licence fee that it's paid as the year ends can be enough.
- **High-contrast colours lose the profit bars,** and the colours of the family tree's key.
- **The page has only been tried in Chromium,** with its emulation of phones.

## What is proved, and what is only tested

The proofs are about the rules, and don't rule out a panic. Every word, figure and drawing on the
page is only tested.

**Experiments.** It's proved that nobody begins an experiment or a copy without access to every
prerequisite, or has more of them than benches. You can fund one just when the rules above allow it,
and whoever begins one pays its full price. Nothing is discovered early, and expanding moves you up
one step for its listed price. It's only tested that a discovery isn't late, that you can expand
whenever you can afford to, and that the listed prices are right.

**The question.** It's proved that your experiment only ends as a secret with a question open, which
accepts any of the three answers and stays until you answer it or end the year. Unless a copy puts
it out, your secret stays one until you let it out on the terms that you chose, and before 1871 you
can always publish it. The game isn't over while a question is open. In 1871 every other move is
refused, no money moves, and no invention changes unless you were being asked about it. It's only
tested that you can still patent an older secret that nobody has copied, and that the questions of
1871 are just that year's discoveries.

**Copying.** It's proved that nothing is both copied and patented, and that a copy takes its stated
years, ends by 1871, and is never called off or replaced. Nothing is out without a finished copy,
nothing with one is still a secret, and what's out stays out. The rivals who put a secret at risk
are just those who could begin a copy now. It's only tested that a copy brings no question or
renown.

**Patents.** It's proved that a patent lasts its term, that nothing moves its expiry, and that no
royalty or fee is paid for that year or a later one. Before then, the three sums are owed as above
and no others. Each is split to the last pound among the holders alone, and each part is within a
pound of its exact share. The odd pounds go round as described, so over any four years running with
the same sum and holders, each part comes to exactly that share. A deal is with the rival named
above, moves one quarter that isn't the inventor's first, and books its price. A device's demand and
each maker's sales and orders are only tested, and the royalties are worked out from those. So are
lectures, the instrument trade, a quarter's price, when there's a deal to be had, and that no
quarter moves without one.

**Letting rivals off.** It's proved that only your own move does it, that you can make it just when
the rules above say, and that it moves no money and changes no term or holder. No move takes it
back, or has a rival pay you under that patent again. Nothing else is left unpaid, and a rival's
price falls by just your part of the fee. It's only tested that your share of the demand, your
renown and a quarter's price stay as they were.

**Rivals.** It's proved that each rival has one turn a year and chooses as above, by the right
prices and on its own terms. One with a free bench never ends a year without a project, unless the
others took all that it could afford. Its patents and publications date from its usual year. What a
project would add to its income is only tested, and those claims share that sum with the code. It's
also only tested who picks first, and that a rival does let its secret out when its year comes, and
in which way.

**Time and money.** It's proved that ending a year books all the income that was due, and that a
skip passes no year without ending it. Before 1871 neither is refused, and each passes at least a
year. A refused move changes nothing, every move is refused once the game is over, and each
workshop's cash is the sum of its recorded payments. That a payer has the money is checked on every
payment. Where a skip stops, Undo, the honours and who profited from whom are only tested.

**Saved games.** It's proved that a save with moves is continued just when it names today's rules
and its replay refuses no move, and that the replay plays as many moves as were saved. Neither a
move nor Undo changes a save that fails to replay. It's only tested that the replay is the game that
you left, and what happens to a save that can't be read. Nothing proves that a change of rules was
given a new number.

### The tests

Simulated players play whole games in generated towns, and copy, trade quarters and let rivals off
as they go (`rules/audit.tests`). After each move, the game is compared with a plain model that
calls none of its rules, and shares only its types and the seeded web. That checks the refusals,
every payment, each rival's choice, where a skip stops and each question's figures. Those games also
check that the receipts and the profits miss no payment and count none twice.

Page tests read the page back, and compare it with sums worked by hand or recorded. They play the
opening above, and undo each move of two games. The rules for the screen are measured in Chromium:
the question and the card's name on 19 screens from 320 by 568 up, Tab on four, the family tree in
40 endings and one font, and the bars at eight widths to within two pixels.

## The code

All of it is in site/src.

| Where | What's there |
|-|-|
| `rules/` | The game, with no vars or views. Start at `game.stet`, whose parts are in `rules/game/` |
| `rules/specs/` | What the claims mean, with a file each for moves, projects, discoveries, royalties, waivers and a year's end. None of it runs |
| `session.stet` | The saved game, which is a seed, the number of its rules and a list of moves that's replayed |
| `views/` | The title, the top bar, the question, the web, the cards, the Accounts and the Gazette |
| `town/` | The town and its landmarks |
| `ending/` | The honours, the family tree and who profited from whom |

A claim stands on the type or function that it's about. The code calls a copy a *replica*, and
letting rivals off *waiving* a patent.

The page uses Stet's look, data_table, zoomable, icons, dialog, tabs, toasts and tooltips. It leaves
out tree_view, since an idea has two parents and is placed by its year, and shortcuts, since a turn
is one button and every control can be reached with Tab.

### Changing a rule

Take these steps for any change that could alter how a saved game replays, such as one to a number,
a rounding, a rival's choice or the seeded web.

1. Add one to `current_rules` in `rules/history.stet`. Never use a number again, and don't keep the
   old rules. Players are then told that their games can't be continued.
2. Put that number in the save in `rules/saved_games.tests`, and record its figures afresh. Those
   tests are there to notice such a change, but they try only a few games, so raise the number even
   if they pass.
3. Change the claims and `rules/specs/`, `rules/model.tests`, *How to play* and this page too. The
   specs and the model have their own copies of the rates on purpose, so keep them apart from the
   code.
