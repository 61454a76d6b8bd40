# The Twitching Wire

A strategy game on one page of HTML and SVG. It's 1821, and you own a wire that circles a magnet.
You have fifty years to grow a laboratory beside five rival workshops, and for each discovery you
choose to **keep it secret**, **sell licences** or **publish it**. In 1871 the lit town and a family
tree of ideas show who profited from whom.

Choose a bright card in the web of inventions, fund it, and press *Skip ahead*. *How to play* has
the numbers. The town number is the seed, which decides each invention's prerequisites, price and
supplier. The game is saved in the browser, and a move can be undone until its year ends.

    stet run --watch    # serves it at http://127.0.0.1:8080
    stet test           # runs the tests, some of them in Chromium
    stet prove          # proves the claims
    stet release        # writes the site to site/dist

It's written in Stet, whose pages are experimental. It needs Node 22.15 or later to build, and has
only been tried in Chromium.

## The rules that it keeps

**Nobody develops an invention without access to all its prerequisites.** You have access to what
you've found, and to what anyone has patented or published.

- Proved: whoever has begun or finished an invention has access to each prerequisite. This is a
  claim on the type that records all work, so no move can break it (`rules/registry.stet`).
- Only tested: that building on another's patent is charged its licence fee, and that an experiment
  needs a free bench and takes its stated years.

**Rivals pursue the affordable project with the best return they can see.** A return is what the
invention would add to this year's income on the rival's usual terms, as a whole percentage of its
price. So rivals don't foresee a craze, or a customer that hasn't been invented.

- Proved: a rival with a free bench begins a project that it can afford, none that it can afford has
  a better return, and it only waits if it can afford none (`rules/rivals.stet`, and `take_turn` in
  `rules/game.stet`).
- Only tested: working out prices, returns and what's affordable, which that claim shares with the
  code, and that every rival gets its turn each year.

**Royalties split exactly among the rights holders, and stop on the stated turn.** A patent of 1830
says "until 1844". It pays for 1843, and not for 1844.

- Proved: before that year, a sum that's owed under a patent is paid out to the last pound, to its
  holders alone, and each gets less than a pound more or less than its exact share
  (`rules/patent.stet`). A year's income has no royalty under a patent that has expired, and none for
  anyone but a holder (`rules/income.stet`). No change to the registry moves an expiry once it's
  stated, even when a quarter of the patent is sold.
- Only tested: how much is owed, and that each year's income goes into the books.

**You get the choice for every discovery, even one that arrives in 1871.** Those last answers are all
that can be done in that year, and the ending waits for them and counts them. Undo asks again, but
never goes back to 1870, and a question that follows an answer in 1871 has its own Undo button. A
saved game is asked whatever it hasn't answered.

- Proved: an experiment only leaves your bench as a secret with a question open, which accepts any
  of the three answers. The question stays until you answer it or end the year, and the game isn't
  over while one is open. In 1871 every other move is refused, nobody's cash changes, and no
  invention changes unless you were being asked about it (`play` in `rules/game.stet`).
- Only tested: that the page puts each open question to you, that those of 1871 are just that year's
  discoveries, that the honours count the answers, and Undo and reloading.

It's also proved that a refused move changes nothing, that every move is refused once the game is
over, which leaves only Undo, and that each workshop's cash is the sum of its recorded payments. That
a payer has the money is checked on every payment, so cash is never negative. The proofs are about
calls that return, and don't rule out a panic.

Everything that the page draws is only tested. Page tests read its figures, lists and drawings back,
and compare them with sums worked by hand. Simulated players play whole games, which are audited
against the first and third rules.

In *Who profited from whom*, all the bars share one scale at any width from 320 pixels up, and a
figure with no room beside its bar goes under it. That's tested by measuring them in Chromium, to
within two pixels, at eight widths.

## Where the brief was silent

- An invention belongs to the first workshop to begin it, and you pick before the rivals each year.
  A secret never leaks, though each rival lets its own out after a set number of years.
- To sell a discovery is to patent it. Anyone may then buy a licence, and three of the patent's four
  quarters can be sold outright.
- A rival takes its best project even if the return is nil. Nobody may begin one that would end
  after 1871.
- There are three honours: the greatest fortune, the greatest renown and a lit town. A tie goes to
  the rival.

## The code

All of it is in site/src.

| | |
|-|-|
| `rules/` | The game, with no vars or views. Start at `game.stet` |
| `session.stet` | The saved game, which is a seed and a list of moves that's replayed |
| `views/` | The title, the web, the cards, the accounts and the gazette |
| `town/` | The town and its landmarks |
| `ending/` | The honours, the family tree and who profited from whom |

Changing a number in `rules/` changes how a saved game replays.

The page uses Stet's look, data_table, zoomable, icons, dialog, tabs, toasts and tooltips. It leaves
out tree_view, since an idea has two parents and is placed by its year, and shortcuts, since a turn
is one button and every control can be reached with Tab.
