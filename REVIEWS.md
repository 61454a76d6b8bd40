# Reviews

## 2027-01-09, at ac035aa

I read the rules and the views, and tried the released page in Chromium. A random player played over
100 whole games by its buttons, towns 1 and 999999 among them, and copied, traded quarters, let
rivals off, undid and skipped. It compared the page's prices and sums with what then happened to
cash and income, and reloaded each ending. I also tried double clicks, two tabs, odd town numbers,
the keyboard, and phones of 320 and 360 pixels. Nothing panicked, no game was lost, and no click
took over a quarter of a second.

### Bug

**1. The question about a discovery can rank its three choices wrongly, when you hold quarters of a
rival's patent that the discovery is built on.**

- *Input:* in town 94, publish the wire, and press Next year until 1825. Buy three quarters of the
  Spur wheel and three of the Silk-covered wire, and fund the Rocking engine. Press Next year until
  its question comes, in 1828.
- *Right answer:* the secret earns the most, £5 more than licences and £10 more than publishing.
  Answer in each way, with Undo between, and your income is £325, £320 and £315. Next year pays those
  sums. Before it was funded, the engine's own card said £51, £46 and £40.
- *What it did:* the question says "£24 a year now" for the secret, £31 for licences and £30 for
  publishing. So the choice that pays best is shown as the worst, at the game's main decision.
  Random games showed it too. In town 111 in 1867, publishing looked £40 better than the secret, and
  lowered income by £10.

### For the owner to decide

I saw each of these. README.md or the last ticket's note admits the first three.

1. **Selling quarters undoes most of *Let rivals use it free*.** In town 1821, sell licences to the
   wire, and let rivals off in 1824. Its royalties fall to £3 a year, and Quill, Thorne and Okoro
   still pay you £40 each for a quarter. The royalties are then £13, and one rival goes from wanting
   the Iron magnet back to saving up. The ticket says that it's "for good". Buying a quarter back
   costs £63, for under £1 a year. The card warns of both.
2. **A secret can be copied when its card says "No rival could copy it now."** In town 189, sell
   licences to the wire, fund the Silk-covered wire and sell one quarter of the wire. Keep the secret
   in 1823. Its card gives no warning in 1824, and after Next year Thorne is copying it, so it can
   never be patented. It's rare, and came up once in about 800 simulated games. Only README.md says
   that it can happen, and the page doesn't.
3. **Letting rivals off can put a secret at risk, which the button doesn't say.** In town 1, sell
   licences to the wire, fund the Constant cell and keep it secret in 1823. The button names only £3
   of income. Once it's pressed the cell is marked *At risk*, and Bellamy begins a copy as the year
   ends. A player who notices the mark can still undo.
4. **What you pay to your own quarters counts as both a cost and a receipt.** In the bug's game, the
   engine's button says £948, and cash falls by £829. The other £119 is added to *Receipts so far*,
   though nobody paid it to you.

## 2027-01-09, second review, at e09d7cd

The code is as it was for the review above, so its bug and its four questions stand. I read the
rules and the views again, and then tried the released page in Chromium where that review hadn't:

- Touches and steady tapping, and 21 screen sizes, with tablets and phones on their sides.
- Full storage, blocked storage, and the Back button after another tab had played on.
- A held Escape with two questions waiting, dragging the web, sorting both tables, high-contrast
  colours, and a slow processor.
- What the page promises in its last years, and 12 whole games by its buttons.
- 800 simulated games, in which no rival wanted a project that would lose it income, and no workshop
  "made" more from the others than it was paid.

Nothing panicked, no sum was wrong, and no game was lost without a warning. Both bugs are small.

### Bugs

**1. In 1870 the question says that a secret can be published later, when there's no later year in
which it can. That can cost an honour.**

- *Input:* in town 1, publish the wire, and press Next year until 1865. Fund the Electric lift, and
  skip ahead to its question, in 1870. Keep it secret, and press Next year.
- *Right answer:* the question shouldn't promise a later chance, since older secrets can't be let
  out in 1871. Publishing the lift in 1870 wins the greatest renown, by 72 to 71.
- *What it did:* the question says "You can still publish it later, or license it if no copy has been
  begun." That holds only until the next press of Next year. The card then has no button, Undo is
  off, and the honour is missed, by 24 to 71. Neither the card nor *How to play* says that 1870 is
  the last year, and a discovery of 1871 can still be published. For a simulated player who
  publishes, a discovery of 1870 decided that honour in 3 towns of 200.

**2. On a phone that's on its side, choosing an invention hides its name.**

- *Input:* on a touch screen of 844 by 390 pixels, sell licences to the wire, and tap the Constant
  cell in the web. It's the same at 740 by 360, 915 by 412 and 932 by 430.
- *Right answer:* the page scrolls to the card with its name in view, since the web has scrolled away
  and nothing else says what *Fund it* would fund.
- *What it did:* the name ends up behind the top bar, which has two rows there. The card begins at
  "Chemistry device" until you scroll back by hand.

### For the owner to decide

I saw each of these.

1. **On a short phone, tapping Next year steadily answers a question, and then makes the answer
   final.** At 390 by 664, in town 1821, sell licences to the wire and fund the Constant cell. Tap the
   middle of Next year four times, half a second apart. The third tap lands on the top edge of
   *Publish it*, whose words are out of sight. The fourth ends 1823, so the cell is published for
   good. It's the same at 360 by 740, and at 320 by 568 the cell is patented. A quick double tap is
   safe.
2. **On a phone, an invention's link in the Accounts seems to do nothing.** It changes the card, but
   doesn't scroll to it as the web does. With two rows in the Accounts the card was just below the
   screen, and late in a game it was over 2,000 pixels below.
3. **In high-contrast colours, *Who profited from whom* has no bars.** Its totals stay, but the bars
   and their key vanish. The family tree's key loses its colours too, so it no longer tells whose
   idea is whose.
