# Reviews

## 2027-01-09, at ac035aa

I read the rules and the views, and tried the released page in Chromium. A random player played over
100 whole games by its buttons, towns 1 and 999999 among them, and copied, traded quarters, let
rivals off, undid and skipped. It compared the page's prices and sums with what then happened to
cash and income, and reloaded each ending. I also tried double clicks, two tabs, odd town numbers,
the keyboard, and phones of 320 and 360 pixels. Nothing panicked, no game was lost, and no click
took over a quarter of a second.

### Bug

**1. The question about a discovery can rank its three choices wrongly, when you hold quarters of a
rival's patent that the discovery is built on.**

- *Input:* in town 94, publish the wire, and press Next year until 1825. Buy three quarters of the
  Spur wheel and three of the Silk-covered wire, and fund the Rocking engine. Press Next year until
  its question comes, in 1828.
- *Right answer:* the secret earns the most, £5 more than licences and £10 more than publishing.
  Answer in each way, with Undo between, and your income is £325, £320 and £315. Next year pays those
  sums. Before it was funded, the engine's own card said £51, £46 and £40.
- *What it did:* the question says "£24 a year now" for the secret, £31 for licences and £30 for
  publishing. So the choice that pays best is shown as the worst, at the game's main decision.
  Random games showed it too. In town 111 in 1867, publishing looked £40 better than the secret, and
  lowered income by £10.

### For the owner to decide

I saw each of these. README.md or the last ticket's note admits the first three.

1. **Selling quarters undoes most of *Let rivals use it free*.** In town 1821, sell licences to the
   wire, and let rivals off in 1824. Its royalties fall to £3 a year, and Quill, Thorne and Okoro
   still pay you £40 each for a quarter. The royalties are then £13, and one rival goes from wanting
   the Iron magnet back to saving up. The ticket says that it's "for good". Buying a quarter back
   costs £63, for under £1 a year. The card warns of both.
2. **A secret can be copied when its card says "No rival could copy it now."** In town 189, sell
   licences to the wire, fund the Silk-covered wire and sell one quarter of the wire. Keep the secret
   in 1823. Its card gives no warning in 1824, and after Next year Thorne is copying it, so it can
   never be patented. It's rare, and came up once in about 800 simulated games. Only README.md says
   that it can happen, and the page doesn't.
3. **Letting rivals off can put a secret at risk, which the button doesn't say.** In town 1, sell
   licences to the wire, fund the Constant cell and keep it secret in 1823. The button names only £3
   of income. Once it's pressed the cell is marked *At risk*, and Bellamy begins a copy as the year
   ends. A player who notices the mark can still undo.
4. **What you pay to your own quarters counts as both a cost and a receipt.** In the bug's game, the
   engine's button says £948, and cash falls by £829. The other £119 is added to *Receipts so far*,
   though nobody paid it to you.
