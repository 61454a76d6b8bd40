// The rules in full. Their numbers come from the code that applies them.
import widgets/dialog
import ../rules/calendar { closing_year, last_year }
import ../rules/game { goodwill_years, longest_skip }
import ../rules/income
import ../rules/patent
import ../rules/royalties

pub view Handbook(on.close) {
  <dialog.Dialog class="handbook" aria-labelledby="handbook" on.close={on.close()}>
    <h2 id="handbook" tabindex="-1" autofocus>"How to play"</h2>
    <dl>
      <dt>"Experiments"</dt>
      <dd>
        "Choose a bright card in the web, fund it, and move time on. You need a free bench, and access to everything that it builds on. Each invention can be discovered by only one workshop."
      </dd>
      <dt>"Secrets"</dt>
      <dd>
        "You get all of a secret device's demand, and nobody else can build on it, but it can be copied. "
        "It's at risk when a rival has the bench, access, time and money to begin a copy now. "
        "Its card names those rivals, and the web marks what's at risk, being copied or out."
      </dd>
      <dd>
        "You can let a secret out later, from its card, but {last_year} is the last year to license or publish an older secret, and Skip ahead may pass it by. "
        "In {closing_year} you choose only for that year's discoveries."
      </dd>
      <dt>"Copying"</dt>
      <dd>
        "Any workshop can copy another's secret, even a theory, and you do so on its card. That needs a free bench and access to everything that it builds on, and costs what the experiment would, with any licences. "
        "It takes twice the experiment's years, must finish by 1871, and gives no access meanwhile. An invention is copied only once."
      </dd>
      <dd>
        "Once a copy is begun, the invention can never be patented. Its inventor can still publish it before the copy's due year, and the copy goes on regardless. "
        "A rival lets its secret out in its usual year, and publishes where it would have patented."
      </dd>
      <dd>
        "The copy finishes as its due year begins. If the invention is still secret, it's now out: anyone builds on it for free, its inventor keeps {income.open_percent}% of the demand, and it can never be published. "
        "From then on the copier takes {income.copier_percent}% of the demand, which counts toward its fortune, and owes royalties on that as any maker does. A copy brings no question and no renown."
      </dd>
      <dt>"Licences"</dt>
      <dd>
        "A patent lasts {patent.term_years} years. You keep {income.patented_percent}% of the demand, and the town's other makers pay its holders {royalties.towns_royalty_percent}% of it. "
        "A rival who builds on it pays {royalties.licence_percent}% of what it cost, and then {royalties.royalty_percent}% of the new device's takings. "
        "The rights come in quarters, which you can sell and buy on a patent's card. "
        "An inventor uses its own patent free, even after selling quarters. "
        "Each sum is split in whole pounds, and the odd pound goes round the holders from year to year."
      </dd>
      <dt>"Letting rivals off"</dt>
      <dd>
        "Before 1871, the card of your own patent can let rivals use it free, while it's in force. They then pay you no licence fee or royalty under it, from that year on, even for what they already make, and they choose by the new prices. "
        "Undo takes that back in the same year, and after that it's for good. Rivals never do it."
      </dd>
      <dd>
        "It's still a patent: you keep {income.patented_percent}% of the demand, the town's makers pay their {royalties.towns_royalty_percent}%, and it wins no renown. Nothing is paid back, and other patents are still paid in full. "
        "You give up only your own part, so a rival that holds a quarter, now or later, is still paid for it."
      </dd>
      <dt>"Publishing"</dt>
      <dd>
        "You keep {income.open_percent}% of the demand, as you do when a patent expires, and win renown, which your lectures pay for every year. "
        "Each year of secrecy first costs a tenth of that renown, down to a half."
      </dd>
      <dt>"Demand"</dt>
      <dd>
        "Many inventions buy an older device, and add {income.orders_percent}% of their own market to its demand, whoever owns it. "
        "So keep what others will need to buy, and share what they need to get there."
      </dd>
      <dt>"Rivals"</dt>
      <dd>
        "When a year ends, each rival with a free bench takes the affordable project that would add most to its income, pound for pound, at that year's demand. "
        "That may be an experiment, or a copy of anyone's secret, which it weighs as if it finished now. "
        "Rivals don't look ahead, or wait for something better."
      </dd>
      <dt>"Skip ahead"</dt>
      <dd>
        "It passes up to {longest_skip} years. It stops at a discovery, when you can fund a new experiment or copy, and when a secret comes to be at risk. "
        "It also stops when a rival has begun copying your secret, in your last year to publish that, and when your own copy finishes."
      </dd>
      <dt>"In 1871"</dt>
      <dd>
        "There are three honours: for the greatest fortune, which is cash plus {goodwill_years} years of sales and lectures; for the greatest renown; and for a town in which someone has invented Town lighting. "
        "The family tree marks each copy, and all that a copier took counts as made from the inventor."
      </dd>
    </dl>
    <button class="primary" on.click={on.close()}>"Back to the bench"</button>
  </dialog.Dialog>
}
