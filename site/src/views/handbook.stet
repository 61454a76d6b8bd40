// The rules in full. Their numbers come from the code that applies them.
import widgets/dialog
import ../rules/game { goodwill_years }
import ../rules/income
import ../rules/patent
import ../rules/royalties

pub view Handbook(on.close) {
  <dialog.Dialog class="handbook" aria-labelledby="handbook" on.close={on.close()}>
    <h2 id="handbook" tabindex="-1" autofocus>"How to play"</h2>
    <dl>
      <dt>"Experiments"</dt>
      <dd>
        "Choose a bright card in the web, fund it, and move time on. You need a free bench, and access to everything that it builds on. Each invention can be taken by only one workshop."
      </dd>
      <dt>"Secrets"</dt>
      <dd>"You get all of a secret device's demand, and nobody else can build on it."</dd>
      <dt>"Licences"</dt>
      <dd>
        "A patent lasts {patent.term_years} years. You keep {income.patented_percent}% of the demand, and the town's other makers pay its holders {income.copying_percent}% of it. "
        "A rival who builds on it pays {royalties.licence_percent}% of what it cost, and then {royalties.royalty_percent}% of the new device's takings. "
        "The rights come in quarters, which you can sell and buy on a patent's card. "
        "An inventor uses its own patent free, even after selling quarters. "
        "Each sum is split in whole pounds, and the odd pound goes round the holders from year to year."
      </dd>
      <dt>"Publishing"</dt>
      <dd>
        "You keep {income.open_percent}% of the demand, as you do when a patent expires, and win renown, which your lectures pay for every year. "
        "Each year of secrecy first costs a tenth of that renown, down to a half."
      </dd>
      <dt>"Demand"</dt>
      <dd>
        "Many inventions buy an older device, and add {income.orders_percent}% of their own market to its demand, whoever owns it. "
        "So keep what others will need to buy, and share what they need to get there."
      </dd>
      <dt>"Rivals"</dt>
      <dd>
        "When a year ends, each rival with a free bench takes the affordable project that would add most to its income, pound for pound, at that year's demand. "
        "Rivals don't look ahead, or wait for something better."
      </dd>
      <dt>"In 1871"</dt>
      <dd>
        "There are three honours: for the greatest fortune, which is cash plus {goodwill_years} years of sales and lectures; for the greatest renown; and for a town in which someone has invented Town lighting."
      </dd>
    </dl>
    <button class="primary" on.click={on.close()}>"Back to the bench"</button>
  </dialog.Dialog>
}
