// The left side of the desk, which shows one paper at a time.
import widgets/tabs
import ./accounts { Accounts }
import ./rivals_tab { RivalsTab }
import ./web_chart { WebChart }

table Paper  | label: Str {
  inventions | "Inventions"
  accounts   | "Accounts"
  rivals     | "Rivals"
}

pub view Papers() {
  var shown = Paper.inventions

  <tabs.Tabs
    id="papers"
    aria-label="Papers"
    items={Paper.all}
    selected={@shown}
    on.select={@shown = value}
  >
    view label(paper) { {paper.label} }
  </tabs.Tabs>
  <tabs.Panel id="papers">
    match @shown {
      :inventions => <WebChart/>
      :accounts => <Accounts/>
      :rivals => <RivalsTab/>
    }
  </tabs.Panel>
}
