// The Twitching Wire: fifty years of an early electrical laboratory.
import widgets/dialog
import widgets/toasts
import widgets/tooltips
import ./ending/ending { Ending }
import ./session
import ./town/town { Town }
import ./views/decision { Decision }
import ./views/gazette { Gazette }
import ./views/invention_card { InventionCard }
import ./views/laboratory { Laboratory }
import ./views/title { Title }
import ./views/top_bar { TopBar }
import ./views/papers { Papers }

view Page() {
  <div class="game dark">
    if session.is_at_title { <Title key={session.loss}/> } else { <Playing/> }
    <dialog.ConfirmDialog/>
    <toasts.ToastList/>
    <tooltips.Tooltips/>
  </div>
}

view Playing() {
  live game = session.game

  <TopBar/>
  <main>
    if @game.is_over() {
      <Ending game={@game}/>
    } else {
      <div class="window"><Town registry={@game.registry} year={@game.year}/></div>
    }
    <div class="desk">
      <div class="papers"><Papers/></div>
      <aside>
        <InventionCard invention={session.selected}/>
        if not @game.is_time_up() { <Laboratory/> }
      </aside>
      <Gazette/>
    </div>
  </main>
  if session.deciding is some(discovery) { <Decision key={discovery} invention={discovery}/> }
}
