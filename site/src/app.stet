// The Twitching Wire: fifty years of an early electrical laboratory.
import widgets/dialog
import widgets/toasts
import widgets/tooltips
import ./ending/ending { Ending }
import ./session
import ./town/town { Town }
import ./views/decision { Decision }
import ./views/desk { Desk }
import ./views/title { Title }
import ./views/top_bar { TopBar }

view Page() {
  <div class="game dark">
    if session.is_at_title { <Title key={session.loss}/> } else { <Playing/> }
    <dialog.ConfirmDialog/>
    <toasts.ToastList/>
    <tooltips.Tooltips/>
  </div>
}

view Playing() {
  live game = session.game

  <TopBar/>
  <main>
    if @game.is_over() {
      <Ending game={@game}/>
    } else {
      <div class="window"><Town registry={@game.registry} year={@game.year}/></div>
    }
    <Desk/>
  </main>
  if session.deciding is some(discovery) { <Decision key={discovery} invention={discovery}/> }
}
