// The Twitching Wire: fifty years of an early electrical laboratory.
import widgets/toasts
import widgets/tooltips
import ./ending/ending { Ending }
import ./session
import ./town/town { Town }
import ./views/decision { Decision }
import ./views/gazette { Gazette }
import ./views/invention_card { InventionCard }
import ./views/laboratory { Laboratory }
import ./views/top_bar { TopBar }
import ./views/papers { Papers }

view Page() {
  <div class="game dark">
    <TopBar/>
    if session.game.is_over() {
      <Ending game={session.game}/>
    } else {
      <div class="window"><Town registry={session.game.registry} year={session.game.year}/></div>
    }
    <main class="desk">
      <div class="papers">
        <Papers/>
        <Gazette/>
      </div>
      <aside>
        <InventionCard invention={session.selected}/>
        if not session.game.is_over() { <Laboratory/> }
      </aside>
    </main>
    if session.deciding is some(discovery) { <Decision key={discovery} invention={discovery}/> }
    <toasts.ToastList/>
    <tooltips.Tooltips/>
  </div>
}
