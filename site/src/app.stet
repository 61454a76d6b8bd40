// The Twitching Wire: fifty years of an early electrical laboratory.
import widgets/toasts
import ./views/web_chart { WebChart }

view Page() {
  <div class="game dark">
    <main class="desk"><WebChart/></main>
    <toasts.ToastList/>
  </div>
}
