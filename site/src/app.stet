import widgets/toasts
import widgets/tooltips
import ./board { Board }
import ./toolbar { Toolbar }

view Page() {
  <main class="game">
    <h1>"Rails Under the Piggy Bank"</h1>
    <Toolbar/>
    <Board/>
    <toasts.ToastList/>
    <tooltips.Tooltips/>
  </main>
}
