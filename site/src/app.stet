import icons { Icon }
import widgets/tabs
import widgets/toasts
import widgets/tooltips
import ./board { Board }
import ./coin_table { CoinTable }
import ./drafting
import ./game
import ./gap_list { GapList }
import ./ledger { Totals }
import ./level_tabs { LevelTabs }
import ./playback
import ./toolbar { Toolbar }
import ./verdict { Verdict }

view Page() {
  <main class="game">
    <header><h1>"Rails Under the Piggy Bank"</h1><LevelTabs/></header>
    <tabs.Panel id="levels" class="level">
      <Brief/>
      <div class="desk"><Toolbar/><Board/><GapList/></div>
      <aside>
        <ShakeButton/>
        <section class="sheet" aria-label="Results"><Totals/><CoinTable/></section>
        <div class="sheet"><Verdict/></div>
        <GuideButton/>
      </aside>
    </tabs.Panel>
    <toasts.ToastList/>
    <tooltips.Tooltips/>
  </main>
}

view Brief() {
  <section class="brief">
    <h2>"{game.level_index + 1}. {game.level.title}"</h2>
    <p>{game.level.brief}</p>
  </section>
}

view ShakeButton() {
  <button
    class="shake"
    class.primary={not playback.is_playing}
    on.click={if playback.is_playing { playback.skip_to_the_end() } else { playback.shake() }}
  >
    if playback.is_playing {
      <Icon name={icons.fast_forward}/>"Skip to the end"
    } else {
      <Icon name={icons.piggy_bank}/>"Shake the pig"
    }
  </button>
}

view GuideButton() {
  <button class="ghost" on.click={drafting.toggle_guides()}>
    <Icon name={icons.lightbulb}/>
    if drafting.has_guides { "Hide the solution" } else { "Show a solution to trace" }
  </button>
}
