import browser
import icons { Icon }
import widgets/tabs
import widgets/toasts
import widgets/tooltips
import ./board { Board }
import ./coin_table { CoinTable }
import ./commands { Help }
import ./fast_play { FastButton }
import ./game
import ./gap_counts { GapCounts }
import ./gap_list { GapList }
import ./guides { GuideButton }
import ./ledger { Totals }
import ./level_tabs { LevelTabs }
import ./paint/brush { CanvasLettering, Lettering }
import ./playback
import ./rules/recording
import ./sound { Speaker }
import ./toolbar { IconButton, Toolbar }
import ./verdict { Verdict }
import ./web_audio { WebAudio }

with Lettering = CanvasLettering {}
with Speaker = WebAudio {}

// A trial is played out at once only if the player skips it, changes the rails or leaves the level.
claim never uses recording.Recording.finish except [
  playback.shake_or_skip,
  playback.make_way_for,
  game.open,
]

// The page stays long enough to reach the foot of the window. If it shrank when the counts went,
// the browser would scroll it back, and move the board and the tuners.
var scrolled = 0.0

task follow_the_scroll {
  loop {
    await Window.wait_for(["scroll"])
    root = document.element("html")

    // A bounce past the end mustn't make the page longer.
    @scrolled = min(window.scroll_y, F64(root.scroll_height) - window.inner_height)
  }
}

view Page() {
  <main class="game" style.--scrolled="{@scrolled}px" on.keydown={commands.hear(event)}>
    <header>
      <h1>"Rails Under the Piggy Bank"</h1>
      <IconButton
        label="How to play"
        icon={icons.circle_question_mark}
        on.click={commands.open_help()}
      />
      <SoundButton/>
      <LevelTabs/>
    </header>
    <tabs.Panel id="levels" class="level">
      <Brief/>
      <div class="desk"><Toolbar/><Board/><GapList/><GapCounts/></div>
      <aside>
        <div class="play"><ShakeButton/><FastButton/></div>
        <section class="sheet" aria-label="Results"><Totals/><CoinTable/></section>
        <div class="sheet"><Verdict/></div>
        <GuideButton/>
      </aside>
    </tabs.Panel>
    <Help/>
    <toasts.ToastList/>
    <tooltips.Tooltips/>
  </main>
}

view Brief() {
  <section class="brief">
    <h2>"{game.level_index + 1}. {game.level.title}"</h2>
    <p>{game.level.brief}</p>
  </section>
}

// A double click counts as one, or it would skip the trial that it had just begun.
view ShakeButton() {
  <button
    class="shake"
    class.primary={not playback.is_playing}
    on.click={if event.click_count <= 1 { playback.shake_or_skip() }}
  >
    if playback.is_playing {
      <Icon name={icons.fast_forward}/>"Skip to the end"
    } else {
      <Icon name={icons.piggy_bank}/>"Shake the pig"
    }
  </button>
}

view SoundButton() {
  <IconButton
    label={if sound.is_muted { "Turn sound on" } else { "Turn sound off" }}
    icon={if sound.is_muted { icons.volume_x } else { icons.volume_2 }}
    on.click={sound.toggle()}
  />
}
