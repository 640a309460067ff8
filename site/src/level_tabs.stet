import widgets/tabs
import ./game
import ./rules/levels
import ./verdict { StarRow }

const indexes = List.filled_by(levels.all.size, index => Size(index))

pub view LevelTabs() {
  <tabs.Tabs
    id="levels"
    class="levels"
    aria-label="Levels"
    items={indexes}
    selected={game.level_index}
    on.select={game.open(value)}
  >
    view label(index) {
      <span class="tile" data-tip={levels.all[index].title}>
        "{index + 1}" <small><StarRow stars={game.best_stars(levels.all[index])}/></small>
      </span>
    }
  </tabs.Tabs>
}
