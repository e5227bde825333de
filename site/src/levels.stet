// Going from one box to another: the choice of level, with the stars that have been won at each,
// and the ways on from an open case.
import icons { Icon }
import widgets/tabs
import ./controls
import ./crank
import ./level { Level }
import ./session

// The reset comes first, so that the levers are never at a setting that the new level lacks.
pub fn change_level(next: Level) {
  if next == session.level { return }
  reset_for_new_box()
  session.visit(next)
}

// Another tab may deal the next box at any moment.
task follow_box {
  restart on session.box_id

  reset_for_new_box()
}

fn reset_for_new_box() {
  crank.reset()
  controls.reset()
}

pub view LevelTabs() {
  <tabs.Tabs
    id="levels"
    class="levels"
    aria-label="Levels"
    items={Level.all}
    selected={session.level}
    on.select={change_level(value)}
  >
    view label(choice) {
      stars = session.best_stars(choice)
      <span class="level">
        <span class="title">{choice.title}</span>
        <span class="stars" role="img" aria-label={stars.with_noun("star", "stars")}>
          for count in 1..=3 {
            <span class.won={count <= stars}><Icon name={icons.star}/></span>
          }
        </span>
      </span>
    }
  </tabs.Tabs>
}

// Where a player can go from an opened case. Play starts at the crank, so each button leads to the
// top of the page.
pub view Onward() {
  live next = Level.all.get(Int(session.level) + 1)

  fn go_on_to(harder: Level) {
    change_level(harder)
    show_top()
  }

  fn deal_another() {
    session.deal_another()
    show_top()
  }

  <div class="onward">
    if @next is some(harder) {
      <button class="primary" on.click={go_on_to(harder)}>"On to the {harder.title}"</button>
    }
    <button class.primary={@next is none} on.click={deal_another()}>
      "Another {session.level.title}"
    </button>
  </div>
}

fn show_top() { Window.scroll("html", 0, 0) }
