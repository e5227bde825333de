import random
import ./game { Game }
import ./helpers { text_of }
import ./level { Level }
import ./pairing { Stock }
import ./puzzle { Run }
import ./train { Peg }

fn Changes.play(edit self, edit saved: Progress, id: BoxId, move: Move) {
  if make_move(edit saved, id, move) is some(before) { @remember(before) }
}

fn Changes.undo(edit self, edit saved: Progress, level: Level) {
  if @take_last(saved.game(level).snapshot()) is some(before) {
    saved.play(before.id, :restore(before))
  }
}

// Any move but giving up. Most are about wheels, and some of those leave them where they are.
fn drawn_move(played: Game, seed: Int) -> Move {
  var rng = random.new(seed)
  (level, tray) = (played.box.level, played.box.tray)
  (pegs, settings) = (train.pegs(level), level.settings())
  peg = pegs[rng.below(pegs.size)]
  entries = Stock.left_for(peg.lane, played.built, tray, level).pairings()
  match rng.below(9) {
    0 => :record(Run { setting: settings[rng.below(settings.size)], notches: 1 + rng.below(24) })
    1 => :open_shortlist(peg.lane)
    2 | 3 => :try_lock
    4 => :remove(peg)
    5 | 6 if not entries.is_empty() => :fit_lane(peg.lane, entries[rng.below(entries.size)])
    else => :fit(peg, tray[rng.below(tray.size)])
  }
}

// A whole game, as a tab saw it before one of its changes.
data Memory { tab: Int, level: Level, was: Game }

fn wheels_of(played: Game) -> List<Int> {
  train.pegs(played.box.level).map(peg => played.built.wheels.get(peg) else 0)
}

fn all_but_the_bench(played: Game) -> Text {
  "{played.serial} {played.spent_text()} {played.wrong_tries} {played.outcome.name}"
}

test "two tabs that change and undo at two levels agree with a plain list" (seed: u32) {
  set_time_limit(120s)
  levels = [Level.club_run, Level.hill_climb]
  var rng = random.new(seed), saved = Progress(), tabs = [Changes(), Changes()]
  var model = List<Memory>()
  for _ in 0..300 {
    (tab, at) = (rng.below(2), rng.below(2))
    level = levels[at]
    (was, elsewhere) = (copy saved.game(level), copy saved.game(levels[1 - at]))
    last = model.find_last_where(it => it.tab == tab and it.level == level)
    expect tabs[tab].can_undo(was.box_id()) == (last is not none)
    match rng.below(100) {
      0 => saved.play(was.box_id(), :force_open)
      1..=20 if not was.is_sealed() => {
        saved.deal_after(was.box_id())
        model.retain(it => it.level != level)
      }
      1..=20 => {
        tabs[tab].undo(edit saved, level)
        wanted = if last is some(index) { model.remove(index).was } else { copy was }
        now = saved.game(level)
        expect wheels_of(now) == wheels_of(wanted) and now.fault == wanted.fault
        expect all_but_the_bench(now) == all_but_the_bench(was)
      }
      else => {
        tabs[tab].play(edit saved, was.box_id(), drawn_move(was, rng.below(1_000_000)))
        if wheels_of(saved.game(level)) != wheels_of(was) { model.push(Memory { tab, level, was }) }
      }
    }

    expect saved.game(levels[1 - at]) == elsewhere
  }
}

test "Undo goes back to the first of thousands of changes" {
  id = BoxId { level: :club_run, serial: 1 }
  var saved = Progress(), changes = Changes(), undone = 0
  for count in 0..2500 {
    changes.play(edit saved, id, :fit(Peg { lane: :front(0), role: :driver }, 15 + count % 2))
  }

  while changes.can_undo(id) {
    changes.undo(edit saved, :club_run)
    undone += 1
  }

  expect undone == 2500 and text_of(:club_run, saved.game(:club_run).built) == "- - - -"
}

test "moving on to a box forgets the changes to that level's others, and no more" {
  games = [Game(:club_run, 1), Game(:club_run, 2), Game(:hill_climb, 1)]
  var changes = Changes()
  for played in games { changes.remember(played.snapshot()) }
  changes.move_on_to(games[1].box_id())
  expect games.map(played => changes.can_undo(played.box_id())) == [false, true, true]
}
