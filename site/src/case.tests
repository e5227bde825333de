import random
import test_tabs { BrowserTab, open_tab, role, wait }
import ./deal { deal }
import ./dial { amount_text, turns_text }
import ./level { Dial, Level, Setting }
import ./player { caption, case_reads, crank, notes, sweep }
import ./puzzle { Run }

with test_tabs

test "an amount that the crank can't make is refused, with a reason" {
  tab = open_tab("/")
  tab.type("Whole turns", each("0", "", "101", "1.5", "-2"))
  expect tab.is_disabled("Turn the crank")
  expect tab.has_text(role(:alert), "from 1/12 of a turn to 100 turns")
  tab.click("1/4")
  expect not tab.is_disabled("Turn the crank") and tab.attribute("1/4", "aria-pressed") == "true"
}

test "the caption gives the run that the dials show, and not the next amount" {
  tab = open_tab("/")
  expect case_reads(tab) == "0 turns, 0, 0"
  crank(tab, 12)
  expect case_reads(tab) == "12 turns, 0, 20"
  tab.click("5")
  expect case_reads(tab) == "12 turns, 0, 20"
  tab.type("Whole turns", "x")
  expect case_reads(tab) == "12 turns, 0, 20"
  tab.click("Front lever 2")
  expect case_reads(tab) == "0 turns, 0, 0"
  tab.click("Front lever 1")
  expect case_reads(tab) == "12 turns, 0, 20"
  crank(tab, 5)
  expect case_reads(tab) == "5 turns, 40, 33"
}

test "during a run the caption gives its amount, and the button is disabled but keeps the focus" {
  tab = open_tab("/")
  tab.set_frame_rate(10)
  tab.click("12")
  tab.click("Turn the crank")
  wait(300ms)
  tab.click("5")
  expect caption(tab) == "12 turns" and tab.is_disabled("Turn the crank")
  wait(2s)
  expect case_reads(tab) == "12 turns, 0, 20" and notes(tab) == ["1 | 1A | 12 | 0 | 20"]

  tab.press_in("Turn the crank", "enter")
  wait(300ms)
  expect tab.is_disabled("Turn the crank") and tab.is_focused("Turn the crank")
  wait(2s)
  expect case_reads(tab) == "5 turns, 40, 33"
  expect tab.is_enabled("Turn the crank") and tab.is_focused("Turn the crank")
}

// What the player has done at the case. Its levers are worked by key, which leaves the mouse free.
data Model {
  levers: Setting = Setting {},
  chosen: Notches = 12,
  by_button: Run? = none,
  by_hand: Run? = none,
  last: Run? = none,
}

type Step = choose | press_button | press_in_field | finish | front | rear | take_hold | let_go

fn Model.take_step(edit self, tab: BrowserTab, step: Step, notches: Notches) {
  is_moving = @by_button is not none or @by_hand is not none
  match step {
    :choose => {
      tab.press_in(turns_text(notches), "enter")
      @chosen = notches
    }
    :press_button | :press_in_field => {
      tab.press_in(if step == :press_button { "Turn the crank" } else { "Whole turns" }, "enter")
      if not is_moving { @by_button = Run { setting: @levers, notches: @chosen } }
    }
    :finish => {
      wait(3s)
      if @by_button.take() is some(run) { @last = run }
    }
    :front => {
      tab.press_in("Front lever {@levers.label()[..1]}", "right")
      @levers.front = 1 - @levers.front
    }
    :rear => {
      tab.press_in("Rear lever {@levers.label()[1..]}", "right")
      @levers.rear = 1 - @levers.rear
    }
    :take_hold => if not is_moving {
      sweep(tab, [0])
      tab.pointer_down()
      sweep(tab, [4, 7])
      @by_hand = Run { setting: @levers, notches: 7 }
    }
    :let_go => if @by_hand.take() is some(run) {
      tab.pointer_up()
      @last = run
      @chosen = run.notches
    }
  }
}

fn Model.reads(self) -> Text {
  if (@by_button else @by_hand) is some(run) { return "{amount_text(run.notches)}, …, …" }
  if @last is some(run) and run.setting == @levers {
    marks = Dial.all.map(which => "{deal(Level.club_run, 1).reading(run, which)}")
    return "{amount_text(run.notches)}, {marks.join(", ")}"
  }

  "0 turns, 0, 0"
}

test "whatever is done at the case, uncovered dials read as the caption and the levers say" {
  set_time_limit(120s)
  var rng = random.new(each(1..=4)), model = Model {}
  tab = open_tab("/")
  tab.set_frame_rate(4)
  for _ in 0..50 {
    step = Step.all[rng.below(Step.all.size)]
    model.take_step(tab, step, quick_amounts[rng.below(quick_amounts.size)])
    expect case_reads(tab) == model.reads()
    expect tab.is_disabled("Turn the crank") == model.reads().ends_with("…")
  }
}
