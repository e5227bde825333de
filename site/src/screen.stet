// The window's height, whether it's too narrow for a train to be drawn from left to right, and
// whether the player has asked for less motion.

const narrow = "(max-width: 700px)"

pub var is_narrow = Window.matches_media(narrow)
pub var window_height = Window.size().1

task follow_window {
  loop {
    await Window.wait_for(["resize"])
    @is_narrow = Window.matches_media(narrow)
    @window_height = Window.size().1
  }
}

pub fn prefers_stillness() -> Bool { Window.matches_media("(prefers-reduced-motion: reduce)") }
