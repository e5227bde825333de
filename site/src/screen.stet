// Whether the window is too narrow for a train to be drawn from left to right.

const narrow = "(max-width: 700px)"

pub var is_narrow = Window.matches_media(narrow)

task follow_window {
  loop {
    await Window.wait_for(["resize"])
    @is_narrow = Window.matches_media(narrow)
  }
}
