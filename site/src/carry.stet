// Dragging a wheel from the tray or a peg, and dropping it on a peg or off the board.
import page
import extra/sortable/dragging
import ./fitting
import ./geometry { Point }
import ./layout { Layout }
import ./train { Peg, Teeth }
import ./wheel { WheelPicture }

type Landing = on_peg(Peg) | on_board | off_board

pub helper carrier(plan: Layout) {
  pub var held: Teeth? = none
  var has_lifted = false
  var landing = Landing.on_board

  live drag = dragging.drag<Teeth>(
    on.lift: lift(value),
    on.follow: aim(),
    on.drop: put_down(),
    on.cancel: let_go(),
  )

  pub live pointer = Point { x: @drag.pointer.x, y: @drag.pointer.y }

  task cancel_on_escape {
    run while @held is not none

    await Window.wait_for_key("Escape")
    @drag.stop()
    let_go()
  }

  pub fn begin(wheel: Teeth, event: PointerEvent) {
    @has_lifted = false
    @drag.begin(wheel, event.handle)
  }

  // A browser sends a click when a drag ends on the button that it began on. A key's click has no
  // count.
  pub fn ends_a_drag(click: PointerEvent) -> Bool { @has_lifted and click.click_count > 0 }

  pub fn is_over(peg: Peg) -> Bool { @landing == :on_peg(peg) }

  fn lift(wheel: Teeth) {
    @held = wheel
    @has_lifted = true
    aim()
  }

  fn aim() {
    board = page.rect("#board") else return
    tray = page.rect("#tray") else panic("the bench has a tray")
    place = (@pointer - Point { x: board.x, y: board.y }) * (plan.size().x / board.width)
    @landing = if not plan.contains(place) or not is_in_sight(@pointer, tray, Window.size()) {
      :off_board
    } else if plan.peg_at(place) is some(peg) and @held is some(wheel) and peg.takes(wheel) {
      :on_peg(peg)
    } else {
      :on_board
    }
  }

  fn put_down() {
    wheel = @held else return
    aim()
    match @landing {
      :on_peg(peg) => fitting.fit(peg, wheel)
      :off_board => if plan.built.peg_of(wheel) is some(peg) { fitting.remove(peg) }
      :on_board => {}
    }

    let_go()
  }

  fn let_go() {
    @held = none
    @landing = :on_board
  }
}

// Part of the board may be outside the window, or behind a phone's tray.
fn is_in_sight(point: Point, tray: page.Rect, window: (Int, Int)) -> Bool {
  (_, height) = window
  0.0 <= point.y < min(tray.y, F64(height))
}

pub view HeldWheel(carrying: carrier) {
  if carrying.held is some(teeth) {
    <div class="held" style.left="{carrying.pointer.x}px" style.top="{carrying.pointer.y}px">
      <WheelPicture teeth={teeth} style.width="{3.0 * F64(teeth) + 8.0}px"/>
    </div>
  }
}
