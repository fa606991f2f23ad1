// Someone who isn't sure that a press worked will press the same spot again. By then the next lift,
// a roadie or the ending may have put another move there, so the spot stays dead for a few seconds.
import browser { Element, document }
import calls { CallError }

// Where a button was, in the window's pixels.
data Spot { left: F64, top: F64, width: F64, height: F64 }

fn Spot.has(self, x: F64, y: F64) -> Bool {
  @left <= x < @left + @width and @top <= y < @top + @height
}

var dead_spot: Spot? = none
var unanswered_presses = 0

// Does what a press is for, and guards the spot where it landed.
pub fn guard_press(press: PointerEvent, act: fn() fails CallError) {
  @dead_spot = Spot {
    left: press.client_x - press.x,
    top: press.client_y - press.y,
    width: press.width,
    height: press.height,
  }

  @unanswered_presses += 1
  on_exit(() => { @unanswered_presses -= 1 })
  await act()
}

// The time counts from the answer, since that's when the screen changes.
task expire {
  run while @dead_spot is not none and @unanswered_presses == 0
  restart on @dead_spot

  await sleep(5s)
  @dead_spot = none
}

// Draws nothing. It sees each click before any button does.
pub view SecondPressGuard() {
  task listen {
    document.on_click(click => drop_if_second_press(click), capture: true)
  }
}

// A press elsewhere shows that the player has moved on. Picking a card isn't a move, and the hand
// may have shifted into the spot, so that's never dropped.
fn drop_if_second_press(click: browser.PointerEvent) {
  spot = @dead_spot else return
  if spot.has(click.client_x, click.client_y)
      and click.target?.as<Element>()?.closest(".hand") is none {
    click.prevent_default()
    click.stop_immediate_propagation()
  } else {
    @dead_spot = none
  }
}
