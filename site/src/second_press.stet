// Someone who isn't sure that a press worked will press the same spot again. By then the next lift,
// a roadie or the ending may have put another move there, so the spot stays dead for a few seconds.
import browser { Element, document }
import ../../src/playing

// Where a button was, in the window's pixels.
data Spot { left: F64, top: F64, width: F64, height: F64 }

fn Spot.has(self, x: F64, y: F64) -> Bool {
  @left <= x < @left + @width and @top <= y < @top + @height
}

var dead_spot: Spot? = none

// Each card and button of the hand calls this as it's pressed.
pub fn guard_spot(press: PointerEvent) {
  @dead_spot = Spot {
    left: press.client_x - press.x,
    top: press.client_y - press.y,
    width: press.width,
    height: press.height,
  }
}

live is_sending = not Server.playing.play_card.pending.is_empty()
  or not Server.playing.announce.pending.is_empty()
  or not Server.playing.drink.pending.is_empty()

// The time counts from the answer, since that's when the screen changes.
task expire {
  run while @dead_spot is not none and not @is_sending
  restart on @dead_spot

  await sleep(5s)
  @dead_spot = none
}

// Draws nothing. It sees each click before any button does.
pub view SecondPressGuard() {
  task listen { document.on_click(click => screen(click), capture: true) }
}

// A press elsewhere shows that the player has moved on. Picking a card isn't a move, and the hand
// may have shifted into the spot, so that's never dropped.
fn screen(click: browser.PointerEvent) {
  spot = @dead_spot else return
  if spot.has(click.client_x, click.client_y)
      and click.target?.as<Element>()?.closest(".hand") is none {
    click.prevent_default()
    click.stop_immediate_propagation()
  } else {
    @dead_spot = none
  }
}
