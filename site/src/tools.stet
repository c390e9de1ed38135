// The buttons in the corner: Go back, Pause and Sound.
import icons { Icon }
import ./game
import ./sound

pub view Tools() {
  <div class="tools">
    if game.phase == :flying {
      <Tool aria-label="Go back" is_move={true} on.use={game.go_back()}>
        <Icon name={icons.undo_2}/>
      </Tool>
      <Tool aria-label="Pause" on.use={game.pause()}><Icon name={icons.pause}/></Tool>
    }
    <Tool aria-label="Sound" aria-pressed={sound.is_on} on.use={sound.toggle()}>
      <Icon name={if sound.is_on { icons.volume_2 } else { icons.volume_x }}/>
    </Tool>
  </div>
}

// A finger works a tool as it lands, since a browser's click would go wrong in two ways:
// - There's no click while another finger is down, and one is down for most of a flight.
// - A tap on the canyon that ends a pause would click the tool that had just appeared under it.
//
// The mouse and a pen work it by a click, as they do any button, unless it `is_move`. A move in the
// flight can't wait for a click, and each extra one costs the player ground.
view Tool(children: view(), on.use, is_move: Bool = false, ...button) {
  // Whether a pointer has gone down here, and has left the work to its click. No other pointer's
  // click counts.
  var is_click_awaited = false

  <button
    class="icon"
    on.pointerdown={
      @is_click_awaited = not (event.touch or is_move)
      if not @is_click_awaited and event.button == 0 { on.use() }
    }
    on.click={
      is_from_keyboard = event.click_count == 0
      if @is_click_awaited or is_from_keyboard { on.use() }
      @is_click_awaited = false
    }
    // Enter would repeat a move if it were held, or if the mouse had left the focus here.
    on.keydown.enter={if is_move and event.repeat { event.prevent_default() }}
    on.mousedown={if is_move { event.prevent_default() }}
    ...
  >
    children()
  </button>
}
