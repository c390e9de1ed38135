// A card that waits for the press that starts a flight. Presses go through it to the canvas, unless
// it's too tall for the screen. Then it has to hear them itself, so that it can be scrolled.
import browser
import ./game

// A finger that slides further than this many pixels is swiping, and not tapping.
const longest_tap_slide = 10.0

pub view WaitingCard(children: view(), ...section) {
  var card: HTMLElement? = none
  var is_too_tall = false

  // Where a pointer landed, for as long as it could still be a tap.
  var tap: PointerEvent? = none

  fn watch_height(element: HTMLElement) {
    @card = element
    ResizeObserver(_ => @is_too_tall = is_cut_off(element)).observe(element)
  }

  // The mouse could be on the scroll bar, unless it's on something inside the card.
  fn land(event: PointerEvent) {
    if event.button == 0 and (event.touch or not event.target_is_self) { @tap = event }
  }

  // If the browser did the scrolling, the canyon wouldn't hear another finger meanwhile.
  fn slide(event: PointerEvent) {
    if @tap is some(start) and start.id == event.id {
      distance = max((event.x - start.x).abs(), (event.y - start.y).abs())
      if distance <= longest_tap_slide { return }
      @tap = none
    }

    if event.touch or (event.pen and event.pressure > 0.0) {
      @tap = none
      if @card is some(element) { element.scroll_top -= event.dy }
    }
  }

  // Only now is it known not to be a swipe, so the flap and the kick come together.
  fn lift(event: PointerEvent) {
    if @tap?.id != event.id { return }
    @tap = none
    game.press(:pointer(event.id))
    game.release(:pointer(event.id))
  }

  <section
    class="sheet waiting"
    class.see-through={not @is_too_tall}
    on.mount={watch_height(element)}
    on.pointerdown={land(event)}
    on.pointermove={slide(event)}
    on.pointerup={lift(event)}
    on.pointercancel={@tap = none}
    ...
  >
    children()
  </section>
}

pub view Prompt(to: Str = "fly") {
  <p class="prompt">"Hold " <kbd>"Space"</kbd> " or the screen to {to}"</p>
}

// A waiting card's buttons, none of which may start the flight.
pub view Choices(children: view()) {
  <footer
    // The card would take this for the start of a tap. It still hears a swipe's moves.
    on.pointerdown={event.stop_propagation()}
    // Space on a button presses it and doesn't flap, so a click mustn't leave the focus there.
    on.keydown={if event.code == "Space" { event.stop_propagation() }}
    on.mousedown={event.prevent_default()}
  >
    children()
  </footer>
}

// Losing some of the padding at its foot doesn't count.
fn is_cut_off(card: HTMLElement) -> Bool {
  last = card.last_element_child?.as<HTMLElement>() else return false
  last.offset_top + last.offset_height > card.client_height
}
