// A double click or a held Enter is one press, wherever a second would do something that the player
// hasn't yet seen. Undo is left out, so that it can be pressed quickly.

// Whether this is the rest of a double or triple click, which may have begun on something else.
pub fn is_repeat_click(event: PointerEvent) -> Bool { event.click_count >= 2 }

// A browser clicks the focused button again for each repeat of Enter, unless it's stopped.
pub fn ignore_held_enter(event: KeyEvent) {
  if event.repeat and event.key == "Enter" { event.prevent_default() }
}

// A button whose first press brings up something that has to be read before the next.
pub view OnePressButton(on.press, children: view(), ...button) {
  <button
    on.click={if not is_repeat_click(event) { on.press() }}
    on.keydown={ignore_held_enter(event)}
    ...
  >
    children()
  </button>
}
