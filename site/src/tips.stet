// Stet's tooltips hide on any key or scroll, even a scroll that only follows the focus, and stay
// hidden until the focus comes to the element again.
import browser

// Call this for a key that moves the focus, or would if there were anywhere to go.
pub action restore() {
  restart if running

  // A scroll is reported in the next frame, and has hidden the tooltip by the one after.
  for _ in 0..2 { _ = await Window.next_frame() }

  if document.query_selector("[role=tooltip]") is not none { return }
  if document.query_selector("[data-tip]:focus-visible")?.as<HTMLElement>() is some(focused) {
    focused.blur()
    focused.focus(prevent_scroll: true)
  }
}
