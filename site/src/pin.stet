// Keeps the day that she has clicked under the pointer, whatever else grows or shrinks. A browser's
// own scroll anchoring won't do, since it holds whatever is at the top of the window.
import browser

// `top` is where the day belongs in the window. Any scroll away from `scroll_y` is her own.
data Pin { id: Text, top: F64, scroll_y: F64 }

var pinned: Pin? = none

// Call this before the click changes anything.
pub fn hold(id: Str) {
  day = document.get_element_by_id(id) else panic("the day that was clicked is on the page")
  @pinned = Pin { id, top: top_of(day), scroll_y: window.scroll_y }
  body().style.overflow_anchor = "none"
  leave_room_to_scroll(window.scroll_y)
}

// It's held until she does something else, since the what-ifs change the answer's lines later on.
task watch {
  run while @pinned is not none

  MutationObserver(_ => put_back())
    .observe(body(), subtree: true, child_list: true, character_data: true)
  window.on_scroll(_ => put_back())
  document.on_click(event => if not is_on_a_day(event) { let_go() }, capture: true)
  document.on_input(_ => let_go())
  window.on_resize(_ => let_go())
  window.on_beforeprint(_ => let_go())

  // The click's own change may have been drawn before this task began.
  put_back()
}

fn put_back() {
  pin = copy (@pinned else return)
  day = document.get_element_by_id(pin.id) else return let_go()
  if window.scroll_y != pin.scroll_y { return let_go() }
  if (top_of(day) - pin.top).abs() < 0.05 { return }

  calendar().style.margin_top = ""
  wanted = pin.scroll_y + top_of(day) - pin.top
  leave_room_to_scroll(wanted)
  window.scroll_to(top: wanted, behavior: :instant)
  @pinned = Pin { ..pin, scroll_y: window.scroll_y }

  // A page can't scroll above its top, or by part of a pixel, so a gap makes up the rest.
  calendar().style.margin_top = "{pin.top - top_of(day)}px"
}

// A page that had shrunk would otherwise be pulled back to its new end.
fn leave_room_to_scroll(scroll_y: F64) {
  body().style.min_height = "{scroll_y + F64(window.inner_height + 1)}px"
}

fn let_go() {
  @pinned = none
  calendar().style.margin_top = ""
  body().style.min_height = ""
  body().style.overflow_anchor = ""
}

fn is_on_a_day(event: Event) -> Bool { event.target?.as<Element>()?.closest(".day") is not none }

fn top_of(element: Element) -> F64 { element.get_bounding_client_rect().top }

fn body() -> HTMLElement { document.element("body") }

fn calendar() -> HTMLElement { document.element("section#calendar") }
