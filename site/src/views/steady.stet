// Keeps a control under the pointer while the page around it grows and shrinks. That can go on
// after the click, since the survey takes a moment.
import browser

// `top` is from the top of the page, and doesn't change as that's scrolled.
data Layout { top: F64, page_height: F64 }

// `place` is how far down the window the control belongs.
data Hold { control: Element, place: F64, layout: Layout }

var held: Hold? = none

// It's let go at the next press, key, scroll or change of the window's size.
pub fn hold(id: HtmlName) {
  control = document.get_element_by_id(id) else panic("the control is on the page")
  @held = Hold { control, place: top_of(control), layout: layout_of(control) }
}

task watch_the_page {
  run while @held is not none

  MutationObserver(_ => put_back())
    .observe(main_element(), child_list: true, character_data: true, subtree: true)
  window.on_pointerdown(_ => @held = none, capture: true)
  window.on_keydown(_ => @held = none, capture: true)
  window.on_resize(_ => @held = none)
  window.on_scroll(_ => if has_been_scrolled() { @held = none })

  // The first change may have been drawn already.
  put_back()
}

fn has_been_scrolled() -> Bool {
  @held is some(now) and (top_of(now.control) - now.place).abs() > 1.0
}

// Where the page won't scroll far enough, it's given room above the control or at its foot.
fn put_back() {
  Hold { control, place, layout } = @held else return
  if layout_of(control) == layout { return }

  make_room(0.0, 0.0)
  bare = layout_of(control)
  scroll = bare.top - place
  if scroll <= 0.0 {
    make_room(-scroll, 0.0)
  } else {
    make_room(0.0, max(0.0, scroll + F64(window.inner_height) - bare.page_height))
  }

  window.scroll_to(top: max(0.0, scroll), behavior: :instant)
  @held = Hold { control, place, layout: layout_of(control) }
}

fn make_room(above: F64, below: F64) {
  main_element().style.set_property("--room-above", "{above}px")
  main_element().style.set_property("--room-below", "{below}px")
}

fn layout_of(control: Element) -> Layout {
  page = main_element().get_bounding_client_rect()
  Layout { top: top_of(control) - page.top, page_height: page.height }
}

fn top_of(control: Element) -> F64 { control.get_bounding_client_rect().top }

fn main_element() -> HTMLElement { document.element("main") }
