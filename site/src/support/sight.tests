// Ways for page tests to ask what a person can see, in a window of a known size.
import test_tabs { BoundingBox, BrowserTab, css, open_blank_tab }
import ../cluster { Cluster }
import ./storing { store_board }

pub data Screen { tab: BrowserTab, window: BoundingBox }

// Opens the example, as a first visit does, with nothing saved.
pub fn open_first_screen(width: Int, height: Int, has_touch: Bool = false) -> Screen {
  tab = open_blank_tab()
  if has_touch { tab.add_touch_screen() }
  tab.resize(width, height)
  tab.visit("/")
  Screen { tab, window: BoundingBox { x: 0.0, y: 0.0, width: F64(width), height: F64(height) } }
}

pub fn open_screen(cluster: Cluster, width: Int, height: Int, has_touch: Bool = false) -> Screen {
  screen = open_first_screen(width, height, has_touch: has_touch)
  store_board(screen.tab, cluster)
  screen
}

// Scrolling stops on a whole pixel, so half of one may be cut off.
fn inset(box: BoundingBox) -> BoundingBox {
  BoundingBox { x: box.x + 0.5, y: box.y + 0.5, width: box.width - 1.0, height: box.height - 1.0 }
}

fn encloses(outer: BoundingBox, inner: BoundingBox) -> Bool {
  outer.x <= inner.x
    and outer.y <= inner.y
    and inner.x + inner.width <= outer.x + outer.width
    and inner.y + inner.height <= outer.y + outer.height
}

// Whether all of an element is in the window, with none of it scrolled away or covered.
pub fn Screen.shows(self, selector: Str, text: Str? = none) -> Bool {
  target = css(selector, text: text)
  if not @tab.is_visible(target) { return false }
  box = inset(@tab.bounding_box(target))
  for part in [".scroller", ".panel-body", ".top", ".tray", ".toasts", ".panel"] {
    if not @tab.is_visible(css(part)) { continue }
    frame = @tab.bounding_box(css(part))
    if @tab.count(css("{selector}:is({part} *)", text: text)) > 0 {
      if not encloses(frame, box) { return false }
    } else if frame.overlaps(box) {
      return false
    }
  }

  encloses(@window, box)
}
