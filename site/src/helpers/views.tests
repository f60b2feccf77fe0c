// Helpers for the tests that open the page in a window where a pixel isn't a cell.
import page { Rect }
import test_tabs { BoundingBox, BrowserTab, css, wait }
import extra/gestures { Motion }
import ../rules/pans { Pan }
import ../rules/village { Ledge }
import ../viewport { Viewport }
import ./tabs { panels_in }

// The same view that the page has, which tells a test where things are drawn.
pub data Twin { viewport: Viewport, window: BoundingBox, panels: List<BoundingBox> }

pub fn Twin.of(tab: BrowserTab) -> Twin {
  (window, panels) = (tab.bounding_box(css("canvas")), panels_in(tab))
  var viewport = Viewport()
  among = panels.map(box => Rect { x: box.x, y: box.y, width: box.width, height: box.height })
  viewport.resize(window.width, window.height, among: among)
  Twin { viewport, window, panels }
}

pub fn Twin.drag(edit self, dx: F64) { @viewport.steer(Motion { x: 0.0, y: 0.0, dx }) }

// Where this part of the land is drawn. It's measured in cells.
pub fn Twin.box_of(self, left: Int, top: Int, right: Int, bottom: Int) -> BoundingBox {
  camera = @viewport.camera()
  scale = @window.height / F64(camera.size.y)
  BoundingBox {
    x: (F64(left) - F64(camera.top_left.x)) * scale,
    y: (F64(top) - F64(camera.top_left.y)) * scale,
    width: F64(right - left) * scale,
    height: F64(bottom - top) * scale,
  }
}

// This takes in a handle on either side.
pub fn Twin.pan_box(self, pan: Pan) -> BoundingBox {
  @box_of(pan.at.x - 19, pan.rim() - 2, pan.at.x + 20, pan.at.y + 1)
}

// This takes in a stockpot anywhere on the street, and a handle over either end.
pub fn Twin.street_box(self, street: Ledge) -> BoundingBox {
  @box_of(street.left - 13, street.y - 16, street.right + 14, street.y + 3)
}

pub fn Twin.is_clear(self, box: BoundingBox) -> Bool {
  not @panels.any(panel => panel.overlaps(box))
}

pub fn Twin.middle_of(self, pan: Pan) -> BoundingBox {
  @box_of(pan.at.x, pan.at.y - 4, pan.at.x, pan.at.y - 4)
}

// The hint names the pan in the hand, and it's still in the hand when the finger is far from it.
pub fn expect_finger_takes(tab: BrowserTab, twin: Twin, pan: Pan) {
  at = twin.middle_of(pan)
  tab.finger_down(css("canvas"), at.x, at.y)
  tab.finger_move(css("canvas"), at.x, at.y + if pan.at.y < 250 { 40.0 } else { -40.0 })
  wait(100ms)
  expect tab.is_visible("{pan.kind.label}: its next note is {pan.pitch().label}.")
  tab.finger_move(css("canvas"), at.x, at.y)
  tab.finger_up()
  wait(100ms)
}
