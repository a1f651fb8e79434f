// Where things are in the window. A test that asks moves to Chromium, which is much slower.
import test_tabs { BoundingBox, BrowserTab, css }

pub fn boxes(tab: BrowserTab, selector: Str) -> List<BoundingBox> {
  tab.bounding_boxes(css(selector))
}

pub fn screen(width: Int, height: Int) -> BoundingBox {
  BoundingBox { x: 0.0, y: 0.0, width: F64(width), height: F64(height) }
}

pub fn is_within(box: BoundingBox, frame: BoundingBox) -> Bool {
  frame.x <= box.x
    and frame.y <= box.y
    and box.x + box.width <= frame.x + frame.width
    and box.y + box.height <= frame.y + frame.height
}

pub fn are_apart(these: [BoundingBox], those: [BoundingBox]) -> Bool {
  not these.any(one => those.any(it => it.overlaps(one)))
}

pub fn are_all_apart(these: [BoundingBox]) -> Bool {
  for i, one in these {
    if not are_apart([one], these[..i]) { return false }
  }

  true
}

// All that the lines, their laundry and its tags can cover, wherever they've been reeled to.
pub fn laundry_space(tab: BrowserTab) -> BoundingBox {
  stage = tab.bounding_box(css(".stage"))
  unit = stage.height / 880.0
  BoundingBox { ..stage, y: stage.y + 105.0 * unit, height: 675.0 * unit }
}

// This measures a garment's parts, since its own box includes some shading that's clipped away.
pub fn loads_are_clear(tab: BrowserTab) -> Bool {
  plaques = boxes(tab, ".load")
  plaques.size == 3 and are_apart(plaques, boxes(tab, ".hung .hem, .halo, .dial, .tag"))
}
