// Whether the page fits its screen.
import test_tabs { BoundingBox, css }
import ./operator { open_on_screen }

with test_tabs

fn is_inside(inner: BoundingBox, outer: BoundingBox) -> Bool {
  outer.x <= inner.x <= outer.x + outer.width - inner.width
    and outer.y <= inner.y <= outer.y + outer.height - inner.height
}

test "First night fits a small phone, with touch or without" {
  set_time_limit(120s)
  (width, height) = each((360, 800), (320, 640))
  tab = open_on_screen(width, height, each(true, false))
  expect not tab.overflows_horizontally(css("html"))
  expect tab.texts(css("#site-load")) == ["479 of 341 Gb/s"]
  for target in [css("#site-load"), "Withdraw"] {
    expect is_inside(tab.bounding_box(target), tab.bounding_box(css("#site .part:has(#drill)")))
  }

  tab.click("Run")
  expect not tab.overflows_horizontally("Pause")
  tab.press("w")
  screen = BoundingBox { x: 0.0, y: 0.0, width: F64(width), height: F64(height) }
  for button in ["Discard", "Apply later", "Apply"] {
    expect is_inside(tab.bounding_box(button), screen)
  }
}
