import test_tabs { BoundingBox, BrowserTab, css, wait }
import ./helpers { box_around, click_at, open_basking, open_show, scene }
import ./rules/hoops { Hoop }
import ./rules/room { Spot }

with test_tabs

test "each nap is announced for a moment, and the bill doesn't get in the way of a click" {
  set_time_limit(4m)
  tab = open_basking()
  expect tab.count(css(".announcement")) == 0
  tab.press("2")
  wait(3s)
  expect tab.texts(css(".announcement > *")) == [
    "★ Madame Marmalade in Nap No. 2 ★",
    "The Kettle Caper",
    "She brings the very air to a boil",
  ]

  click_at(tab, 578.0, 232.0)
  wait(2500ms)
  expect scene(tab) == "The cat is napping under the Saucepan hoop."
  expect tab.texts(css(".announcement h2")) == ["The Copper Comet"]
  wait(3s)
  expect tab.count(css(".announcement")) == 0
}

test "a nap that begins just before an interval is announced after it" {
  set_time_limit(4m)
  tab = open_show()
  wait(2500ms)
  tab.press("p")
  wait(5s)
  tab.press("p")
  wait(2s)
  expect tab.texts(css(".announcement h2")) == ["The Great Bask"]
  wait(1s)
  expect tab.count(css(".announcement")) == 0
}

// A napping cat, from her hat to her paws, with her tail on either side.
fn cat_box(tab: BrowserTab, at: Spot) -> BoundingBox {
  box_around(tab, at.raised(0.0), 142.0, 96.0, 14.0)
}

fn is_covered(tab: BrowserTab, box: BoundingBox) -> Bool {
  tab.bounding_boxes(css(".announcement .ribbon, .announcement svg"))
    .any(part => part.overlaps(box))
}

test "the Colander's bill doesn't cover the cat" {
  set_time_limit(4m)
  tab = open_basking()

  // This holds the bill at the end of its flight.
  tab.set_reduced_motion(true)
  tab.press("4")
  wait(4500ms)
  for (width, height) in [(844, 390), (1280, 800)] {
    tab.resize(width, height)
    expect not is_covered(tab, cat_box(tab, Hoop.colander.mark()))
  }
}
