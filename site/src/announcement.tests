import test_tabs { BoundingBox, BrowserTab, css, wait }
import ./helpers { Twins, box_around, click_at, open_basking, open_show, scene }
import ./rules/hoops { Hoop }
import ./rules/room { Spot }
import ./windows { is_inside, main_windows, shrink, small_phones, supported_windows }

with test_tabs

test "each nap is announced for a moment, and the bill doesn't get in the way of a click" {
  set_time_limit(4m)
  tab = open_basking()
  expect tab.count(css(".announcement")) == 0
  tab.press("2")
  wait(3s)
  expect tab.texts(css(".announcement > *")) == [
    "★ Madame Marmalade in Nap No. 2 ★",
    "The Kettle Caper",
    "She brings the very air to a boil",
  ]

  click_at(tab, 578.0, 232.0)
  wait(2500ms)
  expect scene(tab) == "The cat is napping under the Saucepan hoop."
  expect tab.texts(css(".announcement h2")) == ["The Copper Comet"]
  wait(3s)
  expect tab.count(css(".announcement")) == 0
}

test "a nap that begins just before an interval is announced after it" {
  set_time_limit(4m)
  tab = open_show()
  wait(2500ms)
  tab.press("p")
  wait(5s)
  tab.press("p")
  wait(2s)
  expect tab.texts(css(".announcement h2")) == ["The Great Bask"]
  wait(1s)
  expect tab.count(css(".announcement")) == 0
}

// A napping cat, from her hat to her paws, with her tail on either side.
fn cat_box(tab: BrowserTab, at: Spot) -> BoundingBox {
  box_around(tab, at.raised(0.0), 142.0, 96.0, 14.0)
}

fn is_covered(tab: BrowserTab, box: BoundingBox) -> Bool {
  tab.bounding_boxes(css(".announcement .ribbon, .announcement svg"))
    .any(part => part.overlaps(box))
}

// The hoop, and a cat at the back, the middle and the front of its ring.
fn cat_and_hoop(tab: BrowserTab, hoop: Hoop) -> List<BoundingBox> {
  [-52.0, 0.0, 52.0].map(z => cat_box(tab, hoop.ring_middle().plus(Spot { x: 0.0, z })))
    + [box_around(tab, hoop.center(), 52.0, 20.0, 20.0)]
}

fn expect_clear_of(tab: BrowserTab, hoop: Hoop) {
  for box in cat_and_hoop(tab, hoop) { expect not is_covered(tab, box) }
}

fn expect_clear_bill(tab: BrowserTab, hoop: Hoop) {
  expect_clear_of(tab, hoop)

  // It mustn't get out of the way by shrinking, or by leaving the stage.
  stage = tab.bounding_box(css(".proscenium"))
  for word in tab.bounding_boxes(css(".announcement svg")) {
    expect is_inside(word, stage) and word.height > 0.165 * min(stage.width, stage.height)
  }

  for ribbon in tab.bounding_boxes(css(".announcement .ribbon")) {
    expect is_inside(ribbon, stage) and ribbon.height > 18.0
  }
}

// Returns the nap's headline.
fn inspect_nap(edit twins: Twins, hoop: Hoop) -> Text {
  twins.nap_under(hoop)
  for (width, height) in main_windows {
    twins.tab.resize(width, height)
    expect_clear_bill(twins.tab, hoop)
  }

  shrink(twins.tab)
  twins.tab.texts(css(".announcement h2"))[0]
}

test "each hoop's own bill is clear of that hoop, and of a cat on its ring" {
  set_time_limit(6m)
  var twins = Twins(), headlines = List<Text>()
  twins.tab.set_reduced_motion(true)
  for hoop in Hoop.all {
    twins.bask()
    headlines.push(inspect_nap(edit twins, hoop))
  }

  expect headlines == [
    "The Bentwood Bound",
    "The Kettle Caper",
    "The Copper Comet",
    "Colander of Doom",
    "The Flying Skillet",
    "Teacup Tempest",
    "The High Chair",
  ]
}

test "both too-cool bills are clear of every hoop, and of a cat on its ring" {
  set_time_limit(6m)
  var twins = Twins()
  twins.tab.set_reduced_motion(true)
  for nap in 0..14 {
    expect inspect_nap(edit twins, Hoop.all[nap % 7])
      == ["The Tepid Terror", "A Cold Open"][nap % 2]
  }
}

test "on a small phone's side, each hoop's bill keeps its headline, clear of the cat and the hoop" {
  set_time_limit(6m)
  var twins = Twins(is_touch: true)
  twins.tab.set_reduced_motion(true)
  for hoop in Hoop.all {
    twins.bask()
    twins.nap_under(hoop)
    for (width, height) in small_phones {
      twins.tab.resize(width, height)
      expect_clear_of(twins.tab, hoop)
      stage = twins.tab.bounding_box(css(".proscenium"))
      for word in twins.tab.bounding_boxes(css(".announcement svg")) {
        expect is_inside(word, stage) and word.height > 0.165 * stage.height
      }
    }
  }
}

// Not even the shade behind a bill may reach them. The cold naps' bills have the longest ribbons.
test "in any window, the whole of a bill is clear of the cat and her hoop" {
  set_time_limit(8m)
  (hoop, headline) = each(
    (Hoop.high_chair, "The Tepid Terror"),
    (Hoop.kettle, "A Cold Open"),
    (Hoop.chair, "The Bentwood Bound"),
    (Hoop.skillet, "The Flying Skillet"),
    (Hoop.kettle, "Encore!"),
  )
  var twins = Twins(is_touch: true)
  tab = copy twins.tab
  tab.set_reduced_motion(true)
  if headline is not ("The Tepid Terror" | "A Cold Open") { twins.pass_seconds(10) }
  if headline == "A Cold Open" { twins.pass_seconds(3) }
  if headline == "Encore!" {
    twins.fill(hoop)
    twins.stroll_to_sun()
    twins.pass_seconds(1)
  }

  twins.nap_under(hoop)
  expect tab.texts(css(".announcement h2")) == [headline]
  for (width, height) in supported_windows() {
    tab.resize(width, height)
    bill = tab.bounding_box(css(".announcement"))
    expect is_inside(bill, tab.bounding_box(css(".proscenium")))
    expect not cat_and_hoop(tab, hoop).any(box => box.overlaps(bill))
    for part in tab.bounding_boxes(css(".announcement :is(svg, .ribbon)")) {
      expect is_inside(part, bill)
    }
  }
}
