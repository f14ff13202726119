// What's in view on a small screen. These run in Chromium, since they need a layout.
import calls { Edit }
import test_tabs { BoundingBox, BrowserTab, css }
import server/scenarios
import ../share/terms { Terms }
import ./account { signed_in }
import ./contest
import ./main { play }
import ./people { invited }
import ./trio { add_with_answer }

with scenarios, test_tabs

// Each broadcaster pays 100 today. The waverers are "TV 01" and so on, and could pay anything. One
// more has confirmed, and can't pay more than 100.
fn open_preview(waverers: Int, width: Int, height: Int) -> BrowserTab {
  (producer, ann, cost) = (signed_in("admin"), invited("ann"), 100 * (waverers + 1))
  _ = producer.send(Server.contest.set_terms(Edit.of(Terms {}, Terms { cost })))
  for n in 1..=waverers {
    _ = add_with_answer(producer, ann, "TV {n.zero_pad(2)}", "Malta", :wavering, cost)
  }

  _ = add_with_answer(producer, ann, "Aurora", "Norway", :confirmed, 100)
  tab = producer.open_tab("/what-if")
  tab.resize(width, height)
  tab
}

// It has to be wholly in the window, and clear of the bars at its top and bottom.
fn is_in_view(tab: BrowserTab, height: Int, box: BoundingBox) -> Bool {
  bars = tab.bounding_boxes(css(".shell > header, .shell nav"))
  box.y >= 0.0 and box.y + box.height <= F64(height) and not bars.any(bar => bar.overlaps(box))
}

// Expects the tick and both figures to be in view, with neither figure over the tick.
fn expect_result_in_view(tab: BrowserTab, height: Int, tick: Str, remaining: Int, lost: Int) {
  tick_box = tab.bounding_box(tick)
  expect is_in_view(tab, height, tick_box)

  (texts, boxes) = (tab.texts(css("dl > div > *")), tab.bounding_boxes(css("dl > div > *")))
  var in_view = List<Text>()
  for i, box in boxes {
    if is_in_view(tab, height, box) and not box.overlaps(tick_box) { in_view.push(texts[i]) }
  }

  expect in_view.join(" ").contains("Remaining {remaining} ")
  expect "{in_view.join(" ")} ".contains("Newly priced out {lost} ")
}

test "on a phone, ticking a waverer shows the result without scrolling" {
  set_time_limit(2m)
  play(() => {
    tab = open_preview(5, 390, 800)
    for tick in ["TV 01 leaves", "TV 05 leaves"] {
      expect is_in_view(tab, 800, tab.bounding_box(tick))
      tab.click(tick)
      expect tab.is_checked(tick)
      expect_result_in_view(tab, 800, tick, remaining: 4, lost: 1)
      tab.click(tick)
      expect_result_in_view(tab, 800, tick, remaining: 6, lost: 0)
    }

    expect is_in_view(tab, 800, tab.bounding_box(css("h1")))
  })
}
