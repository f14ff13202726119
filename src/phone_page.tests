// What's in view on a small screen. These run in Chromium, since they need a layout.
import test_tabs { BoundingBox, BrowserTab, css }
import server/scenarios
import ../share/terms { Terms }
import ./helpers/contests { Invitee, grants_of, set_up }
import ./helpers/previews { try_grant }
import ./main { play }
import ./quintet { quintet }

with scenarios, test_tabs

// Each broadcaster pays 100 today. The waverers are "TV 01" and so on, and could pay anything. One
// more has confirmed, and can't pay more than 100.
fn open_preview(waverers: Int, width: Int, height: Int) -> BrowserTab {
  cost = 100 * (waverers + 1)
  var invitees = List.filled_by(waverers, i => {
    Invitee("TV {(i + 1).zero_pad(2)}", "Malta", :small, :ann, :wavering, cost)
  })

  invitees.push(Invitee("Aurora", "Norway", :small, :ann, :confirmed, 100))
  tab = set_up(Terms { cost }, invitees).producer.open_tab("/what-if")
  tab.resize(width, height)
  tab
}

// It has to be wholly in the window, and clear of the bars at its top and bottom.
fn is_in_view(tab: BrowserTab, height: Int, box: BoundingBox) -> Bool {
  bars = tab.bounding_boxes(css(".shell > header, .shell nav"))
  box.y >= 0.0 and box.y + box.height <= F64(height) and not bars.any(bar => bar.overlaps(box))
}

// Expects the tick and both figures to be in view, with neither figure over the tick.
fn expect_result_in_view(tab: BrowserTab, height: Int, tick: Str, remaining: Int, lost: Int) {
  tick_box = tab.bounding_box(tick)
  expect is_in_view(tab, height, tick_box)

  (texts, boxes) = (tab.texts(css("dl > div > *")), tab.bounding_boxes(css("dl > div > *")))
  var in_view = List<Text>()
  for i, box in boxes {
    if is_in_view(tab, height, box) and not box.overlaps(tick_box) { in_view.push(texts[i]) }
  }

  expect in_view.join(" ").contains("Remaining {remaining} ")
  expect "{in_view.join(" ")} ".contains("Newly priced out {lost} ")
}

test "on a phone, ticking a waverer shows the result without scrolling" {
  set_time_limit(2m)
  play(() => {
    tab = open_preview(5, 390, 800)
    for tick in ["TV 01 leaves", "TV 05 leaves"] {
      expect is_in_view(tab, 800, tab.bounding_box(tick))
      tab.click(tick)
      expect tab.is_checked(tick)
      expect_result_in_view(tab, 800, tick, remaining: 4, lost: 1)
      tab.click(tick)
      expect_result_in_view(tab, 800, tick, remaining: 6, lost: 0)
    }

    expect is_in_view(tab, 800, tab.bounding_box(css("h1")))
  })
}

// The list is longer than any of these windows. The keyboard scrolls no further than it has to, so
// it leaves each tick at the window's edge, where it's likeliest to be covered or pushed out.
test "in any narrow window, each tick of a long list is seen together with its result" {
  set_time_limit(10m)
  play(() => {
    (width, height) = each((390, 800), (320, 568), (800, 390), (959, 800))
    tab = open_preview(12, width, height)
    tab.focus("TV 01 leaves")
    for key in ["tab", "shift+tab"] {
      for step in 1..12 {
        tab.press(key)
        tick = "TV {(if key == "tab" { 1 + step } else { 12 - step }).zero_pad(2)} leaves"
        expect tab.is_focused(tick)
        for (remaining, lost) in [(11, 1), (13, 0)] {
          tab.press("space")
          expect_result_in_view(tab, height, tick, remaining, lost)
        }
      }
    }
  })
}

test "on a phone, nothing covers a control that the keyboard reaches, and Start over works" {
  set_time_limit(5m)
  play(() => {
    tab = open_preview(12, 390, 800)
    tab.click("TV 01 leaves")
    tab.focus(css("tbody a", text: "TV 12"))
    while not tab.is_focused("Start over") {
      tab.press("shift+tab")
      focused = tab.bounding_box(css("main :focus"))
      if focused.height > 800.0 { continue }  // The table of fees takes the focus too.
      expect is_in_view(tab, 800, focused)
      expect not tab.bounding_boxes(css("dl")).any(figures => figures.overlaps(focused))
    }

    tab.click("Start over")
    expect not tab.is_checked("TV 01 leaves") and not tab.overflows_horizontally(css("main"))
  })
}

test "pressing the edge of a row that's mostly covered brings its tick into view" {
  set_time_limit(2m)
  play(() => {
    tab = open_preview(12, 390, 800)

    // The row's top goes to `y`, and it's pressed this far down.
    (y, down) = each((50.0, 54.0), (730.0, 6.0))
    row = css(".choice:nth-of-type(8)")
    tab.scroll_by(css("h1"), 0.0, tab.bounding_box(row).y - y)
    expect (tab.bounding_box(row).y - y).abs() < 1.0
    tab.point_at(row, 150.0, down)
    tab.pointer_down()
    tab.pointer_up()
    expect_result_in_view(tab, 800, "TV 08 leaves", remaining: 11, lost: 1)
  })
}

test "on a phone, a producer tries the offered raise and saves it, with the counts in view" {
  set_time_limit(2m)
  play(() => {
    team = quintet()
    tab = team.producer.open_tab("/what-if")
    tab.resize(390, 800)
    tab.click("Boreal leaves")
    expect_result_in_view(tab, 800, "Boreal leaves", remaining: 0, lost: 4)
    for (button, remaining, lost) in [("Try this raise", 0, 4), ("Save these grants", 4, 0)] {
      tab.focus(button)
      expect_result_in_view(tab, 800, button, remaining, lost)
      expect not tab.overflows_horizontally(css("html"))
      tab.click(button)
    }

    expect grants_of(team) == [0, 0, 0, 10, 0]
    try_grant(tab, "Delta", "9")
    expect_result_in_view(tab, 800, "Try this grant", remaining: 0, lost: 4)
    tab.click("Start over")
    for address in ["/fund", "/broadcasters/{team.ids["Delta"]}", "/"] {
      tab.visit(address)
      expect not tab.overflows_horizontally(css("html"))
    }
  })
}

// At this cost all twelve need a raise, so the result's own figures are far above Save.
test "the counts stay in view below a long list of tried grants" {
  set_time_limit(2m)
  play(() => {
    (width, height) = each((390, 800), (320, 568))
    tab = open_preview(11, width, height)
    tab.visit("/what-if?cost=24000")
    tab.focus("Try these raises")
    expect_result_in_view(tab, height, "Try these raises", remaining: 0, lost: 12)
    tab.click("Try these raises")
    tab.focus("Save these grants")
    expect_result_in_view(tab, height, "Save these grants", remaining: 12, lost: 0)
    expect not tab.overflows_horizontally(css("html"))
  })
}

test "a wide screen shows a preview's figures once, beside the ticks" {
  set_time_limit(2m)
  play(() => {
    tab = open_preview(5, 960, 800)
    tab.click("TV 05 leaves")
    expect tab.texts(css("dt")) == ["Remaining", "Newly priced out", "Fees"]
    expect_result_in_view(tab, 800, "TV 05 leaves", remaining: 4, lost: 1)
  })
}
