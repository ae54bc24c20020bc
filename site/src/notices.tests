import test_tabs { BrowserTab, css, wait }
import ./playing { start_work }

with test_tabs

const fares_first = "Take everyone's fare before you drive on."

fn times_shown(tab: BrowserTab, text: Str) -> Int { tab.count(css(".toast"), showing: text) }

test "holding D with a fare unpaid says why once, and leaves the controls uncovered" {
  set_time_limit(60s)
  tab = start_work()
  tab.resize(1366, 768)
  tab.key_down("d")
  for _ in 0..15 { tab.key_repeat("d") }
  tab.key_up("d")
  expect times_shown(tab, fares_first) == 1

  notice = tab.bounding_box(css(".toast"))
  expect not tab.bounding_boxes(css(".pile, .controls button")).any(it => it.overlaps(notice))
}

test "quick taps on someone who hasn't paid say why once, and again when that has gone" {
  set_time_limit(60s)
  tab = start_work()
  tab.resize(390, 800)
  for _ in 0..6 { tab.tap("Pick Pa Coker") }
  expect times_shown(tab, "Take Pa Coker's fare first.") == 1
  wait(6s)
  expect tab.count(css(".toast")) == 0
  tab.tap("Pick Pa Coker")
  expect times_shown(tab, "Take Pa Coker's fare first.") == 1
}
