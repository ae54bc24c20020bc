import test_tabs { BrowserTab, css, wait }
import ./playing { pick, start_work }

with test_tabs

const fares_first = "Take everyone's fare before you drive on."

fn times_shown(tab: BrowserTab, text: Str) -> Int { tab.count(css(".toast"), showing: text) }

test "holding D with a fare unpaid says why once, and leaves the controls uncovered" {
  set_time_limit(60s)
  tab = start_work()
  tab.resize(1366, 768)
  tab.key_down("d")
  for _ in 0..15 { tab.key_repeat("d") }
  tab.key_up("d")
  expect times_shown(tab, fares_first) == 1

  notice = tab.bounding_box(css(".toast"))
  expect not tab.bounding_boxes(css(".pile, .controls button")).any(it => it.overlaps(notice))
}

test "quick taps on someone who hasn't paid say why once, and again when that has gone" {
  set_time_limit(60s)
  tab = start_work()
  tab.resize(390, 800)
  for _ in 0..6 { tab.tap("Pick Pa Coker") }
  expect times_shown(tab, "Take Pa Coker's fare first.") == 1
  wait(6s)
  expect tab.count(css(".toast")) == 0
  tab.tap("Pick Pa Coker")
  expect times_shown(tab, "Take Pa Coker's fare first.") == 1
}

test "a refusal that's repeated late still has its full time, and only the one button" {
  tab = start_work()
  tab.press("d")
  wait(4s)
  tab.press("d")
  wait(4s)
  expect tab.texts(css(".toast")) == ["{fares_first} ×"]
    and tab.texts(css(".toast button")) == ["×"]
  wait(2s)
  expect tab.count(css(".toast")) == 0
}

test "a fourth hint crowds out the oldest, and never a warning" {
  tab = start_work()
  tab.press("d")
  pick(tab, ["Pa Coker", "Femi", "Zainab", "Musa"])
  expect tab.texts(css(".toast")) == [
    "Musa doesn't board until Maryland. ×",
    "Take Zainab's fare first. ×",
    "Take Femi's fare first. ×",
    "{fares_first} ×",
  ]
}

// Each of these is refused before the first fare is taken.
table Press | target: Str      | answer: Str {
  pa_coker  | "Pick Pa Coker"  | "Take Pa Coker's fare first."
  femi      | "Pick Femi"      | "Take Femi's fare first."
  zainab    | "Pick Zainab"    | "Take Zainab's fare first."
  musa      | "Pick Musa"      | "Musa doesn't board until Maryland."
  note      | "Hand over ₦100" | "First pick a passenger who is owed change."
}

type Step = press(Press) | drive | short_wait | long_wait | dismiss | point_at_notice
type Steps = List<Step> where it.size <= 20

// A notice can go early, by being dismissed or crowded out, or late, by having the pointer on it.
test "no notice shows twice, and each refusal says why, whatever came before" (steps: Steps) {
  set_time_limit(120s)
  tab = start_work()
  for step in steps {
    has_notice = tab.count(css(".toast")) > 0
    match step {
      :press(press) => {
        tab.press_in(press.target, "enter")
        expect tab.is_visible(press.answer)
      }
      :drive => {
        tab.press("d")
        expect tab.is_visible(fares_first)
      }
      :short_wait => wait(1s)
      :long_wait => wait(4s)
      :dismiss => if has_notice { tab.click(css(".toast:last-child [aria-label=Dismiss]")) }
      :point_at_notice => if has_notice { tab.hover(css(".toast:last-child")) }
    }

    shown = tab.texts(css(".toast"))
    expect Set.of(shown).size == shown.size
    expect tab.count(css(".toast[data-kind=info]")) <= 3
  }
}
