import test_tabs { BrowserTab, css }
import ../playing {
  account, finish_the_day, good_name, hand, open_saved, pick, start_work, work_the_first_day,
}
import ../rules/players

with test_tabs

test "the evening accounts for each note, and for each point of the good name" {
  tab = start_work()
  work_the_first_day(tab)
  expect tab.texts(css(".accounts tbody td")).chunks(6).map(row => row.join(" "))
    == ["₦100 1 2 2 0 1", "₦200 1 1 2 0 0", "₦500 0 4 0 0 4", "₦1,000 0 3 0 2 1"]
  expect tab.texts(css(".balance dd")) == ["₦300", "₦2,800", "₦3,100"]
  expect tab.texts(css(".opinions li small")) == ["Pa Coker, Chief Okafor and Ngozi", "Alhaja Risi"]
  expect tab.texts(css(".opinions li b")) == ["+6", "−1"]
  expect tab.is_visible("+5 today") and good_name(tab) == "+5"
  expect tab.texts(css(".outing p")) == [
    "Blessing and Alhaja Risi spend ten minutes at Yaba breaking ₦1,000. They try a shoe seller in Tejuosho market.",
    "Femi and Zainab spend ten minutes at CMS breaking ₦1,000. They try the ferry's ticket window.",
  ]

  tab.click("On to Tuesday")
  expect tab.is_visible("Day 2 of 12") and hand(tab) == "3 2 0 0"
}

test "two groups for one stop are shown apart, each with its own note" {
  tab = start_work()
  for stop in ["Maryland", "Yaba"] {
    tab.click("Take all fares")
    tab.click("Drive to {stop}")
    tab.click("Drive anyway")
  }

  tab.click("Take all fares")
  pick(tab, ["Chief Okafor", "Ngozi"])
  tab.click("Join them with ₦200")
  pick(tab, ["Femi", "Zainab"])
  tab.click("Join them with ₦1,000")
  expect account(tab, "ngozi") == "Has ₦100 of this, with Chief Okafor"
  expect account(tab, "zainab") == "Has ₦500 of this, with Femi"

  tab.click("Drive to CMS")
  expect tab.texts(css(".outing p")).map(line => line.cut('.').0) == [
    "Chief Okafor and Ngozi spend ten minutes at CMS breaking ₦200",
    "Femi and Zainab spend ten minutes at CMS breaking ₦1,000",
  ]
  expect tab.texts(css(".shared-note text")) == ["200", "1000"]
}

test "change that was never given shows in the accounts, and on the next day's fare" {
  tab = start_work()
  for stop in ["Maryland", "Yaba", "CMS"] {
    tab.click("Take all fares")
    tab.click("Drive to {stop}")
    tab.click("Drive anyway")
  }

  expect tab.texts(css(".balance dd")) == ["₦300", "₦2,800", "₦2,600", "₦5,700"]
  expect tab.is_visible("You joined nobody today, so there will be nothing to hear about.")
  tab.click("On to Tuesday")
  expect tab.has_text(css(".rider[data-person=blessing]"), "You still owe ₦700")
}

fn amount(text: Str) -> Int {
  text.replace("₦", "").replace(",", "").to_int() else panic("not an amount")
}

test "the balance still adds up when old debts have been carried in" {
  tab = open_saved(it => it.day.number() == 3 and it.trip.is_over(), player: players.cashier)
  [float, fares, owed_now, owed_before, handed_in] =
    tab.texts(css(".balance dd")).map(it => amount(it)) else panic("a line is missing")
  expect fares == 3 * 200 + (2 * 300 + 2 * 200) + (2 * 500 + 400 + 300)
  expect float + fares + owed_now - owed_before == handed_in
}

test "the small notes that the akara seller promises are there in the morning" {
  tab = open_saved(it => it.day == :flood and it.trip.is_over(), seed: 2)
  expect good_name(tab) == "+16"
  expect tab.has_text(
    css(".opinions"),
    "akara seller has heard good things, and will spare you ₦100",
  )

  // The owner provides nothing on that Friday.
  tab.click("On to Friday")
  expect hand(tab) == "1 0 0 0"
}

test "the last evening looks to Sunday's news, and to no other morning" {
  set_time_limit(60s)
  tab = open_saved(it => it.day == :last_run and it.trip.is_over())
  expect tab.is_visible("You'll hear what came of it on Sunday.")
  expect tab.is_visible(css(".opinions")) and not tab.screen().contains("akara seller")
}

test "an evening counts only that day's remarks" {
  tab = open_saved(it => it.day == :market and it.trip.is_over(), seed: 2)

  // This conductor's name stood at +6 the evening before.
  expect good_name(tab) == "0" and tab.is_visible("−6 today")
}

// On this Thursday, four people each break ₦1,000, and Ngozi says keep the change.
fn open_after_five_favors() -> BrowserTab {
  open_saved(it => it.day == :flood and it.trip.is_over(), player: players.collector)
}

test "the evening lists just that day's favors, and its table and balance still add up" {
  set_time_limit(60s)
  tab = open_after_five_favors()
  expect tab.texts(css(".favors-done p")) == [
    "Tunde broke ₦1,000.", "Chief Okafor broke ₦1,000.", "Musa broke ₦1,000.",
    "Barrister Funke broke ₦1,000.", "Ngozi let you keep ₦600.",
  ]
  expect tab.texts(css(".accounts thead th"))
    == ["Note", "Morning", "Taken", "Paid", "Shared", "Swapped out", "Swapped in", "Left"]
  expect tab.texts(css(".accounts tbody td")).chunks(8).map(row => row.join(" "))
    == ["₦100 4 2 0 0 0 4 10", "₦200 2 2 8 0 0 8 4", "₦500 0 1 3 0 0 4 2", "₦1,000 0 8 0 1 4 0 3"]
  expect tab.texts(css(".balance dt")) == ["Morning float", "Fares", "Gifts", "Handed to the owner"]
  expect tab.texts(css(".balance dd")) == ["₦800", "₦4,400", "₦600", "₦5,800"]
}

test "the evening says whom word went to" {
  tab = open_saved(it => it.day == :downpour and it.trip.is_over(), player: players.collector)
  expect tab.texts(css(".favors-done p")) == ["Sister Joy sent word to Ekaette and Mama Ejima."]
}

test "the table's eight columns fit, in a window of any width" {
  set_time_limit(120s)
  tab = open_after_five_favors()
  for width in [360, 600, 980, 1280] {
    tab.resize(width, 740)
    (sheet, table) = (tab.bounding_box(css(".accounts")), tab.bounding_box(css(".accounts table")))
    expect table.x + table.width <= sheet.x + sheet.width
    expect not tab.overflows_horizontally(css(".accounts td", text: "₦1,000"))
  }
}

test "warnings from the road never cover the evening's button, however the page is scrolled" {
  set_time_limit(120s)
  tab = open_saved(it => it.trip.stop == :yaba)
  tab.press("d")
  for name in tab.texts(css(".is-passed .name-line b"))[..3] {
    tab.press_in("Pick {name}", "enter")
  }

  expect tab.count(css(".toast")) == 4
  finish_the_day(tab)
  for (width, height) in [(1280, 720), (360, 740), (740, 300)] {
    tab.resize(width, height)
    for scrolled in [-1000.0, 180.0] {
      tab.scroll_by(css(".app"), 0.0, scrolled)
      (button, warnings) = (tab.bounding_box("On to Tuesday"), tab.bounding_boxes(css(".toast")))
      expect not warnings.is_empty() and not warnings.any(warning => warning.overlaps(button))
    }
  }
}
