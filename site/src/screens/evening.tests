import test_tabs { css }
import ../playing { account, good_name, hand, open_saved, pick, start_work, work_the_first_day }
import ../rules/players

with test_tabs

test "the evening accounts for each note, and for each point of the good name" {
  tab = start_work()
  work_the_first_day(tab)
  expect tab.texts(css(".accounts tbody td")).chunks(6).map(row => row.join(" "))
    == ["₦100 1 2 2 0 1", "₦200 1 1 2 0 0", "₦500 0 4 0 0 4", "₦1,000 0 3 0 2 1"]
  expect tab.texts(css(".balance dd")) == ["₦300", "₦2,800", "₦3,100"]
  expect tab.texts(css(".opinions li small")) == ["Pa Coker, Chief Okafor and Ngozi", "Alhaja Risi"]
  expect tab.texts(css(".opinions li b")) == ["+6", "−1"]
  expect tab.is_visible("+5 today") and good_name(tab) == "+5"
  expect tab.texts(css(".outing p")) == [
    "Blessing and Alhaja Risi spend ten minutes at Yaba breaking ₦1,000. They try a shoe seller in Tejuosho market.",
    "Femi and Zainab spend ten minutes at CMS breaking ₦1,000. They try the ferry's ticket window.",
  ]

  tab.click("On to Tuesday")
  expect tab.is_visible("Day 2 of 12") and hand(tab) == "3 2 0 0"
}

test "two groups for one stop are shown apart, each with its own note" {
  tab = start_work()
  for stop in ["Maryland", "Yaba"] {
    tab.click("Take all fares")
    tab.click("Drive to {stop}")
    tab.click("Drive anyway")
  }

  tab.click("Take all fares")
  pick(tab, ["Chief Okafor", "Ngozi"])
  tab.click("Join them with ₦200")
  pick(tab, ["Femi", "Zainab"])
  tab.click("Join them with ₦1,000")
  expect account(tab, "ngozi") == "Has ₦100 of this, with Chief Okafor"
  expect account(tab, "zainab") == "Has ₦500 of this, with Femi"

  tab.click("Drive to CMS")
  expect tab.texts(css(".outing p")).map(line => line.cut('.').0) == [
    "Chief Okafor and Ngozi spend ten minutes at CMS breaking ₦200",
    "Femi and Zainab spend ten minutes at CMS breaking ₦1,000",
  ]
  expect tab.texts(css(".shared-note text")) == ["200", "1000"]
}

test "change that was never given shows in the accounts, and on the next day's fare" {
  tab = start_work()
  for stop in ["Maryland", "Yaba", "CMS"] {
    tab.click("Take all fares")
    tab.click("Drive to {stop}")
    tab.click("Drive anyway")
  }

  expect tab.texts(css(".balance dd")) == ["₦300", "₦2,800", "₦2,600", "₦5,700"]
  expect tab.is_visible("You joined nobody today, so there will be nothing to hear about.")
  tab.click("On to Tuesday")
  expect tab.has_text(css(".rider[data-person=blessing]"), "You still owe ₦700")
}

fn amount(text: Str) -> Int {
  text.replace("₦", "").replace(",", "").to_int() else panic("not an amount")
}

test "the balance still adds up when old debts have been carried in" {
  tab = open_saved(it => it.day.number() == 3 and it.trip.is_over(), player: players.cashier)
  [float, fares, owed_now, owed_before, handed_in] =
    tab.texts(css(".balance dd")).map(it => amount(it)) else panic("a line is missing")
  expect fares == 3 * 200 + (2 * 300 + 2 * 200) + (2 * 500 + 400 + 300)
  expect float + fares + owed_now - owed_before == handed_in
}

test "the small notes that the akara seller promises are there in the morning" {
  tab = open_saved(it => it.day == :flood and it.trip.is_over(), seed: 2)
  expect good_name(tab) == "+16" and tab.has_text(css(".opinions"), "spare you ₦100")

  // The owner provides nothing on that Friday.
  tab.click("On to Friday")
  expect hand(tab) == "1 0 0 0"
}

test "an evening counts only that day's remarks" {
  tab = open_saved(it => it.day == :market and it.trip.is_over(), seed: 2)

  // This conductor's name stood at +6 the evening before.
  expect good_name(tab) == "0" and tab.is_visible("−6 today")
}
