import test_tabs { css }
import ../playing { good_name, hand, start_work, work_the_first_day }

with test_tabs

test "the evening accounts for each note, and for each point of the good name" {
  tab = start_work()
  work_the_first_day(tab)
  expect tab.texts(css(".accounts tbody td")).chunks(6).map(row => row.join(" "))
    == ["₦100 1 2 2 0 1", "₦200 1 1 2 0 0", "₦500 0 4 0 0 4", "₦1,000 0 3 0 2 1"]
  expect tab.texts(css(".balance dd")) == ["₦300", "₦2,800", "₦3,100"]
  expect tab.texts(css(".opinions li small")) == ["Pa Coker, Chief Okafor and Ngozi", "Alhaja Risi"]
  expect tab.texts(css(".opinions li b")) == ["+6", "−1"]
  expect tab.is_visible("+5 today") and good_name(tab) == "+5"
  expect tab.texts(css(".outing p")) == [
    "Blessing and Alhaja Risi spend ten minutes at Yaba breaking ₦1,000. They try a shoe seller in Tejuosho market.",
    "Femi and Zainab spend ten minutes at CMS breaking ₦1,000. They try the ferry's ticket window.",
  ]

  tab.click("On to Tuesday")
  expect tab.is_visible("Day 2 of 12") and hand(tab) == "3 2 0 0"
}

test "change that was never given shows in the accounts, and on the next day's fare" {
  tab = start_work()
  for stop in ["Maryland", "Yaba", "CMS"] {
    tab.click("Take all fares")
    tab.click("Drive to {stop}")
    tab.click("Drive anyway")
  }

  expect tab.texts(css(".balance dd")) == ["₦300", "₦2,800", "₦2,600", "₦5,700"]
  expect tab.is_visible("You joined nobody today, so there will be nothing to hear about.")
  tab.click("On to Tuesday")
  expect tab.has_text(css(".rider[data-person=blessing]"), "You still owe ₦700")
}
