import test_tabs { css, open_tab }
import ../playing { account, good_name, hand, open_saved, start_work }
import ../rules/players

with test_tabs

test "passengers are listed under their stop, with what they're holding" {
  tab = start_work()
  expect tab.texts(css("[data-stop=yaba] .name-line b")) == ["Blessing", "Alhaja Risi", "Musa"]
  expect account(tab, "blessing") == "Fare ₦300"
  expect tab.has_text(css("[data-person=alhaja] .account"), "Boards at Maryland")
  expect tab.texts(css("[data-stop=yaba] .account small"))
    == ["Will be owed ₦300", "Has the exact fare"]
  expect tab.attribute(css("[data-person=sergeant] .notes"), "aria-label") == "₦100 and ₦100"
  expect tab.texts(css("[data-person=alhaja] .wish")) == ["Needs a tailor"]
}

test "fares go into the hand, and the bus waits until they're all in" {
  tab = start_work()
  expect hand(tab) == "1 1 0 0"
  tab.click("Take Blessing's fare")
  expect hand(tab) == "1 1 0 1" and account(tab, "blessing") == "Owed ₦700"
  expect tab.is_disabled("Drive to Maryland")
  tab.click("Take all fares")
  expect hand(tab) == "3 1 1 3" and tab.texts(css(".pouch .total")) == ["₦4,000"]
  expect account(tab, "sergeant") == "Paid the exact fare"
  expect not tab.is_disabled("Drive to Maryland")
}

test "paying one passenger can leave no change for another" {
  tab = start_work()
  tab.click("Take all fares")
  expect tab.is_visible("Pay Pa Coker")
  tab.click("Pay Blessing")
  expect hand(tab) == "3 0 0 3" and account(tab, "blessing") == "Got ₦700 change"
  tab.click("Pay Pa Coker")
  expect hand(tab) == "0 0 0 3"
  expect tab.count(css(".no-change")) == 2 and not tab.is_visible("Pay Femi")
}

test "driving on costs what the page said it would" {
  tab = start_work()
  tab.click("Take all fares")
  tab.click("Pay Pa Coker")
  expect tab.texts(css(".outlook li")) == ["Blessing, Femi and Zainab can wait"]
  tab.click("Drive to Maryland")
  expect good_name(tab) == "+2"
  tab.click("Take all fares")
  expect tab.texts(css(".outlook li")) == [
    "Zainab can wait",
    "Femi and Chief Okafor will complain (−2)",
    "Blessing and Alhaja Risi will get off unpaid (−8)",
  ]
  tab.click("Drive to Yaba")
  expect tab.has_text(css("dialog"), "You'll still owe ₦1,000")
  tab.click("Drive anyway")
  expect good_name(tab) == "−8" and account(tab, "alhaja") == "Left, still owed ₦300"
  expect tab.texts(css(".protest")) == ["₦700!", "₦300!"]
  expect tab.count(css(".passenger")) == 4
  expect tab.texts(css(".rider:has(.mood-cross) .name-line b"))
    == ["Blessing", "Alhaja Risi", "Femi", "Chief Okafor"]
}

test "the conductor can think better of leaving someone unpaid" {
  tab = start_work()
  tab.click("Take all fares")
  tab.click("Drive to Maryland")
  tab.click("Go back")
  expect account(tab, "pa_coker") == "Owed ₦300" and good_name(tab) == "0"
}

test "the trip survives a reload, and two tabs share it" {
  tab = start_work()
  tab.click("Take all fares")
  tab.reload()
  expect hand(tab) == "3 1 1 3"

  tab.click("Drive to Maryland")
  other = open_tab("/")
  other.click("Pay Pa Coker")
  other.click("Drive to Maryland")
  other.click("Take all fares")
  tab.click("Drive anyway")
  expect tab.is_visible("Drive to Yaba") and hand(tab) == "2 1 3 3"
}

test "a large debt's notes stay inside the card" {
  tab = open_saved(
    it => it.day.number() == 9 and it.trip.stop == :maryland,
    player: players.troublemaker,
  )
  tab.resize(1280, 720)
  expect account(tab, "blessing") == "Owed ₦3,600" and tab.is_visible("Pay Blessing")
  expect not tab.overflows_horizontally(css(".rider[data-person=blessing]"))
}
