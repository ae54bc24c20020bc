import test_tabs { BrowserTab, css, open_tab }
import ./playing { account, finish_the_day, good_name, hand, open_saved, pick, start_work }

with test_tabs

test "the first screen shows the bus and all of the regulars" {
  tab = open_tab("/")
  expect tab.attribute(css(".street"), "aria-label") == "The bus at Ojota, with 5 passengers"
  expect tab.count(css(".lineup li")) == 16
}

fn advises(tab: BrowserTab, words: Str) -> Bool { tab.has_text(css(".headline"), words) }

test "the driver's advice follows the player through the first day" {
  tab = start_work()
  expect advises(tab, "taking everyone's fare")
  tab.click("Take all fares")
  expect advises(tab, "Pa Coker gets off first")
  tab.click("Pay Pa Coker")
  expect advises(tab, "Femi and Zainab")
  pick(tab, ["Femi", "Zainab"])
  tab.click("Join them with ₦1,000")
  expect advises(tab, "Let Blessing wait")
  tab.click("Drive to Maryland")
  tab.click("Take all fares")
  expect advises(tab, "Alhaja needs a tailor")
}

test "the first day in README.md plays as it's shown there" {
  set_time_limit(60s)
  tab = start_work()
  tab.click("Take all fares")
  expect ["pa_coker", "femi", "zainab", "blessing"].map(person => account(tab, person))
    == ["Owed ₦300", "Owed ₦500", "Owed ₦500", "Owed ₦700"]
  tab.click("Pay Pa Coker")
  pick(tab, ["Femi", "Zainab"])
  expect tab.is_visible("Femi and Zainab should get on.")
  for press in ["Join them with ₦1,000", "Drive to Maryland", "Take all fares"] { tab.click(press) }
  expect account(tab, "alhaja") == "Owed ₦300"
  pick(tab, ["Blessing", "Alhaja Risi"])
  for press in [
    "Join them with ₦1,000",
    "Pay Chief Okafor",
    "Drive to Yaba",
    "Take Ngozi's fare",
    "Pay Ngozi",
    "Drive to CMS",
  ] {
    tab.click(press)
  }

  expect good_name(tab) == "+5"

  tab.click("On to Tuesday")
  finish_the_day(tab)
  tab.click("The regulars")
  expect tab.count(css(`.thread[data-tie="blessing alhaja on_trial"]`)) == 1
  expect tab.count(css(`.thread[data-tie="femi zainab smitten"]`)) == 1
}

test "the keys take fares, take notes back and drive, but only on the bus" {
  tab = start_work()
  tab.press("d")
  expect tab.is_visible("Take everyone's fare before you drive on.")
  tab.press("t")
  tab.click("Pay Pa Coker")
  tab.press("u")
  tab.press("u")
  expect account(tab, "pa_coker") == "Owed ₦300"
  tab.click("Pay Pa Coker")

  tab.click("The regulars")
  tab.press("d")
  tab.click("The bus")
  tab.press("?")
  tab.press("d")
  tab.click("Back to work")
  expect tab.is_visible("Drive to Maryland")
  tab.press("d")
  expect tab.is_visible("Drive to Yaba")
}

test "every screen fits a phone" {
  set_time_limit(60s)
  tab = open_saved(played => played.day.number() == 5 and played.trip.is_over())
  tab.resize(360, 740)
  for step in ["The regulars", "The bus", "On to Saturday", "Take all fares"] {
    expect not tab.overflows_horizontally(css("html"))
    tab.click(step)
  }

  expect not tab.overflows_horizontally(css("html"))
}

test "pressing things at random never breaks the page" {
  set_time_limit(120s)
  tab = open_saved(played => played.day.number() == 3)
  tab.run_random_steps(80)
}

test "the game can be played in a browser that can't save" {
  tab = open_tab("/")
  tab.set_storage_full(true)
  tab.click("Start work")
  tab.click("Take all fares")
  tab.click("Pay Pa Coker")
  expect hand(tab) == "2 0 1 3"
}

test "pressing things at random never breaks the page when there are favors to call in" {
  set_time_limit(120s)
  tab = open_saved(played => played.day.number() == 10)
  tab.run_random_steps(80)
}

test "the favors fit a phone" {
  set_time_limit(60s)
  tab = open_saved(played => played.objection_of(:terna) is none)
  tab.resize(360, 740)
  expect not tab.overflows_horizontally(css("html"))
  tab.click("Send word, as Terna's favor")
  tab.type("Send word to", "funke")
  expect not tab.overflows_horizontally(css("dialog.word"))
}
