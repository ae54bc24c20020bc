import test_tabs { BrowserTab, css, role }
import ../playing { account, hand, open_saved, pick, put_save, save_of, start_work }
import ../rules/players
import ../rules/route { Stop }

with test_tabs

fn with_fares_in() -> BrowserTab {
  tab = start_work()
  tab.click("Take all fares")
  tab
}

fn picked(tab: BrowserTab) -> List<Text> { tab.texts(css(".who[aria-pressed=true] b")) }

test "two people owed ₦500 each share ₦1,000, and get off holding it" {
  tab = with_fares_in()
  pick(tab, ["Femi", "Zainab"])
  expect tab.texts(css(".sum")) == ["₦500 + ₦500 = ₦1,000"]
  expect tab.texts(css(".hunches li")) == ["Femi and Zainab should get on."]
  tab.click("Join them with ₦1,000")
  expect hand(tab) == "3 1 1 2" and picked(tab).is_empty()
  expect account(tab, "femi") == "Has ₦500 of this, with Zainab"

  for stop in ["Maryland", "Yaba", "CMS"] {
    if stop != "Maryland" { tab.click("Take all fares") }
    expect tab.count(css(".shared-note")) == 0
    tab.click("Drive to {stop}")
    tab.click("Drive anyway")
  }

  expect tab.texts(css(".shared-note text")) == ["1000"]
}

test "the odd part is paid first, and all of it can be taken back" {
  tab = with_fares_in()
  tab.click("Pay Pa Coker")
  tab.click("Drive to Maryland")
  tab.click("Take all fares")
  expect tab.is_disabled("Take it back") and hand(tab) == "2 1 3 3"
  pick(tab, ["Femi", "Chief Okafor"])
  expect tab.texts(css(".hunches .bad")) == ["Chief Okafor and Femi will clash."]
  expect tab.has_text(css(".top-up"), "First pay Femi ₦100")
  tab.click("Join them with ₦500")
  expect hand(tab) == "1 1 2 3" and account(tab, "femi") == "Has ₦400 of this, with Chief Okafor"
  tab.click("Take it back")
  expect hand(tab) == "2 1 3 3" and account(tab, "femi") == "Owed ₦500"
  expect tab.is_disabled("Take it back")
}

test "a group that no note fits isn't offered a join" {
  tab = with_fares_in()
  tab.click("Pay Blessing")
  tab.click("Pay Pa Coker")
  tab.click("Drive to Maryland")
  tab.click("Take all fares")
  pick(tab, ["Femi", "Chief Okafor"])
  expect tab.is_visible(css(".no-fit")) and not tab.is_visible(css(".join"))
}

test "picking someone for another stop starts a new group" {
  tab = with_fares_in()
  pick(tab, ["Pa Coker", "Blessing"])
  expect picked(tab) == ["Blessing"] and not tab.is_visible(css(".join"))
  pick(tab, ["Femi", "Zainab", "Femi"])
  expect picked(tab) == ["Zainab"]
}

test "picks don't last into a day that another tab has played on to" {
  tab = with_fares_in()
  pick(tab, ["Femi", "Zainab"])

  // They're both aboard and owed change again, but now for different stops.
  later = save_of(
    it => it.day.number() == 2 and it.trip.aboard().all(seat => seat.has_paid),
    player: players.troublemaker,
  )
  put_save(tab, later)
  expect tab.is_visible(css("[data-stop=maryland] .is-owed[data-person=zainab]"))
  expect tab.is_visible(css("[data-stop=cms] .is-owed[data-person=femi]"))
  expect picked(tab).is_empty() and not tab.is_visible(css(".join"))
}

test "nobody stays picked once another tab has driven on or started over, however this one learns" {
  set_time_limit(120s)
  (seed, day, stop) = each((1, 1, Stop.maryland), (1, 3, Stop.ojota), (2, 1, Stop.ojota))
  is_heard = each(true, false)
  tab = open_saved(it => it.trip.aboard().all(seat => seat.has_paid))
  pick(tab, ["Femi", "Zainab"])
  later = save_of(
    it => (it.day.number(), it.trip.stop) == (day, stop)
      and it.trip.aboard().all(seat => seat.has_paid),
    seed: seed,
    player: players.troublemaker,
  )

  put_save(tab, later, is_heard: is_heard)
  if not is_heard { tab.click("Join them with ₦1,000") }
  expect tab.is_visible(css(".is-owed:is([data-person=femi], [data-person=zainab])"))
  expect picked(tab).is_empty()
}

test "notes can be handed over one at a time, and a wrong one is refused with the reason" {
  tab = with_fares_in()
  tab.click("Hand over ₦100")
  expect tab.is_visible("First pick a passenger who is owed change.")
  pick(tab, ["Blessing"])
  tab.click("Hand over ₦1,000")
  expect tab.is_visible("That note is more than they're owed.")
  tab.click("Hand over ₦200")
  expect account(tab, "blessing") == "Owed ₦500" and tab.is_disabled("Hand over ₦200")

  pick(tab, ["Femi", "Zainab"])
  tab.click("Hand over ₦500")
  expect tab.is_visible("A shared note has to equal their change exactly.")
  expect hand(tab) == "3 0 1 3"
  tab.click("Hand over ₦1,000")
  expect hand(tab) == "3 0 1 2"
}

test "only someone who is owed change can be picked" {
  tab = start_work()
  pick(tab, ["Femi", "Musa"])
  expect tab.is_visible("Take Femi's fare first.")
    and tab.is_visible("Musa doesn't board until Maryland.")
  tab.click("Take all fares")
  pick(tab, ["Sergeant Bassey"])
  expect picked(tab).is_empty()
  pick(tab, ["Femi", "Zainab"])
  tab.click("Pay Femi")
  expect picked(tab) == ["Zainab"]
}

test "two who have met before are marked as such, on their cards and in the hunch" {
  tab = open_saved(played => {
    both =
      played.trip.aboard().filter(it => it.ticket.person is :blessing | :alhaja and it.owed() > 0)
    played.day != :first_day and both.size == 2 and both[0].ticket.to == both[1].ticket.to
  })

  expect tab.texts(css("[data-person=blessing] .tie")) == ["Job trial · Alhaja Risi"]
  pick(tab, ["Blessing", "Alhaja Risi"])
  expect tab.texts(css(".hunches li")) == ["Blessing and Alhaja Risi have met before: job trial."]
}

const bound_for_cms: List<Text> = ["Femi", "Zainab", "Chief Okafor", "Ngozi"]

// Nobody has had any change, so a join of all four who are left aboard needs a top-up.
fn open_at_yaba() -> BrowserTab {
  tab = with_fares_in()
  for stop in ["Maryland", "Yaba"] {
    tab.click("Drive to {stop}")
    tab.click("Drive anyway")
    tab.click("Take all fares")
  }

  tab
}

fn is_in_sight(tab: BrowserTab, target: Str, window_height: Int) -> Bool {
  box = tab.bounding_box(target)
  middle = box.y + box.height / 2.0
  0.0 <= middle <= F64(window_height) and not box.overlaps(tab.bounding_box(css(".pouch")))
}

fn expect_each_button_in_sight(tab: BrowserTab, window_height: Int) {
  tab.focus(role(:tabpanel))
  for _ in 0..tab.count(css(".rider button")) {
    tab.press("tab")
    expect is_in_sight(tab, css(".rider :focus"), window_height)
  }
}

test "on a phone that's held sideways, someone who was picked can be seen and let go" {
  set_time_limit(60s)
  tab = open_at_yaba()
  pick(tab, bound_for_cms)
  tab.resize(740, 300)
  tab.focus("Pick Zainab")
  expect is_in_sight(tab, "Pick Zainab", 300)
  tab.click("Pick Zainab")
  expect picked(tab) == ["Femi", "Chief Okafor", "Ngozi"]
}

test "the hand never hides the passenger's button that Tab has reached" {
  set_time_limit(120s)
  tab = open_at_yaba()
  (width, height) = each((740, 300), (360, 553), (360, 740), (1093, 614), (1280, 720))
  tab.resize(width, height)
  for name in bound_for_cms {
    tab.press_in("Pick {name}", "enter")
    expect_each_button_in_sight(tab, height)
  }
}

test "the hand leaves the passengers in sight at its tallest, with four large debts to top up" {
  set_time_limit(60s)
  tab = open_saved(
    it => it.day == :flood
      and it.trip.stop == :yaba
      and it.trip.aboard().all(seat => seat.has_paid),
    seed: 5,
    player: players.troublemaker,
  )

  tab.resize(360, 640)
  pick(tab, ["Ngozi", "Musa", "Tunde", "Femi"])
  expect tab.count(css(".top-up")) == 4
  expect_each_button_in_sight(tab, 640)
}

test "a phone has room for only some of a group's hunches, and shows those that are warnings" {
  set_time_limit(60s)
  tab = open_saved(
    it => it.day == :downpour
      and it.trip.stop == :yaba
      and it.trip.aboard().all(seat => seat.has_paid),
    seed: 3,
    player: players.troublemaker,
  )

  tab.resize(390, 800)
  pick(tab, ["Femi", "Zainab", "Sergeant Bassey", "Ekaette"])
  list = tab.bounding_box(css(".hunches"))
  warnings = tab.bounding_boxes(css(".hunches .bad"))
  expect warnings.size == 3
  expect warnings.all(line => line.y + line.height <= list.y + list.height)
}
