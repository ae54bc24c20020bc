import test_tabs { BrowserTab, css }
import ../playing { good_name, hand, open_saved, start_work }
import ../rules/cast { Person }
import ../rules/game
import ../rules/meeting { Stage }
import ../rules/money
import ../rules/players
import ../rules/ties

with test_tabs

test "the last Sunday counts what happened, including what nobody had told yet" {
  set_time_limit(60s)
  last_evening =
    game.replay(2, players.moves_until(2, it => it.day == :last_run and it.trip.is_over()))
  expect players.all_stories(last_evening)
    .any(story => story.teller is none and story.after == :friends)
  friendships = ties.pairs_among(Person.all).count(
    couple => players.all_stories(last_evening)
      .any(story => story.couple == couple and story.after == Stage.friends)
  )
  owed = money.naira(Person.all.sum(person => last_evening.owed_to(person)))

  tab = open_saved(it => it.day == :last_run and it.trip.is_over(), seed: 2)
  tab.click("On to the last Sunday")
  untold = players.all_stories(last_evening).count(story => story.teller is none)
  expect tab.count(css(".news .story")) == untold
  tab.click("And what do they call me?")
  expect tab.texts(css(".totals dd")) == ["4", "2", "{friendships}", "0", owed, good_name(tab), "0"]

  // In this game, the matchmaker finds something for everyone but the sergeant.
  expect tab.texts(css(".fates li:not(.is-granted) b")) == ["Sergeant Bassey"]
  expect tab.texts(css(".wishes dd")) == ["15 of 16"]
  expect tab.texts(css("[data-person=zainab] .wish")) == ["Engaged to Femi"]
  expect tab.has_text(css("[data-person=sergeant]"), "both sides of the board")

  tab.click("Work another two weeks")
  tab.click("Start over")
  expect tab.is_visible("Day 1 of 12") and hand(tab) == "1 1 0 0"
}

// How many verdicts, totals and fates are on the page.
fn ending_shown(tab: BrowserTab) -> List<Int> {
  [tab.count(css(".ending h2")), tab.count(css(".totals dd")), tab.count(css(".fates li"))]
}

type WayOut = button | escape | reload

test "the ending is out of sight until the last news is closed, or the page is reloaded" {
  set_time_limit(60s)
  tab = open_saved(it => it.day == :last_run and it.trip.is_over(), seed: 2)
  always(() => ending_shown(tab) == [0, 0, 0], () => tab.click("On to the last Sunday"))
  expect tab.has_text(css(".news"), "Day 12")

  match each(WayOut.all) {
    :button => tab.click("And what do they call me?")
    :escape => tab.press("escape")
    :reload => tab.reload()
  }

  expect ending_shown(tab) == [1, 7, 16] and not tab.is_visible(css(".news"))
}

test "with no news on the last Sunday, the ending shows at once" {
  set_time_limit(60s)
  tab = open_saved(it => it.day == :last_run and it.trip.is_over(), player: players.cashier)
  tab.click("On to the last Sunday")
  expect ending_shown(tab) == [1, 7, 16] and not tab.is_visible(css(".news"))
}

test "starting again can be called off" {
  tab = start_work()
  tab.click("Take all fares")
  tab.click("Start again")
  tab.press("escape")
  expect hand(tab) == "3 1 1 3"
}

test "feuds and debts are counted too" {
  set_time_limit(60s)
  finished = game.replay(1, players.moves_until(1, it => it.is_over, player: players.troublemaker))
  feuds =
    Set.of(players.all_stories(finished).filter(it => it.after == :feud).map(it => it.couple)).size
  owed = Person.all.sum(person => finished.owed_to(person))
  expect feuds > 0 and owed > 0

  tab = open_saved(it => it.is_over, player: players.troublemaker)
  expect tab.texts(css(".totals dd"))[3..]
    == ["{feuds}", money.naira(owed), "−{-finished.good_name()}", "0"]
  tab.click("Read the last of the gist")
  expect tab.count(css(`.thread[data-tie$=" feud"]`)) == feuds
}

test "the ending counts the favors that were used, and not those that were earned" {
  set_time_limit(60s)
  tab = open_saved(it => it.is_over, player: players.collector)
  expect tab.texts(css(".wishes dd")) == ["15 of 16"]
  expect tab.texts(css(".totals dd"))[5..] == [good_name(tab), "14"]
}
