import test_tabs { BrowserTab, css }
import ../playing { is_aboard, open_old_save, open_saved, open_with, save_with }
import ../rules/cast { Person }
import ../rules/days { Day }
import ../rules/game { Game }
import ../rules/meeting { Stage }
import ../rules/players
import ../words/gist

with test_tabs

// The matchmaker joins Blessing to Alhaja on the first day, and again when it can.
fn open_as_blessing_returns(stage: Stage) -> BrowserTab {
  open_saved(
    played => is_aboard(played, :blessing, has_paid: false)
      and players.all_stories(played)
        .any(it => it.after == stage and it.couple.has(:blessing) and it.teller is none)
  )
}

test "a returning rider tells what happened as they pay, and not before" {
  tab = open_as_blessing_returns(:on_trial)
  expect tab.is_visible(css("[data-person=blessing] .has-news"))
  expect not tab.screen().contains("Job trial")

  tab.click("Take Blessing's fare")
  expect tab.texts(css(".news h3")) == ["Blessing on Alhaja Risi"]
  expect tab.texts(css(".news small")) == ["Day 1, ₦1,000 at Yaba"]
  expect tab.screen().contains("Job trial")
  expect tab.has_text(css(".news blockquote"), "I just told Alhaja Risi that her sleeve")
  tab.click("Back to work")
  expect not tab.is_visible(css(".news"))
    and not tab.is_visible(css("[data-person=blessing] .has-news"))
}

test "a job grants two wishes, once it has been heard of" {
  tab = open_as_blessing_returns(:hired)
  expect tab.texts(css("[data-person=blessing] .wish")) == ["Wants work as a tailor"]
  before = tab.texts(css(".wishes dd"))
  tab.click("Take Blessing's fare")
  tab.press("escape")
  expect tab.texts(css("[data-person=blessing] .wish")) == ["Works for Alhaja Risi"]
  expect (before, tab.texts(css(".wishes dd"))) == (["0 of 16"], ["2 of 16"])
}

test "a double click doesn't close the news unread" {
  tab = open_as_blessing_returns(:on_trial)
  tab.double_click("Take all fares")
  expect tab.is_visible(css(".news"))
}

test "the news puts a job before the small talk, and says who now owes a favor" {
  // Terna, Musa and Funke shared a note, and none of them has paid a fare since.
  tab = open_saved(it => it.day.number() == 8 and is_aboard(it, :funke, has_paid: false), seed: 9)
  expect tab.count(css(".rider:is([data-person=musa], [data-person=funke]) .favor")) == 0
  tab.click("Take Barrister Funke's fare")
  expect tab.texts(css(".news h3")) == ["Barrister Funke on Musa", "Barrister Funke on Terna"]
  expect tab.texts(css(".news .favor-status")) == [
    "Musa now owes you a favor: break a note.",
    "Barrister Funke now owes you a favor: break a note.",
  ]
  tab.click("Back to work")
  expect tab.count(css(".rider:is([data-person=musa], [data-person=funke]) .favor")) == 2
}

test "a wish that comes out on the last Sunday leads the news, too late for its favor" {
  set_time_limit(60s)
  tab = open_saved(it => it.day == :last_run and it.trip.is_over(), seed: 5)
  tab.click("On to the last Sunday")
  expect tab.has_text(css(".news .story:first-of-type + .favor-status"), "too late to call in")
  tab.press("escape")
  expect not tab.is_visible(css(".news")) and tab.is_visible(css(".ending"))
}

fn favor_lines(tab: BrowserTab) -> List<Text> { tab.texts(css(".news .favor-status")) }

test "on the last day it's too late to send word, and there's no next ride" {
  set_time_limit(60s)
  tab = open_old_save(126)
  tab.click("Take all fares")
  expect favor_lines(tab) == ["Pa Coker owes you a favor, too late to call in."]
  tab.click("Back to work")
  tab.click("Drive to Maryland")
  expect tab.has_text(
    css("dialog"),
    "You'll still owe ₦2,200, and there's no next ride to put it right.",
  )
}

test "on the last day there's time for a favor from someone who is aboard or still to board" {
  set_time_limit(60s)
  tab = open_with(save_with(1, players.moves_until(1, it => it.is_over)[..124]))
  expect tab.is_visible("Day 12 of 12")
  expect tab.has_text(css("[data-person=tunde]"), "Boards at Maryland")
  tab.click("Take all fares")
  expect favor_lines(tab) == [
    "Tunde now owes you a favor: break a note.",
    "Chief Okafor now owes you a favor: break a note.",
  ]
}

test "Sunday's news doesn't speak of another meeting, though The regulars goes on doing so" {
  set_time_limit(60s)
  tab = open_saved(it => it.day == :last_run and it.trip.is_over())
  tab.click("On to the last Sunday")
  expect tab.texts(css(".news h3")) == ["Pa Coker on Musa"]
  expect tab.texts(css(".news .story .aside")) == ["They got talking."]

  tab.click("And what do they call me?")
  expect tab.texts(css(".day dt, .day dd")) == ["Sunday", "At rest"]
  tab.click("The regulars")
  story = tab.texts(css(".story h3")).find("Pa Coker on Musa") else panic("it isn't listed")
  expect tab.texts(css(".story .aside"))[story]
    == "They got talking. One more meeting would make them friends."
}

// Plays on to the end, and looks for a moment when nothing but a feud would hold up this favor.
fn gets_a_chance_to_ask(take played: Game, person: Person) -> Bool {
  while not played.is_over {
    if played.objection_of(person) is none | some(:in_feud(_)) { return true }
    played.play(players.cashier(played))
  }

  false
}

test "the news offers a favor on the last day just if there will be a chance to ask" (seed: Int) {
  set_time_limit(120s)
  moves = players.moves_until(seed, it => it.is_over)
  var played = Game(seed)
  for at, move in moves {
    heard_before = played.heard()
    played.play(move)
    granted = progress.news_since(heard_before, played.heard()).flat_map(news => news.granted)
    if granted.is_empty() or played.day.number() < 11 or played.is_over { continue }

    tab = open_with(save_with(seed, moves[..at]))
    tab.click("Take all fares")
    expect favor_lines(tab)
      == granted.map(person => if played.day.number() < 12 or gets_a_chance_to_ask(played, person) {
        "{person.label} now owes you a favor: {thanks.favor_of(person)}."
      } else {
        "{person.label} owes you a favor, too late to call in."
      })

    tab.close()
  }
}

test "driving on speaks of a next ride on just the days that have one" {
  set_time_limit(120s)
  day = each(Day.all)
  tab = open_saved(
    played => played.day == day
      and played.trip.aboard().all(seat => seat.has_paid)
      and played.trip.aboard()
        .any(seat => seat.owed() > 0 and seat.ticket.to == played.trip.stop.next())
  )
  tab.press("d")
  expect tab.has_text(css("dialog"), ", and they'll ask for it when they next ride.")
    == (day.number() < 12)
}

fn speaks_of_a_later_meeting(sentence: Str) -> Bool {
  sentence.lower_ascii().words().list().any(word => word is "next" | "another" | "more" | "will")
}

test "Sunday's reasons are those of any other day, less what they say of later meetings" {
  set_time_limit(120s)
  seed = each(-14, 1, 2, 5, 33, 35, 36, 39)
  moves = players.moves_until(seed, it => it.day == :last_run and it.trip.is_over())
  usual = players.all_stories(game.replay(seed, moves))
    .filter(story => story.teller is none)
    .map(story => gist.reason(story).replace(". ", ".\n").lines().map(line => Text(line)))

  tab = open_with(save_with(seed, moves))
  tab.click("On to the last Sunday")
  expect tab.texts(css(".news .story .aside")).sorted()
    == usual
      .map(sentences => sentences.filter(it => not speaks_of_a_later_meeting(it)).join(" "))
      .sorted()
}
