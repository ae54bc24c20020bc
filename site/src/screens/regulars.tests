import test_tabs { css }
import ../playing { open_saved, start_work, work_the_first_day }
import ../rules/players

with test_tabs

test "nothing is drawn or listed until it has been heard" {
  tab = start_work()
  work_the_first_day(tab)
  tab.click("The regulars")
  expect tab.count(css(".knot")) == 16
  expect tab.count(css(".thread")) == 0 and tab.count(css(".story")) == 0
  tab.click("About Femi")
  expect tab.is_visible("You've heard nothing about Femi yet.")
}

test "each pair has one line, for the latest that was heard of them" {
  tab = open_saved(
    played => players.all_stories(played).any(it => it.after == :hired and it.teller is not none)
  )
  tab.click("The regulars")
  job = css(`.thread[data-tie^="blessing alhaja"]`)
  expect tab.count(job) == 1 and tab.attribute(job, "data-tie") == "blessing alhaja hired"
  expect tab.count(css(`.tone-work.is-lasting`)) == 1
  expect tab.texts(css(".knot.is-granted span")) == ["Blessing", "Alhaja Risi"]

  // Blessing is a quarter of the way round the ring, and Alhaja is a sixteenth further on.
  points = (tab.attribute(job, "d") else "").replace("M", "").split(' ').list()
  ends = [0, 1, 4, 5].map(at => points[at].to_float()?.round())
  expect ends == [92.0, 50.0, 89.0, 66.0]

  tab.click("About Blessing")
  expect tab.texts(css(".story .stage")).map(it => it.lower_ascii()) == ["hired", "job trial"]
  expect tab.count(css(".thread:not(.is-dimmed)")) == 1
  tab.click("About Blessing")
  expect tab.count(css(".is-dimmed")) == 0 and tab.count(css(".story")) > 2
}

test "a profile says what the person is owed" {
  tab = start_work()
  tab.click("Take all fares")
  tab.click("The regulars")
  tab.click("About Blessing")
  expect tab.is_visible("You owe Blessing ₦700.")
}

test "the regulars show who owes which favor, and who has done theirs" {
  tab = open_saved(it => it.used_favors.size == 1, player: players.collector)
  tab.click("The regulars")
  expect tab.texts(css(".favors-earned dt")) == ["Break a note"]
  expect tab.texts(css(".favors-earned p")) == ["Unused: Blessing", "Used: Alhaja Risi"]

  for (name, shown) in [
    ("Blessing", "Owes you a favor: break a note"),
    ("Alhaja Risi", "Favor used: break a note"),
    ("Tunde", ""),
  ] {
    tab.click("About {name}")
    expect tab.texts(css(".profile .favor-status")).join("") == shown
  }
}
