import test_tabs { css }
import ../playing { start_work }

with test_tabs

test "the help explains the waits, the favors and what The Legend takes" {
  tab = start_work()
  tab.click("How to play")
  expect tab.texts(css(".tempers dd"))
      .map(it => it.cut_text("Waits ").1?.cut_text(" stop").0 else "")
    == ["two", "one", "two", "no", "no"]
  expect tab.texts(css(".help li b"))[3..] == ["Break a note.", "Keep the change.", "Send word."]
  expect tab.has_text(css(".help"), "Once you've chosen two, a hunch says where they stand")
  expect tab.has_text(css(".help"), "all sixteen wishes and end with a good name of +30 or more")
}
