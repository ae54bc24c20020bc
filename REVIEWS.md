# Reviews

## 2027-01-08, at 1aadbf3
**No bug found.** All of this was tried on the built page, in Chromium.

- Sixty random fortnights, played by the page's buttons, against a separate model of the rules: the
  hand, debts, joins and taking them back, favors, news, good name, totals and verdict. Each time that
  word was sent, the hunches about all 120 pairs were compared too. Nothing differed. None of those
  games ended as The Legend or The Central Bank.
- What a second press would land on, through a whole fortnight, on a phone and a laptop. Double taps on
  "Work another two weeks", and the keys while a dialog is open.
- Two tabs, full storage, a save that's cut short or empty, extreme seeds, dark mode and small screens.

### For the owner to decide
1. **A hunch can promise a wish that's already on its way, and so waste the favor.** README.md names this
   gap. It holds even for two who are still aboard with the note that you gave them. In the tests' game
   (seed 1, `players.matchmaker`, 62 moves), Musa and Barrister Funke have just been joined on day 6.
   Sister Joy's hunch about them says "Now: Job trial", "Should bring: Hired" and "Would grant a wish for
   Musa and Barrister Funke". Send word, and on day 7 they tell you that they're hired already. At the
   first chance to send word in 150 such games, 25 of the 494 hunches that promised a wish were out of
   date through an untold story. Should the hunch say that two have shared a note since you last heard?
   The player knows that much already.
2. **Two who were sent for can't always be joined.** Nothing promises it, but the favor is then spent
   for nothing. In those 150 games I sent for each pair that had a job, a romance or a wish in view, and
   kept every note of the next day for them. No note fitted 1 of 1,059 pairs, or 4 of the 172 that needed
   someone gentle along. With seed 79, on day 11, Tunde and Chief Okafor are owed ₦1,500 and ₦800, and
   there's no ₦100 in hand.
3. **Open news outlives its game.** Leave the news open in one tab, and start again in another. The first
   tab moves to "Day 1 of 12", but still says "Blessing now owes you a favor: break a note." Closing the
   news puts it right, and the save is unharmed.

## 2027-01-09, at cbc0b80
**One bug found,** in what a screen reader is told. I looked where the review above didn't, on the built
page, in Chromium.

### The bug
1. **A screen reader is told that a granted wish is still open.**
   - Input: save seed 5 and the first 127 moves of site/src/saved_fortnight.json under "fortnight", and
     reload. It's day 12. Read the button "Pick Zainab" in Chromium's accessibility tree.
   - Right answer: that she's engaged to Femi. Her card shows "✓ Engaged to Femi", and the player chooses
     whom to join by who still wants what.
   - What it did: the button's description is "Shy. Hopes for a husband". Ten of the eleven cards are
     wrong in this way. Blessing, who works for Alhaja Risi, is "Chatty. Wants work as a tailor", and is
     so by day 4 (37 moves). The true words are inside the button, but in neither its name nor its
     description, which are what's announced when it gets the focus. Those also leave out the card's
     ties, such as "Smitten · Ngozi". I read the tree, and didn't listen with a real screen reader.

### Also tried, with nothing wrong
- Twenty random fortnights played on a build of the first release (657d323), and loaded into this one.
  The totals, good name, fates and each story's teller and outcome were the same.
- The two verdicts that the last review never reached. The Legend came at +30 and not at +29, also where
  Sunday's news tipped it. The Central Bank came at ₦6,200, and at ₦45,800 from never giving change.
- The reasons given for 2,194 stories in 30 games, read against the stages before and after.
- A phone with debts of over ₦5,000 on a card. With the processor slowed four times, no press that I
  timed took over half a second, there or late in a game of 101 stories.
- The shortcuts after the focused button has gone, high-contrast colors, closing and reopening the
  browser, and storage that's blocked outright, where the game plays to its end and says it isn't saved.

### For the owner to decide
1. **A browser that's killed loses the latest moves, without a word.** I played to day 7 (80 moves) in
   about a minute, and killed Chromium. It reopened on day 2 (11 moves). A person plays more slowly, and
   would lose less. `stet doc PAGES.saving` says that up to a minute can go. Does "never dropped without
   a word" cover a crash?
2. **Holding D buries the controls.** While a fare is unpaid, each repeat of the key adds a warning. At
   1366 by 768, half a second's worth makes 15 of them, which cover the hand and "Take all fares" for
   about five seconds.
3. **Day 12 promises what can't happen.** Driving on says "they'll ask for it when they next ride", though
   there's no next ride and the debt now counts toward the verdict. The news says "Pa Coker now owes you
   a favor: send word.", though word never goes out on the last day. Only Sunday's news adds "too late".
