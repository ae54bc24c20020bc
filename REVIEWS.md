# Reviews

## 2027-01-08, at 1aadbf3
**No bug found.** All of this was tried on the built page, in Chromium.

- Sixty random fortnights, played by the page's buttons, against a separate model of the rules: the
  hand, debts, joins and taking them back, favors, news, good name, totals and verdict. Each time that
  word was sent, the hunches about all 120 pairs were compared too. Nothing differed. None of those
  games ended as The Legend or The Central Bank.
- What a second press would land on, through a whole fortnight, on a phone and a laptop. Double taps on
  "Work another two weeks", and the keys while a dialog is open.
- Two tabs, full storage, a save that's cut short or empty, extreme seeds, dark mode and small screens.

### For the owner to decide
1. **A hunch can promise a wish that's already on its way, and so waste the favor.** README.md names this
   gap. It holds even for two who are still aboard with the note that you gave them. In the tests' game
   (seed 1, `players.matchmaker`, 62 moves), Musa and Barrister Funke have just been joined on day 6.
   Sister Joy's hunch about them says "Now: Job trial", "Should bring: Hired" and "Would grant a wish for
   Musa and Barrister Funke". Send word, and on day 7 they tell you that they're hired already. At the
   first chance to send word in 150 such games, 25 of the 494 hunches that promised a wish were out of
   date through an untold story. Should the hunch say that two have shared a note since you last heard?
   The player knows that much already.
2. **Two who were sent for can't always be joined.** Nothing promises it, but the favor is then spent
   for nothing. In those 150 games I sent for each pair that had a job, a romance or a wish in view, and
   kept every note of the next day for them. No note fitted 1 of 1,059 pairs, or 4 of the 172 that needed
   someone gentle along. With seed 79, on day 11, Tunde and Chief Okafor are owed ₦1,500 and ₦800, and
   there's no ₦100 in hand.
3. **Open news outlives its game.** Leave the news open in one tab, and start again in another. The first
   tab moves to "Day 1 of 12", but still says "Blessing now owes you a favor: break a note." Closing the
   news puts it right, and the save is unharmed.
