# No Change, Go Together

A game in one web page. You're the conductor of a Lagos minibus, and you never have enough small
notes. Hand two strangers one ₦1,000 to split, and their ten minutes of looking for change may end
in a job, a wedding or a feud. You have twelve working days, and sixteen regulars who each want
something.

    stet run --watch    # serves it at http://127.0.0.1:8080
    stet test           # needs Node 22.15 or later, and Chromium; --scripts adds the crash test
    stet release        # writes the site to site/dist

It's written in Stet, whose pages are experimental. It has only been tried in Chromium.

## Playing
Take the fares at each stop. Then, for each passenger who is owed change:

- **Pay** them, if you have the notes.
- **Delay** them, by driving on. Later passengers bring more notes, and perhaps the right companion.
- **Join** them, by picking two or more who get off at the same stop and giving them one note.

When one of them next pays a fare, you hear what came of it. The driver talks you through the first
day, and the ? button explains the temperaments. The game is saved in the browser as you go.

A screen reader calls each passenger's button "Pick Zainab", and then says all that it shows: their
temperament, their wish as it now stands, who sent for them, and their ties.

## Favors
Once you've heard that someone's wish is granted, they owe you one favor in the whole fortnight. Call
it in from their card, while they're aboard and have paid their fare. They won't do it while they're
in a feud with anyone, and a truce frees it. One that's refused says why, and changes nothing.

- Whoever was hired, or has hired, **breaks a note** in hand. ₦500 becomes two ₦200s and a ₦100, and
  ₦1,000 becomes those and a ₦500. It isn't a payment to them.
- Whoever is engaged says **keep the change**. All that they're still owed, old debt included, becomes
  a gift, and no note moves. They must be owed something, and get off as if paid properly.
- Whoever needed a friend **sends word** to any two regulars, the sender allowed. On the next working
  day both ride to one stop, and neither has the exact fare, even if fewer passengers then do. They
  come as well as the two pairs that luck sends, and are the first to get gentle company if they would
  fight. The bus still has eleven seats. Word goes out once a day at most, and never on the last day.

Whoever does a favor says a line of their own, which stays on their card for the day. The evening lists
the day's favors, and has columns for swapped notes and a line for gifts on days when there were any.

### A hunch before word is sent
Once two different people are chosen, these lines show under the lists, with names in the cast's order.

1. Where the two stand: "Now: Feud".
2. What sharing a note should bring: "Should bring: Truce, with someone gentle along". The gentle
   company is counted on only if they would fight. Friends, the hired and the engaged get "nothing new".
3. If one wants a husband and the other a wife, whichever of them is courting or engaged to somebody
   else: "Zainab is spoken for".
4. Whose open wish the meeting should grant, if anyone's: "Would grant a wish for Sergeant Bassey".

If the two have been given one note and you haven't heard that story, there are only two lines, whether
they're still aboard or have got off: "Last heard: Job trial", and "They've shared a note since, so wait
for their news". Two whom you know to be friends, hired or engaged keep the lines above.

A note that one of them shared with somebody else changes no line. So a hunch can still be wrong, if that
meeting has left one of them spoken for or granted their wish, and you have yet to hear of it.

A hunch follows the same rules as a real meeting. It's only advice, so word can go to any two, and
looking at one changes nothing: not the favor, the saved game, or who rides tomorrow.

## The last day
Day 12's question about driving on says that there's no next ride to put a debt right. Its news says
that a favor is too late to call in if it's sending word, or if its owner is neither aboard nor still to
board. Sunday's news leaves out what each reason says of a later meeting, though The regulars keeps it.

## The verdict
The ending stays out of sight until the last Sunday's news is closed. With no news, or after a reload,
it shows at once. The top bar keeps its running scores throughout.

The first of these that fits is what they call you.

| | |
|-|-|
| The Legend of Ikorodu Road | all 16 wishes, and a good name of +30 or more |
| Minister of Wahala | three feuds or more |
| The Central Bank | ₦5,000 or more still owed |
| The One They Warn You About | a name of −50 or worse |
| The Matchmaker of Ojota | 10 wishes or more |
| A Friend of the Route | 4 wishes or more |
| Just the Conductor | anything else |

## Saving
Every move that's a few seconds old outlasts a crash. Afterward the page may show an earlier point for a
moment, and then catches up. A game from an earlier release goes on from where it stood. Once it has been
changed or replaced, the old save is never opened again.

These can still be lost:

- A move made in the last moment before a crash, or in the moment before the page catches up after one.
- Moves made while the browser's storage is full or blocked. The page says that it couldn't save.
- Moves made in a tab that still runs an earlier release, once a newer tab has saved. If that tab had a
  game open, it says that it couldn't save.
- One of two moves that two tabs make within a few milliseconds.
- The whole game, if the site's data is cleared, by you or by the browser, as when a private window closes.

## Rules that the owner has settled
- You may join people even when you could have paid them.
- In a group of three or four, every two of them count as having met. Pairs are settled in the cast's
  order, which decides it if two admirers would start courting one person at once.
- Part of the change may be paid before a note is shared, so the note equals what the group is still
  owed. If that's ₦600, you can pay one of them ₦100 and have them share ₦500. Everyone has to keep a
  part of the shared note.
- The proud and the fiery complain at the first stop that they ride past without their change, and the
  chatty at the second. The gentle and the shy put up with two, which is all that the route has, so
  they never complain while aboard.
- A game in progress is never dropped without a word. A save from before there were favors replays as
  it did, apart from its verdict, and has the favors that it earned. If a save can't be read, the
  first screen says so.
- Two who were sent for may be impossible to join for want of notes. That's the game.
- News that's open stays open until it's closed, even if another tab starts again.

## Where the brief was silent
- Change that's never given isn't forgotten. It's added to that passenger's change on their next ride.
- The owner takes all the notes each evening, and provides a few small ones each morning. A good name
  earns one more ₦100 note for each 10 points, up to three.
- A clash matters only between strangers, or people who have fallen out. Once two people are on
  speaking terms, they never quarrel again.
- Luck decides who rides, where to and with what money, and it favors people who have business with
  each other. It has no part in how a meeting goes.
- Notes and favors can be taken back until the bus moves or another fare comes in. The favor is then unused.
- A story that grants a wish comes first in the news, and says who now owes a favor. A second friendship
  grants nothing new. What's still untold on the last Sunday is shown as news, too late for its favors.
- The hunch before word is sent goes by the stories that you've heard, as The regulars does, so it gives
  away none that's untold. Such a story about one of the two and somebody else, or a meeting that comes
  first, can make it wrong.
- Two people "would fight" if their temperaments clash and they're strangers, or in a quarrel or a feud.
  So a quarrel between two who need each other gets gentle company too, though it would end without.
- The same notice never shows twice at once. A repeat takes its place, for another five seconds.
- In the evening only the newest warning shows, above the button.
- Every tab has the same game. A tab that has missed another's moves catches up at the next press,
  and doesn't act on that press. A move in one tab clears the picks in the others.

## The rules, and how they're checked
These rules are proved, nearly all in site/src/rules. No proof covers what the page draws, which move a
button makes, or saving a game and loading it again. Nor is it proved that the game won't panic.

- **Every note is accounted for.** For each value of note, the morning's notes plus those taken and
  swapped in equal those paid, shared, swapped out and still in hand. Breaking a note gives the pieces
  listed above, and changes neither the sum in hand nor anyone's account. The sums taken, paid and
  shared are the sums recorded against the passengers, and nobody gets more than their change. The
  evening's figures add up to what's in hand. (trip.stet, money.stet, cashbook.stet)
- **Change that's owed is never lost.** What someone is owed changes only by what they hand over,
  their fare, what they're handed and what they give as a gift. A gift is all that they were still
  owed, and is made only by their own favor. What they're owed is the same in the morning as the night
  before, whether or not they ride, and their ticket asks for just that. Nobody has two seats on a trip.
  (game.stet, timetable.stet)
- **A favor comes only from someone whose wish you've heard was granted, and only once from each.** It's
  accepted just when the rules under Favors allow it, and is used up only by being done. (game.stet)
- **Two people who were sent for ride to one stop on the next working day,** and neither has the exact
  fare. You may still lack the notes to join them. The timetable has eleven passengers for every day
  after the first. (game.stet, timetable.stet)
- **A proper request is accepted, and no other.** A fare is taken just when that passenger is aboard
  and hasn't paid. Notes are paid just when they're in hand, and the passenger is aboard, owed change,
  and owed at least that much. Only the named passenger's account changes, by those very notes. The
  bus moves just when everyone aboard has paid and there's a stop ahead, and a day closes only at CMS.
  A move that's refused changes nothing. (trip.stet, game.stet)
- **A shared note equals the group's combined change exactly.** Two or more people hold it, their
  parts add up to it, and none of them is owed anything more. (trip.stet)
- **Only passengers leaving at the same stop can be joined.** A join is accepted just when they're
  all aboard, all owed change and all going to one stop, and the note is in hand and fits. They and
  nobody else then hold that note. Any part of their change that's paid first follows the rules for
  paying, and goes to the person named. (trip.stet, joining.stet)
- **Each two holders of a note meet exactly once,** when the bus reaches their stop, and nobody else
  meets, even where several groups get off together. Their story has that day, stop, note and group.
  (game.stet)
- **What develops follows from needs, temperaments and earlier meetings.** A story starts where that
  pair's last one left them, or with strangers. A fixed table then moves them on, by their needs, their
  temperaments, any gentle company and whether either is spoken for. Nothing else moves them. Work and
  romance only come between people whose needs match. Nobody is hired by, employs, courts or is engaged
  to two people. Only a clash makes trouble, and a first meeting never ends in a feud. (chronicle.stet,
  meeting.stet, ties.stet)
- **The temperaments are as described.** Who clashes, who is awkward, that someone gentle in the group
  calms a clash, and how many meetings each outcome takes are as the help says. Passengers praise you,
  complain or say nothing as the help says too, though scoring that is only tested. (meeting.stet,
  ties.stet, reputation.stet)
- **A story is untold until one of its two people pays a fare,** or the last Sunday, and that person
  then tells it. Nothing else in it ever changes. Anyone aboard who has paid has no news left, and the
  game's list of heard stories has just those that were told. (game.stet)
- **The hunch before word is sent follows the rules of a real meeting.** It's right about what their
  meeting would bring, provided that neither has a story untold, neither meets anyone else first (even in
  the same group), and any gentle company that it counts on shares the note. What it says a meeting should
  bring is never a quarrel or a feud. Going by the stories heard, it names just those who are spoken for,
  and those whose open wish would be granted. The hunch's wording is only tested. (forecast.stet)
- **A hunch never foretells a meeting of two whose own last note you haven't heard of,** unless you know
  them to be friends, hired or engaged, and it then promises nothing new. Every other two get a forecast.
  A forecast is made from the heard stories alone, and is always right about where the two stand. The
  two lines that show in place of one are only tested. (forecast.stet, game.stet)
- A favor is judged too late to call in just when The last day says so, and never while it would be done.
  What the news then says is only tested. (game.stet)
- In the hunches on the bus, those marked as warnings come first. Marking them, and what they say, are
  only tested. (words/hunches.stet)
- In the news, the stories that are marked as granting a wish come first. Marking them is only tested.
  (progress.stet)
- Given the final counts, you're The Legend or The One They Warn You About just when the table above
  says so. The counting and the other verdicts are only tested. (words/verdict.stet)
- If the notes in hand can make an amount, the search for change finds them. (money.stet)

These are only tested:

- That the help's sentences on the temperaments still say what was proved. A test reads their words.
- The order in which a group's pairs meet, the points that go to your good name, each morning's notes,
  and the count of wishes. Whole fortnights are compared with a plain model in rules/fortnight.tests.
- Who rides, where to and for what fare, and that those who are owed or have news come back first.
- That two who were sent for get gentle company first, that luck's pairs still come, and who is named
  as having sent for them.
- When a hunch counts on gentle company, that word then brings it, and that a hunch gives away nothing
  untold. The hunches about every two are compared with the plain model.
- That looking at a hunch changes nothing. It's worked out in markup, where Stet lets nothing be changed
  or saved, and a test reads the save and the favor afterward.
- Taking back notes and favors, that an old save replays as it did, and that it never comes back over a
  newer game.
- That moves outlast a crash. test/crash.mjs kills a real Chromium, but doesn't cut the power.
- That a join is offered whenever paying part of the change first would allow one.
- That no move in a damaged save makes the game panic.
- That a careful player can grant most wishes.
- That what a screen reader is told of a passenger agrees with their card. A test compares the two at
  drawn points of drawn games. Nobody has listened with a real screen reader.
- That no notice shows twice, and that a refusal says why, after any presses and waits.
- Everything that the page shows, and its buttons, keys and saving, in one tab or two. A view can't
  read an untold story, since those are private to the rules, but that it gives none away by a hint is
  only tested.

These are checked at run time, wherever the compiler can't rule them out: that a number doesn't
overflow or a count go below zero, that an index is in range, and that a ticket's notes cover its fare.

## The code
| In site/src | |
|-|-|
| rules/ | The game, with no vars or views. A game is a seed and a list of moves |
| words/ | What people say, and what's said about them |
| art/ | The SVG: faces, notes, the bus, the street and the ring of ties |
| screens/ | The views and their handlers |
| session.stet, picking.stet | The saved game, and who has been picked |
| notices.stet | The toasts. The compiler checks that nothing else shows one |

A save is replayed from its moves, so a change to the timetable or the fares changes saved games.
When you make one, keep the old rules for old saves, or else tell the player that their game can't go
on. A new key or storage area alone would drop it without a word. session.tests replays an old save, and fails if it
ends differently.

The page uses Stet's look, dialogs, tabs, toasts, tooltips, shortcuts, icons and data table. It leaves
out extra/undo, since the saved moves are already the history and that one wouldn't outlast a reload,
and avatar, since everyone has a drawn face in place of initials. Word is sent from two plain selects,
and not combobox's MultiSelect or the menus' Select, since it takes exactly two of sixteen names, and a
phone's own list needs no typing.
