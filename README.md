# No Change, Go Together

A game in one web page. You're the conductor of a Lagos minibus, and you never have enough small
notes. Hand two strangers one ₦1,000 to split, and their ten minutes of looking for change may end
in a job, a wedding or a feud. You have twelve working days, and sixteen regulars who each want
something.

    stet run --watch    # serves it at http://127.0.0.1:8080
    stet test           # needs Node 22.15 or later, and Chromium
    stet release        # writes the site to site/dist

It's written in Stet, whose pages are experimental. It has only been tried in Chromium.

## Playing
Take the fares at each stop. Then, for each passenger who is owed change:

- **Pay** them, if you have the notes.
- **Delay** them, by driving on. Later passengers bring more notes, and perhaps the right companion.
- **Join** them, by picking two or more who get off at the same stop and giving them one note.

When one of them next pays a fare, you hear what came of it. The driver talks you through the first
day, and the ? button explains the temperaments. The game is saved in the browser as you go.

## Where the brief was silent
- You may join people even when you could have paid them. Change is short on most days anyway.
- A group's "combined change" is what they're still owed. If that's ₦600, you can pay one of them
  ₦100 and have them share ₦500. Everyone has to keep a part of the shared note.
- Change that's never given isn't forgotten. It's added to that passenger's change on their next ride.
- The owner takes all the notes each evening, and provides a few small ones each morning. A good name
  earns one more ₦100 note for each 10 points, up to three.
- In a group of three or four, every two of them count as having met. Pairs are settled in the cast's
  order, which decides it if two admirers would start courting one person at once.
- Luck decides who rides, where to and with what money, and it favors people who have business with
  each other. It has no part in how a meeting goes.
- Notes can be taken back until the bus moves or another fare comes in.

## The rules, and how they're checked
These are proved, in site/src/rules, for every call that returns:

- **Every note is accounted for.** For each value of note, the morning's notes plus those taken equal
  those paid, shared and still in hand. The sums taken, paid and shared are the sums recorded against
  the passengers, and nobody gets more than their change. The evening's figures add up to what's in
  hand. (trip.stet, cashbook.stet)
- **A shared note equals the group's combined change exactly.** Two or more seats hold it, their
  parts add up to it, and none of them is owed anything more. (trip.stet)
- **Only passengers leaving at the same stop can be joined.** A join is accepted just when they're
  all aboard, all owed change and all going to one stop, and the note is in hand and fits.
- **What develops follows from needs, temperaments and earlier meetings.** A meeting moves one pair
  on by a fixed table of those three, and changes no other pair. Work and romance only come between
  people whose needs match. Nobody is hired by, employs, courts or is engaged to two people. Only a
  clash makes trouble, and a feud is never a first meeting. (meeting.stet, ties.stet)
- If the notes in hand can make an amount, the search for change finds them. (money.stet)
- A move that's refused changes nothing. (game.stet)

These are only tested:

- Carrying debts from one day to the next, and that nobody has two seats on one trip.
- That the right people meet when a group gets off, and that a story stays secret until it's told.
- That a join with a top-up is offered whenever one is possible, against a search of every way.
- The good name, the count of wishes, and that a careful player can grant most of them.
- Everything that the page shows, and its buttons, keys and saving.

## The code
| In site/src | |
|-|-|
| rules/ | The game, with no vars or views. A game is a seed and a list of moves |
| words/ | What people say, and what's said about them |
| art/ | The SVG: faces, notes, the bus, the street and the ring of ties |
| screens/ | The views and their handlers |
| session.stet, picking.stet | The saved game, and who has been picked |

A save is replayed from its moves, so a change to the timetable or the fares changes saved games.
Give the slot in session.stet a new key when you make one.

The page uses Stet's look, dialogs, tabs, toasts, tooltips, shortcuts, icons and data table. It leaves
out extra/undo, since the saved moves are already the history and that one wouldn't outlast a reload,
and avatar, since everyone has a drawn face in place of initials.
