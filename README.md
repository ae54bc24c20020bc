# No Change, Go Together

This is a game in one web page. You're the conductor of a Lagos minibus, and you never have enough small
notes. Hand two strangers one ₦1,000 to split, and their ten minutes of looking for change may end in a
job, a wedding or a feud. You have twelve working days, and sixteen regulars who each wish for something.

    stet run --watch    # serves it at http://127.0.0.1:8080
    stet prove          # proves the claims
    stet test           # needs Node 22.15 or later, and Chromium; --scripts adds the crash test
    stet release        # writes the site to site/dist

It's written in Stet, whose pages are experimental, and it has only been tried in Chromium.

## Your first day
Day 1 is always the same, and the driver talks you through it. The ? button explains the rest.

1. Press **Start work**, and then **Take all fares**. Pa Coker is owed ₦300, so press **Pay** on his card.
2. Femi and Zainab both get off at CMS, and are owed ₦500 each. Pick them both, and a hunch says "Femi and
   Zainab should get on." Press **Join them with ₦1,000**.
3. Blessing wants work as a tailor, and is owed ₦700. Let her wait, drive to Maryland and take the fares.
   Alhaja Risi needs a tailor, and is owed ₦300, so join the two of them with another ₦1,000.
4. Pay Chief Okafor, and drive to Yaba. Take Ngozi's fare, pay her, and drive to CMS.

Your good name is now +5. On Tuesday you'll hear that Blessing has a job trial, and that Femi and Zainab
are smitten.

## The rules
### Fares and change
The bus runs from Ojota to CMS, where the day ends. It moves only when everyone aboard has paid their fare.
Once you've taken a fare, you have three choices about that passenger's change.

- You can **pay** them with notes from your hand, up to what they're owed.
- You can **delay** them by driving on, since later passengers bring more notes, and perhaps the right
  companion. Change that's never given is added to their change on their next ride.
- You can **join** two or more who get off at the same stop, even if you could have paid them. They share
  one note, which must equal what they're still owed. So if that's ₦600, you can pay one of them ₦100 and
  have them share ₦500. Everyone has to keep a part of the shared note.

You can take notes and favors back until the bus moves or another fare comes in, and a favor is then unused.
A move that's refused says why, and changes nothing.

The owner takes all the notes each evening, and provides a few small ones each morning. A good name earns
one more ₦100 note for each 10 points, up to three. Waiting costs you points: the proud and the fiery complain
at the first stop that they ride past without their change, and the chatty at the second. The gentle and the
shy put up with two, which is all that the route has, so they never complain while aboard.

### Who rides
After day 1, the bus has eleven passengers. Luck decides who rides, where to and with what money. It sends
two pairs who have business with each other, and then favors those who are owed change or have news.

### Meetings
When a group gets off with its note, every two of them meet. Luck has no part in how that goes. It follows
from their needs, their temperaments and their earlier meetings, as the ? button describes.

Work and romance come only between people whose needs match, and nobody is hired by, employs, courts or is
engaged to two people. Pairs are settled in the cast's order, which decides it if two admirers would start
courting one person at once.

Only a clash of temperaments makes trouble, and someone gentle in the group calms it. Two people *would
fight* if they clash and are strangers, or in a quarrel or a feud. Once they're on speaking terms, they never
quarrel again, and a first meeting never ends in a feud.

### News
A story is untold until one of its two people pays a fare, and that person then tells it. Whatever is still
untold comes out on the last Sunday. A story that grants a wish comes first in the news, and says who now
owes a favor. A second friendship grants nothing new. The regulars keeps every story that you've heard.

### Favors
Once you've heard that someone's wish is granted, they owe you one favor in the whole fortnight. Call it in
from their card, while they're aboard and have paid their fare. They won't do it while they're in a feud
with anyone, and a truce frees it.

- Whoever was hired, or has hired, **breaks a note** in hand. ₦500 becomes two ₦200s and a ₦100, and ₦1,000
  becomes those and a ₦500. It isn't a payment to them.
- Whoever is engaged says **keep the change**. All that they're still owed, old debt included, becomes a
  gift, and no note moves. They must be owed something, and they get off as if paid properly.
- Whoever needed a friend **sends word** to any two regulars, who may include the sender. Word goes out once
  a day at most, and never on the last day. On the next working day both ride to one stop, as well as luck's
  two pairs, and neither has the exact fare, even if fewer passengers then do. If they would fight, they're
  the first to get gentle company, even in a quarrel that would end without it. You may still lack the
  notes to join them.

Whoever does a favor says a line of their own, which stays on their card for the day. The evening lists the
day's favors, and its accounts show swapped notes and gifts on days when there were any.

### Hunches
On the bus, picking a group shows a hunch about each two of them, with the warnings first.

In Send word, choosing two different people shows these lines, with names in the cast's order.

1. The first says where the two stand, as in "Now: Feud".
2. The second says what sharing a note should bring, as in "Should bring: Truce, with someone gentle along".
   It counts on gentle company only if they would fight. Friends, the hired and the engaged get "nothing new".
3. If one wants a husband and the other a wife, a line names whichever is courting or engaged to somebody
   else, as in "Zainab is spoken for".
4. If the meeting should grant an open wish, a line says so, as in "Would grant a wish for Sergeant Bassey".

This hunch follows the rules of a real meeting, but goes only by the stories that you've heard, so it gives
away none that's untold. If the two have been given one note and you haven't heard that story, whether or not
they've got off, it says only "Last heard: Job trial" and "They've shared a note since, so wait for their
news". Two whom you know to be friends, hired or engaged keep the usual lines. A note that one of them shared
with somebody else changes no line, so that meeting, or any other that comes first, can make the hunch wrong.

A hunch is only advice. Looking at one doesn't change the favor, the saved game or who rides tomorrow.

### The end of the fortnight
On day 12, the question about driving on says that there's no next ride to put a debt right. The news says
that a favor is too late to call in if it's sending word, or if its owner is neither aboard nor still to board.
On Sunday every favor is too late, and the news leaves out what each reason says of a later meeting. The
regulars goes on saying "One more meeting would…", since it's a record of what was heard.

The ending stays out of sight until Sunday's news is closed. With no news, or after a reload, it shows at
once. The top bar keeps its running scores throughout. The first of these that fits is what they call you.

| Verdict | What it takes |
|-|-|
| The Legend of Ikorodu Road | all 16 wishes, and a good name of +30 or more |
| Minister of Wahala | three feuds or more |
| The Central Bank | ₦5,000 or more still owed |
| The One They Warn You About | a name of −50 or worse |
| The Matchmaker of Ojota | 10 wishes or more |
| A Friend of the Route | 4 wishes or more |
| Just the Conductor | anything else |

### Notices and screen readers
The same notice never shows twice at once. A repeat takes its place, for another five seconds. In the evening
only the newest warning shows, above the button.

A screen reader calls each passenger's button "Pick Zainab", and then says all that it shows: their
temperament, their wish as it now stands, who sent for them, and their ties.

### Saving and tabs
The game is saved in the browser as you go, and is never dropped without a word. If a save can't be read, the
first screen says so. A game from an earlier release goes on from where it stood, and its old save is never
opened again once the game has been changed or replaced. One from before there were favors replays as it did,
apart from its verdict, and has the favors that it earned.

Every tab has the same game, and a move in one clears the picks in the others. A tab that has missed another's
moves catches up at the next press, and doesn't act on that press. News that's open stays open until it's
closed, even if another tab starts again.

Every move that's a few seconds old outlasts a crash, though the page may show an earlier point for a moment
before it catches up. You can still lose:

- a move made in the last moment before a crash, or before the page catches up after one;
- moves made while the browser's storage is full or blocked, when the page says that it couldn't save;
- moves made in a tab that runs an earlier release, once a newer tab has saved (if the older tab had a game
  open, it says that it couldn't save);
- one of two moves that two tabs make within a few milliseconds;
- the whole game, if you or the browser clear the site's data, as when a private window closes.

## What is proved
- **Every note is accounted for.** For each value of note, the morning's notes plus those taken and swapped
  in equal those paid, shared, swapped out and still in hand. The passengers' accounts agree with that, and
  the evening's figures add up.
- **Change is never lost or overpaid.** What someone is owed changes only by what they hand over, their fare,
  what they're handed and their own gift, and their next ticket asks for just that. Nobody has two seats.
- **A proper move is accepted, and no other.** A refused move changes nothing, and a payment or a join
  changes only the named passengers' accounts.
- **A shared note equals its group's change exactly,** and its holders get off at one stop. Each two of them
  meet exactly once, in a story with that day, stop, note and group, and nobody else meets.
- **Each meeting starts where that pair's last one ended,** and a fixed table alone moves them on. Who can
  work or court together, what makes trouble and how many meetings each outcome takes are as described.
- **A story is told just when the rules say,** and nothing else in it changes. The heard stories are just
  those that were told.
- **A favor is earned, is used up only by being done, and is done at most once.** A broken note and a gift
  are as described, and two who were sent for ride to one stop without the exact fare, among eleven. A favor
  is judged too late just when the rules say.
- **The forecast behind Send word's hunch is right,** provided that neither person has a story untold, neither
  meets anyone else first (even in the same group), and any gentle company that it counts on shares the note.
  It's made from heard stories alone, is withheld just when the rules say, is always right about where the two
  stand, and never foretells a quarrel or a feud. By those stories, it names the right people.
- Passengers praise you, complain or say nothing as the help says.
- If the notes in hand can make an amount, the search for change finds them.
- Hunches that are marked as warnings come first, as do stories that are marked as granting a wish.
- Given the final counts, you're The Legend or The One They Warn You About just when the table says so.

## What is only tested
- No proof covers what the page draws or says, or which move a press makes. That includes the help, the
  notices, the hunches' wording, and which hunches and stories are marked. Nobody has listened with a real
  screen reader.
- A view can't read an untold story, since those are private to the rules. That no hint gives one away is
  only tested, as is that looking at a hunch changes nothing.
- Saves, tabs and taking moves back are only tested. test/crash.mjs kills a real Chromium, but doesn't cut
  the power.
- Whole fortnights are compared with a plain model, which checks the order in which pairs meet, the good
  name's points, each morning's notes, the final counts, and when a hunch counts on gentle company.
- Other tests check who rides and for what fare, who gets gentle company, who is named as a sender, and the
  other verdicts. They show that a join is offered whenever paying part of the change would allow one, that
  a careful player can grant most wishes, and that no move in a damaged save makes the game panic.

It isn't proved that the game won't panic. Where the compiler can't rule them out, the game checks as it runs
for an overflow, a count below zero, an index out of range and a ticket whose notes don't cover its fare.

## The code
| In site/src | What's there |
|-|-|
| rules/ | The game and nearly all the claims, with no vars or views. Start with game.stet, whose parts are in game/ |
| words/ | What people say, and what's said about them |
| art/ | The SVG: faces, notes, the bus, the street and the ring of ties |
| app.stet, screens/ | The views and their handlers, whose styles are in site/styles |
| session.stet, picking.stet | The game that's being played, and who has been picked |
| saves.stet | Where the game is kept, and carrying on from an earlier release |
| notices.stet | The toasts. The compiler checks that nothing else shows one |

Tests sit beside the code that they check. Their shared helpers are in playing.tests for the page,
rules/game.fakes for the rules, and rules/players.tests for conductors who play by themselves. Spec functions
and the tests' plain models are copies on purpose, so don't merge them with the code.

The page uses Stet's look, dialogs, tabs, toasts, tooltips, shortcuts, icons and data table. It leaves out
extra/undo, since the saved moves are already a history that outlasts a reload, and avatar, since everyone has
a drawn face. Word is sent from two plain selects, and not MultiSelect or the menus' Select, since it takes
exactly two of sixteen names, and a phone's own list needs no typing.

### Before you change how games are saved
A save is a seed and a list of moves, which are replayed, so a change to the timetable or the fares changes
saved games. When you make one, keep the old rules for old saves, or tell the player that their game can't go
on. A new key or storage area alone would drop it without a word. saves.tests replays a save from the first
release, and fails if it ends differently.

The game is kept under the key "fortnight" in the storage area `:unsent`, which outlasts a crash. Earlier
releases used that key in `:local`, which is read only while `:unsent` has nothing. Once the game is saved in
the new place, the old save is replaced by the marker "moved". An earlier release can't read that, so a tab that
still runs one says that it can't save.

So don't roll back to a release that saves in `:local`. It would tell players who have the marker that their
game can't be read, and it would show no game at all to those who began in `:unsent`. Their games would come
back with the newer release, in place of whatever they had played meanwhile.
