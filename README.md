# Grandmother’s Recipe Card

This is a word puzzle in a stained family album. Several cousins inherited the same recipe, yet each one's
card calls for a different four-letter word, because somebody slipped, one letter at a time. You write the
lost cards in between until the whole family is joined, and try to invent as few as you can.

It's a web page with no server, and is written in Stet, whose pages are experimental. It has only been tried
in Chromium.

## Start it and play
You need Stet, and Node 22.15 or later. Run this in the project's folder, and open http://127.0.0.1:8080.

    stet run --watch

The first recipe is Sunday Loaf, whose cousins have MALT, SALT, MILK, MINT and SILT. They begin in three
branches, and the target is to join them with two lost cards.

1. Type MINK, and press Enter. The page says "MINK is one slip from MILK and MINT. That joins 2 branches!"
2. Type SILK, and press Enter. It says "SILK is one slip from MILK and SILT. The family is whole!", and stamps
   this tree "On target".

       MINT - MINK - MILK - SILK - SILT - SALT - MALT

3. A shared ancestor can do better. Press **Start over**, and write MILT, which is one slip from four of the
   cousins. It counts only once, so the stamp is "Target beaten".

If you're stuck, **Hint** gives a word with a gap, and then the word. **Show the target’s tree** gives a whole
answer. The × on a card takes it out, and **Tidy up** takes out all that the cousins don't need. **Recipes**
opens the tin, which has a daily puzzle, twelve recipes, a surprise, and a place for three to six words of your
own. The address names the puzzle, so you can send it to a friend.

## What is proved
These are proved of the code in site/src/rules, for every input.

- **Every card is a built-in word, and every link changes exactly one letter.** Typed text finds just the word
  that it spells, in capitals or not. A word is accepted exactly when it's new and one letter from a card. A
  refusal changes nothing, and taking a card out leaves the others.
- **A finished tree connects all the cousins, without a loop.** It has all of the player's cards and no others.
  If those can be made into one tree in any way, they count as finished, and that's exactly when there's a
  single branch. Each card is in just one branch, along with every card that's a slip from it.
- **A shared card counts only once.** No word is in a tree twice, and a tree's score is the number of its cards
  that aren't a cousin's. A saved best is scored afresh from its words.
- **The target is the score of a real tree** that the puzzle holds, and is at least 1. A puzzle has the cousins
  that were asked for, in order and with no repeats.
- **A hinted word would be accepted,** and its gap is at the letter that changes. It's an everyday word or one
  from the target's tree. Until the tree is finished, a hint gives a word or says that cards are spare, and it
  only says that when fewer of them would join the cousins.
- **Tidying takes out just the cards that it names,** and adds none. If any go, the rest are a finished tree. It
  takes out no card of the hints' own tree, whenever that has a hinted card from the page and is smaller than
  the tree that the search finds among the player's cards.
- **A move never drops a card that the player couldn't see.** It's recorded exactly when its tab shows the
  puzzle's saved cards, and hasn't missed their being thrown away. Otherwise it changes nothing. A recorded
  move puts its puzzle in the album, is read back the same, and leaves every other puzzle alone.
- **No move makes a best worse.** The best is the smaller of the earlier one and the move's finished tree, and
  Back to my best gives a finished tree with that score. A new best is marked with all the help that the album
  has on those cousins. Other moves and later help leave the mark alone.
- **Neither a move nor more help takes any help back.** Help adds just the hint or the answer that was given,
  and the same cousins in any order share it.
- **A move keeps the date that it's made on exactly when** it's recorded, is on that date's daily, and leaves it
  finished, on or under target, with no answer seen. It keeps no other date, and neither a move nor help undoes
  a kept day. The streak counts back through kept days, and stops at the first that was missed.
- **A `?day=` is accepted exactly when** it's "today" or a date from 1 January 2027 to the day when the address
  was opened, and it gives that date.
- **The leaves are just the album's puzzles that aren't a recipe or a daily up to today's,** each once and in
  alphabetical order. Throwing one away takes it out, and changes no other puzzle, no help and no kept day.
- **An album only gives way to one that was saved over damage** if that has all its puzzles, cards and kept
  days, and its bests or ones with fewer words.

One rule is proved of the page itself, if pages behave as Stet's experimental model says: **Throw away does
nothing until a question has been answered yes.** No other proof covers the page, such as which puzzle and date
it hands to the rules, what it draws, or what the browser stores.

The proofs don't rule out a panic, or a search that never ends. The search for a target only proposes words,
and that they join the cousins is checked on every call.

## What is only tested
- The search finds a tree whenever there is one, with the fewest cards and then the fewest rare words. It's
  compared with trying every set of up to fifteen cards, with a plain model for three cousins, and with a
  separate program's figures for the twelve recipes. Reading the word lists is tested too.
- Following the hints, and tidying whenever it's offered, meets the target with no word hinted again. The hints
  keep as many of the player's cards as they can. With no tree under way, tidying takes out as many as it can.
- Each daily has five everyday cousins, an everyday tree and its weekday's target, and a checksum keeps the list
  from changing. The tin's stamps use listed targets, which are compared with the real trees'.
- Each puzzle has its own key, its address opens it, and other cousins don't share its help. Tests also cover
  which saved entries can be read as cousins, and which date the streak looks up at each step.
- The page shows what the rules worked out, counts each hint and answer as help, asks before giving up today,
  and copies the right result. Random sessions, some in two tabs, compare the cards, the tally, Undo, the marks,
  the streak and the leaves with plain models.
- Throw away's question names the leaf that goes, one yes removes one leaf, and nothing else removes any.
- Today is right in several time zones, across midnight and after the device has slept.
- The page warns whenever its cards aren't saved, and reports a damaged save. After damage, a tab keeps its help
  and marks too, and does take an album that has everything. Albums from earlier releases open whole.
- The album outlasts a crash. Scripts kill Chromium five seconds after a step, and compare it with one that
  wasn't killed.
- The right card tops a tree, cards stay on the page and apart, and a move is still worked out with 1,800 cards.
  The page fits a phone and works by keyboard, and pressing a × never moves or zooms the album.

Speed, and the warning in an earlier release's tab, were only checked by hand. With 1,000 days played and 200
leaves, the tin opens in about 0.1 s and a daily in about 0.2 s.

## The rules
### Cards
- A new card has to be one letter away from any card, and the album draws the links itself. Submitting a blank
  field only puts the cursor there.
- Every lost card on the page counts, and the tree is finished when all the cards are in it.
- There are about 3,700 built-in words. Targets and hints keep to the 1,800 everyday ones, unless those can't
  join the cousins at all, and then hints only give the rare words of the target's tree. You may use any rare
  word, which is how a target can be beaten.
- The target's tree, and the smaller one behind **Show me**, have the fewest rare lost cards of any of their size.
- **Tidy up** is offered when the cousins are joined and some cards are spare. While the hints still need a word
  that they gave, the page says that a smaller tree is under way, and that tree's cards aren't spare. Nor are
  any that they would be cut off without. The × takes out any lost card.
- **Undo** goes back at most 1,000 moves, and no further than when the puzzle was opened, reloaded or thrown away,
  or another tab last changed its cards. So cards that Start over cleared are gone once you leave the puzzle,
  though the best tree is kept.
- The album zooms and pans, and a × that gets the focus from the keyboard is brought into view.
- **Copy my result** appears once you have a best. It copies a line about that best, and then the puzzle's full
  address. If the browser refuses, the page shows the text instead.

### Help
- Help doesn't add to your score, but it's remembered. Hints are counted as the different words that they've
  pointed to, by a gap or in full. **Show the target’s tree** and **Show me** count as seeing the answer. Tidy up
  isn't help.
- Help belongs to the set of cousins, in any order, and nothing takes it back. It doesn't make a recipe Begun.
- A best is marked with the help that was taken before its score was first reached: "unaided", "with 2 hints", or
  "after seeing the answer", which outranks hints. Only a smaller tree gets a new mark.

### The daily and the streak
- Every date from 1 January 2027 has one puzzle, the same for every player. Its five cousins and its target's tree
  have only everyday words. The target is 3 on Mondays, and rises to 9 on Sundays. In the first 1,000 days no set
  of cousins comes twice, or is a recipe's.
- Today is the date on your device, but never before 1 January 2027. `?day=2027-03-01` opens that date, and
  `?day=today` opens today's. A future date or any other value opens today's, and says so. An address that has
  `?cousins=` too opens those cousins.
- A puzzle that's open at midnight stays open. A day that's pressed in the tin opens, whatever the address was,
  and **Today’s recipe** opens the date that the device has when it's pressed.
- A daily's cousins in the same order, opened by `?cousins=`, share its cards, its best and its place in the
  streak. They're still titled A Loose Leaf, and are copied with that address.
- A day is kept when a move made on that date leaves its daily finished, on or under target, with no answer seen.
  Hints are allowed, and Undo, Tidy up and Back to my best are moves too. A kept day stays kept. Past days earn
  stamps, but can't be kept.
- The streak is the number of kept days in a row, ending today, or yesterday if today isn't kept.
- While today isn't kept but still could be, showing an answer for its cousins, in any order, asks first.

### Loose leaves
- A leaf is any puzzle on which you've made a move, except the twelve recipes and the dailies up to today's. So a
  future daily's cousins are a leaf until their day. The same cousins in another order are a leaf of their own.
- The tin ends with any leaves, in alphabetical order of their cousins as written. Each has its record, with no
  stamp. A saved entry is left out unless it's under three to six different built-in words, written as the page
  saves them.
- **Throw away** asks first, and then removes the leaf's cards and its best as they are when you say yes, even if
  midnight has just made it today's recipe. Any tab that has it open gets a clean page, and the next move makes it
  a leaf again. The focus goes to a neighboring leaf's button, or else to Close.

### Saving and tabs
- Each move, each piece of help and each throwing away is saved in the browser, and shared by its tabs. A tab that
  has missed a change to its puzzle refuses your next move, and shows you the newer cards.
- If a save fails, a warning stays under the field and in the tin, on every puzzle, until a save succeeds. Each
  move tries again, and saves the earlier ones too.
- A damaged save opens as an empty album, and the page says so until a move or some help is saved. If it's damaged
  while the page is open, the cards stay, with the warning that they aren't saved.
- A tab is cut off if another saves while it has unsaved changes, or if another replaces a damaged save with an
  album that lacks anything in its own. That holds even if it was frozen at the time. It keeps its album and its
  warning, and saves nothing more, so as not to erase the other's. The other tab's help still counts in its marks.
  A reload ends this, and loses what wasn't saved.
- Whatever has shown for five seconds with no warning outlasts a crash, and comes back a moment after the page
  opens. What you do in that moment is added to it, except a move on a puzzle whose newer cards come back. If a
  move or help has waited two seconds, the page warns that it isn't saved. Just after a crash, a move is lost if
  you leave before the album has come back.
- An album from an earlier release is copied when this one first opens, and a tab that's still running that
  release then warns that it can't save, until it's reloaded. Going back to that release shows the album as it was
  when it was copied, and this one doesn't see what's played there. In an album from before the marks, a best has
  no mark, and the help that was taken then doesn't count.

## Limits
- The daily, the streak and the marks trust the device's clock and storage. Someone who changes the date, edits or
  clears what's saved, or looks at the answer in another browser can fool them.
- The answer for some of today's cousins, or for those and one more, shows with no question, and doesn't count as
  help on today's.
- The answer for a future daily's cousins shows with no question too, and that day then can't be kept.
- The list of dailies has 1,001 days. On 28 September 2029 it starts again, with each day's cousins in another
  order. That gives a clean page, but earlier help on them counts, so an answer seen then means that the day
  can't be kept.
- Outlasting a crash relies on a second copy, in the browser's IndexedDB. If the browser refuses just that copy,
  there's no warning, and a crash can lose a minute.
- The tin lists only today's recipe and the six days before it. An older daily's cards are saved, but only its
  address leads back to them. After a device wakes, a tin that was left open can list the earlier week for up to
  a minute.
- The tin doesn't solve its leaves. So if the save was edited to hold built-in words that make no puzzle, they're
  listed, and open as a broken link.
- When a move resizes the album, a card may pass its edge during the 0.6 s glide, mostly on a phone.
- The word lists were made by hand and haven't been checked against a dictionary, so a real word may be missing.

## The code
    stet prove          # proves the claims
    stet test           # runs the tests, a few of them in Chromium
    stet test --scripts # also runs test/, which crashes a real Chromium and moves its clock
    stet release        # writes the site to site/dist

| In site/src | What it has |
|-|-|
| rules/ | Words, trees, the board, the search, hints and tidying, puzzles and their keys, recipes, dailies, the saved album, help, the streak and the leaves. It has no vars or views |
| game/ | The open puzzle (game.stet), moves and Undo (moves.stet), hints and answers (helping.stet), and the notice or answer that's on show (feedback.stet) |
| saving/ | The album that the page shows (saving.stet), a move or help to save (change.stet), storage and damage (stored.stet), waiting out a crash (recovery.stet), and moving an earlier release's album (old_albums.stet) |
| drawing/ | The layout and the SVG: pen strokes, cards, portraits and stains |
| calendar.stet | Today's date, and the day that the address asks for |
| wording.stet | The notices, questions and verdicts |
| app, desk, tree_page, frame, verdict, sharing, tin | The views |
| playing.tests | The steps and readings that the page tests share |

Spec functions and the tests' plain models look like copies of the code, and the tests spell out the sentences
that they expect. That's on purpose, so that one slip can't change both.

The dailies are listed in rules/dailies.txt, and a date's line must never change. `stet run dealer/deal.stet`
prints them. To put off their starting again, raise its `weeks` before then, and add just the new lines.

The page uses Stet's look, dialog, icons, extra/zoomable and extra/undo. It leaves out toasts, since a message about
a word should stay under the field while the word is corrected. For the same reason, "Copied." stays beside its
button. The leaves are cards with no columns to sort or filter, so they don't use extra/data_table.
