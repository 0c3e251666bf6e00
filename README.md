# Grandmother’s Recipe Card

A word puzzle in a stained family album. Five cousins inherited the same recipe, yet their cards call
for MALT, SALT, MILK, MINT and SILT. Write the lost cards in between, one copying slip at a time,
until the whole family is joined, and invent as few as you can.

It's written in Stet, whose pages are experimental. It has only been tried in Chromium.

    stet run --watch    # serves it at http://127.0.0.1:8080, and needs Node 22.15 or later
    stet prove          # proves the claims
    stet test           # runs the tests, a few of them in Chromium
    stet test --scripts # also runs test/, which crashes a real Chromium and moves its clock
    stet release        # writes the site to site/dist

## How to play
- Type a four-letter word that's one letter away from any card. The album draws the links itself.
  Submitting a blank field only puts the cursor there.
- Every lost card on the page counts, and the tree is finished when all the cards are in it. The ×
  takes a card out. Once the cousins are joined, **Tidy up** takes out any that they don't need, unless
  the hints do.
- The album zooms and pans. A × that gets the focus from the keyboard is brought into view.
- **Hint** gives a word with a gap, and then the word. **Show the target’s tree** gives a whole answer.
  Neither adds to your score, but both are remembered as help.
- **Recipes** has today’s recipe and up to six days before it, twelve more puzzles, a random one, a place
  to type three to six words of your own, and your loose leaves. The address names the puzzle, so you
  can send it to a friend.
- **Copy my result** appears once you have a best. It copies a line about that best, and then the
  puzzle's full address. If the browser refuses, the page shows the text instead.
- Your cards and your best tree for each puzzle are kept in the browser, and shared by its tabs. A tab
  that has missed another's moves refuses your next one, and shows you the newer cards.
- Whatever has shown for five seconds with no warning outlasts a crash, and comes back a moment after the
  page opens. Anything that you do in that moment is added to it, except a move on a puzzle whose newer
  cards come back. If a move or help has waited two seconds for that, the page warns that it isn't saved.
- If a save fails, a warning stays under the field, on every puzzle, until a save succeeds. Each move
  tries again, and saves the earlier ones too.
- A damaged save opens as an empty album, and the page says so until a move or some help is saved. If
  it's damaged while the page is open, the cards stay, with the warning that they aren't saved. If
  another tab then saves an album that lacks anything in this one's, this one keeps its own, and its warning,
  and saves nothing more until it's reloaded. That holds even if it was frozen, and missed the damage.
- **Undo** goes back to when the puzzle was opened or thrown away, or to when another tab last changed
  its cards.

There are about 3,700 built-in words. Targets and hints keep to the 1,800 everyday ones, unless those
can't join the cousins at all. You may use the rare ones too, which is how a target can be beaten. The
target's tree, and the one behind **Show me**, have the fewest rare lost cards of any tree of their
size. The only rare words that a hint gives are those in the target's tree.

### The daily
- Every date from 1 January 2027 has one puzzle, the same for every player. Its five cousins and its
  target's tree have only everyday words. The target is 3 on Mondays, and rises to 9 on Sundays. In the
  first 1,000 days no set of cousins comes twice, or is a recipe's.
- Today is the date on your device, but never before 1 January 2027. `?day=2027-03-01` opens that date,
  and `?day=today` today's. A future date or any other value opens today's, and says so. An address
  that has `?cousins=` too opens those cousins.
- A puzzle that's open at midnight stays open. A day that's pressed in the tin opens, whatever the address
  was, and **Today’s recipe** opens the date that the device has when it's pressed.
- A daily's cousins in the same order, opened by `?cousins=`, share its cards, its best and its place in
  the streak. They're still titled A Loose Leaf, and are copied with that address.

### Help
- Hints are counted as the different words that they've pointed to, whether by a gap or in full. **Show
  the target’s tree** and **Show me** count as seeing the answer. Tidy up isn't help.
- Help belongs to the set of cousins, in any order, and nothing takes it back. It's saved as a move is,
  with the same warning if that fails. Help alone doesn't make a recipe Begun.
- While the hints still need a word that they gave, the cards of the tree that they lead to aren't spare.
  Once the cousins are joined, the page says that a smaller tree is under way. Other cards are spare as
  usual, unless the hints' cards would be cut off without them. The × takes out any card.
- A best is marked with the help that was taken before its score was first reached: "unaided", "with 2
  hints", or "after seeing the answer", which outranks hints. Only a smaller tree gets a new mark. A
  best that was saved before there were marks has none.

### The streak
- A day is kept when a move made on that date leaves its daily finished, on or under target, with no
  answer seen. Hints are allowed. Undo, Tidy up and Back to my best are moves too.
- A kept day stays kept. Past days earn stamps, but can't be kept.
- The streak is the number of kept days in a row, ending today, or yesterday if today isn't kept.
- While today isn't kept but still could be, showing an answer for its cousins, in any order, asks first.

### Loose leaves
- A leaf is any puzzle on which you've made a move, except the twelve recipes and the dailies up to
  today's. So a future daily's cousins are a leaf until their day. The same cousins in another order are
  a leaf of their own.
- The tin ends with the leaves, if there are any, in alphabetical order of their cousins as written. Each
  has its record, with no stamp. A saved entry is left out unless it's under three to six different
  built-in words, written as the page saves them.
- **Throw away** asks first, and then removes the leaf's cards and its best, as they are when you say yes,
  even if midnight has just made it today's recipe. No other puzzle changes. Help on those cousins still
  counts, and a kept day stays kept. The focus goes to a neighboring leaf's button, or else to Close.
- Any tab that has the puzzle open gets a clean page, with nothing to undo. The next move makes it a leaf
  again. A tab that missed the throwing away refuses its next move, as if it had missed a move.
- Throwing away is saved as a move is, with the same warning if that fails. The tin shows the warning
  too, since it covers the field.

## Limits
- The daily, the streak and the marks trust the device's clock and storage. Someone who changes the
  date, edits or clears what's saved, or looks at the answer in another browser can fool them.
- The answer for some of today's cousins, or for those and one more, shows with no question, and doesn't
  count as help on today's.
- The answer for a future daily's cousins shows with no question too, and that day then can't be kept.
- Help that was taken before there were marks wasn't recorded, so it doesn't count.
- A crash can lose the last five seconds. Outlasting one relies on a second copy, in the browser's
  IndexedDB. If the browser refuses just that copy, there's no warning, and a crash can lose a minute.
- Just after a crash, a move is lost if you leave before the album has come back.
- An album from an earlier release is copied when this one first opens. A tab that's still running that
  release then warns that it can't save, until it's reloaded. Going back to that release shows the album as
  it was when it was copied, and this one doesn't see what's played there.
- The list of dailies has 1,001 days. On 28 September 2029 it starts again, with each day's cousins in
  another order. That gives a clean page, but earlier help on them counts, and so an answer that was
  seen then means that the day can't be kept.
- If another tab saves while this one has unsaved cards or help, this one saves nothing more until it's
  reloaded, so as not to erase the other's. It keeps its warning, and loses those at the reload. The
  other tab's help still counts in this one's marks.
- Undo doesn't outlast a reload or a visit to another puzzle, so cards that were cleared by Start over
  are then gone. A best tree is kept. It goes back 1,000 moves at most.
- After a device wakes, a tin that was left open can list the earlier week for up to a minute.
- The tin lists only a week of dailies. The cards of an older one are saved, but only its address leads
  back to them.
- The tin doesn't solve its leaves. So built-in words that make no puzzle are listed, if the save was
  edited to hold them, and open as a broken link.
- When a move resizes the album, a card may pass its edge during the 0.6 s glide, mostly on a phone.
- The word lists were made by hand and haven't been checked against a dictionary, so a real word may be
  missing.

## The rules that it keeps
These are proved of the code in site/src/rules, for every input. No proof covers how the page uses that
code: which puzzle and date it hands over, what it draws, or what the browser stores.

Cards and trees:
- **Every card is a built-in word, and every link in a tree changes exactly one letter.** The story and
  the hints use the tree's own links.
- **A finished tree connects all the cousins, without a loop.** It has all of the player's cards and no
  others. If those cards can be made into one tree in any way, they count as finished.
- **A shared card counts only once.** No word is in a tree twice, and its score is the number of its
  cards that aren't a cousin's. For the player's finished tree, that's the tally's number of lost cards.
- **The target comes from a real tree.** It's the score of a finished tree that the puzzle holds. A saved
  best is also scored afresh from its words. The tin's stamps use listed targets, which are only tested.
- Each card is in just one branch, and cards that are a slip apart are in the same one. There's a single
  branch exactly when the tree is finished, and it's the tree that is scored.
- Typed text finds the built-in word that it spells, in capitals or not, and no other. A word is accepted
  exactly when it's new and one letter from a card. A refusal changes nothing, and taking a card out
  leaves the others.
- A puzzle has the cousins that were asked for, in order and with no repeats, and a target of at least 1.

Hints and tidying:
- A hinted word would be accepted, and its gap is at the letter that changes. It's an everyday word or
  one from the target's tree.
- Until the tree is finished, a hint gives a word or says that cards are spare. It only says that when
  fewer of them would join the cousins.
- Tidying adds no card, and takes out just the ones that it names. If any go, the rest are a finished
  tree.
- **Tidying takes out no card of the tree that's under way.** That's the hints' own tree, whenever it has a
  hinted card from the page, and is smaller than the tree that the search finds among the player's cards.

Moves and help:
- A move is recorded exactly when its tab is up to date: it shows the puzzle's saved cards, and not those
  of a puzzle that has gone from the album. Any other move changes nothing. So a move never drops a card
  from its puzzle that the player couldn't see.
- A recorded move's cards are read back the same. The best is then the smaller of the earlier best and the
  move's finished tree, so no move makes it worse. Back to my best gives a finished tree with that score.
- A move puts its puzzle in the album, and neither adds another nor takes one out. **It leaves every other
  puzzle's cards, best and mark alone.**
- **A move that gives a new best marks it with all the help that the album has on those cousins.** Any
  other move on that puzzle leaves the mark alone, and so does later help.
- **Neither a move nor more help takes any help back.** Help adds just the hint or the answer that was
  given, and the same cousins in any order share it. That other cousins don't is only tested.

Days and leaves:
- **A move keeps the date that it's made on exactly when** it's recorded, is on that date's daily, and
  leaves it finished, on or under target, with no answer seen. It keeps no other date, and neither a
  move nor help undoes a kept day.
- The streak counts kept days back from today, or from yesterday if today isn't kept, and stops at the
  first that was missed. That it looks up the right date at each step is only tested.
- A `?day=` is accepted exactly when it's "today" or a date from 1 January 2027 to today, and gives that
  date. Here, today is the day when the address was opened, which may be past in a tab that was left open.
- **The leaves are just the album's puzzles that aren't a recipe or a daily up to today's.** Each comes
  once, in alphabetical order. Telling which saved entries can be read as cousins is only tested.
- **Throwing a leaf away takes it out of the album, and changes no other puzzle, no help and no kept day.**

Damage:
- **An album only gives way to one that was saved over damage if that has all its puzzles, cards and kept
  days,** and its bests or ones with fewer words. Help and marks, telling that an album was saved over
  damage, and that a tab does take one that has everything, are only tested.

One rule is proved of the whole page, if pages behave as Stet's experimental model of them says:
- **Throw away does nothing until a question has been answered yes.** It's only tested that the question
  names the same leaf, that one yes removes one leaf, and that nothing else on the page removes any.

The proofs stop here:
- They don't rule out a panic, or a search that never ends.
- The search for a target just proposes words. That they join the cousins is checked on every call, and
  no proof says that it finds a tree whenever there is one, or the smallest.

These are only tested:
- That cousins who can be joined are accepted, and that no smaller tree of everyday words exists than
  the target's. The search is compared with trying every set of up to fifteen cards, for two to six
  cousins. On the whole word lists, it's compared with a plain model for three cousins, and with figures
  from a separate program for the twelve recipes.
- That an answer has no more rare words than another of its size would need. The search is compared
  with the same two models, which count rare words too.
- That the hints lead to the target and keep as many of the player's cards as they can. They're tried on
  the recipes, on dealt puzzles, and on puzzles whose target needs rare words.
- That writing each hinted word, and tidying whenever it's offered, ends on or under the target, with no
  word hinted again. It's tried from random trees that were finished the long way.
- That tidying takes out as many cards as it can, when no tree is under way.
- That the word lists are read correctly, and which words count as everyday.
- That the page shows what the rules worked out: the cards, the links, the notes on them, the tally,
  the stamps, and a target that matches the tree that it shows. Random sessions on the first recipe are
  compared with a plain list of words after every move.
- Which card goes at the top of a tree, and that a move still gets worked out with 1,800 cards.
- That cards stay on the page and don't overlap, once they've stopped moving, and that pressing a ×
  never moves or zooms the album.
- That a × which gets the focus from the keyboard is wholly in the frame, and isn't covered.
- That the page says so whenever its cards failed to save. Random sessions fill and free the storage
  while another tab plays, and compare the page with what's stored after every step.
- That a damaged save is reported. In random sessions that damage it under two tabs, neither takes anything
  from the other's puzzle.
- That the album outlasts a crash. Scripts kill Chromium five seconds after a step, and compare it with one
  that wasn't killed. They also play while the album is still coming back.
- That each daily has five everyday cousins, an everyday tree and its weekday's target, and that none
  repeats in 1,000 days. Every line of the list is solved, and a checksum keeps it from changing. The
  tin's stamps use listed targets, which are compared with the real trees'.
- What today is, in several time zones and across midnight, and that it's the date that a move is given.
  That the tin opens the day that's pressed, also after the device has slept.
- That the page counts each hint and answer as help, words the marks rightly, and asks before giving up
  today. Random sessions compare the marks, the question and the streak with plain models.
- That every puzzle's key is well formed, and that the tin shows each leaf with its record, from old
  albums too. That throwing one away leaves a clean page with nothing to undo, in every tab: random
  sessions in two tabs are compared with a plain model. That it works by keyboard, and fits a phone.
- What Copy my result copies, and that an album from before the marks still opens.
- Undo, the browser's storage, two tabs at once, that a puzzle's address opens the same puzzle, and that
  no two puzzles are saved under one key.

Speed, and the warning in an earlier release's tab, were only checked by hand in Chromium. With 1,000 days
played, the tin opens in about 0.05 s and a daily in 0.2 s, or 0.2 s and 0.7 s on a CPU slowed four times.
With 200 finished leaves as well, the tin opens in about 0.1 s, or 0.35 s.

## The code
| In site/src | What it has |
|-|-|
| rules/ | Words, trees, the player's board, the search, hints, recipes, dailies, help, the streak and the leaves. It has no vars or views |
| drawing/ | The layout and the SVG: pen strokes, cards, portraits and stains |
| game.stet | The state, and what the player can do to it |
| saving.stet | The saved album, and what happens to it after a crash or a failed save |
| calendar.stet | Today's date, and the day that the address asks for |
| desk, tree_page, frame, verdict, sharing, tin | The views, each with its styles |

The dailies are listed in rules/dailies.txt, and a date's line must never change. `stet run
dealer/deal.stet` dealt them. To put off their starting again, raise its `weeks` before then, and add
just the new lines.

It uses Stet's look, dialog, icons, extra/zoomable and extra/undo. It leaves out toasts, since a message
about a word belongs under the field, and should stay there while the word is corrected. For the same
reason, "Copied." stays beside its button, where the text goes if the browser refuses. The leaves
are cards like the tin's others, with no columns to sort or filter, so they don't use extra/data_table.
