# Reviews

## 9 January 2027, at 4fb85f6
I drove the built page in Chromium, at desktop and phone sizes, and found two bugs. Both need an unusual
start. Unless a case says otherwise, it begins with an empty album on Monday 1 March 2027.

These all behaved:
- A separate solver agreed with the targets of all 1,001 dailies, and with the page on 150 random families
  of three to six words: which are refused, the target, and its number of rare words. On 44 of them I
  followed the hints to the target, and checked what "With rarer words" offers.
- Odd addresses, Back and Escape during a question, double clicks and taps that close the tin or say yes,
  a storage that's really full, a frozen tab, and a tab that Back restored after its leaf was thrown away.
- 25 surprises, a board of 300 cards (under a second a move), and a tin of 201 leaves (0.1 s).

### Bugs, worst first
**1. After a damaged save, another tab's move wipes the open tab's album, and takes its warning away.**
- Input: in one tab, open `?day=today`, and write PEAT, NEAT and PEAL. From outside that tab, cut the last
  three characters off the saved "recipe-card". The tab keeps its cards, and warns that they aren't saved.
  Open `?cousins=BEET-BEAN-BOOT` in a second tab, and write BEAT.
- Right: the first tab still has its three cards, its best and its warning. README.md says that if the save
  is damaged while the page is open, "the cards stay", and that a tab with unsaved cards "keeps its
  warning, and loses those at the reload" if another tab saves.
- Seen: with no reload and no message, the first tab went to 0 lost cards, no best and "Streak: 0 days",
  and its warning went. It had held the only readable copy of the album.

**2. A past day in the tin doesn't open, if the tab's address named that day before it had come.**
- Input: open `?day=2027-03-02`, as a friend in Auckland might send it. It rightly shows 1 March. Leave the
  tab open until 3 March, press Recipes, and press "2 March 2027".
- Right: "2 March 2027" opens, with HARE SAWS PAYS OARS BATS, a target of 4 and no message. The tin offers
  that day, and README.md says that only a future date is turned away.
- Seen: the tin closes on "1 March 2027", under "There’s no recipe for that day, so here is today’s.",
  though there is one, and this isn't today's. Pressing it again does the same. A reload opens 2 March.

### For the owner to decide
I saw each of these. README.md's rules allow them, but they could hurt a player.
- **Today's answer can be seen without its counting.** Show the target's tree for NEWT TEAL PEAR, which are
  three of today's cousins. Its NEAT, PEAL and PEAT then finish today's recipe "unaided", and keep the day.
  Nothing asks first, and README.md's limits don't name this way of fooling the marks.
- **A day can be lost without the question.** Show the tree for HARE SAWS PAYS OARS BATS, which are
  tomorrow's cousins. Nothing asks, and meeting the target on 2 March keeps nothing. The same goes for 28
  September 2029, after seeing the answer on 1 January 2027.
- **A leaf that's thrown away doesn't quite start afresh.** Show the tree for COLD CORD WARM, write WORD,
  and throw it away. WORD and WORM are then a best "after seeing the answer".
- **A tab that once failed to save can stay cut off.** Write PEAT on today's recipe with the storage full,
  free it, and press Hint in another tab. NEAT and PEAL then give "Streak: 1 day" in the first tab, but
  nothing will save them, and a reload loses the day. The warning stays, but doesn't say that trying again
  is no use. Such a tab also keeps showing a leaf that another has thrown away.
- **A damaged save costs the whole album,** with its bests and its streak, though only its last three
  characters are gone. The old text is kept under "recipe-card.unread", but the page offers no way back.
- **A yes after midnight can clear today's recipe,** if the question was about tomorrow's cousins.
- **Start over doesn't ask,** and says that Undo brings the cards back. After a look at another puzzle, it
  doesn't, and unfinished work is gone. You've accepted this limit before.

### What the claims permit
In a scratch copy, `stet prove` still passed with all four of these slips in it. None is in the program.
- `Progress.play` wipes another puzzle's cards and best. Only `Progress.record` claims that it doesn't.
- "Back to my tree" empties the album. The page's claim only covers calls of `Progress.throw_away`.
- The streak counts every second day. Its claims share `was_kept` with the code.
- All families of one size share their help. Nothing claims that `set_key` tells families apart.

## 9 January 2027, a second look, at cfae930
I drove the built page in Chromium, where the first review hadn't, and found two small bugs. Neither loses
a card. The code hasn't changed since that review, so its two bugs stand, and these are numbered after
them. Cases begin as they do above.

These all behaved:
- About 7,000 random steps in two tabs, against a separate model and solver: cards, hints on untidy boards,
  Tidy up, Undo, marks, the streak, leaves, and the links, notes and story that are drawn.
- 102 finished trees at four window sizes. No word or × was cut off or under the zoom buttons, and no word
  was under the stamp. Also dark mode, forced colors, and the tin at 320 pixels wide.
- Double clicks and taps on buttons that move or vanish, a held Enter, and a word that's still being
  composed by a keyboard's input method.
- Clocks that go back at midnight, a change of time zone in an open tab, 29 February, and 28 September 2029.
- Blocked storage, an album saved by the release before the daily, and families with targets up to 23
  (under a second on a CPU slowed four times). The 68 tests that `stet test --js` can run pass.

### Bugs, worst first
**3. Just after a device wakes, "Today's recipe" in a tin that was left open gives yesterday's.**
- Input: press Recipes at 22:00 on 1 March, and let the device sleep with the tin open. Wake it at 08:00 on
  2 March, and press "Today's recipe" five seconds later. I stood in for the sleep by moving the page's
  clock on without running its timers, which is what calendar.stet says that a sleep does.
- Right: "2 March 2027" opens. README.md says that today is the date on your device.
- Seen: "1 March 2027" opens, with no message. PEAT, NEAT and PEAL finish it on target, and keep no day, so
  a player who doesn't read the title loses the streak. Left alone, the tin is wrong for up to a minute.

**4. Undo stops after 1,000 moves.** Few players will get that far.
- Input: on the first recipe, write MINK. Write MILE and take it out, 500 times. Press Undo until it stops.
- Right: a clean page. README.md says that Undo goes back to when the puzzle was opened, and gives no limit.
- Seen: Undo is disabled after 1,000 presses, with MINK still on the page.

### For the owner to decide
I saw each of these. README.md's rules allow them, but they could hurt a player.
- **A crash can lose a day that was shown as kept.** I wrote PEAT, NEAT and PEAL on today's recipe, six
  seconds apart, and killed the browser 30 seconds after "Streak: 1 day". It reopened with only PEAT, no
  best, a streak of 0 and no message. After 70 seconds, all was kept. `stet doc PAGES.saving` warns of this,
  and has a remedy. README.md's limits don't name it.
- **Hint and Tidy up can send a player round in a circle.** On Holiday Stuffing, write CAGE, CARE, CANE,
  LANE, LAND and LINE, which is 3 over the target. The hint is WANE. Write it, and the page says "You don't
  need WANE", and offers Tidy up. That takes WANE out, and the next hint is WANE again. The way on is to
  ignore the page's advice, and ask for another hint.
- **A new release cuts off the tabs that are open.** Once this build had saved, a tab of the older one
  warned that its next card wasn't saved, and lost it at the reload. The streak and the marks were safe.
  README.md says that such a tab drops them, but I only saw that when its clock was behind the other's.
- **On a phone, Undo moves out from under the finger.** Undoing a finished tree on The Famous Preserve, I
  had to find the button again after four of nine presses, as the album above it changed height.
- **A pinch doesn't zoom if a finger lands on a ×.**
- **Some kitchen words are missing,** such as ACAI, BOBA, RAGU and YUZU. README.md allows for that.
