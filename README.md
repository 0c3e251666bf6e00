# Grandmother’s Recipe Card

A word puzzle in a stained family album. Five cousins inherited the same recipe, yet their cards call
for MALT, SALT, MILK, MINT and SILT. Write the lost cards in between, one copying slip at a time,
until the whole family is joined, and invent as few as you can.

It's written in Stet, whose pages are experimental. It has only been tried in Chromium.

    stet run --watch    # serves it at http://127.0.0.1:8080, and needs Node 22.15 or later
    stet prove          # proves the claims
    stet test           # runs the tests, a few of them in Chromium
    stet release        # writes the site to site/dist

## How to play
- Type a four-letter word that's one letter away from any card. The album draws the links itself.
- Every lost card on the page counts, and the tree is finished when all the cards are in it. The ×
  takes a card out. Once the cousins are joined, **Tidy up** takes out any that they don't need.
- **Hint** gives a word with a gap, and then the word. **Show the target’s tree** gives a whole answer.
  Neither costs anything.
- **Recipes** has twelve puzzles, a random one, and a place to type three to six words of your own.
  The address names the puzzle, so you can send it to a friend.
- Your cards and your best tree for each puzzle are kept in the browser.

There are about 3,700 built-in words, listed by hand, so a real word may be missing. Targets and hints
keep to the 1,800 everyday ones, unless those can't join the cousins at all. You may use the rare
ones too, which is how a target can be beaten.

## The rules that it keeps
These are proved, for every input:
- **Every card is a built-in word, and every link in a tree changes exactly one letter.**
- **A finished tree connects all the cousins, without a loop.** Each card but the top one has a single
  link to an earlier card. The tree has all of the player's cards and no others, and if those cards can
  be made into one tree in any way, they count as finished.
- **A shared card counts only once.** No word is in a tree twice, and its score is the number of its
  cards that aren't a cousin's.
- **The target comes from a real tree.** A puzzle holds no number, only a finished tree to which the
  rules above apply. The search just proposes its words. A saved best is also rebuilt from its words.
- A word is accepted exactly when it's new and one letter from a card. A refusal changes nothing, and
  taking a card out never takes another with it.

These are only tested:
- That no smaller tree of everyday words exists than the target's. The search is compared with trying
  every set of cards from small pools, and the twelve targets with figures from a separate program.
- That the page shows what the rules worked out: the cards, the links, the notes on them, the tally,
  the stamps, and a target that matches the tree that it shows.
- That typed text is looked up correctly, that the hints lead to the target, and that tidying leaves
  the cousins joined.
- That cards stay on the page and don't overlap.
- Undo, saving, two tabs at once, and links to puzzles.

## The code
| In site/src | What it has |
|-|-|
| rules/ | Words, trees, the player's board, the search, hints and recipes. It has no vars or views |
| album/ | The layout and the SVG: pen strokes, cards, portraits and stains |
| game.stet | The state, and what the player can do to it |
| desk, tree_page, verdict, tin | The views, each with its styles |

It uses Stet's look, dialog, icons, extra/zoomable and extra/undo. It leaves out toasts, since a message
about a word belongs under the field, and should stay there while the word is corrected.
