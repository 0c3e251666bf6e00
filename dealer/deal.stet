// Prints the lines of site/src/rules/dailies.txt. It's no part of the page.
import random
import /site/src/rules/daily { first_day, target_for }
import /site/src/rules/keys { spellings_in }
import /site/src/rules/puzzle { Puzzle }
import /site/src/rules/recipes { recipes }
import /site/src/rules/surprise { miscopied }
import /site/src/rules/words { Word }

const weeks = 143
const cousin_count = 5

// One cousin always has something that could go in a recipe.
const ingredients = """
  BASS BEAN BEEF BEER BEET BONE BRAN BREW BUNS CAKE CARP CHIP CHOP CLAM COLA CORN CRAB CURD DATE
  DILL DUCK FIGS FISH FLAN FLAX FOWL GAME HAMS HARE HERB HOPS JAMS KALE KELP LAMB LARD LEAF LEEK
  LIME LOAF LOIN MACE MALT MASH MEAD MEAL MEAT MILK MINT NUTS OATS PEAR PEAS PEEL PIES PIKE PLUM
  PODS PORK PORT PULP RIBS RICE RIND ROLL ROOT RUMP SAGE SAKE SALT SEED SLAW SOLE SOUP SPUD STEW
  SUET TART TEAS TUNA VEAL WHEY WINE YAMS YOLK ZEST
  """

// These are kept off the cousins' cards, and out of the target's tree.
const unwelcome = "BOMB BRAS BUTT DOPE DRUG DUMB GORE GORY HELL KILL LUST MAIM NUDE SLUR SUCK THUG"

fn main() {
  everyday = words.everyday()
  var dealt = recipes.map(recipe => spellings_in(recipe.key).map(it => Text(it)).sorted())
  var rng = random.new(2027)
  while dealt.size < recipes.size + weeks * 7 {
    date = first_day.plus_days(dealt.size - recipes.size) else panic("the calendar is long enough")
    cousins = deal(everyday, edit rng)

    // No cousin comes twice in a week.
    if dealt[dealt.size - 7..].any(earlier => cousins.any(it => earlier.has(it))) { continue }
    if dealt.has(cousins.sorted()) { continue }
    puzzle = Puzzle.try_read(cousins.join(" ")) else continue
    if puzzle.target() != target_for(date) { continue }
    cards = puzzle.solution.tree.words()
    if cards.any(word => not word.is_everyday() or unwelcome.contains(word.text)) { continue }
    dealt.push(cousins.sorted())
    Console.print(puzzle.key())
  }
}

// Each cousin is a few slips from the same card.
fn deal(pool: [Word], edit rng: random.Rng) -> List<Text> {
  spelling = rng.choice(ingredients.words().list()) else panic("there are ingredients")
  ingredient = words.find(spelling) else panic("{spelling} is a word")
  slips = rng.between(2, 5)
  original = miscopied(ingredient, slips, pool, edit rng)
  var cousins: List<Text> = [ingredient.text]
  for _ in 1..cousin_count {
    cousins.push(miscopied(original, slips, pool, edit rng).text)
  }

  rng.shuffle(edit cousins)
  cousins
}
