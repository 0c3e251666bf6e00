// The recipes in Grandmother's tin, from the easiest to the hardest.

// `target` is what the puzzle's comes to, so that the tin can stamp it without a search. A leaf has
// none listed. `before` and `after` are the words on each side of the disputed ingredient.
pub data Recipe { title: Text, key: Text, target: Int?, before: Text, after: Text }

pub const recipes: List<Recipe> = [
  Recipe {
    title: "Sunday Loaf",
    key: "MALT-SALT-MILK-MINT-SILT",
    target: 2,
    before: "Warm the big bowl, and work in a good spoonful of",
    after: "before the dough has time to think.",
  },
  Recipe {
    title: "Winter Soup",
    key: "BEET-BEAN-BOOT",
    target: 2,
    before: "Scrub one large",
    after: "and simmer it until it gives in.",
  },
  Recipe {
    title: "Holiday Stuffing",
    key: "SAGE-HARE-SAND-WINE",
    target: 3,
    before: "Fry the onions gently. Add the",
    after: "last, and more than seems wise.",
  },
  Recipe {
    title: "Harvest Tart",
    key: "PEAR-BEEF-SEED-SOAP",
    target: 4,
    before: "Slice the",
    after: "very thin, and fan it out over the pastry.",
  },
  Recipe {
    title: "Bitter Marmalade",
    key: "LIME-DATE-LARD-LINT",
    target: 4,
    before: "Soak the",
    after: "overnight, then boil hard until the windows run.",
  },
  Recipe {
    title: "Picnic Pie",
    key: "PORK-FOAM-GOLD-YOLK",
    target: 4,
    before: "Pack the crust with",
    after: "right to the brim. It always sinks.",
  },
  Recipe {
    title: "Nursery Pudding",
    key: "RICE-KALE-MILK-PIKE-WIRE",
    target: 5,
    before: "Put a teacup of",
    after: "in a slow oven, and forget it until the news.",
  },
  Recipe {
    title: "Sticky Squares",
    key: "DATE-MALT-MOSS-OATS-SOLE",
    target: 5,
    before: "Press the",
    after: "into the tin with the back of a wet spoon.",
  },
  Recipe {
    title: "Sickbed Broth",
    key: "LEEK-BARK-MEAD-PEAS-TOAD",
    target: 6,
    before: "Nothing shifts a cold like",
    after: "stewed with a little pepper.",
  },
  Recipe {
    title: "Porch Biscuits",
    key: "OATS-CAKE-COLA-LARD-WOOD",
    target: 7,
    before: "Rub in two handfuls of",
    after: "and hide the results from your grandfather.",
  },
  Recipe {
    title: "Wedding Roast",
    key: "DUCK-CAKE-CORN-LOVE-MICE-PORT",
    target: 8,
    before: "Allow half a pound of",
    after: "for each guest, and a pound for the vicar.",
  },
  Recipe {
    title: "The Famous Preserve",
    key: "PLUM-CRAB-FOAM-PEEL-SEED-SLUG",
    target: 10,
    before: "The secret, which you must tell nobody, is a little",
    after: "at the bottom of every jar.",
  },
]

// Cousins that the player chose get a recipe that would suit anything.
pub fn recipe_for(key: Str) -> Recipe {
  recipes.first_where(recipe => recipe.key == key) else Recipe {
    title: "A Loose Leaf",
    key,
    target: none,
    before: "The rest is torn off, but it certainly wants plenty of",
    after: "and a hot oven.",
  }
}

// The recipe's number in the tin, counting from 1.
pub fn number_of(key: Str) -> Int? { (try recipes.find_where(recipe => recipe.key == key)) + 1 }

pub fn next_after(key: Str) -> Recipe? { recipes.get(try number_of(key)) }
