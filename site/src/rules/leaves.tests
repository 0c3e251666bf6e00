import random
import ./album { Attempt }
import ./puzzle { Puzzle }
import ./surprise { surprise }
import ./words

fn album_of(keys: [Text]) -> Album { Album { attempts: Map.of(keys, key => (key, Attempt {})) } }

fn day(number: Int) -> Date {
  daily.first_day.plus_days(number) else panic("that's a date")
}

test "leaves are in order of their cousins as written, and a shorter family comes first" {
  keys: List<Text> = [
    "COLD-CORD-WARM",
    "COLD-CORD-WARM-FISH",
    "COLD-WARM-CORD",
    "FISH-CAKE-SOUP-COLD-CORD-WARM",
  ]
  expect leaves_in(album_of([keys[3], keys[1], keys[2], keys[0]]), day(0)) == keys
  expect leaves_in(Album {}, day(0)).is_empty()
}

test "no recipe is a leaf, but its cousins in another order are" {
  album = album_of(recipes.map(recipe => recipe.key) + ["BOOT-BEAN-BEET"])
  expect leaves_in(album, day(0)) == ["BOOT-BEAN-BEET"]
}

test "a daily's cousins are a leaf until their day, even after the list has started again" {
  number = each(1, 59, 1000, 1001, 1002, 2002, 4004, 5004)
  key = daily.key_for(day(number))
  album = album_of([key, daily.key_for(day(0))])
  expect leaves_in(album, day(number - 1)) == [key]
  expect leaves_in(album, day(number + each(0, 7, 1001, 2_000_000))).is_empty()
}

test "an entry that isn't under a family's key is left out" {
  key: Text = each(
    "XQZT-CAT",
    "",
    "-",
    "COLD-WARM",
    "COLD-COLD-WARM",
    "COLD-CORD-WARM-FISH-CAKE-SOUP-MILK",
    "cold-cord-warm",
    "COLD CORD WARM",
    "COLD-CORD-WARM-",
  )
  expect leaves_in(album_of([key, "COLD-CORD-WARM"]), day(0)) == ["COLD-CORD-WARM"]
}

test "any three to six built-in words, in any order, are listed once they've been played" {
  var shuffled = words.all(), rng = random.new(each(0..10))
  rng.shuffle(edit shuffled)
  keys = shuffled[..120].chunks(each(3..=6)).map(family => family.map(it => it.text).join("-"))
  expect leaves_in(album_of(keys), day(0)) == keys.sorted()
}

test "a surprise, or a family however it was typed, is listed under the key that it's saved by" {
  played = if each(true, false) { surprise(7) } else { Puzzle.read(" cold,Cord - WARM ") }
  expect leaves_in(album_of([played.key()]), day(0)) == [played.key()]
}
