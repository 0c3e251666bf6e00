import ./words { Word }

pub fn word(text: Str) -> Word { words.find(text) else panic("{text} isn't a built-in word") }

pub fn list(text: Str) -> List<Word> { text.words().list().map(spelling => word(spelling)) }

pub fn spelled(found: [Word]) -> Text { found.map(it => it.text).join(" ") }
