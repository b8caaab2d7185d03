// Decides which names are too common for a mention to mean the note.
import ./words

// A name that's made only of these, such as "To do", turns up in text by accident.
const function_words = word_set("""
  a about after again all also am an and any are as at back be because been before being both but
  by can could did do does done down each even few for from get go had has have he her here him his
  how i if in into is it its just later less like may me might more most much must my never new
  next no not now of off old on once one only or other our out over same see she should so some
  still such than that the their them then there these they this those to too two under up us use
  very was we well were what when where which while who why will with would yes yet you your
  """)

// These are too vague on their own, but fine in a longer name, such as "Work notes".
const vague_words = word_set("""
  day days draft home idea ideas inbox index introduction life link links list log misc note notes
  overview page people plan question questions readme stuff summary task tasks test thing things
  time today todo tomorrow untitled way week work year yesterday
  """)

// In a small folder, a word that most notes use is more likely its subject than noise.
const min_notes_for_widespread = 10

fn word_set(text: Str) -> Set<Text> { Set.of(text.words().map(word => Text(word))) }

pub fn is_everyday(key: Str) -> Bool {
  tokens = words.tokens(key)
  key.char_count() == 1
    or key.bytes.all(byte => byte.is_digit())
    or not key.chars.any(words.is_word_char)
    or vague_words.has(key)
    or tokens.all(token => function_words.has(token.key))
}

// `mentioning` is how many of the `others`, the notes that don't have this name, mention it.
pub fn is_widespread(key: Str, mentioning: Size, others: Size) -> Bool {
  not key.has(' ') and mentioning >= min_notes_for_widespread and mentioning * 2 > others
}

test "everyday names" {
  expect is_everyday(each("it", "to do", "notes", "x", "12", "..."))
  expect not is_everyday(each("mars", "work notes", "the moon", "c++", "2027-01-08", "北京"))
}

test "a word is widespread once ten notes, and more than half, use it" {
  expect is_widespread("meeting", 10, 19)
  expect not is_widespread("meeting", 10, 20)
  expect not is_widespread("meeting", 9, 9)
  expect not is_widespread("project apollo", 50, 50)
}
