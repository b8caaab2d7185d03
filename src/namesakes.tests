// Each of these is another tag, though it shares a word with some of the rest.
const one_word_tags: List<Text> = [
  "c", "c#", "c++", "solar", "solar-system", "status/🔴", "status/🟢", "status",
]

const long_tags: List<Text> = ["solar system", "immune system", "solar, c", "c #solar"]

// In these, @ stands for a tag.
const lists: List<Text> = [
  "---\ntags: [\"@\"]\n---",
  "---\ntags:\n  - '@'\n---",
  "---\ntag:\n- \"#@\"\n---",
  "+++\n[taxonomies]\ntags = ['@']\n+++",
]

const other_forms: List<Text> = ["---\ntags: x @,y\n---", "---\ntags: '#x, #@'\n---", "So #@."]

fn spellings(tag: Str) -> List<Text> {
  forms = if one_word_tags.has(tag) { lists + other_forms } else { lists }
  forms.map(form => form.replace("@", tag))
    + lists.map(form => form.replace("@", " {tag.upper_ascii().replace(" ", " \u{a0}\t")} "))
}

test "a tag settles a tie just when the whole of it is shared, however it's written" {
  tags = one_word_tags + long_tags
  (mine, theirs) = (each(0..tags.size), each(0..tags.size))
  expected: Meaning = if mine == theirs { :other(1) } else { :tie }
  for spelled in spellings(tags[mine]) {
    expect meaning(tagged([spelled, lists[0].replace("@", tags[theirs]), ""]), 0, [1, 2])
      == expected
  }
}
