import random
import ./inline
import ./samples { random_jumble }

fn library(text: Str) -> Collection {
  Collection([
    Note("Diary.md", text),
    Note("Mars.md", "---\naliases: [Red planet]\n---\n"),
    Note("Mars rover.md", ""),
    Note("Today.md", ""),
    Note("北京.md", ""),
    Note("a/Mercury.md", "#space"),
    Note("b/Mercury.md", "#metal"),
    Note("Mercury rising.md", ""),
    Note("b/Mercury rising.md", ""),
  ])
}

fn linked(text: Str, given: [rules.Rule] = []) -> Text {
  all = library(text)
  (with_links(all, 0, propose(all, 0, Rulebook(given)).links) else panic("the check failed")).text
}

test "the first mention in each section is linked, by any of the note's names" {
  expect linked("MARS, Mars.\n\nMars\n# Mars\nThe red planet, Mars")
    == "[MARS](Mars.md), Mars.\n\nMars\n# Mars\nThe [red planet](Mars.md), Mars"
}

test "a section that has the link gets no other" {
  text = each("Mars and [it](Mars.md)", "Mars [[red planet]]", "# [[Mars]]\nMars")
  expect linked(text) == text
}

test "a longer name isn't cut up, even where it isn't linked" {
  expect linked("Mars rover, Mars rover") == "[Mars rover](Mars%20rover.md), Mars rover"
  text = each("*Mars* rover", "[Mars](x.html) rover", "#space Mercury rising")
  expect linked(text) == text
}

test "a mention may be wrapped or emphasized" {
  expect linked("> Mars\r\n> rover") == "> [Mars\r\n> rover](Mars%20rover.md)"
  expect linked("(**Mars**) “_北京_”") == "(**[Mars](Mars.md)**) “_[北京](北京.md)_”"
}

test "a mention isn't linked in code, markup or a link, or where a bracket would disturb it" {
  text = each(
    "`Mars`",
    "```\nMars\n```",
    "    Mars",
    "[Mars](https://a.example)",
    "![Mars](a.png)",
    "[[x|Mars]]",
    "[x]: Mars",
    "https://a.example/?q=Mars",
    "<a href=x>Mars</a>",
    "<!-- Mars -->",
    "a <?php Mars ?>",
    "a <![CDATA[ Mars ]]>",
    "a <img alt=' Mars ' />",
    "a <x=Mars?@a.example>",
    "#Mars",
    "@Mars",
    "$Mars$",
    "Wow!Mars",
    "\\Mars",
    "[Mars",
    "**Mars**ian",
    "Mars*) a*",
    "Mars_~ a_",
    "北京_a b_",
    "在**北京**的",
    "---\nx: Mars\n---\n",
    "my diary",
    "today",
  )
  expect linked(text) == text
}

test "a mention in code doesn't use up the section's link" {
  expect linked("`Mars` Mars") == "`Mars` [Mars](Mars.md)"
}

test "tags choose between namesakes, and a tie is reported once" {
  expect linked("Mercury #metal") == "[Mercury](b/Mercury.md) #metal"
  expect propose(library(each("Mercury mercury", "Mercury #metal #space")), 0, Rulebook([]))
    == Proposal { links: [], ties: [Tie { start: 0, end: 7, owners: [5, 6] }] }
}

test "a refused mention isn't its section's first, and keeps its words from shorter names" {
  expect linked("> Mars Rover, Mars\n> rover", [rules.Rule { kind: :exact, name: "Mars rover" }])
    == "> Mars Rover, [Mars\n> rover](Mars%20rover.md)"
  expect linked("Mars, the red planet", [rules.Rule { kind: :skip, name: "Mars" }])
    == "Mars, the [red planet](Mars.md)"
}

test "a refused mention isn't a tie" {
  rulebook = Rulebook([rules.Rule { kind: :exact, name: "Mercury" }])
  expect propose(library("mercury Mercury"), 0, rulebook).ties.map(tie => tie.start) == [8]
}

test "a word that most notes use isn't linked" {
  count = each(9, 10)
  all = Collection(
    [Note("Meeting.md", "")] + List.filled_by(count, i => Note("n{i}.md", "A meeting"))
  )
  expect propose(all, 1, Rulebook([])).links.size == (if count == 9 { 1 } else { 0 })
}

test "the check refuses a link that would come out as a picture" {
  expect with_links(library("!Mars"), 0, [Candidate { section: 0, target: 1, start: 1, end: 5 }])
    is none
}

// Whatever decides where links may go: addresses, tags, math, and the brackets around them.
const scraps: List<Text> = [" ", " ", "\n", " Mars ", " 北京 ", " #space ", "`"]
  + `[a]( [a]( [ ] ( ) www.x x://y Mars, 北京 #C+ $ $$ $5 \( \) <b > * "`.words()
    .map(word => Text(word))

// Returns the role of each byte that's shown.
fn shown_roles(roles: [inline.Role]) -> List<inline.Role> { roles.filter(role => role != :hidden) }

test "a new link changes no tag, and nothing but its own words stops or starts being prose" (
  seed: u32,
) {
  var rng = random.new(seed)
  for _ in 0..10 {
    all = library(random_jumble(edit rng, scraps, 12))
    links = propose(all, 0, Rulebook([])).links
    before = all.notes[0].document
    after = (with_links(all, 0, links) else panic("the check failed")).document

    var expected = copy before.roles
    for link in links {
      for at in link.start..link.end { expected[at] = :fixed }
    }

    expect after.tags == before.tags and shown_roles(after.roles) == shown_roles(expected)
  }
}
