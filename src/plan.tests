// The tests go from what a section lists, through refreshing sections and leaving notes alone, to
// jumbled Markdown and the comparison with the model.
import random
import ./model { Edit, Folder, Name, Page, Part, Run, Tag }
import ./runs
import ./samples { jumble, pick }

fn after_run(files: [File], run: Run = Run {}) -> List<File> {
  var unsavable = Set<Text>()
  if run.unsavable is some(page) { unsavable.add(page.path()) }
  runs.applied(files, make(files, run.given(), unsavable, run.unlink))
}

fn files_of(notes: [(Str, Str)]) -> List<File> { notes.map(((path, text)) => File { path, text }) }

// Returns the entries of a linked-from section.
fn listed(file: File) -> List<Text> {
  (_, some(rest)) = file.text.cut_last_text("## Linked from") else return []
  rest.lines().filter(line => line.starts_with("- ")).map(line => Text(line))
}

// Returns what a note called "R&D" lists, when the only other note has this text.
fn listed_for(text: Str) -> List<Text> {
  listed(after_run(files_of([("Diary.md", text), ("R&D.md", "")]))[1])
}

expect make([]) == Plan { note_count: 0 }

test "a section lists the notes that link here in any way, and no others" {
  files = after_run(files_of([
    ("Mars.md", "[[Mars]]"),
    ("a/Plain.md", "# Plain *words*\nOne. We saw **Mars** rise. Mars set."),
    ("Wiki.md", "- [ ] Visit [[mars#Moons|the moons]]"),
    ("Ref.md", "See [it].\n\n[it]: Mars.md"),
    ("Code.md", "`[[Mars]]`\n\n    [Mars](Mars.md)\n\n[unused]: Mars.md"),
  ]))
  expect listed(files[0]) == [
    "- [Plain words](a/Plain.md): We saw Mars rise.",
    "- [Wiki](Wiki.md): Visit the moons",
    "- [Ref](Ref.md): See it.",
  ]
}

test "a link that any viewer shows is listed" {
  text = each(
    "See [it][r].\n\n[r]: R%26D.md\n---\n",
    "<see [it](R%26D.md) for more>",
    "See [it](R&amp;D.md).",
    `See <a href="R%26D.md">it</a>.`,
  )
  expect listed_for(text).size == 1
}

// In these, @ stands for an address.
test "a link is listed in each form and spelling, whatever is around it" {
  link = each(
    "[it](@)",
    "[it](<@> 'why')",
    "[it][r]",
    "[r]",
    "<a href='@'>it</a>",
    `<A id=x HREF = "@">it</A>`,
    "<a href=@ >it</a>",
  )
  for address in ["R&D.md", "R%26D.md", "R&amp;D.md", "./R&#38;D.md#top", "R&#x26;D.md"] {
    for line in ["See {link}.", "<see {link} >", "# {link}", "> - {link}", "a|b\n-|-\n{link}|c"] {
      for below in ["", "\n---", "\n===", "\nTitle\n---", "\n- a", "\na|b\n-|-"] {
        expect listed_for("{line}\n\n[r]: @{below}".replace("@", address)).size == 1
      }
    }
  }
}

test "in HTML, only an anchor's own address is a link" {
  expect listed_for("> <p>One.\n> See <a href='R&D.md'>it</a>. Two.</p>")
    == ["- [Diary](Diary.md): See it."]

  text = each(
    "<p>[it](@)</p>",
    "<!-- <a href='@'>it</a> -->",
    "<script>add(\"<a href='@'>it</a>\")</script>",
    "<div><textarea><a href='@'>it</a></textarea></div>",
    "`<a href='@'>it</a>`",
    "So <a title='@' data-href='@'>it</a href='@'>",
    "So <link href='@'>",
    "So [it](R\\&amp;D.md) [it](R&ampD.md)",
  )
  expect listed_for(text.replace("@", "R&D.md")) == []
}

test "an entry quotes one sentence, and no markup" {
  text = each("See [it.](R&D.md) Then more.", "[^1]: See [it](R&D.md).")
  expect listed_for(text) == ["- [Diary](Diary.md): See it."]
}

test "the same sentence is quoted, whichever of its words are the link" {
  words = each("We saw Mars.", "Why is it red?", "She said \"go now!\"").words().list()
  lead = each("", "First. ", "- [x] ", "> [!tip] ", "[^1]: ", "[^1]: first\n[^2]: ")
  for start in 0..words.size {
    for end in start + 1..=words.size {
      link = "[{words[start..end].join(" ")}](R&D.md)"
      text = "{lead}{words[..start].join(" ")} {link} {words[end..].join(" ")} Last."
      expect listed_for(text) == ["- [Diary](Diary.md): {words.join(" ")}"]
    }
  }
}

test "what's in a section never counts as a link, a mention or a tag" {
  once = after_run(files_of([
    ("Diary.md", "Mars, Venus, `[[Venus]]` #space"),
    ("Mars.md", "Mercury\n"),
    ("Venus.md", ""),
    ("a/Mercury.md", "#space"),
    ("b/Mercury.md", ""),
  ]))
  expect listed(once[1]) == [`- [Diary](Diary.md): Mars, Venus, \[\[Venus\]\] \#space`]

  // Even a section whose links and tags aren't escaped.
  var edited = copy once
  edited[1].text = once[1].text.replace("\\", "")
  expect after_run(edited) == once
  expect listed(once[0]) == [] and listed(once[2]).size == 1 and listed(once[3]) == []
}

test "a section follows its links as they change, and goes with the last one" {
  var files = after_run(files_of([("Diary.md", "Mars"), ("Mars.md", "Red.\n")]))
  files[0].text = "I like [Mars](Mars.md)."
  files[1].text += "Added to my diary.\n"
  files = after_run(files)
  expect files[1].text.starts_with("Red.\n\nAdded to my [diary](Diary.md).\n\n<!--")
  expect listed(files[1]) == ["- [Diary](Diary.md): I like Mars."]

  expect after_run(files[1..])[0].text == "Red.\n\nAdded to my [diary](Diary.md).\n"
}

test "a typed link to a note that doesn't link here stops the run" {
  var files = after_run(files_of([("Diary.md", "Mars"), ("Mars.md", "Red.\n"), ("Venus.md", "")]))
  mine = each(
    "- [Venus](Venus.md)",
    "- [*Venus*](Venus.md): next",
    "- [Venus](Venus.md): see [my paper](https://example.org/p)",
    "- [Pluto](Pluto.md): #todo",
    "- [Top](Mars.md)",
  )
  files[1].text = files[1].text.replace("- [", "{mine}\n- [")
  expect make(files) fails Unusable { problems: [Problem { path: "Mars.md", line: some(6), .. }] }
}

test "a link with no words gets an entry that the next run accepts" {
  files = after_run(files_of([("Diary.md", "[![](p.png)](Mars.md)"), ("Mars.md", "")]))
  expect listed(files[1]) == ["- [Diary](Diary.md): …"]
  expect make(files).changes == []
}

test "the entry for a link with no words goes when the link does" {
  var files = after_run(files_of([("Diary.md", "[![](p.png)](Mars.md)"), ("Mars.md", "")]))
  files[0].text = ""
  expect after_run(files)[1].text == ""
}

test "a section that an editor has indented is still the section" {
  once = after_run(files_of([("Diary.md", "Mars"), ("Mars.md", "")]))
  var edited = copy once
  edited[1].text = once[1].text.lines().map(line => "  {line}\n").join("")
  expect after_run(edited) == once
}

test "however a section is indented, its entries never count, and an even one is refreshed" {
  own = each("", "Red.\n", "- Red.\n")
  once = after_run(files_of([("Diary.md", "Mars"), ("Mars.md", own)]))
  indents: List<Str> = ["", " ", "  ", "   "]
  for outer in indents {
    for inner in indents {
      for ending in ["\n", " \n", "\r\n", "\r"] {
        var edited = copy once
        edited[1].text = own
          + once[1].text[own.size..].lines()
            .map(line => "{if line.starts_with("<!--") { outer } else { inner }}{line}{ending}")
            .join("")
        again = after_run(edited) catch _ {
          expect inner != outer
          continue
        }

        expect again[0] == once[0]
        expect again[1].text.words().list() == once[1].text.words().list()
      }
    }
  }
}

test "a section is never written into code that isn't closed" {
  planned =
    make(files_of([("Diary.md", "Mars"), ("Mars.md", "Red.\n```\ncode\n"), ("Pluto.md", "```")]))
  expect planned.changes.map(change => change.path) == ["Diary.md"]
  expect planned.problems.map(problem => (problem.path[..], problem.line else 0))
    == [("Mars.md", 2)]
}

test "a note that's left alone keeps its section above a block that isn't closed" {
  var files = after_run(files_of([("Diary.md", "Mars"), ("Mars.md", "Red.\n")]))
  files[1].text += "```\ncode"
  expect make(files, [Rule { kind: :leave, scope: "Mars.md" }]) == Plan { note_count: 2 }
}

test "a note that's left alone still counts toward what's common" {
  drafts = List.filled_by(10, n => File { path: "Old/{n}.md", text: "Mars" })
  files = files_of([("Diary.md", "Mars"), ("Mars.md", "")]) + drafts
  expect make(files, [Rule { kind: :leave, scope: "Old" }])
    == Plan { note_count: 12, too_common: ["mars"] }
}

const scraps: List<Text> = [
  "Mars ", "Mars rover", " rover", " ", "    ", "\t", "\n", "\r\n", "\n\n", "> ", "- ", "1. ", "# ",
]
  + `Mars 北京 é # [ ] ]( ( ) ! < > <a> </a> <!-- --> * ** _ ~~ == \ --- | -|- $ : ^ & " .`.words()
    .map(word => Text(word))
  + `{{ }} {% %} <% %> %% \( \) \[ \]`.words().map(word => Text(word))
  + ["`", "```"]

type Jumble = List<u8> where it.size <= 60

test "in any jumble of Markdown, only links are added, and only once" (a: Jumble, b: Jumble) {
  files = files_of([
    ("1.md", jumble(a, scraps)),
    ("Mars.md", jumble(b, scraps)),
    ("Mars rover.md", ""),
    ("北京.md", "Mars"),
  ])
  expect make(files).problems.all(problem => problem.message.contains("never closed"))

  once = after_run(files)
  expect make(once).changes == []

  // A heading gives the note a title, and so perhaps a section, with a blank line before it.
  (own, generated) = once[0].text.cut_text("<!-- linked-from:start")
  var unlinked = Text(own)
  for path in ["Mars.md", "Mars%20rover.md", "北京.md"] {
    while unlinked.cut_text("]({path})") is (before, some(after)) {
      (outside, words) = before.cut_last('[')
      unlinked = "{outside}{words else panic("a link has an opening bracket")}{after}"
    }
  }

  gap = unlinked.strip_prefix(files[0].text)
  expect if generated is none {
    gap == ""
  } else {
    gap is some("\n" | "\n\n" | "\r\n" | "\r\n\r\n")
  }
}

test "whatever a run lists, the next one can take out again" (a: Jumble, b: Jumble) {
  link = each("[](Mars.md)", "[ ](Mars.md)", "[[Mars|]]", "<a href=Mars.md>", "[[Mars]]")
  gap = each(" ", "\n\n")
  text = jumble(a, scraps) + gap + link + gap + jumble(b, scraps)
  var files = after_run(files_of([("1.md", text), ("Mars.md", "")]))
  files[0].text = ""
  expect after_run(files)[1].text == ""
}

fn beside_mars(text: Str) -> List<File> {
  files_of([("1.md", text), ("Mars.md", ""), ("Mars rover.md", "")])
}

fn own_text(file: File) -> Text { section.detach(file.text).own }

test "in any jumble, unlinking gives back the very bytes that were linked" (a: Jumble, b: Jumble) {
  text = "{jumble(a, scraps)} Mars, Mars rover {jumble(b, scraps)}\n"
  linked = after_run(beside_mars(text))
  partly = after_run(linked, Run { skipped: :mars, unlink: true })
  expect own_text(partly[0]) == own_text(linked[0]).replace("[Mars](Mars.md)", "Mars")

  no_rover = model.Rule {
    kind: :skip,
    name: :long,
    is_in_capitals: false,
    scope: :folder_of(:mars),
  }

  refusing = Run { skipped: :mars, rules: [no_rover] }
  wholly = after_run(linked, Run { ..refusing, unlink: true })
  expect own_text(wholly[0]) == text and wholly == after_run(beside_mars(text), refusing)
}

test "in any jumble of typed links, unlinking again changes nothing" (seed: u32) {
  var rng = random.new(seed)
  links: List<Text> = [
    "[Mars](Mars.md)",
    " [mars](Mars.md) ",
    "[Mars rover](Mars%20rover.md)",
    " Mars rover",
    "<b ",
    "[a](",
  ]
  for _ in 0..10 {
    parts = List.filled_by(rng.below(24), _ => {
      if rng.below(3) == 0 { pick(edit rng, links) } else { pick(edit rng, scraps) }
    })

    run = Run { skipped: :mars, unlink: true }
    text = parts.join("")
    once = after_run(beside_mars(text), run)
    expect after_run(once, run) == once
    expect once[0].text.count("rover.md") >= text.count("rover.md")
  }
}

test "any jumble that's left alone stays as it is, and its links still count" (
  a: Jumble,
  b: Jumble,
) {
  text = "{jumble(a, scraps)} [Mars rover](Mars%20rover.md), Diary {jumble(b, scraps)}"
  files = files_of([("Diary.md", "[[Mars.md]]"), ("Mars.md", text), ("Mars rover.md", "")])
  given = [Rule { kind: :leave, scope: "Mars.md" }, Rule { kind: :skip, name: "Mars rover" }]
  planned = make(files, given, unlink: each(false, true))
  expect planned.problems == [] and planned.changes.all(change => change.path != "Mars.md")
  expect planned.changes == make(files, unsavable: Set.of([files[1].path])).changes
}

test "in any jumble that's left alone, a stale section is put right in one run" (
  a: Jumble,
  b: Jumble,
) {
  stale =
    section.attach("", [section.Entry { title: "Gone", address: "Gone.md", sentence: "Old." }])
  (above, below) = ("{jumble(a, scraps)}\n", jumble(b, scraps))
  text = "{above}\n{stale}{below}"

  // An open block may take in a marker, which stops the run, or the whole section.
  if (section.detach(text) catch _ { return }).own == text { return }
  diary = each("", "[[Mars]]")
  run = Run { rules: [leaving(:mars)], unlink: true }
  once = after_run(files_of([("Diary.md", diary), ("Mars.md", text), ("Mars rover.md", "")]), run)
  expect once[1].text.starts_with(above) and once[1].text.ends_with(below)
  expect not once[1].text.contains("Gone") and once[1].text.contains("[Diary]") == (diary != "")
  expect after_run(once, run) == once
}

type Step = by_hand(Edit) | run(Run)
type History = List<Step> where it.size <= 40

fn expect_like_model(history: [Step]) {
  var folder = Folder.new()
  for step in (copy history) + [:run(Run {})] {
    match step {
      :by_hand(change) => folder.apply(change)
      :run(run) => {
        files = after_run(folder.files(), run)
        folder.run(run)
        expect files == folder.files()
        expect after_run(files, run) == files
      }
    }
  }

  expect make(folder.files()) is Plan { changes: [], problems: [], .. }
}

test "runs match the model, whatever is edited between them" (history: History) {
  expect_like_model(history)
}

fn some_rules(edit rng: random.Rng) -> List<model.Rule> {
  List.filled_by(rng.below(8), _ => {
    page = pick(edit rng, Page.all)
    model.Rule {
      kind: pick(edit rng, [rules.Kind.skip, rules.Kind.exact]),
      name: pick(edit rng, Name.all),
      is_in_capitals: rng.below(2) == 0,
      scope: if rng.below(3) == 0 { :note(page) } else { :folder_of(page) },
    }
  })
}

fn leaving(page: Page, with_folder: Bool = false) -> model.Rule {
  scope: model.Scope = if with_folder { :folder_of(page) } else { :note(page) }
  model.Rule { kind: :leave, name: :mars, is_in_capitals: false, scope }
}

// Most steps write, so that notes fill up, and tags come to settle ties and unsettle them.
fn busy_step(edit rng: random.Rng) -> Step {
  (page, other) = (pick(edit rng, Page.all), pick(edit rng, Page.all))
  name = if rng.below(3) == 0 { Name.mercury } else { pick(edit rng, Name.all) }
  part: Part = match rng.below(12) {
    0 => :code(name)
    1 => :fenced(name)
    2 => :link(other)
    3 => :wiki(name)
    4 => :heading
    5..=7 => :tag(pick(edit rng, Tag.all))
    else => :mention(name)
  }

  match rng.below(38) {
    0 | 1 => :run(Run {})
    2 => :run(Run { skipped: name, unsavable: page })
    3 => :by_hand(:add_five_notes(name))
    4 => :by_hand(:delete_or_create(page))
    5..=7 => :by_hand(:erase(page, u8(rng.below(256))))
    8..=11 => :by_hand(:write_below_section(page, part))
    12 | 13 => :run(Run { rules: some_rules(edit rng) })
    14 | 15 => :run(Run { rules: some_rules(edit rng), unlink: true })
    16 => :run(Run { skipped: name, unsavable: page, unlink: true })
    17..=19 => {
      given = some_rules(edit rng) + [leaving(page), leaving(other, with_folder: true)]
      :run(Run { rules: given, unlink: rng.below(2) == 0 })
    }
    else => :by_hand(:write(page, part))
  }
}

test "runs match the model through a long, busy history" (seed: u32) {
  var rng = random.new(seed)
  expect_like_model(List.filled_by(80, _ => busy_step(edit rng)))
}
