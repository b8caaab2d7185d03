// A model, written from the spec. It builds notes from parts whose meaning it knows, so it needs no
// parser, and says what each file must hold afterward.
import ./plan { File }

pub table Page | path: Str       | title: Str {
  mars         | "Mars.md"       | "Mars"
  rover        | "Mars-rover.md" | "Mars rover"
  planet       | "planet.md"     | "Mercury"
  metal        | "metal.md"      | "Mercury"
}

pub type Tag = red | blue
pub type Part = mention(Page) | code(Page) | fenced(Page) | link(Page) | tag(Tag) | heading
pub type Script = List<(Page, Part)> where it.size <= 40

fn Part.source(self) -> Text {
  match self {
    :mention(page) => "See {page.title}."
    :code(page) => "Run `{page.title} [x]({page.path})`."
    :fenced(page) => "~~~\n{page.title}\n\n[x]({page.path})\n~~~"
    :link(page) => "Read [this]({page.path})."
    :tag(tag) => "#{tag.name}"
    :heading => "## More"
  }
}

fn parts_of(script: Script, page: Page) -> List<Part> {
  script.filter(step => step.0 == page).map(step => step.1)
}

fn meaning(script: Script, writer: Page, name: Str) -> Page? {
  if writer.title == name { return none }
  owners = Page.all.filter(page => page.title == name)
  scores = owners.map(
    owner => Tag.all.count(
      tag => script.has((writer, :tag(tag))) and script.has((owner, :tag(tag)))
    )
  )
  best = try scores.max()
  if scores.count(score => score == best) > 1 { none } else { owners[try scores.find(best)] }
}

// Returns the page's own text, and the sentence of its first link to each page.
fn linked_page(script: Script, writer: Page) -> (Text, Map<Page, Text>) {
  parts = parts_of(script, writer)
  var text = "# {writer.title}\n", quotes = Map<Page, Text>(), seen = Set<Page>(), start = 0
  for at, part in parts {
    var written = part.source()
    if part == :heading { (seen, start) = (Set(), at + 1) }
    if part is :link(page) { _ = quotes.get_or_insert(page, "Read this.") }
    if part is :mention(page) and meaning(script, writer, page.title) is some(target) {
      end = start + (parts[start..].find(:heading) else parts.size - start)
      if not parts[start..end].has(:link(target)) and seen.add(target) {
        written = "See [{page.title}]({target.path})."
        _ = quotes.get_or_insert(target, "See {page.title}.")
      }
    }

    text += "\n{written}\n"
  }

  (text, quotes)
}

pub fn before(script: Script, page: Page) -> File {
  body = parts_of(script, page).map(part => "\n{part.source()}\n").join("")
  File { path: page.path, text: "# {page.title}\n{body}" }
}

pub fn after(script: Script, page: Page) -> File {
  var text = linked_page(script, page).0, entries = ""
  for source in Page.all {
    if source != page and linked_page(script, source).1.get(page) is some(quote) {
      entries += "- [{source.title}]({source.path}): {quote}\n"
    }
  }

  if not entries.is_empty() {
    text += "\n<!-- linked-from:start -->\n## Linked from\n\n{entries}<!-- linked-from:end -->\n"
  }

  File { path: page.path, text }
}
