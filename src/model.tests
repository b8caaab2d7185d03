// A model, written from the spec. It builds notes from parts whose meaning it knows, so it needs no
// parser, and says what each file must hold after any series of edits and runs.
import ./plan { File }
import ./rules

// Three of them go by "Mercury".
pub table Page | folder: Str    | stem: Str         | title: Str        | other_name: Str {
  mars         | ""             | "Mars"            | "Mars"            | "Red planet"
  today        | ""             | "Today"           | "Today"           | ""
  metal        | "lab/"         | "Mercury (metal)" | "Mercury (metal)" | "Mercury"
  god          | "lab/old/"     | "god"             | "Hermes"          | "Mercury"
  planet       | "space/"       | "Mercury"         | "Mercury"         | ""
  rover        | "space/craft/" | "rover"           | "Mars rover"      | ""
}

table header(page: Page) -> Str {
  :mars   => "---\naliases: [Red planet]\n---\n"
  :today  => "# Today\n"
  :metal  => "Hg.\n"
  :god    => "+++\ntitle = 'Hermes'\naliases = ['Mercury']\n+++\n"
  :planet => "# Mercury\n"
  :rover  => "# Mars rover\n"
}

pub table Name | words: Str {
  mars         | "Mars"
  alias        | "red planet"
  today        | "today"
  mercury      | "Mercury"
  hermes       | "HERMES"
  long         | "Mars rover"
  short        | "rover"
}

pub type Tag = hot | cold

pub type Part =
  | mention(Name)
  | code(Name)
  | fenced(Name)
  | link(Page)
  | wiki(Name)
  | linked(Name, Page)  // What a run makes of a mention.
  | tag(Tag)
  | heading

pub type Edit =
  | write(Page, Part)
  | write_below_section(Page, Part)
  | erase(Page, at: u8)
  | delete_or_create(Page)
  | add_five_notes(mentioning: Name)

pub type Scope = note(Page) | folder_of(Page)

// A rule's name is spelled as it's mentioned, or else in capitals. A `leave` ignores it.
pub data Rule { kind: rules.Kind, name: Name, is_in_capitals: Bool, scope: Scope }

// Saving the `unsavable` note has failed, so the run doesn't write it.
pub data Run {
  skipped: Name? = none,
  rules: List<Rule> = [],
  unsavable: Page? = none,
  unlink: Bool = false,
}

data Sheet {
  folder: Text,
  stem: Text,
  title: Text,
  other_name: Text = "",
  header: Text,
  parts: List<Part> = [],
  section: Text = "",
  below_section: List<Part> = [],
}

fn Page.blank(self) -> Sheet {
  Sheet {
    folder: @folder,
    stem: @stem,
    title: @title,
    other_name: @other_name,
    header: header(self),
  }
}

fn Sheet.path(self) -> Text { "{@folder}{@stem}.md" }
pub fn Page.path(self) -> Text { @blank().path() }
fn Name.is_spelled(self, text: Str) -> Bool { @words.equals_no_case_ascii(text) }

fn Rule.spelling(self) -> Text {
  if @is_in_capitals { @name.words.upper_ascii() } else { @name.words }
}

// Returns the run's rules, as the program takes them.
pub fn Run.given(self) -> List<rules.Rule> {
  var given = @rules.map(rule => {
    scope: Text? = match rule.scope {
      :note(page) => page.path()
      :folder_of(page) if page.folder == "" => none
      :folder_of(page) => page.folder.trim_suffix("/")
    }

    name = if rule.kind == :leave { "" } else { rule.spelling() }
    rules.Rule { kind: rule.kind, name, scope }
  })

  if @skipped is some(name) { given.push(rules.Rule { kind: :skip, name: name.words }) }
  given
}

fn Rule.covers(self, sheet: Sheet) -> Bool {
  match @scope {
    :note(page) => page.stem == sheet.stem
    :folder_of(page) => sheet.folder.starts_with(page.folder)
  }
}

fn Run.leaves(self, sheet: Sheet) -> Bool {
  @rules.any(rule => rule.kind == :leave and rule.covers(sheet))
}

fn Run.may_edit(self, sheet: Sheet) -> Bool {
  @unsavable?.stem != sheet.stem and not @leaves(sheet)
}

fn Run.refuses(self, writer: Sheet, name: Name) -> Bool {
  applying =
    @rules.filter(rule => rule.kind != :leave and rule.name == name and rule.covers(writer))
  @skipped == name
    or applying.any(rule => rule.kind == :skip)
    or (applying.size > 0 and applying.all(rule => rule.spelling() != name.words))
}

fn address(folder: Str, path: Str) -> Text {
  if path.strip_prefix(folder) is some(rest) {
    return rest.replace(" ", "%20").replace("(", "%28").replace(")", "%29")
  }

  (parent, last) = folder.trim_suffix("/").cut_last('/')
  "../" + address(if last is none { "" } else { "{parent}/" }, path)
}

fn written(parts: [Part], folder: Str) -> Text {
  lines = parts.map(part => match part {
    :mention(name) => "See {name.words}."
    :code(name) => "Run `{name.words} [[{name.words}]] [x]({address(folder, "Today.md")})`."
    :fenced(name) => "~~~\n{name.words}\n\n[[{name.words}]] [x]({address(folder, "Today.md")})\n~~~"
    :link(page) => "Read [this]({address(folder, page.path())})."
    :wiki(name) => "Open [[{name.words}]]."
    :linked(:long, :mars) => "See [Mars]({address(folder, Page.mars.path())}) rover."
    :linked(name, page) => "See [{name.words}]({address(folder, page.path())})."
    :tag(tag) => "#{tag.name}"
    :heading => "## More"
  })

  lines.map(line => "\n{line}\n").join("")
}

pub type Folder { sheets: List<Sheet> }

pub fn Folder.new() -> Folder { Folder { sheets: Page.all.map(page => page.blank()) } }

pub fn Folder.files(self) -> List<File> {
  @sheets.map(sheet => File {
    path: sheet.path(),
    text: sheet.header
      + written(sheet.parts, sheet.folder)
      + sheet.section
      + written(sheet.below_section, sheet.folder),
  })
}

fn Folder.find(self, page: Page) -> Int? { @sheets.find_where(sheet => sheet.stem == page.stem) }

pub fn Folder.apply(edit self, change: Edit) {
  match change {
    :write(page, part) => if @find(page) is some(i) { @sheets[i].parts.push(part) }
    :write_below_section(page, part) => if @find(page) is some(i) {
      @sheets[i].below_section.push(part)
    }
    :erase(page, at) => if @find(page) is some(i) and not @sheets[i].parts.is_empty() {
      _ = @sheets[i].parts.remove(Int(at) % @sheets[i].parts.size)
    }
    :delete_or_create(page) => if @find(page) is some(i) {
      _ = @sheets.remove(i)
    } else {
      @sheets.push(page.blank())
    }
    :add_five_notes(name) => for _ in 0..5 {
      stem = "n{@sheets.count(sheet => sheet.folder == "more/")}"
      @sheets.push(Sheet {
        folder: "more/",
        stem,
        title: stem,
        header: "Hi.\n",
        parts: [:mention(name)],
      })
    }
  }

  @sheets.sort_by(sheet => sheet.path())
}

fn Folder.owners(self, name: Name) -> List<Page> {
  Page.all.filter(
    page => [page.stem, page.title, page.other_name].any(text => name.is_spelled(text))
      and @find(page) is not none
  )
}

// The longer name only wins while a note has it.
fn Folder.name_in(self, name: Name) -> Name {
  if name == :long and @find(:rover) is none { :mars } else { name }
}

fn Folder.is_common(self, name: Name) -> Bool {
  owners = @owners(name)
  using = @sheets.count(
    sheet => not owners.any(page => page.stem == sheet.stem)
      and sheet.parts.any(
        part => part is :mention(used) | :code(used) | :wiki(used) | :linked(used, _)
          and @name_in(used) == name
      )
  )
  name == :today
    or (not name.words.has(' ') and using >= 10 and using * 2 > @sheets.size - owners.size)
}

fn Folder.meaning(self, writer: Sheet, name: Name) -> Page? {
  owners = @owners(name)
  if owners.any(page => page.stem == writer.stem) or @is_common(name) { return none }
  scores = owners.map(page => {
    other = @sheets[@find(page) else panic("an owner exists")]
    Tag.all.count(tag => writer.parts.has(:tag(tag)) and other.parts.has(:tag(tag)))
  })

  best = try scores.max()
  if scores.count(score => score == best) > 1 { none } else { owners[try scores.find(best)] }
}

// Returns where a part links to, and its sentence. A wiki link prefers a file's name to any other.
fn Folder.link_in(self, part: Part) -> (Page, Text)? {
  match part {
    :link(page) => (page, "Read this.")
    :linked(name, page) => (page, "See {name.words}.")
    :wiki(name) => {
      by_file = @owners(name).filter(page => name.is_spelled(page.stem))
      [only] = (if by_file.is_empty() { @owners(name) } else { by_file }) else return none
      (only, "Open {name.words}.")
    }
    else => none
  }
}

fn Folder.with_links(self, writer: Sheet, run: Run) -> List<Part> {
  var parts = copy writer.parts, start = 0
  for at, part in writer.parts {
    if part == :heading { start = at + 1 }
    if part is :mention(name)
        and not run.refuses(writer, @name_in(name))
        and @meaning(writer, @name_in(name)) is some(target) {
      end = start + (parts[start..].find(:heading) else parts.size - start)
      if not parts[start..end].any(other => @link_in(other)?.0 == target) {
        parts[at] = :linked(name, target)
      }
    }
  }

  parts
}

// A link goes only if its words are a name of the note that it leads to.
fn Folder.unlinked(self, writer: Sheet, part: Part, run: Run) -> Part {
  :linked(name, page) = part else return part
  words: Name = if name == :long and page == :mars { :mars } else { name }
  if @owners(words).has(page) and run.refuses(writer, words) { :mention(name) } else { part }
}

fn Folder.section_for(self, sheet: Sheet) -> Text {
  var entries = ""
  for source in @sheets {
    links = source.parts.filter_map(part => @link_in(part))
    if source.stem != sheet.stem
        and links.first_where(link => link.0.stem == sheet.stem) is some(first) {
      entries += "- [{source.title}]({address(sheet.folder, source.path())}): {first.1}\n"
    }
  }

  if entries.is_empty() { return "" }
  "\n<!-- linked-from:start -->\n## Linked from\n\n{entries}<!-- linked-from:end -->\n"
}

pub fn Folder.run(edit self, run: Run) {
  for edit sheet in @sheets { sheet.parts.extend(sheet.below_section) }
  for i, sheet in copy @sheets {
    if run.unlink and run.may_edit(sheet) {
      @sheets[i].parts = sheet.parts.map(part => @unlinked(sheet, part, run))
    }
  }

  before = copy self
  for i, sheet in before.sheets {
    if run.may_edit(sheet) { @sheets[i].parts = before.with_links(sheet, run) }
  }

  sections = @sheets.map(sheet => @section_for(sheet))
  for i, edit sheet in @sheets {
    if run.may_edit(sheet) {
      (sheet.section, sheet.below_section) = (sections[i], [])
      continue
    }

    // A note that's left alone gains no section, but any section lists just those that link there.
    sheet.parts.truncate(sheet.parts.size - sheet.below_section.size)
    if run.unsavable?.stem != sheet.stem and sheet.section != "" { sheet.section = sections[i] }
  }
}
