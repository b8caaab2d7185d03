# Notes

## Open questions
- Should `leave` take out a linked-from section that a note already has? Left as it is, the section
  would go out of date and break rule 4. So for now it's kept up to date where it stands. If you
  delete it, it doesn't come back.

## Rules that must always hold
1. My notes read the same after linking or unlinking: no word is added, lost or changed.
2. My code and the links that I already have are never touched. The one exception is `--unlink`,
   which removes only refused links. Removing one that the command added gives back the very bytes
   that it replaced.
3. When my tags don't settle which of two namesakes I mean, the mention stays unlinked.
4. A linked-from section lists exactly the notes whose own text links there. What the command
   wrote in such a section never counts as a link, a mention or a tag.
5. A section gains at most one link to a note, on its first allowed mention, and the longer title
   wins.
6. Running the same command again changes nothing, with or without `--unlink`.
7. I never lose what I wrote, even if the command is killed or I edit a note while it runs.
   Two exceptions: between the markers, a line in exactly an entry's form belongs to the command,
   with any words added to it, and an edit saved in the instant between the last comparison and the
   rename can't be seen.
8. My template tags, hidden comments, formulas and addresses stay byte for byte as I wrote them.
9. Nothing in a hidden comment or a template tag is ever copied into another note.
10. A mention that my rules refuse never gets a link.
11. What I wrote in a note that `leave` covers stays byte for byte, with or without `--unlink`.
    Rule 7's two exceptions apply here too.

A known fault breaks rules 6 and 8. In `Rust,[a](www.x and Mars`, the `)` of the first run's link to
Mars hides the address, so a second run links Rust. Ordinary runs may change to mend it.

## Other rules
- Notes are `.md` and `.markdown` files at any depth. Hidden files, hidden folders and symbolic
  links are passed over.
- Markdown is read as CommonMark, with GitHub's tables. Front matter is YAML or TOML.
- Only Markdown links are written. Wiki links are read, but never written.
- Nothing is linked in front matter, headings, HTML blocks, math, tags, bare addresses or any
  square brackets. Nor is a mention that markup runs through, or one that a bracket would disturb,
  as after `!`. The section's next mention is linked instead.
- A bare address is a word with `://`, `www.` or `mailto:` in it, in any case.
- A backslash doesn't cancel a mark of README.md's six pairs, and marks count in links and in HTML.
  They don't in indented code, in `<code>`, `<pre>` and the like if it's closed, or between a
  section's markers. Two prices, as in `$5 … US$6`, aren't math that would cancel a mark.
- A formula's paragraph is Markdown's, so a line that starts a list or a quote ends it.
- A heading in a template tag or a hidden comment is no title, and starts no section. A sentence
  goes on after one, even if it has blank lines in it.
- Nothing is linked in `<a>`, `<code>`, `<pre>` and the like, even across blank lines. If such a tag
  is never closed, that holds to the end of its paragraph, or for `<pre>` to the end of the note.
- Display math ends at a line that starts or ends with `$$`, or at a backtick fence.
- In front matter, a `#` after a key starts a comment only if a space follows it. Keys in TOML
  tables don't count, except for `tags` under `[taxonomies]`.
- A link never cuts an emoji or parts a letter from its accent. Soft hyphens are ignored, and a
  reference such as `&amp;` counts as its character, though words that contain one aren't linked.
- A word joined to another by `-`, `.`, `/` or an apostrophe isn't a mention, but `Mars's` is.
- A longer name keeps its words even where it isn't linked, as in a tie or a second mention.
- A note never links to itself, and means itself by a name that it shares with others.
- A link isn't removed because a namesake appears later or a name becomes common.
- In `.linknotes`, `skip`, `exact` and `leave` are in lower case, and NAME is the rest of the line,
  with any `#` in it. `exact` compares only capitals, so spacing and how an accent was typed don't
  matter.
- A PATH is spelled as the report spells it, in the same case, perhaps after `./`. Its folder needn't
  have notes. It can't be FOLDER itself, a symbolic link or anything inside a hidden folder.
- A `.linknotes` that isn't UTF-8, or is a symbolic link that leads nowhere or out of FOLDER, is
  unreadable.
- `--unlink` removes a refused link even if it leads to its own note, or its name is common, tied or
  now part of a longer one.
- A refused link that's joined to a word or a sign stays, as in `[rust](Rust.md)y` or
  `@[Mark](Mark.md)`.
- Whether the command writes links in a place is judged without any of the note's links of that
  form, refused or not. So in `<x [a](a.md) [b](b.md)>`, both stay.
- A wiki link is looked for beside its note, then at the folder's top, then by file name anywhere,
  then by title or alias. If that finds several notes, it counts for none.
- `<a href>` counts as a link. Markdown links in an HTML block don't.
- A section lists notes in order of path, each with the sentence of its first link, as plain text.
  A sentence is cut with "…" 200 bytes from the link, and is just "…" if there are no words.
  A note that nothing links to has no section.
- A note that gets a section also gets a final line ending. The section uses the note's own kind.
- If text that was typed below a section would join a list above it as indented text or numbered
  items, or would become front matter, `<!-- -->` takes the section's place.
- A section may be evenly indented. One that's quoted, in code, or wholly in a template tag or a
  hidden comment is the user's own text.
- A note that can't be read as UTF-8, a section that has lost a marker, or a line of the user's
  inside a section stops the run before anything is changed. So does a start marker directly below
  a line of HTML that only a blank line would end, and the message gives that marker's line.
- A line in a section is the user's unless it's blank, the heading, or an entry: a bullet, a
  Markdown link to a note's relative path, and perhaps a colon and a sentence. A second entry for an
  address is the user's too. So is one with unescaped markup or no sentence, unless its note links
  here.
- A note that ends inside an unclosed code block or comment gets no section. It's reported, unless
  `leave` covers it.
- In a note that `leave` covers, a section keeps its place and its indent, and text below it isn't
  moved. When nothing links there any more, the section goes, with the blank line that was put
  above it. If there's text on both sides, a blank line still parts them.
- A note that `leave` covers still stops the run if it can't be read or its section is damaged, and
  its words still count toward which names are common.
- A note that can't be saved, or was edited during the run, is left as it is and reported. The
  other notes' sections then count only the links that it really has.
- Runs on the same folder take turns.
