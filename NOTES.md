# Notes

## Open questions
- Should the words after a closer on an indented line get links, as Mars would in
  `%% a⏎⏎    b %% Mars`? If the opener was a stray one, they're code (rule 2). So for now they get
  none, though their own links count.

## Rules that must always hold
1. My notes read the same after linking or unlinking: no word is added, lost or changed.
2. My code and the links that I already have are never touched. The one exception is `--unlink`,
   which removes only refused links. Removing one that the command added gives back the very bytes
   that it replaced.
3. When my tags don't settle which of two namesakes I mean, the mention stays unlinked. Tags that
   share only a word never settle it.
4. A linked-from section lists exactly the notes whose own text links there. What the command
   wrote in such a section never counts as a link, a mention or a tag.
5. A section gains at most one link to a note, on its first allowed mention, and the longer title
   wins.
6. Running the same command again changes nothing, with or without `--unlink`.
7. I never lose what I wrote, even if the command is killed or I edit a note while it runs.
   Two exceptions: between the markers, a line in exactly an entry's form belongs to the command,
   with any words added to it, and an edit saved in the instant between the last comparison and the
   rename can't be seen.
8. My template tags, hidden comments, formulas, addresses and link definitions stay byte for byte as
   I wrote them, and links after them still count.
9. Nothing in a hidden comment or a template tag is ever copied into another note.
10. A mention that my rules refuse never gets a link.
11. What I wrote in a note that `leave` covers stays byte for byte, with or without `--unlink`.
    Rule 7's two exceptions apply here too.

## Other rules
- Notes are `.md` and `.markdown` files at any depth. Hidden files, hidden folders and symbolic
  links are passed over.
- Markdown is read as CommonMark, with GitHub's tables. Front matter is YAML or TOML.
- Only Markdown links are written. Wiki links are read, but never written.
- Nothing is linked in front matter, headings, HTML blocks, math, tags, bare addresses or any
  square brackets. Nor is a mention that markup runs through, or one that a bracket would disturb,
  as after `!`. The section's next mention is linked instead.
- After brackets that aren't a link, nothing is linked from a `(` to the next `)`, unless there's
  none. A link's own `)` doesn't count.
- A bare address is a word with `://`, `www.` or `mailto:` in it, in any case.
- A backslash doesn't cancel a mark of README.md's six pairs, and marks count in links and in HTML.
  They don't in `<code>`, `<pre>` and the like if it's closed, or between a section's markers.
- A pair that's wholly on one indented line is left out of a quoted sentence.
- A line of only template tags or hidden comments doesn't end a sentence. It ends its paragraph just
  above indented code or a link definition, and not inside a formula, a code span or an HTML
  comment.
- `$x$` is math if there's no space just inside either sign. After a price, as in `$5 for ($x$)`, a
  `$` between a bracket, quote, `*`, `_`, `/` or `-` and a letter starts a formula. A `$` in an HTML
  tag or comment, or after an odd number of backslashes, opens and closes nothing.
- A line that leaves out its quote's or item's marker, as a paragraph's may, is still in it, so a
  formula can go on there. An underline, as in `So $$⏎=⏎b$$`, is part of the formula.
- A formula doesn't pass a section's marker. Nor does it end in a `~~~` fence that closes before the
  next blank line, since that's code. `$$$` opens none that would pass the end of its paragraph.
- To keep rule 9, a `$$` in a template tag or a hidden comment opens no formula that runs out of
  it into another block, if that tag or comment starts a line, or starts in the same paragraph. A
  lone `$$` still opens display math.
- A heading in a template tag or a hidden comment is no title, and starts no section. A sentence
  goes on after one, even if it has blank lines in it.
- Nothing is linked in `<a>`, `<code>`, `<pre>` and the like, even across blank lines. If such a tag
  is never closed, that holds to the end of its paragraph, or for `<pre>` to the end of the note.
- A lone `$$` with no closer in reach is math up to a backtick fence, or to the end of its item,
  quote or note.
- A `#tag` in the text takes in emoji, and any `#` or `+` that ends its word, as in `#C++`.
- In front matter, a `#` after a key starts a comment only if a space follows it. Keys in TOML
  tables don't count, except for `tags` under `[taxonomies]`.
- A link never cuts an emoji or parts a letter from its accent. Soft hyphens are ignored, and a
  reference such as `&amp;` counts as its character, though words that contain one aren't linked.
- A word joined to another by `-`, `.`, `/` or an apostrophe isn't a mention, but `Mars's` is.
- A longer name keeps its words even where it isn't linked, as in a tie or a second mention.
- A note never links to itself, and means itself by a name that it shares with others.
- A link isn't removed because a namesake appears later or a name becomes common.
- In `.linknotes`, `skip`, `exact` and `leave` are in lower case, and NAME is the rest of the line,
  with any `#` in it. `exact` compares only capitals, so spacing and how an accent was typed don't
  matter.
- A PATH is spelled as the report spells it, in the same case, perhaps after `./`. Its folder
  needn't have notes. It can't be FOLDER itself, a symbolic link or anything inside a hidden folder.
- A `.linknotes` that isn't UTF-8, or is a symbolic link that leads nowhere or out of FOLDER, is
  unreadable.
- `--unlink` removes a refused link even if it leads to its own note, or its name is common, tied or
  now part of a longer one.
- A refused link that's joined to a word or a sign stays, as in `[rust](Rust.md)y` or
  `@[Mark](Mark.md)`.
- Whether the command writes links in a place is judged without any of the note's links of that
  form, refused or not. So in `<x [a](a.md) [b](b.md)>`, both stay.
- A wiki link is looked for beside its note, then at the folder's top, then by file name anywhere,
  then by title or alias. If that finds several notes, it counts for none.
- `<a href>` counts as a link. Markdown links in an HTML block don't.
- A section lists notes in order of path, each with the sentence of its first link, as plain text.
  A sentence is cut with "…" 200 bytes from the link, and is just "…" if there are no words.
  A note that nothing links to has no section.
- A note that gets a section also gets a final line ending. The section uses the note's own kind.
- If text that was typed below a section would join a list above it as indented text or numbered
  items, or would become front matter, `<!-- -->` takes the section's place.
- A section may be evenly indented. One that's quoted, in code, or wholly in a template tag or a
  hidden comment is the user's own text.
- A note that can't be read as UTF-8, a section that has lost a marker, or a line of the user's
  inside a section stops the run before anything is changed. So does a start marker directly below
  a line of HTML that only a blank line would end, and the message gives that marker's line.
- A line in a section is the user's unless it's blank, the heading, or an entry: a bullet, a
  Markdown link to a note's relative path, and perhaps a colon and a sentence. A second entry for an
  address is the user's too. So is one with unescaped markup or no sentence, unless its note links
  here.
- A note that ends inside an unclosed code block or comment gets no section. It's reported, unless
  `leave` covers it.
- In a note that `leave` covers, a section keeps its place and its indent, and text below it isn't
  moved. When nothing links there any more, the section goes, with the blank line that was put
  above it. If there's text on both sides, a blank line still parts them.
- A note that `leave` covers still stops the run if it can't be read or its section is damaged, and
  its words still count toward which names are common.
- A note that can't be saved, or was edited during the run, is left as it is and reported. The
  other notes' sections then count only the links that it really has.
- Runs on the same folder take turns.
