# Notes

There are no open questions.

## Rules that must always hold
1. My notes read the same after linking or unlinking: no word is added, lost or changed.
2. My code, links, template tags, hidden comments, formulas, addresses and link definitions stay
   byte for byte as I wrote them, and links after them still count. The one exception is `--unlink`,
   which removes only refused links. Removing one that the command added gives back the very bytes
   that it replaced.
3. When my tags don't settle which of two namesakes I mean, the mention stays unlinked. Tags that
   share only a word never settle it.
4. A linked-from section lists exactly the notes whose own text links there. What the command
   wrote in such a section never counts as a link, a mention or a tag.
5. A mention that my rules refuse never gets a link. A section gains at most one link to a note, on
   its first allowed mention, and the longer title wins.
6. Running the same command again changes nothing, with or without `--unlink`.
7. I never lose what I wrote, even if the command is killed or I edit a note while it runs. In a
   note that `leave` covers, it stays byte for byte, with or without `--unlink`. There are two
   exceptions. Between the markers, a line in exactly an entry's form belongs to the command, with
   any words added to it. And an edit saved in the instant between the last comparison and the
   rename can't be seen.
8. Nothing in a hidden comment or a template tag is ever copied into another note.

## Other rules

### Files
- Notes are `.md` and `.markdown` files at any depth. Hidden files, hidden folders and symbolic
  links are passed over.
- Any note that can't be read as UTF-8, or whose linked-from section is damaged, stops the run
  before anything is changed.
- A note that can't be saved, or was edited during the run, is reported and isn't written. The other
  notes' sections then count only the links that it really has.
- Runs on the same folder take turns.

### Mentions
- Markdown is read as CommonMark, with GitHub's tables. Front matter is YAML or TOML.
- Nothing is linked in front matter, headings, HTML blocks, tags, any square brackets, or a bare
  address, which is a word with `://`, `www.` or `mailto:` in it, in any case. After brackets that
  aren't a link, nothing is linked from a `(` to the next `)`, if there is one. A link's own `)`
  doesn't count.
- Nothing is linked in `<a>`, `<code>`, `<pre>` and the like, even across blank lines. If such a tag
  is never closed, that holds to the end of its paragraph, or for `<pre>` to the end of the note.
- A mention isn't linked if markup runs through it, or a bracket would disturb it, as after `!`. The
  section's next mention is linked instead.
- A word joined to another by `-`, `.`, `/` or an apostrophe isn't a mention, but `Mars's` is.
- A link never cuts an emoji or parts a letter from its accent. Soft hyphens are ignored, and a
  reference such as `&amp;` counts as its character, though words that contain one aren't linked.
- A longer name keeps its words even where it isn't linked, as in a tie, a second mention or a
  refused one.
- A note means itself by a name that it shares with others.

### Tags and front matter
- A `#tag` in the text takes in emoji, and any `#` or `+` that ends its word, as in `#C++`.
- Each item of a `tags` list is one whole tag, whatever its case and spacing, and only a leading `#`
  is dropped. A value that's no list is split at spaces and commas.
- In front matter, a `#` after a key starts a comment only if a space follows it. Keys in TOML
  tables don't count, except for `tags` under `[taxonomies]`.

### Pairs of marks
There are six pairs: the hidden ones, `{{ }}`, `{% %}`, `<% %>` and `%% %%`, and the formulas
`\( \)` and `\[ \]`.
- They're read from left to right, each from its opener to its next closer, with no nesting. An
  opener with no closer is plain text. A backslash doesn't cancel a mark.
- Marks count in links and in HTML. They don't in code, a closed `<code>`, `<pre>` or the like, a
  `$` or `$$` formula, an HTML comment, front matter, or between a section's markers.
- A hidden pair's closer does count on an indented line, outside fences. The words after it on that
  line get no links, since they may be code, though their own links count. A pair that's wholly on
  one indented line is left out of a quoted sentence.
- A hidden pair may run across blank lines. A heading in it is no title, and starts no section.
- A sentence goes on after a hidden pair, even one that has blank lines in it or has a line to
  itself. But a line of only hidden pairs ends its paragraph just above indented code or a link
  definition, as an HTML comment does, unless it's inside a formula, a code span or an HTML comment.

### Formulas
- `\( … \)` and `\[ … \]` may be only escaped brackets, so their links and tags count, and they're
  quoted.
- `$x$` is a formula if there's no space just inside either sign, and no digit just after the
  second. After a price, as in `$5 for ($x$)`, a `$` between a bracket, quote, `*`, `_`, `/` or `-`
  and a letter starts a formula.
- A `$` opens and closes nothing in code, a link's address, an HTML tag or comment, or after an odd
  number of backslashes.
- A `$$`, `\(` or `\[` formula ends at its next closer, anywhere in a line, whatever the lines
  between start with. So an underline, as in `So $$⏎=⏎b$$`, is part of it.
- It can't leave a list item, quote, heading or table row that it opens in. A line that leaves out
  its quote's or item's marker, as a paragraph's may, is still inside.
- It doesn't pass a backtick fence or a section's marker. Nor does it end in a `~~~` fence that
  closes before the next blank line, since that's code.
- Only a `$$` that's alone on its line, or starts it with `$$\begin`, may pass a blank line. `$$$`
  opens no formula that would pass the end of its paragraph.
- A lone `$$` with no closer in reach is a formula up to a backtick fence, or to the end of its
  item, quote or note.
- To keep rule 8, a `$$` in a hidden pair opens no formula that runs out of it into another block,
  if that pair starts a line, or starts in the same paragraph. A `$$` that's alone on its line is
  the exception.

### `.linknotes` and `--unlink`
- `skip`, `exact` and `leave` are in lower case, and NAME is the rest of the line. `exact` compares
  only capitals, so spacing and how an accent was typed don't matter.
- A PATH is spelled as the report spells it, in the same case, perhaps after `./`. Its folder
  needn't have notes. It can't be FOLDER itself, a symbolic link or anything inside a hidden folder.
- A `.linknotes` that isn't UTF-8, or is a symbolic link that leads nowhere or out of FOLDER, is
  unreadable.
- `--unlink` removes a refused link even if it leads to its own note, or its name is common, tied or
  now part of a longer one.
- It only removes a link from a place where the command writes links, so not one that's joined to a
  word or a sign, as in `[rust](Rust.md)y` or `@[Mark](Mark.md)`. The place is judged without any of
  the note's links of the command's form, refused or not. So in `<x [a](a.md) [b](b.md)>`, both
  stay.

### Linked-from sections
- A wiki link is looked for beside its note, then at the folder's top, then by file name anywhere,
  then by title or alias. If that finds several notes, it counts for none.
- Markdown links in an HTML block don't count.
- A section lists notes in order of path, each with the sentence of its first link, as plain text.
  A sentence is cut with "…" 200 bytes from the link, and is just "…" if there are no words.
- A note that nothing links to has no section. Nor does one that ends inside an unclosed code block
  or comment, which is reported.
- A note that gets a section also gets a final line ending. The section uses the note's own kind.
- If text that was typed below a section would join a list above it as indented text or numbered
  items, or would become front matter, `<!-- -->` takes the section's place.
- A section may be evenly indented. One that's quoted, in code, or wholly in a hidden pair is the
  user's own text.
- A section is damaged if it has lost a marker, has a line of the user's, or starts directly below a
  line of HTML that only a blank line would end. In that last case, the message gives the start
  marker's line.
- A line in a section is the user's unless it's blank, the heading, or an entry: a bullet, a
  Markdown link to a note's relative path, and perhaps a colon and a sentence. A second entry for an
  address is the user's too. So is one with unescaped markup or no sentence, unless its note links
  here.
- In a note that `leave` covers, a section keeps its indent. When nothing links there any more, it
  goes, with the blank line that was put above it. If there's text on both sides, a blank line still
  parts them.
