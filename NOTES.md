# Notes

## Open questions
SPEC.md is a brief, so these were decided without the owner.
- **Should a section record what the command wrote?** Today it doesn't, so a typed line that has
  exactly an entry's form, `- [Venus](Venus.md): plain words`, can't be told from the entry for a
  link that has since been removed, and is dropped like one. That falls short of rule 7. A checksum
  in each entry would close the gap, but would change the format of every section.
- **Should links in front matter count?** Today `related: "[[Mars]]"` isn't listed under Mars, since
  it isn't the note's visible text and has no sentence. Obsidian would count it.
- **Which other dialects should be left alone?** Today `\( math \)`, `%% comments %%` and template
  tags such as `{{< ref "Mars" >}}` are prose, as in CommonMark, so a name in them gets linked. A
  footnote's indented paragraphs are code, so links in them aren't listed. Each could be added, but
  would be misread in notes that don't use that dialect.
- **What is a note, and what is a link?** A note is a Markdown file. New links are standard
  Markdown, `[words](path.md)`, which every viewer shows as the same words. Wiki links are read,
  but never written.
- **What is "overly common"?** Everyday English words, and any one-word name that most notes use.
- **What if a section already links to a note, after a plain mention of it?** It gets no second
  link.

## Rules that must always hold
1. My notes read the same after linking: no word is added, lost or changed.
2. My code and the links that I already have are never touched.
3. When my tags don't settle which of two namesakes I mean, the mention stays unlinked.
4. A linked-from section lists exactly the notes whose own text links there. What the command
   wrote in such a section never counts as a link, a mention or a tag.
5. A section gains at most one link to a note, on its first mention, and the longer title wins.
6. Running the command again changes nothing.
7. I never lose what I wrote, even if the command is killed or I edit a note while it runs.
   Two exceptions: words typed onto a generated entry's own line are rewritten with it, and an edit
   saved in the instant between the last comparison and the rename can't be seen.
   The first open question is a case where this rule isn't met yet.

## Other rules
- Notes are `.md` and `.markdown` files at any depth. Hidden files, hidden folders and symbolic
  links are passed over.
- Markdown is read as CommonMark, with GitHub's tables. Front matter is YAML or TOML.
- Nothing is linked in front matter, headings, HTML blocks, math, tags, bare addresses or any
  square brackets. Nor is a mention that markup runs through, or one that a bracket would disturb,
  as after `!`. The section's next mention is linked instead.
- A bare address is a word with `://`, `www.` or `mailto:` in it, in any case.
- Nothing is linked in `<a>`, `<code>`, `<pre>` and the like, even across blank lines. If such a tag
  is never closed, that holds to the end of its paragraph, or for `<pre>` to the end of the note.
- Display math ends at a line that starts or ends with `$$`, or at a backtick fence.
- In front matter, a `#` after a key starts a comment only if a space follows it. Keys in TOML
  tables don't count, except for `tags` under `[taxonomies]`.
- A link never cuts an emoji or parts a letter from its accent. Soft hyphens are ignored, and a
  reference such as `&amp;` counts as its character, though words that contain one aren't linked.
- A word joined to another by `-`, `.`, `/` or an apostrophe isn't a mention, but `Mars's` is.
- A longer name keeps its words even where it isn't linked, as in a tie or a second mention.
- A note never links to itself, and means itself by a name that it shares with others.
- Links are never removed, even if a namesake appears later or a name becomes common.
- A wiki link is looked for beside its note, then at the folder's top, then by file name anywhere,
  then by title or alias. If that finds several notes, it counts for none.
- `<a href>` counts as a link. Markdown links in an HTML block don't.
- A section lists notes in order of path, each with the sentence of its first link, as plain text.
  A sentence is cut with "…" 200 bytes from the link, and is just "…" if there are no words.
  A note that nothing links to has no section.
- A note that gets a section also gets a final line ending. The section uses the note's own kind.
- If text that was typed below a section would join a list above it as indented text or numbered
  items, or would become front matter, `<!-- -->` takes the section's place.
- A section may be evenly indented. One that's quoted or in code is the user's own text.
- A note that can't be read as UTF-8, a section that has lost a marker, or a line of the user's
  inside a section stops the run before anything is changed. So does a start marker directly below
  a line of HTML that only a blank line would end, and the message gives that marker's line.
- A line in a section is the user's unless it's blank, the heading, or an entry: a bullet, a
  Markdown link to a note's relative path, and perhaps a colon and a sentence. A second entry for an
  address is the user's too. So is one with unescaped markup or no sentence, unless its note links
  here.
- A note that ends inside an unclosed code block or comment gets no section, and is reported.
- A note that can't be saved, or was edited during the run, is left as it is and reported. The
  other notes' sections then count only the links that it really has.
- Runs on the same folder take turns.
- Saving replaces a note's file, so a hard link to it keeps the old text.
