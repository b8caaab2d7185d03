# Notes

## Open questions
SPEC.md is a brief, so these were decided without the owner.
- **What is a note, and what is a link?** A note is a Markdown file. New links are standard
  Markdown, `[words](path.md)`, which every viewer shows as the same words. Wiki links are read,
  but never written.
- **What is "overly common"?** Everyday English words, and any one-word name that most notes use.
- **What if a section already links to a note, after a plain mention of it?** It gets no second
  link.

## Rules that must always hold
1. My notes read the same after linking: no word is added, lost or changed.
2. My code and the links that I already have are never touched.
3. When my tags don't settle which of two namesakes I mean, the mention stays unlinked.
4. A linked-from section lists exactly the notes whose own text links there. What the command
   wrote in such a section never counts as a link, a mention or a tag.
5. A section gains at most one link to a note, on its first mention, and the longer title wins.
6. Running the command again changes nothing.
7. I never lose what I wrote, even if the command is killed or I edit a note while it runs.
