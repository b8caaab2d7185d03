# Reviews

## 2027-01-08, of 225e52e
Tried with the built program: about 150 hand-written notes and folders, and 60,000 jumbled folders
with `leave` and `--unlink` (no panic, no change on a second run, and no change to a left note
without a section). Also odd file names, symbolic links, one folder inside another, kills, four runs
at once, edits during a run, notes of up to 12 MB and folders of 6,000 notes. Nothing was slow, and
no text was lost, except as in question 1.

Each case is `linknotes notes`, with its text in A.md and `Red.` in Mars.md. "The two Mercuries" are
`Mercury (planet).md` and `Mercury (element).md`.

### Bugs, worst first
1. **A link is written into a formula that follows a `$` in code.**

       Use `$$` for display math, as in $$a + Mars + b$$.
       Use `$$` for display and $a + Mars + b$ inline.

   Each line, as a note of its own, should stay as it is (rule 8). Each got
   `a + [Mars](Mars.md) + b`, with exit 0. With `x` in the backticks, the first is left alone.

2. **Tags that only share a word count as shared, so the wrong namesake is linked.** The planet's
   front matter has `tags: [solar system]`, and the element's has `tags: [chemistry]`. A.md is:

       ---
       tags: [immune system]
       ---
       Mercury is toxic.

   It shares no tag with either, so this should be a reported tie (rule 3). It was linked to the
   planet, with no warning. The same happens with quoted items in a `-` list, and with the tags
   `"C#"` and `C`.

3. **Ordinary text between two dollar signs is passed over, with its mentions and tags.**

       Set `$HOME` before you start Mars, then check `$PATH`.
       Tea ($5), Mars ($6).
       It was US$5 for Mars and US$6 for Venus.
       See [a](https://x.org/?$top=1) on Mars and [b](https://x.org/?$top=2).

   None of these is math, so each, as a note of its own, should get a link to Mars. None did, and
   nothing was reported. It also gives wrong links. With the two Mercuries tagged `#space` and
   `#chemistry`, this should be a tie (rule 3), but it was linked to the element:

       Mercury. #chemistry

       Set `$a` for #space, then `$b`.

   And `--unlink --skip Mars` should take the link out of
   ``Set `$HOME` for [Mars](Mars.md), then `$PATH`.``, but left it.

4. **A tag in bold, or after a wide space, is missed, so a tie is linked.** With the two Mercuries
   tagged as in 3, `Mercury. #chemistry **#space**` should be a tie (rule 3). It was linked to the
   element. So was `Mercury. #chemistry #space` with U+3000, the space of a Chinese or Japanese
   keyboard, between the tags, and a note with `#space` in the table row `|#space|x|`.

5. **A linked-from section can miss a working link, or list a broken one** (rule 4).
   `See [x](../notes/Mars.md).` leads to Mars.md, which should list A.md, but got no section. And if
   the note is Mars.markdown, `[x](Mars.md)` leads nowhere, but Mars.markdown listed A.md.

6. **A folder given as `notes/.` is refused.** It should be linked, as `.` and `notes/` are, and
   `--dry-run notes/.` works. The real run changed nothing and exited with 1, saying "(an invalid
   path, such as one with a name that's empty, …)".

The known fault, `Rust,[a](www.x and Mars`, is still there.

### For the owner to decide
These follow README.md and NOTES.md, but could hurt.
1. **Should words typed in a left note's section be lost?** The ticket says that what you wrote there
   stays byte for byte, but NOTES.md makes an exception. In a note that `leave` covers,
   `- [A](A.md): ask about the budget first` between the markers was deleted, and the run only said
   "linked from 0 notes". This belongs with the open question in NOTES.md.
2. **Should a stray sign expose a hidden comment?** Marks in code or `$` math don't count. So
   `Mars costs $20 %% I paid Bob 15$ %% now.` was quoted whole in Mars.md. The secret was also
   quoted from ``We saw Mars %% Bob`s secret %% with `code`.``, and from a comment whose closing
   `%%` is indented four spaces, after a blank line.
3. **Should `leave` hold when the command is run on another folder?** Only FOLDER's own `.linknotes`
   is read. With `[W/T.md]` and `leave` in notes/.linknotes, `linknotes notes/W` wrote a link into
   T.md, and dropped the entries for notes outside W. Likewise, a run on the outer folder ignores
   an inner `.linknotes`. Neither gives a warning.
4. **Should template marks be copied into other notes?** A template with `title: "{{title}}"` is
   listed as `[{{title}}](…)`, even if it's left alone. And
   ``{% raw %}`{% if x %}`{% endraw %} on Mars.`` is quoted as `{% if x %} on Mars.`, which is a live
   tag with no end.
5. **Should other dialects be protected?** Links were written into `:rocket:` (given Rocket.md),
   `example.com/?q=Mars`, `\begin{equation}`, the code in `{% highlight c %}`, and the comments
   `{# … #}` and `{% comment %}`. Those comments were quoted in Mars.md too.
