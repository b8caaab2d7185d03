# Reviews

Of the bugs below, these are still open: 4, 5 and 6 of the first review, and 3, 4, 6, 8, 9 and 10 of
the second. The others and the known fault are mended. The owner has settled all the questions, and
README.md has the rules and limits.

## 2027-01-08, of 225e52e
Tried with the built program: about 150 hand-written notes and folders, and 60,000 jumbled folders
with `leave` and `--unlink` (no panic, no change on a second run, and no change to a left note
without a section). Also odd file names, symbolic links, one folder inside another, kills, four runs
at once, edits during a run, notes of up to 12 MB and folders of 6,000 notes. Nothing was slow, and
no text was lost, except as in question 1.

Each case is `linknotes notes`, with its text in A.md and `Red.` in Mars.md. "The two Mercuries" are
`Mercury (planet).md` and `Mercury (element).md`.

### Bugs, worst first
1. **A link is written into a formula that follows a `$` in code.**

       Use `$$` for display math, as in $$a + Mars + b$$.
       Use `$$` for display and $a + Mars + b$ inline.

   Each line, as a note of its own, should stay as it is (rule 8). Each got
   `a + [Mars](Mars.md) + b`, with exit 0. With `x` in the backticks, the first is left alone.

2. **Tags that only share a word count as shared, so the wrong namesake is linked.** The planet's
   front matter has `tags: [solar system]`, and the element's has `tags: [chemistry]`. A.md is:

       ---
       tags: [immune system]
       ---
       Mercury is toxic.

   It shares no tag with either, so this should be a reported tie (rule 3). It was linked to the
   planet, with no warning. The same happens with quoted items in a `-` list, and with the tags
   `"C#"` and `C`.

3. **Ordinary text between two dollar signs is passed over, with its mentions and tags.**

       Set `$HOME` before you start Mars, then check `$PATH`.
       Tea ($5), Mars ($6).
       It was US$5 for Mars and US$6 for Venus.
       See [a](https://x.org/?$top=1) on Mars and [b](https://x.org/?$top=2).

   None of these is math, so each, as a note of its own, should get a link to Mars. None did, and
   nothing was reported. It also gives wrong links. With the two Mercuries tagged `#space` and
   `#chemistry`, this should be a tie (rule 3), but it was linked to the element:

       Mercury. #chemistry

       Set `$a` for #space, then `$b`.

   And `--unlink --skip Mars` should take the link out of
   ``Set `$HOME` for [Mars](Mars.md), then `$PATH`.``, but left it.

4. **A tag in bold, or after a wide space, is missed, so a tie is linked.** With the two Mercuries
   tagged as in 3, `Mercury. #chemistry **#space**` should be a tie (rule 3). It was linked to the
   element. So was `Mercury. #chemistry #space` with U+3000, the space of a Chinese or Japanese
   keyboard, between the tags, and a note with `#space` in the table row `|#space|x|`.

5. **A linked-from section can miss a working link, or list a broken one** (rule 4).
   `See [x](../notes/Mars.md).` leads to Mars.md, which should list A.md, but got no section. And if
   the note is Mars.markdown, `[x](Mars.md)` leads nowhere, but Mars.markdown listed A.md.

6. **A folder given as `notes/.` is refused.** It should be linked, as `.` and `notes/` are, and
   `--dry-run notes/.` works. The real run changed nothing and exited with 1, saying "(an invalid
   path, such as one with a name that's empty, …)".

The known fault, `Rust,[a](www.x and Mars`, is still there.

### For the owner to decide
These follow README.md and NOTES.md, but could hurt.
1. **Should words typed in a left note's section be lost?** The ticket says that what you wrote there
   stays byte for byte, but NOTES.md makes an exception. In a note that `leave` covers,
   `- [A](A.md): ask about the budget first` between the markers was deleted, and the run only said
   "linked from 0 notes". This belongs with the open question in NOTES.md.
2. **Should a stray sign expose a hidden comment?** Marks in code or `$` math don't count. So
   `Mars costs $20 %% I paid Bob 15$ %% now.` was quoted whole in Mars.md. The secret was also
   quoted from ``We saw Mars %% Bob`s secret %% with `code`.``, and from a comment whose closing
   `%%` is indented four spaces, after a blank line.
3. **Should `leave` hold when the command is run on another folder?** Only FOLDER's own `.linknotes`
   is read. With `[W/T.md]` and `leave` in notes/.linknotes, `linknotes notes/W` wrote a link into
   T.md, and dropped the entries for notes outside W. Likewise, a run on the outer folder ignores
   an inner `.linknotes`. Neither gives a warning.
4. **Should template marks be copied into other notes?** A template with `title: "{{title}}"` is
   listed as `[{{title}}](…)`, even if it's left alone. And
   ``{% raw %}`{% if x %}`{% endraw %} on Mars.`` is quoted as `{% if x %} on Mars.`, which is a live
   tag with no end.
5. **Should other dialects be protected?** Links were written into `:rocket:` (given Rocket.md),
   `example.com/?q=Mars`, `\begin{equation}`, the code in `{% highlight c %}`, and the comments
   `{# … #}` and `{% comment %}`. Those comments were quoted in Mars.md too.

## 2027-01-08, a second review, of 7056c11
The code hasn't changed, so the bugs and questions above still stand. This review looked elsewhere,
with about 140 hand-written cases: display math, titles, TOML, other alphabets, excerpts, copied and
merged notes, failed saves, file modes and attributes, and the gaps that README.md names. No text was
lost, and nothing panicked. The slowest case, 3,000 mentions of 1,000 namesakes, took 13 s.

It also compared 36,000 jumbled notes, with no math or template marks, against rustdoc's Markdown
reader. No new link changed how a note was shown. The lists differed only for notes with an embed,
`![v](Venus.md)`, or with a tab before `>`, and neither looks like a bug.

Cases are set up as above. In short inputs, `⏎` is a line ending. Each run exited with 0 and gave no
warning, unless it says otherwise.

### Bugs, worst first
1. **After some display formulas, the rest of the note is read inside out.** Venus.md exists too.

       The sum is $$
       a
       + b
       $$

       See [it](Venus.md).

       $$
       x + Mars
       $$

   A.md should stay as it is (rule 8), and Venus.md should list it (rule 4), as happens with `a + b`
   on one line. The second formula became `x + [Mars](Mars.md)`, and Venus.md got no section. The
   same happens with either of these as the first formula:
   - `The sum is $$⏎a⏎=⏎b⏎$$`. The note is then also listed under the title "The sum is $$ a".
   - `$$\begin{aligned}⏎a⏎⏎b⏎\end{aligned}⏎$$`.

   And if a note has just the first four lines, and another links to it, it gets no section. The run
   exits with 1, saying that the block at line 4 "is never closed".

2. **A template tag or a hidden comment exposes the code or the link definition below it.**

       {% raw %}
           x = Mars
       {% endraw %}

   README.md says that these are treated as HTML comments are, and with `<!-- -->` for each tag the
   code is left alone (rule 2). It became `x = [Mars](Mars.md)`, as it did below `%% c %%`. Likewise:

       See [it][m].

       %% refs %%
       [m]: https://x.org "About Mars"

   A link was written into the definition's title. With `[m]: Mars.md` there, Mars.md didn't list
   A.md (rule 4). Both come out right below `<!-- refs -->`.

3. **A namesake's title is missed, so a tie is linked.** A.md is `Mercury.`, and there's
   `Mercury (planet).md`. With each of these as Hg.md, that should be a reported tie (rule 3), as it
   is with a plain `# Mercury (element)`. Each time, it was linked to the planet.
   - `# Mercury (element) <!-- omit in toc -->`, or the same with `%% x %%`.
   - `[m]: http://x⏎⏎# Mercury`, where nothing shows above the heading.
   - `+++⏎title = """Mercury"""⏎+++`.

4. **Indented front matter is ignored, so a tie is linked.** The two Mercuries are tagged `#space`
   and `#chemistry`, and A.md is:

       +++
       [taxonomies]
         tags = ['chemistry']
       +++
       Mercury. #space

   An indent means nothing in TOML, so this should be a tie (rule 3), as it is without the indent. It
   was linked to the planet. An indented `title` is missed too, and so is YAML's
   `---⏎  tags: [chemistry]⏎---`.

5. **A tag is cut off at an emoji, so a tie is linked.** The planet has `#space #status/🟢`, and the
   element has `#chemistry`. `Mercury. #status/🔴` shares no tag with either, so it should be a tie
   (rule 3). It was linked to the planet. And if the planet has `#space #🚀`, then
   `Mercury. #chemistry #🚀` was linked to the element, though `🚀` counts as a tag in front matter.

6. **A heading that doesn't open a note becomes its title.** Backup.md is a fenced code block and
   then `# Usage`. `Check the usage first.` should stay as it is, since only an opening heading is a
   name. It got `[usage](Backup.md)`. So it did with `<p>My backup script.</p>` above the heading,
   but not with a plain paragraph.

7. **A link is written into a formula that follows a price.** `Pay $5 for ($x + Mars + y$).` should
   stay as it is (rule 8). It got `x + [Mars](Mars.md) + y`. So did the second of two formulas that
   touch, in `So $a$$b + Mars + c$ holds.`

8. **A link to an attachment counts as a link to the note about it.** With paper.pdf and paper.pdf.md
   in the folder, `Read [the PDF](paper.pdf).` leads to the PDF, so the note should get no section
   (rule 4). It listed A.md. So did scan.jpg.md for `![[scan.jpg]]`.

9. **A sentence from HTML is garbled.** It should be the words that a reader sees.
   `<ul><li>Venus</li><li><a href="Mars.md">Mars</a></li><li>Earth</li></ul>` was quoted as
   "VenusMarsEarth", and `<div><style>p { color: red }</style><a href="Mars.md">Mars</a></div>` as
   "p { color: red }Mars". The contents of a `<script>` are quoted too.

10. **Three small ones.**
    - README.md says that bare numbers are skipped, but given 1.5.md, `It weighs 1.5 kg.` got a link.
    - Given `A* search.md`, `We used A* search.` should get a link, as that `*` isn't markup. It got
      none. Nor did `Ke$ha`, given its note.
    - A section should use its note's kind of line ending. In notes with lone CRs, it used LF or CRLF.

### For the owner to decide
These follow README.md and NOTES.md, or look deliberate, but could hurt.
1. **Should an odd `%%` expose a hidden comment?** In
   `I'm 100%% sure.⏎⏎Later. %% I owe Bob for Mars %%`, the comment got a link and was quoted in
   Mars.md. So was `%% Private: I owe Bob for Mars.`, whose closer was forgotten. A comment inside
   `\[ … \]` is quoted too. A warning about a `%%` with no partner would catch the first two.
2. **Should display math end at a `$$` in the middle of a line?** NOTES.md says that it doesn't. So
   `$$⏎a + b$$ where b is small.`, or `$$⏎a + b$$ (1)`, has the same effects as bug 1.
3. **Should a rule that matches no note be reported?** `skip "Green tea"` and
   `skip Rust # the metal kind` are accepted and refuse nothing, so those names were linked.
4. **What's a whole word in Chinese, Japanese and Korean?** Given 京都.md (Kyoto), 東京都 (Tokyo)
   became `東[京都](京都.md)`. Yet `서울에` and `Rustプログラミング` got no link to 서울.md or Rust.md.
5. **Should code be protected where CommonMark doesn't see it?** Links were written into a fence
   with a blank line in it, both when indented under `!!! note` and directly below `</summary>`, and
   into a `~~~` fence in a footnote. This belongs with question 5 above.
6. **Should README.md's limits be reported when they're met?** A link in front matter, in a
   footnote's second paragraph, or anywhere between a stray `{{` and a later `}}` wasn't listed. A
   saved note's hard link kept the old text, so the two copies now drift apart.
