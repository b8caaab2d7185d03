// Whole runs on notes whose Markdown is easy to misread.
import server/scenarios { read_file, run_command }
import ./main { printed, with_folder }

test "tags that share only a word don't settle a tie" with scenarios {
  files: List<(Str, Str)> = [
    ("Mercury (planet).md", "---\ntags: [solar system, C]\n---\nSmall.\n"),
    ("Mercury (element).md", "---\ntags: [chemistry]\n---\nLiquid.\n"),
    ("N1.md", "---\ntags: [immune system]\n---\nMercury is here.\n"),
    ("N2.md", "---\ntags:\n  - \"C#\"\n---\nMercury is here.\n"),
    ("N3.md", "---\ntags:\n  - \"#Solar  System\"\n---\nMercury is here.\n"),
    ("N4.md", "---\ntags: school chemistry, lab\n---\nMercury is here.\n"),
  ]
  choices = "Mercury (element).md or Mercury (planet).md"
  with_folder(files, () => {
    expect run_command("notes") == printed("""
      Mercury (element).md: linked from 1 note
      Mercury (planet).md: linked from 1 note
      N3.md: "Mercury" -> Mercury (planet).md
      N4.md: "Mercury" -> Mercury (element).md
      N1.md:4: "Mercury" stays unlinked: it could be {choices}
      N2.md:5: "Mercury" stays unlinked: it could be {choices}
      Added 2 links and changed 4 of 6 notes.
      """)
  })
}

test "a tag's emoji and signs are part of it, and TOML's tags count" with scenarios {
  files: List<(Str, Str)> = [
    ("Mercury (planet).md", "Small. #status/🟢 #C\n"),
    ("Mercury (element).md", "+++\n[taxonomies]\ntags = ['chemistry']\n+++\nLiquid.\n"),
    ("N1.md", "Mercury is here. #status/🔴 #C++\n"),
    ("N2.md", "Mercury is here. #status/🟢\n"),
    ("N3.md", "Mercury is here. #Chemistry\n"),
  ]
  with_folder(files, () => {
    expect run_command("notes") == printed("""
      Mercury (element).md: linked from 1 note
      Mercury (planet).md: linked from 1 note
      N2.md: "Mercury" -> Mercury (planet).md
      N3.md: "Mercury" -> Mercury (element).md
      N1.md:1: "Mercury" stays unlinked: it could be Mercury (element).md or Mercury (planet).md
      Added 2 links and changed 4 of 5 notes.
      """)
  })
}

test "a link's parenthesis doesn't hide a bare address from the next run" with scenarios {
  mended = "Rust,[a](www.x and [Mars](Mars.md)\n"
  files: List<(Str, Str)> = [
    ("N1.md", "Rust,[a](www.x and Mars\n"),
    ("N2.md", mended),
    ("Rust.md", "The language.\n"),
    ("Mars.md", "Red.\n"),
  ]
  with_folder(files, () => {
    expect run_command("notes") == printed("""
      Mars.md: linked from 2 notes
      N1.md: "Mars" -> Mars.md
      Added 1 link and changed 2 of 4 notes.
      """)
    expect run_command("notes") == printed("Added 0 links and changed 0 of 4 notes.")
    expect read_file("notes/N1.md") == mended
  })
}

test "code and definitions below a template tag or a hidden comment stay" with scenarios {
  files: List<(Str, Str)> = [
    ("N1.md", "\{% raw %\}\n    x = MARS\n\{% endraw %\}\n\nWe saw Mars rise.\n"),
    ("N2.md", "See [it][m].\n\n%% refs %%\n[m]: https://x.org \"About MARS\"\n"),
    ("N3.md", "See [it][v].\n\n%% refs %%\n[v]: Venus.md\n"),
    ("N4.md", "\{\{ name \}\} saw Mars.\n"),
    ("N5.md", "%%\nsecret MARS\n\n    more %%\n\nWe saw Mars rise.\n"),
    ("Mars.md", "Red.\n"),
    ("Venus.md", "Hot.\n"),
  ]
  with_folder(files, () => {
    expect run_command("notes") == printed("""
      Mars.md: linked from 3 notes
      N1.md: "Mars" -> Mars.md
      N4.md: "Mars" -> Mars.md
      N5.md: "Mars" -> Mars.md
      Venus.md: linked from 1 note
      Added 3 links and changed 5 of 7 notes.
      """)
    expect read_file("notes/Mars.md") is some(text) and not text.contains("secret")
  })
}

test "a dollar sign in code, an address or a price is no end of a formula" with scenarios {
  files: List<(Str, Str)> = [
    ("N1.md", "Use `$$` for display and $x + MARS + y$ inline, on Mars.\n"),
    ("N2.md", "Use `$$` for display math, as in $$x + MARS + y$$, on Mars.\n"),
    ("N3.md", "Set `$HOME` for Mars, then `$PATH`.\n"),
    ("N4.md", "Tea ($5), Mars ($6).\n"),
    ("N5.md", "See [this](https://x.org/?$top=1) on Mars and [that](https://x.org/?$top=2).\n"),
    ("Mars.md", "Red.\n"),
  ]
  with_folder(files, () => {
    expect run_command("notes") == printed("""
      Mars.md: linked from 5 notes
      N1.md: "Mars" -> Mars.md
      N2.md: "Mars" -> Mars.md
      N3.md: "Mars" -> Mars.md
      N4.md: "Mars" -> Mars.md
      N5.md: "Mars" -> Mars.md
      Added 5 links and changed 6 of 6 notes.
      """)
  })
}

test "between dollar signs in code, tags count and refused links go" with scenarios {
  files: List<(Str, Str)> = [
    ("N1.md", "Set `$HOME` for [Mars](Mars.md), then `$PATH`.\n"),
    ("N2.md", "Mercury. #chemistry\n\nSet `$x` for #space, then `$y`.\n"),
    ("Mercury (planet).md", "Small. #space\n"),
    ("Mercury (element).md", "Liquid. #chemistry\n"),
    ("Mars.md", "Red.\n"),
  ]
  with_folder(files, () => {
    expect run_command("--unlink --skip Mars notes") == printed("""
      N1.md: "Mars" unlinked from Mars.md
      N2.md:1: "Mercury" stays unlinked: it could be Mercury (element).md or Mercury (planet).md
      Removed 1 link, added 0 links and changed 1 of 5 notes.
      """)
  })
}

test "after a formula of several lines, links count and the next formula stays" with scenarios {
  firsts: List<Str> = [
    "The sum is $$\nx\n+ MARS\n$$",
    "The sum is $$\nx\n=\nMARS\n$$",
    "$$\nx + MARS$$ (1)",
    "$$\\begin\{aligned\}\nx\n\nMARS\n\\end\{aligned\}\n$$",
  ]
  texts =
    firsts.map(first => "{first}\n\nSee [it](Venus.md).\n\n$$\nx + MARS\n$$\n\nWe saw Mars rise.\n")
  files: List<(Str, Str)> = [
    ("N1.md", texts[0]),
    ("N2.md", texts[1]),
    ("N3.md", texts[2]),
    ("N4.md", texts[3]),
    ("Mars.md", "Red.\n"),
    ("Venus.md", "Hot.\n"),
  ]
  with_folder(files, () => {
    expect run_command("notes") == printed("""
      Mars.md: linked from 4 notes
      N1.md: "Mars" -> Mars.md
      N2.md: "Mars" -> Mars.md
      N3.md: "Mars" -> Mars.md
      N4.md: "Mars" -> Mars.md
      Venus.md: linked from 4 notes
      Added 4 links and changed 6 of 6 notes.
      """)
  })
}

test "a formula ends at its next closer, but not in another item or row" with scenarios {
  files: List<(Str, Str)> = [
    ("N1.md", "\\[\nx\n+ MARS\n\\]\n\nWe saw Mars rise.\n"),
    ("N2.md", "- Tea $$\n- Mars $$\n"),
    ("N3.md", "| Place | Price |\n|-|-|\n| Tea | $$ |\n| Mars | $$ |\n"),
    ("N4.md", "$$\nx + y$$ holds on Mars. See [this](Sum.md).\n"),
    ("Sum.md", "It is $$\nx\n+ y\n$$\n"),
    ("Mars.md", "Red.\n"),
  ]
  with_folder(files, () => {
    expect run_command("notes") == printed("""
      Mars.md: linked from 4 notes
      N1.md: "Mars" -> Mars.md
      N2.md: "Mars" -> Mars.md
      N3.md: "Mars" -> Mars.md
      N4.md: "Mars" -> Mars.md
      Sum.md: linked from 1 note
      Added 4 links and changed 6 of 6 notes.
      """)
  })
}

test "a price, a touching formula, an indented closer or a fence exposes nothing" with scenarios {
  texts: List<(Str, Str)> = [
    ("N1.md", "Pay $5 for ($x + MARS + y$) on Mars.\n"),
    ("N2.md", "So $x$$y + MARS + z$ holds on Mars.\n"),
    ("N3.md", "%% aside\n\n    more %% MARS\n\nWe saw Mars.\n"),
    ("N4.md", "So $$ on Mars\n~~~\necho $$\nMARS\n~~~\n"),
  ]
  with_folder(texts + [("Mars.md", "Red.\n")], () => {
    expect run_command("notes") == printed("""
      Mars.md: linked from 4 notes
      N1.md: "Mars" -> Mars.md
      N2.md: "Mars" -> Mars.md
      N3.md: "Mars" -> Mars.md
      N4.md: "Mars" -> Mars.md
      Added 4 links and changed 5 of 5 notes.
      """)
    for (name, text) in texts {
      expect read_file("notes/{name}") == text.replace("Mars", "[Mars](Mars.md)")
    }
  })
}
