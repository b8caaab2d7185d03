#!/usr/bin/env python3
"""Runs the built program on thousands of notes, and on large notes that are awkward to parse."""
import os
import random
import re
import subprocess
from pathlib import Path


def link(*arguments):
    command = [os.environ["PROGRAM"], *arguments]
    done = subprocess.run(command, check=True, stdout=subprocess.PIPE, text=True, timeout=120)
    return done.stdout


def check_all_left(folder):
    """Notes with refused links and sections are left alone, each by its own rule."""
    before = {path: path.read_bytes() for path in folder.iterdir()}
    rules = folder / ".linknotes"
    leaving = "".join(f"[{path.name}]\nleave\n" for path in folder.glob("*.md"))
    rules.write_bytes(before[rules] + leaving.encode())
    assert link(folder, "--unlink").startswith("Removed 0 links, added 0 links and changed 0 of ")
    rules.write_bytes(before[rules])
    assert {path: path.read_bytes() for path in folder.iterdir()} == before


def check_many_notes(count):
    rng = random.Random(1)
    titles = [f"Topic{n // 2}" + " detail" * (n % 2) for n in range(count)]
    folder = Path("many")
    folder.mkdir()
    originals, expected = {}, {title: set() for title in titles}
    for title in titles:
        mentioned = rng.choices(titles, k=20)
        paragraphs = [f"{'Some filler comes first. ' * 8}Then {other} does." for other in mentioned]
        originals[title] = "\n\n".join(paragraphs) + f"\n\n```\n{rng.choice(titles)}\n```\n"
        (folder / f"{title}.md").write_text(originals[title])
        for other in set(mentioned) - {title}:
            expected[other].add(title)

    link("many")
    for title in titles:
        own, _, section = (folder / f"{title}.md").read_text().partition("\n<!-- linked-from:start")
        assert re.sub(r"\[(.*?)\]\(.*?\)", r"\1", own) == originals[title], title
        assert sorted(re.findall(r"^- \[(.*?)\]", section, re.M)) == sorted(expected[title]), title
    assert link("many") == f"Added 0 links and changed 0 of {count:,} notes.\n"

    (folder / ".linknotes").write_text("".join(f"exact {title.upper()}\n" for title in titles))
    removed = sum(len(sources) for sources in expected.values())
    check_all_left(folder)
    assert f"\nRemoved {removed:,} links, added 0 links " in link("many", "--unlink")
    for title in titles:
        assert (folder / f"{title}.md").read_text() == originals[title], title


def check_many_links(repeats):
    """Refused links go, among as many that have to stay."""
    folder = Path("linked")
    folder.mkdir()
    (folder / "Mars.md").write_text("")
    for kept in ["", "#@ ", "![@](Mars.md) ", "<b @> ", "a*@ ", "\n# @\n", "\\( @ \\)\n\n"]:
        kept = kept.replace("@", "[Mars](Mars.md)")
        (folder / "Large.md").write_text(f"[Mars](Mars.md) {kept}" * repeats)
        link("linked", "--unlink", "--skip", "Mars")
        assert (folder / "Large.md").read_text() == f"Mars {kept}" * repeats, kept


def check_awkward_notes(repeats):
    folder = Path("awkward")
    folder.mkdir()
    (folder / "Mars.md").write_text("")
    pieces = ["Mars ", "[", "[^", "[a](", "[a] ", "*a ", "<a>", "<!-- ", "> ", "- ", "$a ", "\n"]
    pieces += ["[[Mars]] ", "# Mars\nMars\n"]
    pieces += ["{{ ", "{{ `}}` ", "%% a\n\n", "<% a %> ", "\\( \n\n", "\\[ a \\] ", "<a>%%"]
    pieces += ["\\[\n# a\n", "\\(\n- `\\)`\n", "a $$\n+ b\n", "$$ a\n", "$$a$$\n", "- $$\n"]
    pieces += ["a $$\n~~~ b\n$$\n", "$$\\begin\n\n", "\\\\$"]
    pieces += ["{{ a }}\n    b\n", "%% a %%\n    %%\n", "{{ }} {{\n", "a <!--\n{{ a }}\n    b\n"]
    closers = "]" * repeats + "-->\n"
    for piece in pieces:
        (folder / "Large.md").write_text(f"Mars\n# More\n{piece * repeats}{closers}")
        assert '"Mars" -> Mars.md' in link("awkward", "--dry-run"), piece


def peak_memory(text):
    folder = Path("single")
    folder.mkdir(exist_ok=True)
    (folder / "Large.md").write_text(text)
    child = subprocess.Popen([os.environ["PROGRAM"], "single"], stdout=subprocess.DEVNULL)
    _, status, usage = os.wait4(child.pid, 0)
    assert status == 0, status
    return usage.ru_maxrss


def check_long_names(count):
    """Words take about as much memory in a name as they do in a paragraph."""
    words = " ".join(f"w{n}" for n in range(count))
    limit = 5 * peak_memory(words)
    for form in ["---\ntitle: @\n---", "---\naliases: [@]\n---", "@\n===", "# @"]:
        used = peak_memory(form.replace("@", words))
        assert used < limit, (form, used, limit)


check_long_names(20_000)
check_many_notes(2_000)
check_many_links(50_000)
check_awkward_notes(200_000)
