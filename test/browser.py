"""Opens saved pages in Chromium, to see how their words are really drawn and copied."""
import html
import json
import os
import pathlib
import re
import shutil
import subprocess
import sys

SCRIPT = """
function copied(element) {
  getSelection().selectAllChildren(element)
  return getSelection().toString()
}

function letters(text) {
  let at = 0
  return [...text.textContent].map(letter => {
    const box = text.getExtentOfChar(at)
    at += letter.length
    return [letter, box.x + box.width / 2, box.width]
  })
}

document.body.textContent = JSON.stringify([...document.querySelectorAll("svg")].map(page => ({
  rows: [...page.querySelectorAll("text")].map(letters),
  paragraphs: [...page.querySelectorAll("g:not(:has(g))")].map(copied),
})))
"""


def skip_if_missing():
    if not shutil.which("chromium"):
        pathlib.Path(os.environ["SKIP_FILE"]).write_text("Chromium isn't installed")
        sys.exit()


def open_pages(names):
    """Returns each page's `paragraphs`, as they're copied, and its `rows` of text.

    A row lists its characters in the file's order, each with the x of its middle and its width.
    """
    pages = "".join(pathlib.Path(name).read_text("utf-8") for name in names)
    pathlib.Path("pages.html").write_text(
        f"<!doctype html><meta charset='utf-8'>{pages}<script>{SCRIPT}</script>", "utf-8")

    # Chromium's sandbox doesn't work for root, and these pages are our own.
    shown = subprocess.run(
        ["chromium", "--headless", "--no-sandbox", "--user-data-dir=profile", "--dump-dom", "pages.html"],
        capture_output=True, encoding="utf-8", check=True, timeout=300).stdout
    return json.loads(html.unescape(re.search("<body>(.*)</body>", shown, re.S)[1]))


def from_the_left(row):
    """The row's characters that can be seen, in the order that they're drawn."""
    return "".join(letter for letter, _, width in sorted(row, key=lambda each: each[1]) if width)
