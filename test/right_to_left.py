#!/usr/bin/env python3
"""Checks how Chromium draws names that are written from right to left."""
import os
import re
import subprocess

import browser


def run(*args):
    return subprocess.check_output([os.environ["PROGRAM"], *args], encoding="utf-8")


def save(*args):
    return re.findall(r"hares\S+svg", run(*args, "--replace"))


def check_masking_sentences():
    black, white, brown = "שחור", "לבן", "חום"
    sheet, key, _ = browser.open_pages(
        save("--seed", "1", "--masks", f"{black}#111111 > {white}#ffffff, {brown}#884422 > {white}"))
    for page in sheet, key:
        seen = " ".join(map(browser.from_the_left, page["rows"]))
        for name, meaning in (black, "black"), (white, "white"), (brown, "brown"):
            seen = seen.replace(name[::-1], meaning)
        said = re.findall(r"\w+ masks \w+\.", seen)
        assert said == ["black masks white.", "brown masks white."], said


browser.skip_if_missing()
check_masking_sentences()
