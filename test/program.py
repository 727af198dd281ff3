"""Runs the built program, in the script's own folder."""
import os
import re
import subprocess
import xml.etree.ElementTree as ElementTree


def puzzle_args(rules, seed, options=""):
    return [f"--masks={rules}", "--seed", str(seed), *options.split()]


def attempt(*args):
    """Returns the finished process, whatever its exit code."""
    return subprocess.run([os.environ["PROGRAM"], *args], capture_output=True, encoding="utf-8")


def run(*args):
    """Returns what's printed by a run that has to succeed."""
    ran = attempt(*args)
    assert ran.returncode == 0, (args, ran.returncode, ran.stderr)
    return ran.stdout


def save(*args):
    """Saves a puzzle in place of any other, and returns the names of its sheet, key pages and solved page."""
    return re.findall(r"hares\S+svg", run(*args, "--replace"))


def parse_pages(names):
    return [ElementTree.parse(name).getroot() for name in names]
