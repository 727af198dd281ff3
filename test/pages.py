"""Saves a puzzle, and checks every word and picture of its pages against charts.py's solver."""
import glob
import re

import paper
import program
import readable
import reasons
from charts import Chart, read_legend, read_sheet
from reading import SVG, items, position, prose, read_litters, role


def check_sheet(sheet, chart, questions, seed):
    """Beyond its rules and its hares, the sheet has only these words, so it gives nothing away."""
    _, introduction, legend, _, _, family, *_ = sheet.findall(SVG + "g")
    assert [part.tag for part in family] == [SVG + "g"] * (1 + len(chart.sexes))
    assert " ".join(prose(part) for part in sheet if part not in (introduction, legend, family)).split() == (
        "The Hares' Hidden Colors Name The family "
        "Circles are females and squares are males. A hare behind a bush is hiding its coat. Questions "
        "Each answer can be proved from the chart. Careful: what is likely in a litter is not proof. "
        + "".join(f"{number} {each} Answer Whose coats prove it? " for number, each in enumerate(questions, 1))
        + f"Puzzle {seed}").split()


def check_options(chart, options, covered):
    words = options.split()
    asked = {"--generations": 4, "--questions": 6, "--hide": 30} | dict(zip(words[::2], map(int, words[1::2])))
    assert len({y for _, y in chart.names}) == asked["--generations"]
    assert len(chart.badges) == asked["--questions"]
    hidden = len(chart.sexes) - len(chart.coats) - len(covered)
    assert abs(100 * hidden - asked["--hide"] * len(chart.sexes)) <= 50


def check_question(chart, letters, hare, question):
    """The question is about the hare that has its number, and that hare's own coat doesn't answer it."""
    assert question in [
        f"Which pair of versions does {hare} have?",
        f"What is {hare}'s hidden coat?",
        *(f"Does {hare} have a copy of {name} ({letter})?" for name, letter in letters.items())]
    assert len(chart.answers(question, chart.possible(hare, {hare} & chart.coats.keys()))) > 1, question


def check_entry(chart, number, question, entry):
    badge, heading, verdict, *paragraphs, picture = entry
    assert (prose(badge), prose(heading)) == (str(number), question)
    hare = chart.badges[number]
    answer, clues = re.fullmatch(r"([^.]+)\. Settled by the coats? of ([^.]+)\.", prose(verdict)).groups()
    clues = items(clues)
    assert all(clue in chart.coats for clue in clues)
    for seen in chart.coats, clues:
        assert chart.answers(question, chart.possible(hare, seen)) == {answer}, question

    reader = reasons.Reader(chart)
    conclusion = reader.follow(" ".join(map(prose, paragraphs)))
    reader.check_conclusion(conclusion, hare, question, answer)
    assert sorted(reader.clues) == sorted(clues), question
    assert chart.answers(question, reader.known[hare]) == {answer}, question
    for relative, pairs in reader.known.items():
        assert pairs == chart.coat_of.keys() or chart.possible(relative, clues) <= pairs, relative
    check_picture(chart, number, picture, reader)


def check_picture(chart, number, picture, reader):
    """It has the births that the reasoning uses, and fills in just the coats that it uses."""
    lines, *hares = picture
    names, filled, marks = {}, [], {}
    for group in hares:
        (frame, *drawing), mark, label = group
        name = names[position(group)] = label.text
        assert role(frame) == chart.sexes[name]
        if drawing:
            chart.check_fur(name, drawing[0])
            filled.append(name)
        if len(mark):
            marks[name] = prose(mark)
    assert sorted(filled) == sorted(reader.clues) and marks == {chart.badges[number]: str(number)}

    litters = {couple: used for couple, young in chart.litters.items()
               if (used := [each for each in young if each in reader.young])}
    assert read_litters(lines, names, width=36) == litters
    assert sorted(group[2].text for group in hares) == sorted(reader.young.union(*litters))


def check_solved(chart, family, lines):
    """The page gives each hare exactly the pairs and the coats that it could have."""
    options = {hare: chart.possible(hare, chart.coats) for hare in chart.sexes}
    for note, (hare, pairs) in zip(family.findall(SVG + "text"), options.items(), strict=True):
        assert chart.hare_above(int(note.get("x")), int(note.get("y"))) == hare
        certain = "".join(set.intersection(*map(set, pairs)))
        assert {note.text} == (pairs if len(pairs) == 1 else {(certain or "?") + "?"}), hare

    hidden, still_open, example = re.fullmatch(
        r"Hidden coats (.+) Pairs that stay open (.+) Likely is not proved "
        r"No answer rests on how many young have a coat\. [^.]+\. ?(.*)", lines).groups()
    assert read_choices(hidden, "No coat is hidden.") == {
        hare: sorted({chart.coat_of[pair].replace(" and ", "-and-") for pair in pairs})
        for hare, pairs in options.items() if hare not in chart.coats}
    assert read_choices(still_open, "None. The coats settle every pair.") == {
        hare: sorted(pairs) for hare, pairs in options.items() if len(pairs) > 1}
    check_example(chart, options, example)


def read_choices(words, if_none):
    """Reads sentences such as "Fern and Hob could be BB or Bc.", and returns each hare's choices."""
    if words == if_none:
        reasons.seen[if_none] += 1
        return {}
    choices = {}
    for sentence in words.removesuffix(".").split(". "):
        hares, verb, listed = re.fullmatch("(.+) (must|could) be (.+)", sentence).groups()
        assert (verb == "must") == (len(items(listed)) == 1), sentence
        for hare in items(hares):
            assert hare not in choices
            choices[hare] = sorted(items(listed))
    return choices


def check_example(chart, options, words):
    """If a parent seems pure from its young, but needn't be, the page names one such."""
    tempting = {}
    for couple, litter in chart.litters.items():
        coats = [chart.coats[young] for young in litter if young in chart.coats]
        for parent in couple:
            pure = [pair for pair in options[parent] if pair[0] == pair[1]]
            if pure and len(options[parent]) > 1 and len(coats) > 1 and set(coats) == {chart.coats.get(parent)}:
                tempting[parent] = pure[0]
    assert bool(words) == bool(tempting), words
    if not words:
        return

    reasons.seen["example"] += 1
    parent, coat, possessive, pure, pronoun, others = re.fullmatch(
        r"For example, (.+) is (.+), and so are all of (her|his) young that we can see\. "
        r"That suggests (\w+), but (she|he) could still be (.+)\.", words).groups()
    assert (coat, pure) == (chart.coats[parent], tempting[parent]), words
    assert sorted(items(others) + [pure]) == sorted(options[parent]), words
    assert {possessive, pronoun} <= reasons.WORDS[chart.sexes[parent]], words


def cover_args(covered):
    return ["--cover", " ".join(covered)] if covered else []


def check(gene, seed, options, covered=()):
    """Returns the chart, the questions, the key's answers and its last line."""
    print(gene.rules, seed, options, *covered)
    names = program.save(*program.puzzle_args(gene.rules, seed, options), *cover_args(covered))
    assert sorted(names) == sorted(glob.glob(f"hares-{seed}-*"))
    sheet, *key, solved = program.parse_pages(names)
    for page in sheet, *key, solved:
        readable.check(page)

    sentences, letters, chart, questions = read_sheet(sheet, gene)
    coat_of = chart.coat_of
    assert len(questions) == len(chart.badges) == len(set(chart.badges.values())) > 0
    check_sheet(sheet, chart, questions, seed)
    check_options(chart, options, covered)

    keys_sentences, _, *entries, last_line = paper.check_key(key, seed)
    assert prose(keys_sentences) == sentences
    for number, (question, entry) in enumerate(zip(questions, entries, strict=True), 1):
        check_question(chart, letters, chart.badges[number], question)
        check_entry(chart, number, question, entry)

    legend, _, family, *lines = solved.findall(SVG + "g")
    assert read_legend(legend, gene, letters) == coat_of
    solved_chart = Chart(family, gene, coat_of)
    for part in "coats", "litters", "sexes", "badges":
        assert getattr(solved_chart, part) == getattr(chart, part), part
    check_solved(solved_chart, family, " ".join(map(prose, lines)))
    return chart, questions, entries, last_line
