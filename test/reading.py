"""Small helpers for reading a saved page."""
import re

SVG = "{http://www.w3.org/2000/svg}"


def texts(element):
    return [text.text for text in element.iter(SVG + "text")]


def prose(element):
    return " ".join(texts(element))


def items(words):
    return re.split(", | and | or ", words)


def capitalized(words):
    return words[0].upper() + words[1:]


def fur_colors(drawing):
    """The color of a drawn hare, and then that of any patches."""
    return list(dict.fromkeys(part.get("fill") for part in drawing.findall(SVG + "g")))
