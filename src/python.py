"""Answers the port in python.stet."""

import unicodedata


def names(characters):
    return {char: name for char in characters if (name := unicodedata.name(char, None))}
