"""Answers the port in python.stet."""

import codecs
import unicodedata


def names(characters):
    return {char: name for char in characters if (name := unicodedata.name(char, None))}


def byte_table(encoding):
    try:
        " ".encode(encoding)  # Unlike a lookup, this refuses codecs that aren't for text, such as hex.
    except (LookupError, ValueError):
        return None

    table = [decode_byte(byte, encoding) for byte in range(256)]
    is_single_byte = all(char is None or len(char) == 1 for char in table)
    return table if is_single_byte else None


def decode_byte(byte, encoding):
    """Returns None if the byte is unassigned, and "" if it only begins a longer sequence."""
    try:
        return codecs.getincrementaldecoder(encoding)().decode(bytes([byte]))
    except UnicodeError:
        return None
