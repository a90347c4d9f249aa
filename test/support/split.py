"""Splits a line with one of Python's readers, and prints each word followed by a NUL."""
import csv
import io
import shlex
import sys


def csv_row(line, **dialect):
    [row] = csv.reader(io.StringIO(line, newline=""), strict=True, **dialect)
    return row


def two_quotes(line):
    lexer = shlex.shlex(line, posix=True)
    lexer.whitespace_split = True
    lexer.whitespace = ";,"
    lexer.commenters = ""
    lexer.quotes = '|"'
    lexer.escape = "%"
    lexer.escapedquotes = '"'
    return list(lexer)


READERS = {
    "double_quotes": lambda line: csv_row(line, delimiter=" "),
    "comma_list": lambda line: csv_row(line, quotechar="'"),
    "escape_only": lambda line: csv_row(line, delimiter=":", escapechar="\\", quoting=csv.QUOTE_NONE),
    "two_quotes": two_quotes,
}

words = READERS[sys.argv[1]](sys.stdin.buffer.read().decode())
sys.stdout.buffer.write("".join(word + "\0" for word in words).encode())
