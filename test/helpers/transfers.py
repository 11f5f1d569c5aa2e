"""Damages a file as some of the transfers in README.md do."""
import re

CR, LF, CRLF = b"\r", b"\n", b"\r\n"
LABELS = {"CR": CR, "LF": LF, "CRLF": CRLF}

# The endings that each replaces, with the longest first, and the one that it writes.
TRANSFERS = {
    "lf-to-crlf": ([CRLF, LF], CRLF),
    "every-lf-to-crlf": ([LF], CRLF),
    "cr-to-crlf": ([CRLF, CR], CRLF),
    "any-to-crlf": ([CRLF, CR, LF], CRLF),
    "crlf-to-lf": ([CRLF, LF], LF),
    "cr-to-lf": ([CR, LF], LF),
    "any-to-cr": ([CRLF, CR, LF], CR),
}


def damage(original, transfer):
    sources, target = TRANSFERS[transfer]
    return re.sub(b"|".join(sources), target, original)


def endings_of(original, transfer):
    """Returns what each spot of the damaged copy was, by its offset."""
    sources, target = TRANSFERS[transfer]
    spots = (found.start() for found in re.finditer(target, damage(original, transfer)))
    return dict(zip(spots, re.findall(b"|".join(sources), original), strict=True))
