#!/usr/bin/env python3
"""Has the built program, $PROGRAM, repair long interviews whose turns each have a count of words.

A misread count is thousands of words, and with any bytes allowed, no false word fails.
"""
from helpers.checks import check_repairs
from helpers.interviews import worded

for count in 10_000, 100_000:
    check_repairs(f"{count} turns of words", *worded(count), ["lf-to-crlf"])
check_repairs("words, transfer unknown", *worded(10_000), ["lf-to-crlf"], is_named=False)
check_repairs("words", *worded(10_000), ["crlf-to-lf", "any-to-crlf"])
check_repairs("printable words", *worded(100_000, "in 32..126"), ["lf-to-crlf"])
