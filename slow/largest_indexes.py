#!/usr/bin/env python3
"""Repairs indexed interviews of 100,000 turns. Run it in an empty folder, with PROGRAM set."""
import sys
from pathlib import Path

sys.path.insert(0, str(Path(__file__).resolve().parent.parent / "test"))
from long_interviews import check_indexed

check_indexed(100_000)
