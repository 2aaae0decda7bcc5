#!/usr/bin/env python3
"""Checks the built broker, on the subjects that are given as arguments, or else on them all.

The test runner sets PROGRAM and PORT. A subject is a file beside this one, and each of its
functions named check_* starts in a new folder, so none depends on another. They run one at a time,
since several measure delays.
"""
import contextlib
import importlib
import inspect
import sys
import tempfile

from harness import write_people

SUBJECTS = ["largest", "crowds", "backlog", "floods", "full_memory", "tables", "file_modes"]

for subject in sys.argv[1:] or SUBJECTS:
    for name, check in inspect.getmembers(importlib.import_module(subject)):
        if name.startswith("check_"):
            print(f"# {subject}.{name}")
            with tempfile.TemporaryDirectory(dir=".") as folder, contextlib.chdir(folder):
                write_people()
                check()
