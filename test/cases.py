"""Runs a script's cases one after another, each in an empty folder."""
import contextlib
import itertools
import sys
import tempfile
import traceback

_cases = []


def case(**choices):
    """Marks a function as a case, which is run for every combination of these arguments."""

    def add(function):
        for chosen in itertools.product(*choices.values()):
            _cases.append((function, dict(zip(choices, chosen))))
        return function

    return add


def run_cases():
    """Runs them all even if some fail, and then exits with the names of those."""
    failures = []
    for function, arguments in _cases:
        with tempfile.TemporaryDirectory(dir=".") as folder, contextlib.chdir(folder):
            try:
                function(**arguments)
            except Exception:
                traceback.print_exc()
                failures.append(f"failed: {function.__name__} {arguments or ''}")
    sys.exit("\n".join(failures) or None)
