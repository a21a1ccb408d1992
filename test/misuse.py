#!/usr/bin/env python3
"""Checks that a user can't add changes or shares, or use one kind of percentage for another.

That's a rule about what doesn't compile, so this writes a user's program with one misuse on each
line, and expects the compiler to reject every one of those lines for the right reason.
"""
import itertools
import json
import pathlib
import re
import subprocess
import sys

# A value of each kind, by its name in the program below.
KINDS = ["share", "points", "change", "number"]

PROGRAM = """\
import percentages { Change, Driver, Fraction, Group, IndexSeries, Points, Share }

fn main() {
  (share, points, change) = (Share(1, 2), Points(5), Change.from_percent(5))
  (number, series) = (Fraction(5, 1), IndexSeries([(1, 100)]))
%s
}
"""
FIRST_LINE = PROGRAM.splitlines().index("%s") + 1

# The places where the package takes a value, written X, under the one kind that belongs there.
SLOTS = {
    "share": [
        "Share.pool([X])",
        "share.points_to(X)",
        "share.change_to(X)",
        "share.compare(X)",
        'Group { name: "a", before: X, after: none }',
        'Group { name: "a", before: none, after: X }',
    ],
    "points": [
        "points.plus(X)",
        "points.minus(X)",
        "points.compare(X)",
        'Driver { name: "a", within: X, mix: points }',
        'Driver { name: "a", within: points, mix: X }',
    ],
    "change": [
        "change.then(X)",
        "Change.chain([X])",
        "change.compare(X)",
        "{ var longer = series; longer.add_change(2, X); longer }",
    ],
    "number": [
        "Points(X)",
        "Change.from_percent(X)",
        "Change.between(X, 1)",
        "Change.between(1, X)",
        "change.apply(X)",
        "IndexSeries([(1, X)])",
        "{ var longer = series; longer.add(2, X); longer }",
        "number.plus(X)",
        "number.minus(X)",
        "number.times(X)",
        "number.over(X)",
        "number.compare(X)",
    ],
}

# A way to add could have any name, so a new method fails this script until it's listed here. If it
# takes a value, give it a line in SLOTS too.
METHODS = {
    "Share": "new pool complement points_to change_to percent compare format",
    "Points": "new plus minus negated compare format",
    "Change": "unchanged from_percent between apply then chain reversed percent compare format",
}


def uses():
    """Yields what has to compile, which shows that a misuse is rejected only for its kind."""
    for kind, slots in SLOTS.items():
        for slot in slots:
            yield slot.replace("X", kind)
        yield f"{kind} == {kind}"


def misuses():
    """Yields each misuse, with the code of the error that it has to get."""
    for kind, slots in SLOTS.items():
        for slot, wrong in itertools.product(slots, KINDS):
            takes_any_amount = kind == "number" and not slot.startswith("number.")
            code = "unmet-trait" if takes_any_amount else "type-mismatch"
            if wrong != kind:
                yield slot.replace("X", wrong), code

    for a, b in itertools.permutations(KINDS, 2):
        yield f"{a} == {b}", "not-comparable"

    for a, b in itertools.product(["share", "change"], KINDS):
        yield f"{a} + {b}", "no-operator"
        yield f"{a} - {b}", "no-operator"

    for kind in ["share", "change"]:
        yield f"{kind}.plus({kind})", "unknown-member"
        yield f"{kind}.minus({kind})", "unknown-member"
        yield f"[{kind}, {kind}].sum()", "unmet-trait"

    # Nor can a user get round the methods by writing the fields.
    yield "Change { factor: number }", "private-field"
    yield "Share { part: 3, whole: 2 }", "private-field"
    yield "{ var edited = change; edited.factor = number; edited }", "private-field"


def stet(*args):
    return subprocess.run(["stet", *args], capture_output=True, text=True, timeout=300)


def compile_problems(cases):
    """Checks a program of (expression, error code or None), and yields what isn't as expected."""
    program = pathlib.Path("tmp/misuse.stet")
    program.parent.mkdir(exist_ok=True)
    program.write_text(PROGRAM % "\n".join(f"  _ = {expression}" for expression, _ in cases))
    report = json.loads(stet("check", str(program), "--json").stdout)
    program.unlink()

    errors = [found for found in report["diagnostics"] if not found["warning"]]
    for line, (expression, code) in enumerate(cases, FIRST_LINE):
        here = [e for e in errors if (e["at"]["file"], e["at"]["line"]) == (str(program), line)]
        errors = [e for e in errors if e not in here]
        (got, expected) = ([e["code"] for e in here], [code] if code else [])
        if got != expected:
            yield f"`{expression}` should get {expected or 'no error'}, but got {got or 'none'}"

    for error in errors:
        yield f"unexpected error: {error['message']}"


def method_problems():
    listing = stet("doc", "percentages.stet", "--quiet").stdout
    for type_name, allowed in METHODS.items():
        found = re.findall(rf"^pub (?:\w+ )*fn {type_name}\.(\w+)", listing, re.MULTILINE)
        for name in sorted(set(found) ^ set(allowed.split())):
            yield f"{type_name}.{name} should be in both the package and METHODS, or in neither"


(allowed, rejected) = ([(use, None) for use in uses()], list(misuses()))
problems = [*compile_problems(allowed), *compile_problems(rejected), *method_problems()]
if problems:
    sys.exit("\n".join(problems))
print(f"{len(allowed)} uses compile, and {len(rejected)} misuses don't")
