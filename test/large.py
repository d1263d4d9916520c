#!/usr/bin/env python3
"""Sweeps a code with about as many sections as the United States Code, on one core and on all."""
import os
import random
import subprocess
import sys
import time
from collections import defaultdict
from itertools import zip_longest

TITLES = 50
SECTIONS = int(sys.argv[1]) if len(sys.argv) > 1 else 1200  # in each title, a multiple of ten
FILLER = "  The agency shall, within 30 days, publish a notice of each rule under this section.\n" * 4


def status(section):
    """Of each ten sections, 5 repeals 4, 6 repeals 5 and may revive 4, and 10 has a sunset."""
    if section % 20 == 4:
        return "in force"
    ends = {4: "repealed 2010-01-01", 5: "repealed 2015-01-01", 0: "sunset 2027-06-30"}
    return ends.get(section % 10, "in force")


def records(title, section):
    year = {5: 2010, 6: 2015}.get(section % 10, 2000)
    yield f"section: {section}\nenacted: {year}-01-01\n"
    if section % 10 == 0:
        yield "sunset: 2027-06-30\n"
    if section % 10 in (5, 6):
        yield f"repeals: {title} § {section - 1}\n"
    if section % 20 == 6:
        yield f"revives: {title} § {section - 2}\n"


def citation(rng, title, first):
    """Returns some way of citing this section, and the numbers of all that it cites."""
    last = first + rng.randint(1, 5)
    forms = [
        (f"{title} § {first}", [first]),
        (f"{title} U.S.C. {first}", [first]),
        (f"section {first}(a) or {last} of title {title}", [first, last]),
        (f"sections {first} through {last} of title {title}", range(first, last + 1)),
        (f"{title} §§ {first}-{last}", range(first, last + 1)),
    ]
    return rng.choice(forms) if last <= SECTIONS else forms[0]


class TitleFile:
    def __init__(self, out):
        self.out, self.line = out, 1

    def write(self, text):
        """Returns the place where the text starts."""
        place = f"{self.out.name}:{self.line}"
        self.out.write(text)
        self.line += text.count("\n")
        return place


def write_code(other_code=""):
    """Returns the files' names, and the review list that they should get. Any other code is cited
    in every paragraph, by numbers that this code has too."""
    rng = random.Random(1)
    names, lapsing, to_review, by_hand, chains = [], [], [], [], []
    for title in range(1, TITLES + 1):
        names.append(f"title-{title}.txt")
        with open(names[-1], "w", encoding="utf-8") as out:
            file = TitleFile(out)
            file.write(f"title: {title}\n")
            for section in range(1, SECTIONS + 1):
                file.write("".join(records(title, section)))
                entry = f"  {title} § {section} [{status(section)}]\n"
                if status(section) != "in force":
                    lapsing.append(entry)

                # Each title's first section is long enough for several workers to share.
                places = defaultdict(list)
                for _ in range(3000 if section == 1 else 3):
                    t, s = rng.randint(1, TITLES), rng.randint(1, SECTIONS)
                    text, cited = citation(rng, t, s)
                    other = other_code and f" Compare {t} {other_code} § {s + 1} et seq."
                    place = file.write(f"{FILLER}  See {text}.{other}\n\n")
                    for number in cited:
                        places[t, number].append(place)

                exempt = {(title, section)}
                if section % 10 in (5, 6):
                    exempt.add((title, section - 1))
                lines = [
                    f"    cites {t} § {s} [{status(s)}] at {', '.join(places[t, s])}\n"
                    for t, s in sorted(places.keys() - exempt)
                    if status(s) != "in force"
                ]
                if lines:
                    to_review.append(entry + "".join(lines))

                if section % 10 == 1:
                    place = file.write("  See also §§ 1-9 et seq.\n")
                    by_hand.append(f"{entry}    at {place}\n")

                if section % 10 == 4:
                    outcome = "revives" if section % 20 == 4 else "doesn't revive"
                    chains.append(
                        f"{entry}    repealed 2010-01-01 by {title} § {section + 1}, itself "
                        f"repealed 2015-01-01 by {title} § {section + 2}, which {outcome} it\n"
                    )

    parts = {
        "Lapsing sections": lapsing,
        "Sections to review": to_review,
        "Sections with citations to check by hand": by_hand,
        "Sections whose repealer is repealed": chains,
    }
    body = "".join(f"\n{name}: {len(part)}\n{''.join(part)}" for name, part in parts.items())
    return names, f"Review list, through 2027-12-31\n{body}"


def sweep(arguments, **settings):
    start = time.monotonic()
    command = [os.environ["PROGRAM"], "--before", "2028-01-01", *arguments]
    output = subprocess.check_output(command, env={**os.environ, **settings}, encoding="utf-8")
    print(f"{settings or 'all cores'}: {time.monotonic() - start:.2f} s")
    return output


def compare(output, expected):
    for line, expected_line in zip_longest(output.split("\n"), expected.split("\n")):
        assert line == expected_line, f"expected {expected_line!r}, but got {line!r}"


names, expected = write_code()
output = sweep(names)
compare(output, expected)
assert sweep(names[::-1], STET_CORES="1") == output, "the list depends on the workers"

names, expected = write_code("C.F.R.")
compare(sweep(["--other-code", "Fed. Reg.", "--other-code", "C.F.R.", *names]), expected)
