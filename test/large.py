#!/usr/bin/env python3
"""Sweeps a code with about as many sections as the United States Code, on one core and on all."""
import os
import random
import subprocess
import sys
import time

TITLES = 50
SECTIONS = int(sys.argv[1]) if len(sys.argv) > 1 else 1200  # in each title
FILLER = "  The agency shall, within 30 days, publish a notice of each rule under this section.\n" * 4


def expires(section):
    return section % 10 == 0


def write_code():
    """Returns the files' names, and the lines that the sections to review should take."""
    rng = random.Random(1)
    names, expected = [], []
    for title in range(1, TITLES + 1):
        names.append(f"title-{title}.txt")
        with open(names[-1], "w", encoding="utf-8") as file:
            file.write(f"title: {title}\n")
            for section in range(1, SECTIONS + 1):
                file.write(f"section: {section}\nenacted: 2000-01-01\n")
                if expires(section):
                    file.write("sunset: 2027-06-30\n")

                # Each title's first section is long enough for several workers to share.
                count = 3000 if section == 1 else 3
                cites = [(rng.randint(1, TITLES), rng.randint(1, SECTIONS)) for _ in range(count)]
                file.writelines(f"{FILLER}  See {t} § {s}.\n\n" for t, s in cites)

                lapsed = sorted({c for c in cites if expires(c[1]) and c != (title, section)})
                if lapsed:
                    status = "sunset 2027-06-30" if expires(section) else "in force"
                    expected.append(f"  {title} § {section} [{status}]")
                    expected += [f"    cites {t} § {s} [sunset 2027-06-30]" for t, s in lapsed]
    return names, expected


def sweep(names, **settings):
    start = time.monotonic()
    command = [os.environ["PROGRAM"], "--before", "2028-01-01", *names]
    output = subprocess.check_output(command, env={**os.environ, **settings}, encoding="utf-8")
    print(f"{settings or 'all cores'}: {time.monotonic() - start:.2f} s")
    return output


names, expected = write_code()
output = sweep(names)
_, lapsing, to_review, *_ = [part.splitlines() for part in output.split("\n\n")]
assert lapsing[0] == f"Lapsing sections: {TITLES * (SECTIONS // 10)}", lapsing[0]
assert to_review[1:] == expected, "the sections to review are wrong"
assert sweep(names[::-1], STET_CORES="1") == output, "the list depends on the workers"
