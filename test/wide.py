#!/usr/bin/env python3
"""A range costs no more for being wide, so long as little in it lapses."""
import os
import resource
import subprocess

SECTIONS = 60_000
LAPSING = SECTIONS // 2


def sweep(first, last):
    """Every section cites this range. Returns the review list, and the processor time it took."""
    with open("1.txt", "w", encoding="utf-8") as file:
        file.write("title: 1\n")
        for section in range(1, SECTIONS + 1):
            file.write(f"section: {section}\nenacted: 2000-01-01\n")
            if section == LAPSING:
                file.write("sunset: 2027-06-30\n")
            file.write(f"  See sections {first} through {last}.\n")

    before = sum(resource.getrusage(resource.RUSAGE_CHILDREN)[:2])
    command = [os.environ["PROGRAM"], "--before", "2028-01-01", "1.txt"]
    output = subprocess.check_output(command, encoding="utf-8")
    return output, sum(resource.getrusage(resource.RUSAGE_CHILDREN)[:2]) - before


narrow_list, narrow_time = sweep(LAPSING - 1, LAPSING + 1)
wide_list, wide_time = sweep(1, SECTIONS)
print(f"narrow: {narrow_time:.2f} s, wide: {wide_time:.2f} s")
assert f"Sections to review: {SECTIONS - 1}\n" in wide_list and wide_list == narrow_list
assert wide_time < 5 * narrow_time + 1, "wide ranges slow the sweep"
