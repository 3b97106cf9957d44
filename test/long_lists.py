#!/usr/bin/env python3
"""Checks that a few misplaced rows in long lists cost the built program, $PROGRAM, little time."""
import datetime
import os
import random
import resource
import shutil
import subprocess


def write_lists(applicants, misplaced):
    """Writes lists in order of sign-up, but with some people at the back of one of theirs."""
    rng = random.Random(1)
    with open("lists.csv", "w") as lists:
        print("building,position,member,name,joined", file=lists)
        for member in range(1, applicants + 1):
            day = datetime.date(1997, 1, 1) + datetime.timedelta(member // 10)
            for choice, building in enumerate(rng.sample(range(10), 4)):
                position, joined = member, day
                if choice == 0 and misplaced and member % (applicants // misplaced) == 1:
                    position, joined = applicants + member, "2027-01-01"
                print(f"B{building},{position},{member},Name {member},{joined}", file=lists)


def convert():
    """Returns the summary and the seconds of computing, which other work on the machine changes little."""
    before = resource.getrusage(resource.RUSAGE_CHILDREN).ru_utime
    arguments = "lists.csv --date 2027-02-01 --out result".split()
    summary = subprocess.check_output([os.environ["PROGRAM"], *arguments], text=True, timeout=90)
    shutil.rmtree("result")
    return summary, resource.getrusage(resource.RUSAGE_CHILDREN).ru_utime - before


write_lists(100_000, 0)
_, in_order = convert()
write_lists(100_000, 20)
summary, seconds = convert()
print(f"{summary}It took {seconds:.1f} s, against {in_order:.1f} s with no row misplaced.")
assert seconds < 5 * in_order

# Credited time alone would cause 419,819.
assert "among 99,999 applicants" in summary and "in 419,813 reversals" in summary
