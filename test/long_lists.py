#!/usr/bin/env python3
"""Checks that a few misplaced rows in long lists cost the built program, $PROGRAM, little time."""
import datetime
import os
import random
import resource
import shutil
import subprocess


def write_lists(applicants, misplaced, to="back", buildings=10, choices=4, percent_paused=0):
    """Writes lists in order of sign-up, but with some people elsewhere in one of theirs."""
    rng = random.Random(1)
    with open("lists.csv", "w") as lists, open("pauses.csv", "w") as pauses:
        print("building,position,member,name,joined", file=lists)
        print("member,from,to", file=pauses)
        for member in range(1, applicants + 1):
            day = datetime.date(1997, 1, 1) + datetime.timedelta(member // 10)
            if member % 100 < percent_paused:
                print(member, day, day + datetime.timedelta(rng.randrange(365)), sep=",", file=pauses)
            for choice, building in enumerate(rng.sample(range(buildings), choices)):
                beside, joined = member, day
                if choice == 0 and misplaced and member % (applicants // misplaced) == 1:
                    beside = rng.randrange(applicants) if to == "anywhere" else {"front": 0, "back": applicants + 1}[to]
                    joined = "2027-01-01"
                print(f"B{building},{beside * applicants + member},{member},Name {member},{joined}", file=lists)


def convert(options):
    """Returns the summary and the seconds of computing, which other work on the machine changes little."""
    before = resource.getrusage(resource.RUSAGE_CHILDREN).ru_utime
    arguments = f"lists.csv --pauses pauses.csv --date 2027-02-01 --out result {options}".split()
    summary = subprocess.check_output([os.environ["PROGRAM"], *arguments], text=True, timeout=90)
    shutil.rmtree("result")
    return summary, resource.getrusage(resource.RUSAGE_CHILDREN).ru_utime - before


def expect_quick(applicants, misplaced, options="", **shape):
    write_lists(applicants, 0, **shape)
    _, in_order = convert(options)
    write_lists(applicants, misplaced, **shape)
    summary, seconds = convert(options)
    print(f"{applicants} {misplaced} {options} {shape}: {seconds:.1f} s, against {in_order:.1f} s in order", flush=True)
    assert "Settled" in summary and seconds < 5 * in_order + 1
    return summary


expect_quick(20_000, 20, to="front")
expect_quick(20_000, 40, to="anywhere", percent_paused=10)
expect_quick(20_000, 5, buildings=2, choices=2)
expect_quick(20_000, 20, "--front 20")

# Credited time alone would cause 419,819.
assert "in 419,813 reversals" in expect_quick(100_000, 20)
