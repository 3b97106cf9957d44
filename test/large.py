#!/usr/bin/env python3
"""Converts a large association with the built program, $PROGRAM, and checks the files it writes."""
import argparse
import bisect
import csv
import os
import random
import subprocess
import time

from large_association import CHANGEOVER, Association, write_csv
from large_turns import Turns


def read_options():
    parser = argparse.ArgumentParser(description=__doc__)
    parser.add_argument("--applicants", type=int, default=10_000)
    parser.add_argument("--buildings", type=int, default=100)
    parser.add_argument("--percent-late", type=int, default=5, help="how many of the choices are added later")
    parser.add_argument("--front", type=int, default=0, help="how many places to protect in each building")
    parser.add_argument("--promises", type=int, default=0, help="how many places to try to promise, with --front")
    parser.add_argument("--repeats", type=int, default=0, help="how many rows to repeat, and drop")
    return parser.parse_args()


def convert(arguments):
    started = time.monotonic()
    run = subprocess.run([os.environ["PROGRAM"], *arguments.split()], capture_output=True, text=True)
    print(f"{run.stdout}It took {time.monotonic() - started:.1f} s.", flush=True)
    assert run.returncode == 0, run.stderr[-2000:]
    return run


def rows(name):
    with open(f"result/{name}", encoding="utf-8-sig", newline="") as file:
        yield from csv.DictReader(file)


class Ranks:
    """What ranks.csv says of each member."""

    def __init__(self):
        self.rows = list(rows("ranks.csv"))
        by_member = {int(row["member"]): row for row in self.rows}
        self.rank = {member: int(row["rank"]) for member, row in by_member.items()}
        self.contradiction = {member: row["contradiction"] for member, row in by_member.items()}
        self.seniority = {member: (-int(row["credited_days"]), member) for member, row in by_member.items()}


def check_dropped_rows(run, repeats):
    """Each repeated row has a warning, and the summary counts them."""
    assert run.stderr.splitlines() == [
        f"onelist: warning: more.csv:{line}: dropped a repeated row of member {member} for {building}"
        for line, (building, member) in enumerate(repeats, 2)]
    assert run.stdout.endswith(f"\nRepeated rows dropped: {len(repeats):,}.\n") == (len(repeats) > 0)


def check_applicants(association, ranks):
    """Everyone has one rank, a statement, and the buildings and old places that they had."""
    assert [int(row["rank"]) for row in ranks.rows] == list(range(1, len(association.members) + 1))
    assert sorted(ranks.rank) == list(association.members)
    assert set(os.listdir("result/statements")) == {f"{member}.txt" for member in association.members}

    chosen = [((row["building"], int(row["member"])), int(row["old_place"])) for row in rows("choices.csv")]
    assert sorted(chosen) == sorted(association.places.items())


def check_reversals(association, ranks):
    """The listed reversals are real and distinct, and there are as many as the ranks imply."""
    old, rank = association.places, ranks.rank
    listed, previous = 0, ()
    for row in rows("reversals.csv"):
        building, overtaken, by = row["building"], int(row["overtaken_member"]), int(row["by_member"])
        assert old[building, overtaken] < old[building, by] and rank[by] < rank[overtaken]
        assert ranks.contradiction[overtaken] == ranks.contradiction[by] == row["contradiction"] != ""
        key = (rank[overtaken], building, rank[by])
        assert key > previous
        listed, previous = listed + 1, key

    implied = 0
    for members in association.lists.values():
        ahead = []
        for member in members:
            implied += len(ahead) - bisect.bisect(ahead, rank[member])
            bisect.insort(ahead, rank[member])
    assert listed == implied


def check_seniority(association, ranks):
    """Once nobody is left ahead of an applicant, on the old lists or the new, no junior gets a rank."""
    seniority = [ranks.seniority[int(row["member"])] for row in ranks.rows]
    old_lists = [[ranks.rank[member] - 1 for member in members] for members in association.lists.values()]
    for queues in (old_lists, map(sorted, old_lists)):
        free_from = [0] * len(seniority)
        for queue in queues:
            last = -1
            for at in queue:
                free_from[at] = max(free_from[at], last + 1)
                last = max(last, at)
        for at, own in enumerate(seniority):
            assert all(other < own for other in seniority[free_from[at]:at]), ranks.rows[at]


def check_protections(association, ranks, turns):
    """Each protected place is overtaken by just those to whom the model says that it gives way."""
    rank, expected = ranks.rank, []
    for (building, member), (reason, gives_way_to) in turns.protected.items():
        assert {other for other in association.behind(building, member) if rank[other] < rank[member]} == gives_way_to
        expected.append((rank[member], building, reason, "no" if gives_way_to else "yes"))
    assert sorted(expected) == [(rank[int(row["member"])], row["building"], row["reason"], row["kept"])
                                for row in rows("protections.csv")]


def main():
    options, rng = read_options(), random.Random(1)
    association = Association(rng, options.applicants, options.buildings, options.percent_late)
    association.write()
    arguments = f"lists.csv --pauses pauses.csv --date {CHANGEOVER} --out result"

    turns = Turns(association)
    if options.front:
        drawn = rng.sample(sorted(association.places), options.promises)
        promised = [(member, building) for building, member in drawn if turns.promise_if_possible(building, member)]
        write_csv("promises.csv", "member,building", promised)
        arguments += f" --front {options.front} --promises promises.csv"

    repeats = []
    if options.repeats:
        repeats = association.write_repeats(rng, options.repeats)
        arguments += " more.csv --drop-repeats"

    run = convert(arguments)
    ranks = Ranks()
    check_dropped_rows(run, repeats)
    check_applicants(association, ranks)
    check_reversals(association, ranks)
    check_seniority(association, ranks)
    if options.front:
        turns.protect_front(options.front, ranks.seniority)
        check_protections(association, ranks, turns)


main()
