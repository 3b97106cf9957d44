#!/usr/bin/env python3
"""Converts a large association with the built program, $PROGRAM, and checks the files it writes.

To try another size: large.py APPLICANTS BUILDINGS PERCENT_LATE [FRONT PROMISES [REPEATS]]
"""
import bisect
import collections
import csv
import datetime
import os
import random
import subprocess
import sys
import time

applicants, buildings, percent_late = map(int, sys.argv[1:4] or (10_000, 100, 5))
front, promise_count = map(int, sys.argv[4:6] or (0, 0))
repeat_count = int(sys.argv[6]) if sys.argv[6:] else 0
rng = random.Random(1)
changeover = datetime.date(2027, 2, 1)


def days_ago(days):
    return changeover - datetime.timedelta(days)


def rows(name):
    with open(f"result/{name}", encoding="utf-8-sig", newline="") as file:
        yield from csv.DictReader(file)


# Each list is in order of sign-up. Buildings that people add later cause the contradictions.
signups = collections.defaultdict(list)
with open("pauses.csv", "w") as pauses:
    print("member,from,to", file=pauses)
    for member in range(1, applicants + 1):
        waited = rng.randrange(1, 30 * 365)
        for building in rng.sample(range(buildings), rng.randint(1, min(7, buildings))):
            is_late = rng.randrange(100) < percent_late
            signups[f"B{building}"].append((days_ago(rng.randrange(waited) if is_late else waited), member))
        if rng.randrange(10) == 0:
            start = rng.randrange(waited)
            print(member, days_ago(start), days_ago(start - 365), sep=",", file=pauses)

old = {}
with open("lists.csv", "w") as lists:
    print("building,position,member,name,joined", file=lists)
    for building, entries in signups.items():
        for position, (joined, member) in enumerate(sorted(entries), 1):
            old[building, member] = position
            print(building, position, member, f"Name {member}", joined, sep=",", file=lists)

# A plain model of the turns. Only holders bind anyone, and each of them gets a number in which bit n
# is set if they're bound to rank before member n, directly or through others.
standing = {building: [member for _, member in sorted(entries)] for building, entries in signups.items()}
bound_after, protected = {}, {}


def bound_before(building, holder):
    return {other for other in standing[building][old[building, holder]:] if bound_after.get(other, 0) >> holder & 1}


def protect(building, holder, reason):
    gives_way_to, after = bound_before(building, holder), 0
    for other in set(standing[building][old[building, holder]:]) - gives_way_to:
        after |= 1 << other | bound_after.get(other, 0)
    for one, own in bound_after.items():
        if own >> holder & 1:
            bound_after[one] = own | after
    bound_after[holder] = bound_after.get(holder, 0) | after
    protected[building, holder] = (reason, gives_way_to)


arguments = f"lists.csv --pauses pauses.csv --date {changeover} --out result".split()
if front:
    arguments += f"--front {front} --promises promises.csv".split()
    with open("promises.csv", "w") as promises:
        print("member,building", file=promises)
        for building, member in rng.sample(sorted(old), promise_count):
            if not bound_before(building, member):
                protect(building, member, "promise")
                print(member, building, sep=",", file=promises)

# A second export repeats some rows, at the same position or further back, so all of it is dropped.
warnings = []
if repeat_count:
    arguments += "more.csv --drop-repeats".split()
    with open("more.csv", "w") as more:
        print("building,position,member,name,joined", file=more)
        for line, (building, member) in enumerate(rng.choices(sorted(old), k=repeat_count), 2):
            position = old[building, member] + rng.randrange(3)
            print(building, position, member, f"Name {member}", changeover, sep=",", file=more)
            warnings.append(f"onelist: warning: more.csv:{line}: dropped a repeated row of member {member} for {building}")

started = time.monotonic()
run = subprocess.run([os.environ["PROGRAM"], *arguments], capture_output=True, text=True)
print(f"{run.stdout}It took {time.monotonic() - started:.1f} s.", flush=True)
assert run.returncode == 0, run.stderr[-2000:]
assert run.stderr.splitlines() == warnings
assert run.stdout.endswith(f"\nRepeated rows dropped: {repeat_count:,}.\n") == (repeat_count > 0)

ranked = list(rows("ranks.csv"))
assert [int(row["rank"]) for row in ranked] == list(range(1, applicants + 1))
rank = {int(row["member"]): int(row["rank"]) for row in ranked}
contradiction = {int(row["member"]): row["contradiction"] for row in ranked}
assert sorted(rank) == list(range(1, applicants + 1))
assert set(os.listdir("result/statements")) == {f"{member}.txt" for member in rank}

chosen = [((row["building"], int(row["member"])), int(row["old_place"])) for row in rows("choices.csv")]
assert sorted(chosen) == sorted(old.items())

# The listed reversals are real and distinct, and there are as many as the ranks imply.
listed, previous = 0, ()
for row in rows("reversals.csv"):
    building, overtaken, by = row["building"], int(row["overtaken_member"]), int(row["by_member"])
    assert old[building, overtaken] < old[building, by] and rank[by] < rank[overtaken]
    assert contradiction[overtaken] == contradiction[by] == row["contradiction"] != ""
    key = (rank[overtaken], building, rank[by])
    assert key > previous
    listed, previous = listed + 1, key

implied = 0
for entries in signups.values():
    ahead = []
    for _, member in sorted(entries):
        implied += len(ahead) - bisect.bisect(ahead, rank[member])
        bisect.insort(ahead, rank[member])
assert listed == implied

# Once nobody is left ahead of an applicant, on the old lists or the new, no junior gets a rank.
seniority = [(-int(row["credited_days"]), int(row["member"])) for row in ranked]
old_lists = [[rank[member] - 1 for _, member in sorted(entries)] for entries in signups.values()]
for queues in (old_lists, map(sorted, old_lists)):
    free_from = [0] * applicants
    for queue in queues:
        last = -1
        for at in queue:
            free_from[at] = max(free_from[at], last + 1)
            last = max(last, at)
    for at, own in enumerate(seniority):
        assert all(other < own for other in seniority[free_from[at]:at]), ranked[at]

# Each protected place is overtaken by just those to whom the model says that it gives way.
if front:
    turns = [(place, seniority[rank[member] - 1], building, member)
             for (building, member), place in old.items() if place <= front]
    for *_, building, member in sorted(turns):
        if (building, member) not in protected:
            protect(building, member, "front")

    expected = []
    for (building, member), (reason, gives_way_to) in protected.items():
        behind = standing[building][old[building, member]:]
        assert {other for other in behind if rank[other] < rank[member]} == gives_way_to
        expected.append((rank[member], building, reason, "no" if gives_way_to else "yes"))
    assert sorted(expected) == [(rank[int(row["member"])], row["building"], row["reason"], row["kept"])
                                for row in rows("protections.csv")]
