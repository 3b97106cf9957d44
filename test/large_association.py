"""Generates a large association, and writes its input files in the working folder."""
import collections
import datetime

CHANGEOVER = datetime.date(2027, 2, 1)
LIST_HEADER = "building,position,member,name,joined"
LONGEST_WAIT_DAYS = 30 * 365
MOST_CHOICES = 7


def days_ago(days):
    return CHANGEOVER - datetime.timedelta(days)


def write_csv(name, header, rows):
    with open(name, "w") as file:
        print(header, file=file)
        for row in rows:
            print(*row, sep=",", file=file)


class Association:
    """Each list is in order of sign-up. Buildings that people add later cause the contradictions."""

    def __init__(self, rng, applicants, buildings, percent_late):
        self.members = range(1, applicants + 1)
        self.pauses = []
        self.joined = {}
        signups = collections.defaultdict(list)
        for member in self.members:
            waited = rng.randrange(1, LONGEST_WAIT_DAYS)
            for number in rng.sample(range(buildings), rng.randint(1, min(MOST_CHOICES, buildings))):
                is_late = rng.randrange(100) < percent_late
                joined = days_ago(rng.randrange(waited) if is_late else waited)
                signups[f"B{number}"].append((joined, member))
                self.joined[f"B{number}", member] = joined
            if rng.randrange(10) == 0:
                start = rng.randrange(waited)
                self.pauses.append((member, days_ago(start), days_ago(start - 365)))

        # Each building's members from the front, and the place from 1 of each (building, member).
        self.lists = {building: [member for _, member in sorted(own)] for building, own in signups.items()}
        self.places = {(building, member): place
                       for building, members in self.lists.items() for place, member in enumerate(members, 1)}

    def behind(self, building, member):
        return self.lists[building][self.places[building, member]:]

    def write(self):
        write_csv("pauses.csv", "member,from,to", self.pauses)
        write_csv("lists.csv", LIST_HEADER, (
            (building, place, member, f"Name {member}", self.joined[building, member])
            for (building, member), place in self.places.items()))

    def write_repeats(self, rng, count):
        """Writes a second export, more.csv, and returns the (building, member) of each of its rows.

        Each repeats a row at the same position or further back, so all of them are dropped.
        """
        repeats = rng.choices(sorted(self.places), k=count)
        write_csv("more.csv", LIST_HEADER, (
            (building, self.places[building, member] + rng.randrange(3), member, f"Name {member}", CHANGEOVER)
            for building, member in repeats))
        return repeats
