# Many Waiting Lists Into One

`onelist` converts a housing association's building queues into one seniority order. It keeps
people's relative places where the old lists allow it, and names everyone who gets overtaken.

    stet build
    tmp/main example/lists.csv --pauses example/pauses.csv --buildings example/buildings.csv \
      --date 2027-02-01 --out tmp/result

prints

    Ranked 5 applicants for 3 buildings.
    Settled 1 contradiction among 3 applicants.
    1 applicant is overtaken, in 1 reversal. See reversals.csv.

## What it reads
CSV files in UTF-8, with commas or semicolons. Dates in them are `2019-03-31`, `31-03-2019` or
`31.03.2019`. `--date` is the day of the changeover, and is always written year first.

| File | Columns | |
|-|-|-|
| The lists, in one file or several | `building`, `position`, `member`, `name`, `joined` | The lowest position is the front of the queue. |
| `--pauses`, if there are any | `member`, `from`, `to` | Both days are paused. Leave `to` blank if the pause is still going on. |
| `--buildings`, which is recommended | `building` | All the association's buildings. A list row for any other is refused. |

**Give `--buildings`.** Without it, a misspelled name, such as Solgaarden for Solgården, is another
building, so its applicant can be overtaken without being told. The option only refuses, and changes
no spelling, count or rank. If it's repeated, all its files count together. A file whose header has
just one column is read with the first list's separator, so beside a semicolon list, `Afd. 12, Engen`
needs no quotes.

A `joined`, or a pause's `from`, is refused if its year is more than 100 below the changeover's. So
for any changeover in 2027, the earliest date is 1927-01-01. A wrong date inside that limit, such as
1970-01-01, can't be noticed. A pause may begin before the sign-up, and end as late as 9999-12-31.

## What it writes
`--out` names a folder that is new or empty, inside one that exists. It can't be `.` or a link. The
result appears there whole or not at all.

| File | Holds |
|-|-|
| `ranks.csv` | Each applicant's rank, credited days, whether they're paused, and which contradiction they're caught in |
| `choices.csv` | Each applicant's buildings, with the old and the new place |
| `reversals.csv` | Who is overtaken by whom, in which building |
| `statements/MEMBER.txt` | The applicant's before-and-after statement, which gives other people only by member number |

It exits with 1 for mistakes in the rows, which it lists by file and line, with 2 for a wrong option
or a file that can't be read, and with 3 if the result can't be written.

## How it ranks
1. **Credited time** is the days from a member's earliest sign-up to the changeover, less paused days.
2. **A contradiction** is a group in which the lists put everyone before everyone else, as when Anne
   is ahead of Bo, Bo of Cai, and Cai of Anne. It's settled with as few reversals as can be found,
   and among equals, so that juniors overtake seniors least often. A senior has more credited time.
   - Up to 12 people get the fewest reversals possible.
   - A larger group starts from its lists, with the longest wait going first wherever they block each
     other. Then one person is moved at a time, until no move helps. That may not be the fewest
     possible, but is never more than ranking the group by credited time alone would cause.
3. **The next rank** always goes to the longest credited time among those who have nobody left ahead
   of them in any building, either on the old lists, or on the lists as step 2 settled them. If that
   opens up a move that helps, the moves go on from there, until the final ranks leave none.

A generated association of 30,000 applicants and 200 buildings, nearly all in one contradiction,
took 6 seconds. One of 100,000 and 400, with 4.6 million reversals, took 55 seconds and 260 MB.

## How sure it is
The proofs begin at the rows as they were parsed, and end at the values that the files are written
from. They cover runs that finish, and don't show that the program never stops with a panic.

**Proved,** from the rows to the people and queues:
- Each member number in those rows is exactly one applicant, and there are no others.
- Each building has one queue, with just the members that its rows name, once each, in the order of
  their positions.
- An applicant is credited with exactly the days, from their earliest sign-up to the changeover, that
  none of their own pauses covers. They're marked as paused just when one covers the changeover.
- Seniority goes by credited days, and then by the lower member number.
- Rows that could be parsed are refused just when a list has a member or a position twice, a sign-up
  is after the changeover, a sign-up or a pause begins before the earliest year allowed, a pause is
  for someone who is on no list, or `--buildings` is given and a row's building isn't among them.
- With `--buildings`, there's no queue for a building that isn't among them.
- Nobody is credited with more than 101 years of 366 days.

**Checked on every run, before anything is written.** It's proved that a ranking which passes the
checks keeps these rules. One that failed would stop the program. That the search always passes is
only tested.
- Each applicant has exactly one rank, and no two share one.
- If the old lists allow a common order, nobody is overtaken.
- Anyone who is overtaken is caught in the same contradiction as the person who overtakes them.
- A junior only gets a rank before a senior while somebody who stood ahead of that senior has none.
- The contradictions that are found are all the real ones, each with just its own members. None is
  found just when nobody is overtaken.

**Proved,** of what follows from such a ranking:
- Each applicant has one place in each queue that they stood in, and none in any other. The new place
  is the one that the ranks give.
- The overtakers found for each place are all the real ones, once each, and no others.
- The number of reversals, and the number of people whom an applicant has moved ahead of, are right.
- Contradictions are numbered in the order of their most senior members. Each applicant has the number
  of their own, or none, and whoever overtakes them has the same one.

**Only tested:**
- Parsing the files into rows without losing any, which spellings are one building, and which name a
  member gets.
- That a refusal lists every too-early date and unknown building, and that `--buildings` changes
  nothing in a result.
- The order inside a contradiction: how few the reversals are, that no single move would remove one,
  and how ties go.
- That the next rank goes to the most senior who is free on the settled lists.
- The text of the CSV files, the statements and the summary, and the summary's other counts. All of
  it is compared with a plain model, on generated associations.
- That a crash or a second run leaves no partial result, and that only its owner can read the result.
