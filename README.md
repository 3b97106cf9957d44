# Many Waiting Lists Into One

`onelist` converts a housing association's building queues into one seniority order. It keeps
people's relative places where the old lists allow it, and names everyone who gets overtaken.

    stet build
    tmp/main example/lists.csv --pauses example/pauses.csv --buildings example/buildings.csv \
      --date 2027-02-01 --out tmp/result

prints

    Ranked 5 applicants for 3 buildings.
    Settled 1 contradiction among 3 applicants.
    1 applicant is overtaken, in 1 reversal. See reversals.csv.

## What it reads
CSV files in UTF-8, with commas or semicolons. Dates in them are `2019-03-31`, `31-03-2019` or
`31.03.2019`. `--date` is the day of the changeover, and is always written year first.

| File | Columns | |
|-|-|-|
| The lists, in one file or several | `building`, `position`, `member`, `name`, `joined` | The lowest position is the front of the queue. |
| `--pauses`, if there are any | `member`, `from`, `to` | Both days are paused. Leave `to` blank if the pause is still going on. |
| `--buildings`, which is recommended | `building` | All the association's buildings. A list row for any other is refused. |
| `--promises`, if there are any | `member`, `building` | Places that the board has promised. See "Protecting places". |

**Give `--buildings`.** Without it, a misspelled name, such as Solgaarden for Solgården, is another
building, so its applicant can be overtaken without being told. The option only refuses, and changes
no spelling, count or rank. If it's repeated, all its files count together. A file whose header has
just one column is read with the first list's separator, so beside a semicolon list, `Afd. 12, Engen`
needs no quotes.

A `joined`, or a pause's `from`, is refused if its year is more than 100 below the changeover's. So
for any changeover in 2027, the earliest date is 1927-01-01. A wrong date inside that limit, such as
1970-01-01, can't be noticed. A pause may begin before the sign-up, and end as late as 9999-12-31.

**Stray quotes,** such as ditto marks, can make one row of several. So in every kind of file, a row or
header that runs over several lines is refused if its cells together hold at least as many separators
as stand between the header's columns. With six columns, four commas pass and five don't. Look for a
stray `"` from the line that the message gives. If it's an honest long note, put it on one line, where
it may have any number of separators, or take some of them out, or delete its column.

A short row or the header can swallow a complete row with fewer separators than that. So a row is also
refused if two of its lines would each be a valid row, and a header if one would, so long as one of
those has all its cells. That isn't asked of a buildings file, where a lost row changes no result.

## What it writes
`--out` names a folder that is new or empty, inside one that exists. It can't be `.` or a link. The
result appears there whole or not at all.

| File | Holds |
|-|-|
| `ranks.csv` | Each applicant's rank, credited days, whether they're paused, and which contradiction they're caught in |
| `choices.csv` | Each applicant's buildings, with the old and the new place |
| `reversals.csv` | Who is overtaken by whom, in which building |
| `protections.csv` | With `--promises` or `--front`, each protected place, why it's protected, and whether it was kept |
| `statements/MEMBER.txt` | The applicant's before-and-after statement, which gives other people only by member number |

The CSV files give each building exactly as the statements do, with only ordinary CSV quoting. So a
spreadsheet may take one such as `+55 Seniorboliger` for a formula. People's names are guarded against
that, and `=Bo` is written as `'=Bo`.

It exits with 1 for mistakes in the rows, which it lists by file and line, with 2 for a wrong option
or a file that can't be read, and with 3 if the result can't be written. It also exits with 3, and
writes no result, if any warning can't be written to standard error. If only the summary can't be
printed, the result is whole, and it exits with 101. That is also the code for a crash.

## Dropping repeated rows
A member who is on one building's list twice gets the run refused, unless you give `--drop-repeats`.
Here a second export overlaps the first:

    tmp/main example/lists.csv example/overlap.csv --pauses example/pauses.csv --drop-repeats \
      --date 2027-02-01 --out tmp/dropped

prints

    onelist: warning: example/overlap.csv:2: dropped a repeated row of member 1003 for Havnen
    onelist: warning: example/overlap.csv:3: dropped a repeated row of member 1002 for Havnen
    Ranked 5 applicants for 3 buildings.
    Settled 1 contradiction among 3 applicants.
    1 applicant is overtaken, in 1 reversal. See reversals.csv.
    Repeated rows dropped: 2.

Of a member's rows for one building, in one file or several, the one with the lowest position stays.
Of rows with the same position, the first one read stays. Each of the others is dropped, with a warning
on standard error, and the summary's last line counts them, even if there are none.

- Those behind a dropped row move up. Old places, queue sizes and `--front` count only the rows that stay.
- A dropped row's position may also be another member's, but two rows that stay may not share one.
- If a member's rows for one building have different names, they may be two people, so the run is
  refused. Names that differ only in case, in the kind or number of spaces between words, or in
  invisible characters count as the same. `ÅseLund` is another name than `Åse Lund`.
- **A dropped row loses its place, but still counts as a sign-up.** If its `joined` is the member's
  earliest, their credited time starts there, and an impossible date in it is refused as in any row.

## Protecting places
Two options protect places, alone or together:

    tmp/main example/lists.csv --pauses example/pauses.csv --promises example/promises.csv \
      --front 2 --date 2027-02-01 --out tmp/protected

prints

    Ranked 5 applicants for 3 buildings.
    Settled 1 contradiction among 3 applicants.
    1 applicant is overtaken, in 1 reversal. See reversals.csv.
    Protected places: 5 kept, 1 gave way.

**`--promises FILE`** binds each member in it to rank before everyone who stood behind them in that
building. It may be repeated. A promise is always kept, or else the run is refused: either because its
member isn't on that list, or because some promises form a circle. Then the message names the promises
in one circle. There may be other circles, which show once the board has settled that one.

**`--front N`** protects old places 1 to N in every building, paused members included. N is from
1 to 100. Front places can clash, so they take turns, after all promises: the lowest old place first,
then more credited time, then the lower member number. At its turn, a place binds its holder to rank
before everyone who stood behind them there, except those who are already bound to rank before the
holder, directly or through others. If there are any such, the place **gives way**, and is overtaken by
those alone. Otherwise it's **kept**, and nobody overtakes it.

Above, Cai's promise in Solgården binds Cai before Anne, and Bo's place 1 in Havnen binds Bo before
Cai. So when the turn comes to Anne's place 2 in Engen, Bo is already bound to rank before her, and her
place gives way to him. Anyone else who stood behind her there would still have to rank after her.

Protection can cost more reversals further back. A holder's statement says which of their places were
protected, and whether they gave way.

## How it ranks
1. **Credited time** is the days from a member's earliest sign-up to the changeover, less paused days.
2. **A contradiction** is a group in which the lists put everyone before everyone else, as when Anne
   is ahead of Bo, Bo of Cai, and Cai of Anne. It's settled with as few reversals as can be found,
   and among equals, so that juniors overtake seniors least often. A senior has more credited time.
   Only orders that obey every binding of a protected place are considered.
   - Up to 12 people get the fewest reversals possible.
   - A larger group starts from its lists, with the longest wait going first wherever they block each
     other, and with holders of protected places brought forward as far as they have to be. Then one
     person is moved at a time, until no move helps. That may not be the fewest possible. But unless
     someone in the group holds a protected place, it's never more than ranking the group by credited
     time alone would cause.
3. **The next rank** always goes to the longest credited time among those who have nobody left ahead
   of them in any building, either on the old lists, or on the lists as step 2 settled them. If that
   opens up a move that helps, the moves go on from there, until the final ranks leave none.

A generated association of 30,000 applicants and 200 buildings, nearly all in one contradiction,
took 2 seconds. One of 100,000 and 400, with 4.6 million reversals, took 19 seconds and 265 MB. With
`--front 100`, it took 80 seconds and 790 MB. One of 20,000 and 60 took 3 seconds, with or without
`--front 20`.

The search's time goes by the reversals that it has to weigh, and not by the length of the lists.
100,000 applicants on ten lists took 4 to 5 seconds, whether or not 20 of them stood at the back of one.
It's slow if the lists' order has little to do with credited time: 20,000 applicants on 60 lists in
unrelated orders, with 16 million reversals, took 77 seconds.

Dropping 400,000 repeated rows from 100,000 applicants made it no slower to speak of, but it took 570 MB.

## How sure it is
The proofs cover what happens between reading the rows and writing the result. Reading the files and
the options, and writing the result's text, are only tested. So is deciding which spellings are one
building or one name. The proofs cover runs that finish, and don't show that the program never crashes.

**Proved,** from the rows to the people and queues:
- Each member number in those rows is exactly one applicant, and there are no others.
- Each building has one queue, with just the members that its rows name, once each, in the order of
  their positions. Someone with several rows there is placed by the lowest of their positions.
- With `--drop-repeats`, a row is dropped just when its member has another for that building with a
  lower position, or with the same position and read earlier. Without it, none is.
- An applicant is credited with exactly the days, from their earliest sign-up to the changeover, that
  none of their own pauses covers. A dropped row counts as a sign-up. They're marked as paused just
  when a pause covers the changeover.
- Seniority goes by credited days, and then by the lower member number.
- Once all rows can be read, each of these gets the run refused, and nothing else in the rows does,
  apart from a circle of promises:
  - A list has a member or a position twice. Rows that `--drop-repeats` drops don't count.
  - With `--drop-repeats`, a member has different names on one list.
  - A sign-up is after the changeover.
  - A sign-up or a pause begins before the earliest year allowed.
  - A pause is for someone who is on no list.
  - With `--buildings`, a row's building isn't among them.
  - A promise's member isn't on that building's list.
- Each promise is for the place that its member has in its building.
- Promises that are refused as a circle really form one.
- With `--buildings`, there's no queue for a building that isn't among them.
- Nobody is credited with more than about 101 years (36,966 days).

**Checked on every run, before anything is written.** It's proved that a ranking which passes the
checks keeps these rules. One that failed would stop the program. That the search always passes is
only tested.
- Each applicant has exactly one rank, and no two share one.
- If the old lists allow a common order, nobody is overtaken.
- Anyone who is overtaken is caught in the same contradiction as the person who overtakes them.
- Once everyone who stood ahead of an applicant has a rank, no junior gets one before that applicant.
- The contradictions that are found are all the real ones, each with just its own members. None is
  found just when nobody is overtaken.
- A protected place is overtaken by nobody but those to whom it gives way.

**Proved,** from the ranks to what's reported:
- Each applicant has one place in each queue that they stood in, and none in any other. The new place
  is the one that the ranks give.
- The overtakers found for each place are all the real ones, once each, and no others.
- The number of reversals, and the number of people whom an applicant has moved ahead of, are right.
- Contradictions are numbered in the order of their most senior members. Each applicant has the number
  of their own, or none, and whoever overtakes them has the same one.
- The protected places are just the promised ones and the first N of each queue, once each, and they
  take their turns in the order given above.
- Nobody overtakes a promised place. A front place counts as kept just when nobody overtakes it.
- A front place that gives way is overtaken only by those whom promises and earlier turns had bound to
  rank before its holder.

**Proved,** of the command: no result is written once the writing of a warning has failed.

**Only tested:**
- That no row is lost when the files are read, and which name a member gets. There's one known
  exception: a short line with a stray quote can be read as one row with the next, if one of the two
  also lacks a column that's needed or has a mistake in it. Together they look like a row with a note.
- That a refusal lists every too-early date, unknown building and promise that isn't on its list, and
  that `--buildings` changes nothing in a result.
- That each dropped row, and each member with several names, gets one warning, and that the summary
  counts just the dropped rows.
- That promises which can't all be kept are always refused, that the circle has no promise to spare,
  and that the message has the right files and lines.
- The order inside a contradiction: how few the reversals are, that no single move would remove one,
  and how ties go.
- That the next rank goes to the most senior who is free on the settled lists.
- The text of the CSV files, the statements and the summary, and the summary's other counts. All of
  it is compared with a plain model, on generated associations.
- That a crash or a second run leaves no partial result in `--out`, and that only its owner can read
  the result. An interrupted run can leave personal data in a hidden folder beside it,
  `.partial-tree-of-NAME`, until the next run with the same `--out`.
