# Many Waiting Lists Into One

A housing association keeps a waiting list for each building, but its new system gives each applicant
one rank for all of them. `onelist` is a command that converts the old lists into that one order.

If the lists allow a common order, nobody is overtaken. If they contradict each other, somebody has to
be. The command then keeps the reversals few, names everyone who is overtaken, and explains it in a
statement for each applicant.

## Converting the lists
The lists are a CSV file with one row for each place in a queue. This is `example/lists.csv`:

    building,position,member,name,joined
    Engen,1,1004,Dea Friis,2016-08-15
    Engen,2,1001,Anne Holm,2012-03-01
    Engen,3,1002,Bo Sørensen,2013-05-20
    Havnen,1,1002,Bo Sørensen,2013-05-20
    Havnen,2,1003,Cai Østergaard,2014-09-02
    Solgården,1,1003,Cai Østergaard,2014-09-02
    Solgården,2,1001,Anne Holm,2018-01-10
    Solgården,3,1005,Eli Dahl,2019-11-04

Anne is ahead of Bo, Bo of Cai, and Cai of Anne, so no order can keep all their places. Time on pause
doesn't count as waiting, and `example/pauses.csv` says that Anne was paused for three years:

    member,from,to
    1001,2020-01-01,2022-12-31
    1005,2026-06-01,

Build the command, and run it with the day of the changeover and a new folder for the result:

    stet build
    tmp/main example/lists.csv --pauses example/pauses.csv --buildings example/buildings.csv \
      --date 2027-02-01 --out tmp/result

It prints this summary:

    Ranked 5 applicants for 3 buildings.
    Settled 1 contradiction among 3 applicants.
    1 applicant is overtaken, in 1 reversal. See reversals.csv.

The new order is in `tmp/result/ranks.csv`:

    rank,member,name,credited_days,paused,contradiction
    1,1004,Dea Friis,3822,no,
    2,1002,Bo Sørensen,5005,no,1
    3,1003,Cai Østergaard,4535,no,1
    4,1001,Anne Holm,4354,no,1
    5,1005,Eli Dahl,2401,yes,

Anne has the least credited time of the three, so she is the one who is overtaken. Her statement is
`tmp/result/statements/1001.txt`:

    Waiting list statement, 2027-02-01
    Anne Holm, member 1001

    Your new rank: 4 of 5
    Credited waiting time: 4,354 days since 2012-03-01, not counting 1,096 days on pause

    Your buildings
      Engen: place 2 before, place 3 now, of 3
        Member 1002 was behind you, and is now ahead.
      Solgården: place 2 before, place 2 now, of 3

    You have been overtaken because the old lists disagreed about the order of 3 applicants,
    including you (contradiction 1). No single order could keep all their places, so it was
    settled by credited waiting time and by keeping the number of reversals down.

Read "Limits" before you rely on a result.

## What it reads
It reads CSV files in UTF-8, with commas or semicolons. Dates in them are `2019-03-31`, `31-03-2019` or
`31.03.2019`, but `--date` is always written year first. There may be several files of each kind.

| File | Columns | Meaning |
|-|-|-|
| The lists | `building`, `position`, `member`, `name`, `joined` | The lowest position is the front of the queue. |
| `--pauses`, if there are any | `member`, `from`, `to` | Both days are paused. Leave `to` blank if the pause is still going on. |
| `--buildings`, which is recommended | `building` | These are all the association's buildings. A list row for any other is refused. |
| `--promises`, if there are any | `member`, `building` | The board has promised these places. See "Protecting places". |

**Give `--buildings`.** Without it, a misspelled name, such as Solgaarden for Solgården, is another
building, so its applicant can be overtaken without being told.

If the rows have mistakes, the command lists them by file and line, and writes nothing.

## What it writes
`--out` names a folder that is new or empty, inside one that exists. It can't be `.` or a link. The
result appears there whole or not at all, and only the user who ran the command can read its files.

| File | Holds |
|-|-|
| `ranks.csv` | Each applicant's rank, credited days, whether they're paused, and which contradiction they're caught in |
| `choices.csv` | Each applicant's buildings, with the old and the new place |
| `reversals.csv` | Who is overtaken by whom, in which building |
| `protections.csv` | With `--promises` or `--front`, each protected place, why it's protected, and whether it was kept |
| `statements/MEMBER.txt` | The applicant's before-and-after statement, which gives other people only by member number |

## How it ranks
1. **Credited time** is the days from a member's earliest sign-up to the changeover, less paused days.
2. **A contradiction** is a group in which the lists put everyone before everyone else, as when Anne
   is ahead of Bo, Bo of Cai, and Cai of Anne. It's settled with as few reversals as can be found,
   and among equals, so that juniors overtake seniors least often. A senior has more credited time.
   Only orders that obey every binding of a protected place are considered.
   - Up to 12 people get the fewest reversals possible.
   - A larger group starts from its lists, with the longest wait going first wherever they block each
     other, and with holders of protected places brought forward as far as they have to be. Then one
     person is moved at a time, until no move helps. That may not be the fewest possible. But unless
     someone in the group holds a protected place, it's never more than ranking the group by credited
     time alone would cause.
3. **The next rank** always goes to the longest credited time among those who have nobody left ahead
   of them in any building, either on the old lists, or on the lists as step 2 settled them. If that
   opens up a move that helps, the moves go on from there, until the final ranks leave none.

## What is proved and what is only tested
The proofs cover what happens between reading the rows and writing the result. Reading the files and
the options, and writing the result's text, are only tested. So is deciding which spellings are one
building or one name. The proofs cover runs that finish, and don't show that the program never crashes.

**This is proved** of the way from the rows to the people and queues:
- Each member number in those rows is exactly one applicant, and there are no others.
- Each building has one queue, with just the members that its rows name, once each, in the order of
  their positions. Someone with several rows there is placed by the lowest of their positions.
- With `--drop-repeats`, a row is dropped just when its member has another for that building with a
  lower position, or with the same position and read earlier. Without it, none is.
- An applicant is credited with exactly the days, from their earliest sign-up to the changeover, that
  none of their own pauses covers. A dropped row counts as a sign-up. They're marked as paused just
  when a pause covers the changeover.
- Seniority goes by credited days, and then by the lower member number.
- Once all rows can be read, each of these gets the run refused, and nothing else in the rows does,
  apart from a circle of promises:
  - A list has a member or a position twice. Rows that `--drop-repeats` drops don't count.
  - With `--drop-repeats`, a member has different names on one list.
  - A sign-up is after the changeover.
  - A sign-up or a pause begins before the earliest year allowed.
  - A pause is for someone who is on no list.
  - With `--buildings`, a row's building isn't among them.
  - A promise's member isn't on that building's list.
- Each promise is for the place that its member has in its building.
- Promises that are refused as a circle really form one.
- With `--buildings`, there's no queue for a building that isn't among them.
- Nobody is credited with more than about 101 years (36,966 days).

**The ranking is checked on every run,** before anything is written. It's proved that a ranking which
passes the checks keeps these rules. One that failed would stop the program. That the search always
passes is only tested.
- Each applicant has exactly one rank, and no two share one.
- If the old lists allow a common order, nobody is overtaken.
- Anyone who is overtaken is caught in the same contradiction as the person who overtakes them.
- Once everyone who stood ahead of an applicant has a rank, no junior gets one before that applicant.
- The contradictions that are found are all the real ones, each with just its own members. None is
  found just when nobody is overtaken.
- A protected place is overtaken by nobody but those to whom it gives way.

**This is proved** of the way from the ranks to what's reported:
- Each applicant has one place in each queue that they stood in, and none in any other. The new place
  is the one that the ranks give.
- The overtakers found for each place are all the real ones, once each, and no others.
- The number of reversals, and the number of people whom an applicant has moved ahead of, are right.
- Contradictions are numbered in the order of their most senior members. Each applicant has the number
  of their own, or none, and whoever overtakes them has the same one.
- The protected places are just the promised ones and the first N of each queue, once each, and they
  take their turns in the order given above.
- Nobody overtakes a promised place. A front place counts as kept just when nobody overtakes it.
- A front place that gives way is overtaken only by those whom promises and earlier turns had bound to
  rank before its holder.

**It's also proved** that no result is written once the writing of a warning has failed.

**This is only tested:**
- No row is lost when the files are read, but for the one case under "Limits", and each member gets the
  right name.
- A refusal lists every too-early date, unknown building and promise that isn't on its list, and
  `--buildings` changes nothing in a result.
- Each dropped row, and each member with several names, gets one warning, and the summary counts just
  the dropped rows.
- Promises that can't all be kept are always refused. The circle that's named has no promise to spare,
  and the message has the right files and lines.
- Inside a contradiction, the reversals are as few as "How it ranks" says, no single move would remove
  one, and ties go by seniority.
- The next rank goes to the most senior who is free on the settled lists.
- The CSV files, the statements and the summary have the right text and counts. All of it is compared
  with a plain model, on generated associations.
- A crash or a second run leaves no partial result in `--out`, and only the result's owner can read its
  files.

`stet prove` checks the proofs, and `stet test --scripts` runs the tests.

## Protecting places
Two options protect places, alone or together:

    tmp/main example/lists.csv --pauses example/pauses.csv --promises example/promises.csv \
      --front 2 --date 2027-02-01 --out tmp/protected

It prints:

    Ranked 5 applicants for 3 buildings.
    Settled 1 contradiction among 3 applicants.
    1 applicant is overtaken, in 1 reversal. See reversals.csv.
    Protected places: 5 kept, 1 gave way.

**`--promises FILE`** binds each member in it to rank before everyone who stood behind them in that
building. It may be repeated. A promise is always kept, or else the run is refused: either because its
member isn't on that list, or because some promises form a circle. Then the message names the promises
in one circle. There may be other circles, which show once the board has settled that one.

**`--front N`** protects old places 1 to N in every building, paused members included. N is from
1 to 100. Front places can clash, so they take turns, after all promises: the lowest old place first,
then more credited time, then the lower member number. At its turn, a place binds its holder to rank
before everyone who stood behind them there, except those who are already bound to rank before the
holder, directly or through others. If there are any such, the place **gives way**, and is overtaken by
those alone. Otherwise it's **kept**, and nobody overtakes it.

Above, Cai's promise in Solgården binds Cai before Anne, and Bo's place 1 in Havnen binds Bo before
Cai. So when the turn comes to Anne's place 2 in Engen, Bo is already bound to rank before her, and her
place gives way to him. Anyone else who stood behind her there would still have to rank after her.

Protection can cost more reversals further back. A holder's statement says which of their places were
protected, and whether they gave way.

## Dropping repeated rows
A member who is on one building's list twice gets the run refused, unless you give `--drop-repeats`.
Here a second export overlaps the first:

    tmp/main example/lists.csv example/overlap.csv --pauses example/pauses.csv --drop-repeats \
      --date 2027-02-01 --out tmp/dropped

It prints:

    onelist: warning: example/overlap.csv:2: dropped a repeated row of member 1003 for Havnen
    onelist: warning: example/overlap.csv:3: dropped a repeated row of member 1002 for Havnen
    Ranked 5 applicants for 3 buildings.
    Settled 1 contradiction among 3 applicants.
    1 applicant is overtaken, in 1 reversal. See reversals.csv.
    Repeated rows dropped: 2.

Of a member's rows for one building, in one file or several, the one with the lowest position stays.
Of rows with the same position, the first one read stays. Each of the others is dropped, with a warning
on standard error, and the summary's last line counts them, even if there are none.

- Those behind a dropped row move up. Old places, queue sizes and `--front` count only the rows that stay.
- A dropped row's position may also be another member's, but two rows that stay may not share one.
- If a member's rows for one building have different names, they may be two people, so the run is
  refused. "Fine points" says which spellings are one name.
- **A dropped row loses its place, but still counts as a sign-up.** If its `joined` is the member's
  earliest, their credited time starts there, and an impossible date in it is refused as in any row.

## Limits
**Some mistakes in the files aren't refused.**
- A mistyped member number can join two people who are on different lists. One of them gets the other's
  buildings and perhaps their waiting time, and the other gets no rank. There's only a warning that the
  member has two names, so read the warnings.
- A file that's cut short can look whole. Its last rows are then missing, a pause that's cut after its
  last comma never ends, and a member number in the last column can become another.
- A pause that begins after the changeover, such as in 2201 for 2021, is ignored without a warning.
- A wrong date in a possible year, such as 1970-01-01, can't be noticed.
- A short line with a stray quote can be read as one row with the next, if one of the two also lacks a
  column that's needed or has a mistake in it. Together they look like a row with a note, so a row can
  be lost without a message.

**A large contradiction can get many times the reversals that it needs.** That happens when the lists'
order has little to do with credited time. One association in which everyone had the same date got 76
reversals, where 1 would have done.

**`--front 100` can be slow, and can add many reversals.** For 50,000 applicants in 1,000 buildings it
took two minutes, against two seconds without, though the lists agreed. For one association of 20,000
in 60 buildings, it added 30% to the reversals.

**Lists whose order has little to do with credited time are slow,** since the search's time goes by the
reversals that it has to weigh, and not by the length of the lists. These times are for generated
associations:

| Applicants | Buildings | Lists and options | Time |
|-|-|-|-|
| 20,000 | 60 | Some late choices, with or without `--front 20` | 3 s |
| 20,000 | 60 | Unrelated orders, with 16 million reversals | 77 s |
| 30,000 | 200 | Nearly all in one contradiction | 2 s |
| 100,000 | 10 | In order, or with 20 people at the back of one list | 4 to 5 s |
| 100,000 | 400 | 4.6 million reversals | 19 s, in 265 MB |
| 100,000 | 400 | The same lists, with `--front 100` | 80 s, in 790 MB |

Dropping 400,000 repeated rows from 100,000 applicants made it no slower to speak of, but it took 570 MB.

**A ready-made `--out` folder doesn't always keep its permissions.** The result takes its place, with its
read, write and search permissions less the umask. With umask 022, mode 2770 becomes 750, and its group
can change. Those who may still read the folder see the names and sizes of the CSV files, but not what
they hold, or who has a statement. Those who may write in it can remove or replace the files.

**An interrupted run can leave personal data** in a hidden folder beside the result,
`.partial-tree-of-NAME`, until the next run with the same `--out`.

## Fine points
**Early dates are refused.** That goes for a `joined`, or a pause's `from`, whose year is more than 100
below the changeover's. So for any changeover in 2027, the earliest date is 1927-01-01. A pause may
begin before the sign-up, and end as late as 9999-12-31.

**Stray quotes, such as ditto marks, can make one row of several.** So a row or a header that runs over
several lines is refused in two cases:
- Its cells together hold at least as many separators as stand between the header's columns. With six
  columns, four commas pass and five don't. This goes for every kind of file.
- Two of a row's lines would each be a valid row, or one of a header's would, and one of those has all
  its cells. This isn't asked of a buildings file, where a lost row changes no result.

Look for a stray `"` from the line that the message gives. If it's an honest long note, put it on one
line, where it may have any number of separators, or take some of them out, or delete its column.

**Two spellings are one name** if they differ only in case, in the kind or number of spaces between
words, or in invisible characters. That goes for buildings and for people, in every file. `ÅseLund` is
another name than `Åse Lund`.

**A buildings file with just one column is read with the first list's separator.** So beside a semicolon
list, `Afd. 12, Engen` needs no quotes.

**The CSV files give each building exactly as the statements do,** with only ordinary CSV quoting. So a
spreadsheet may take one such as `+55 Seniorboliger` for a formula. People's names are guarded against
that, and `=Bo` is written as `'=Bo`.

**The exit code says how a run ended.**

| Code | Meaning |
|-|-|
| 0 | The result is written. |
| 1 | The rows have mistakes. |
| 2 | An option is wrong, or a file can't be read. |
| 3 | The result can't be written, or a warning can't be written to standard error. No result is written. |
| 101 | The program crashed, or only the summary couldn't be printed. If it was only the summary, the result is whole. |
