# Notes

## Rules that must always hold
1. I get exactly one rank, and nobody else has it.
2. I stay on the lists of exactly the buildings that I had chosen.
3. If the old lists allow a common order, nobody overtakes me.
4. Only somebody who is caught in the same contradiction as I am can overtake me.
5. Every time that I'm overtaken is listed, and nothing is listed that didn't happen.
6. I'm credited with every day that I waited and wasn't paused, and with no other.
7. A run leaves a whole result or none, and never writes over an earlier one.
8. Once all who stood ahead of me have their ranks, nobody with less credited time gets one before me.
9. No result is written from a sign-up or a pause that begins before the earliest year allowed.
10. With `--buildings`, nobody is placed in a building that the office didn't list.
11. `--buildings` and the limit on years only refuse. They never change a spelling, a count or a rank.
12. If my place was promised, or is reported as kept, nobody overtakes me in that building.
13. If my front place gives way, I'm overtaken there only by those whom promises and earlier turns had
    bound to rank before me.
14. However many rows I had for a building, I have one place there, and my old place is that of my
    foremost row.
15. No row is dropped without a warning, and the summary counts just those rows.
16. Quotes never make a complete row disappear. It's read, or the run is refused. The owner has accepted
    one exception, the short line with a stray quote that README.md describes.
17. Every building in the result reads back as the one that I chose.
18. No result is written unless all its warnings were.

Each rule holds whichever options are given together.

## Other rules
- A member number is digits, and leading zeros don't count: 007 and 7 are one member, written as 7.
- A pause only removes credited days: a paused member keeps their old places and gets a rank. The wait
  starts at the member's earliest sign-up for any building.
- In a circle, protected places come first. Then fewer reversals win over waiting time, so the longest
  waiter can be overtaken when that spares more people. Of orders with equally few, the one wins in
  which juniors overtake seniors least often, so the longest waiter can also be overtaken once to
  spare another senior twice.
- Equal credited time is decided by the lower member number. The order of rows and files never
  changes a rank.
- A reversal is one pair in one building, so a pair that's reversed in two buildings counts twice.
- Contradictions are numbered in the order of their most senior members, and not by rank.
- Building names that differ only in case, in the kind or number of spaces between words, or in
  invisible characters are one building. It's spelled as in its front row, with single plain spaces.
  The names in a buildings or promises file match in the same way, and their spelling is never used.
- Positions may have gaps. The result and `--front` count places from 1 without them.
- These are refused: a member twice on one list without `--drop-repeats`, a position that two rows which
  stay both use, a sign-up after the changeover, a pause that ends before it begins, a pause for someone
  who is on no list, and a name or a building that's blank or has a control character.
- With `--drop-repeats`, a member's foremost row for a building stays: the one with the lowest position,
  and of those the first one read. Old places, queue sizes and `--front` count only the rows that stay.
- A dropped row still counts as a sign-up: if it's the member's earliest, their wait starts there, and
  its date is refused if it's too early or after the changeover. The owner has settled this.
- The warnings about dropped rows come in the order in which the rows were read, before the result is
  written, and spell the building as the dropped row does. A refused run gives none.
- A member number with several names only gets a warning, and the name from the latest sign-up, even if
  that row is dropped. Of two on that day, it gets the one that sorts last. But several names on one list
  are refused, even with `--drop-repeats`, at each row whose name isn't the foremost row's.
  For the warning and the refusal, names match as buildings' do, but a name is written as it's spelled.
- Pauses may overlap, and may reach outside the wait. The day of sign-up is credited, and the day of
  the changeover isn't.
- A list, pauses, buildings or promises file may have its columns in any order, and others beside
  them. Blank rows are skipped.
- A building may be given twice in the buildings files, or have no applicants. A file with only a
  header allows no building.
- One run lists every row that can't be read, but broken CSV, such as a misplaced quote, is the last
  mistake listed for its file. Once all rows can be read, one run lists every clash between rows,
  every date that's too early, every row with an unknown building and every promise whose member isn't
  on that list.
- A repeated promise counts once, and a circle of promises names its first row. The circle has no
  promise to spare: without any one of them, the others in it could all be kept.
- A promises file with only a header protects nothing, but still gives `protections.csv` and the
  summary's line on protected places. That line counts promises among the kept places.
- A statement says that protected places were honoured first if the applicant is overtaken and anyone
  in their contradiction holds one, in any building, even the applicant, and even if it gave way.
- A statement gives every overtaker's member number, though a reader can sometimes work out from it
  that somebody holds a protected place. The owner has settled that this is acceptable.
- The CSV files use the first list's separator and begin with a byte-order mark. A person's name gets a
  ' wherever a spreadsheet could start a formula in it. A building never does.
- The CSV files are for the new system, so member numbers and buildings are written plainly, though a
  spreadsheet may change a building called 007 or 1-2, or a number of 12 digits or more.
- The result holds personal data, so only the user who ran the command can read it. An empty folder
  that was made beforehand keeps its permissions, so others may see the names and sizes of the
  CSV files there, but not what they hold, or who has a statement. Those who may write in it can
  remove or replace the files.
