# Notes

## Rules that must always hold
1. I get exactly one rank, and nobody else has it.
2. I stay on the lists of exactly the buildings that I had chosen, and each reads back from the result
   as the one that I chose.
3. If the old lists allow a common order, nobody overtakes me.
4. Only somebody who is caught in the same contradiction as I am can overtake me.
5. Every time that I'm overtaken is listed, and nothing is listed that didn't happen.
6. I'm credited with every day that I waited and wasn't paused, and with no other.
7. A run leaves a whole result or none, and never writes over an earlier one.
8. Once all who stood ahead of me have their ranks, nobody with less credited time gets one before me.
9. No result is written from a sign-up or a pause that begins before the earliest year allowed.
10. With `--buildings`, nobody is placed in a building that the office didn't list.
11. `--buildings` and the limit on years only refuse. They never change a spelling, a count or a rank.
12. If my place was promised, or is reported as kept, nobody overtakes me in that building.
13. If my front place gives way, I'm overtaken there only by those whom promises and earlier turns had
    bound to rank before me.
14. However many rows I had for a building, I have one place there, and my old place is that of my
    foremost row.
15. No row is dropped without a warning, and the summary counts just those rows. No result is written
    unless all its warnings were.
16. Quotes never make a complete row disappear. It's read, or the run is refused. The owner has accepted
    one exception: the short line with a stray quote, under "Limits" in README.md.

Each rule holds whichever options are given together.

## Other rules

### Reading
- A file may have its columns in any order, and others beside them. Blank rows are skipped.
- A member number is digits, and leading zeros don't count: 007 and 7 are one member, written as 7.
- Positions may have gaps. The result and `--front` count places from 1 without them.
- A pause that ends before it begins is refused. So is a name or a building that's blank or has a
  control character.
- A building may be given twice in the buildings files, or have no applicants. A file with only a
  header allows no building.
- A repeated promise counts once, and a circle of promises names its first row. A promises file with
  only a header protects nothing, but still gives `protections.csv` and the summary's line on protected
  places. That line counts promises among the kept places.
- One run lists every row that can't be read, but broken CSV, such as a misplaced quote, is the last
  mistake listed for its file. Once all rows can be read, one run lists every other mistake in them,
  apart from a circle of promises.

### Names
- A building is spelled as in its front row, with single plain spaces and no invisible characters. The
  spelling in a buildings or promises file is never used in a result.
- A member with several names gets the one from the latest sign-up, as it's spelled there, even if that
  row is dropped. Of two on that day, they get the one that sorts last.
- Where several names on one list get a run with `--drop-repeats` refused, there's a message for each
  row whose name isn't the foremost row's.

### Ranking
- A pause only removes credited days: a paused member keeps their old places and gets a rank. Pauses may
  overlap. The day of sign-up is credited, and the day of the changeover isn't.
- A reversal is one pair in one building, so a pair that's reversed in two buildings counts twice.
- The order of rows and files never changes a rank.

### Writing
- The warnings about dropped rows come in the order in which the rows were read, before the result is
  written, and spell the building as the dropped row does. A refused run gives none.
- The CSV files use the first list's separator and begin with a byte-order mark. They're for the new
  system, so member numbers and buildings are written plainly, though a spreadsheet may change a
  building called 007 or 1-2, or a number of 12 digits or more.
- A statement says that protected places were honoured first if the applicant is overtaken and anyone
  in their contradiction holds one, in any building, even the applicant, and even if it gave way.
- A statement gives every overtaker's member number, though a reader can sometimes work out from it
  that somebody holds a protected place. The owner has settled that this is acceptable.
