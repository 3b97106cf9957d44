# Notes

## Open questions about the spec
- **What does a pause cost?** The spec only says that pauses are accounted for. Here paused days
  aren't credited, and that's all: a paused member keeps their old places and gets a rank. If the
  association's rules let seniority grow during a pause, leave the pauses file out.
- **When does waiting time start?** Here, at the member's earliest sign-up for any building.
- **Which wins in a circle, waiting time or fewer reversals?** The spec asks for both. Here fewer
  reversals win, and waiting time chooses among equally good orders. So the applicant who has waited
  longest can be overtaken, when that spares more people.
- **Should a tie protect the longest wait?** Here, of orders with equally few reversals, the one wins
  in which juniors overtake seniors least often. So the longest waiter can be overtaken once, to spare
  another senior twice. The alternative is to put the longest waiter first whenever there's a tie.
- **Is there a list of the buildings?** Without one, "Solgaarden" for "Solgården" is another building,
  and its applicant loses their place among the others. Only the summary's count and choices.csv
  show it.
- **Should two names for one member number stop the run?** Here it's a warning, since names change. If
  it's a mistyped number, two people share one rank and one statement.
- **Are the CSV files for a spreadsheet or for the new system?** Here member numbers and buildings are
  written plainly, so a spreadsheet may change a building called 007 or 1-2, or a number of 12 digits
  or more. A ' in front would prevent that, but an import would keep it.
- **Should a shared folder be refused for `--out`?** Here an empty folder keeps its permissions. Those
  who may write in it can't read the result, but can remove or replace its files.

## Rules that must always hold
1. I get exactly one rank, and nobody else has it.
2. I stay on the lists of exactly the buildings that I had chosen.
3. If the old lists allow a common order, nobody overtakes me.
4. Only somebody who is caught in the same contradiction as I am can overtake me.
5. Every time that I'm overtaken is listed, and nothing is listed that didn't happen.
6. I'm credited with every day that I waited and wasn't paused, and with no other.
7. A run leaves a whole result or none, and never writes over an earlier one.
8. Once all who stood ahead of me have their ranks, nobody with less credited time gets one before me.
9. No result is written from a sign-up or a pause that begins before the earliest year allowed.

## Other rules
- A member number is digits, and leading zeros don't count: 007 and 7 are one member, written as 7.
- Equal credited time is decided by the lower member number. The order of rows and files never
  changes a rank.
- A reversal is one pair in one building, so a pair that's reversed in two buildings counts twice.
- Contradictions are numbered in the order of their most senior members, and not by rank.
- Building names that differ only in case, in the kind or number of spaces between words, or in
  invisible characters are one building. It's spelled as in its front row, with single plain spaces.
- Positions may have gaps. The result counts places from 1 without them.
- These are refused: a member twice on one list, a position that's used twice, a sign-up after the
  changeover, a pause that ends before it begins, a pause for someone who is on no list, and a name or
  a building that's blank or has a control character.
- A member number with several names gets a warning, and the name from the latest sign-up. Of two on
  that day, it gets the one that sorts last.
- Pauses may overlap, and may reach outside the wait. The day of sign-up is credited, and the day of
  the changeover isn't.
- A list or pauses file may have its columns in any order, and others beside them. Blank rows are
  skipped.
- A cell in another column may have several lines. But if it also has as many separators as a row, and
  a date as one of its parts, it's refused, since a stray quote has probably swallowed other rows.
- One run lists every row that can't be read, but broken CSV, such as a misplaced quote, is the last
  mistake listed for its file. Once all rows can be read, one run lists every clash between rows and
  every date that's too early.
- The CSV files use the first list's separator and begin with a byte-order mark. A cell that a
  spreadsheet would run as a formula gets a ' in front.
- The result holds personal data, so only the user who ran the command can read it. An empty folder
  that was made beforehand keeps its permissions, so others may see the names and sizes of the three
  CSV files there, but not what they hold, or who has a statement.
