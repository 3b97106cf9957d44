# Reviews

## 2027-01-09, at f870987
Two bugs, neither of which changes a result. No wrong rank, place, reversal or count was found.

### What was tried
- 4,000 generated associations of up to 150 people, against a model written for this review. They mixed
  ties, pauses, several files, `--drop-repeats`, `--promises` and `--front`. The CSV files, the
  warnings and the numbers in the statements and the summary all agreed.
- Odd dates, numbers, names, separators, encodings and line endings. Ditto marks, empty and cut files,
  a file given twice, a pipe, and a result given as input.
- `--out` as a link, a file and an earlier result. Three runs at once, killed runs and a failed write.
- Up to 100,000 applicants, 2,000 buildings and 2 million rows.

### Bug 1: `--front 100` takes minutes with many buildings, even if the lists agree
This writes 50,000 applicants in 1,000 buildings, with every list in the order of the member numbers:

    python3 - > wide.csv <<'END'
    import random
    random.seed(1); print("building,position,member,name,joined")
    for m in range(1, 50001):
        for b in random.sample(range(1000), 5): print(f"B{b},{m},{m},Name {m},2020-01-01")
    END
    tmp/main wide.csv --date 2027-02-01 --out wide --front 100

**Right:** a few seconds. There's no contradiction, so every place is kept, and ranks.csv is the same
as without the option.

**Seen:** 115 s, against 2 s without `--front`, 5 s with `--front 20` and 28 s with `--front 50`.
With 100,000 applicants in 2,000 buildings, again without a contradiction, a run of 4 s was still going
after 9 minutes, with nothing printed. It takes a very large association: at README.md's largest size,
100,000 in 400, lists that agree went from 5 s to 26 s.

### Bug 2 (small): a folder that was made beforehand doesn't keep its permissions

    umask 022; mkdir -m 2770 result; chgrp users result
    tmp/main example/lists.csv --date 2027-02-01 --out result

**Right:** NOTES.md says that such a folder "keeps its permissions", so mode 2770 and group `users`.

**Seen:** mode 750, and the group of the user who ran the command. So the office's group loses its
access, and another group can list the folder. The files themselves stay private.

### For the owner to decide
Each of these was seen, and exits with 0 or is an interrupted run. README.md or NOTES.md allows most.
1. **A dropped row's date can change a rank** (the open question in NOTES.md). Ann, from 2020, and Bo,
   from 2015, are in opposite orders on two lists, so Bo goes first. Add a repeated row for Ann dated
   1970-01-01, and she gets 20,850 days and goes first. The warning only says that the row was dropped.
   Should it also say when that row's date is the one that's credited?
2. **Ditto marks can still lose an applicant without a word,** if the swallowed row's date is blank or
   mistyped. This gives "Ranked 1 applicant". Without the marks, Bo's row is refused.

       building,position,member,name,joined,note
       Engen,1,1,Ann,2020-01-01,"
       Engen,2,2,Bo,31/03/2020,"

3. **Without `--buildings`, a misspelling hides a reversal.** Ann is 1 in Solgården, and Bo, who has
   waited longer, is 2 in Solgaarden. Bo ranks first, and the summary says that nobody is overtaken.
   Should the option be required?
4. **A mistyped member number joins two people, with only a warning,** if they're on different lists.
   Ann gets Bo's building and his waiting time, and Bo gets no rank or statement.
5. **An interrupted run leaves personal data in a hidden folder.** After Ctrl-C there's no `result`, but
   `.partial-tree-of-result` beside it has the CSV files and some statements. It's private, and stays
   until a run with the same `--out`.
6. **A file that's cut short can look whole.** A pause that's cut after its last comma never ends, which
   took a member from 2,922 days to 0. A list whose last column is `member` turned 1002 into member 10.
7. **From 13 people up, some reversals may be needless.** Of 600 random associations of 13, 31 got more
   than the fewest possible, at worst 35 for 32. Of 6,000 with only a few misplaced rows, none got more
   than the order from which its lists were made would have caused.
