# Reviews

## 2027-01-09, at f870987
Two bugs, neither of which changes a result. No wrong rank, place, reversal or count was found.

### What was tried
- 4,000 generated associations of up to 150 people, against a model written for this review. They mixed
  ties, pauses, several files, `--drop-repeats`, `--promises` and `--front`. The CSV files, the
  warnings and the numbers in the statements and the summary all agreed.
- Odd dates, numbers, names, separators, encodings and line endings. Ditto marks, empty and cut files,
  a file given twice, a pipe, and a result given as input.
- `--out` as a link, a file and an earlier result. Three runs at once, killed runs and a failed write.
- Up to 100,000 applicants, 2,000 buildings and 2 million rows.

### Bug 1: `--front 100` takes minutes with many buildings, even if the lists agree
This writes 50,000 applicants in 1,000 buildings, with every list in the order of the member numbers:

    python3 - > wide.csv <<'END'
    import random
    random.seed(1); print("building,position,member,name,joined")
    for m in range(1, 50001):
        for b in random.sample(range(1000), 5): print(f"B{b},{m},{m},Name {m},2020-01-01")
    END
    tmp/main wide.csv --date 2027-02-01 --out wide --front 100

**Right:** a few seconds. There's no contradiction, so every place is kept, and ranks.csv is the same
as without the option.

**Seen:** 115 s, against 2 s without `--front`, 5 s with `--front 20` and 28 s with `--front 50`.
With 100,000 applicants in 2,000 buildings, again without a contradiction, a run of 4 s was still going
after 9 minutes, with nothing printed. It takes a very large association: at README.md's largest size,
100,000 in 400, lists that agree went from 5 s to 26 s.

### Bug 2 (small): a folder that was made beforehand doesn't keep its permissions

    umask 022; mkdir -m 2770 result; chgrp users result
    tmp/main example/lists.csv --date 2027-02-01 --out result

**Right:** NOTES.md says that such a folder "keeps its permissions", so mode 2770 and group `users`.

**Seen:** mode 750, and the group of the user who ran the command. So the office's group loses its
access, and another group can list the folder. The files themselves stay private.

### For the owner to decide
Each of these was seen, and exits with 0 or is an interrupted run. README.md or NOTES.md allows most.
1. **A dropped row's date can change a rank** (the open question in NOTES.md). Ann, from 2020, and Bo,
   from 2015, are in opposite orders on two lists, so Bo goes first. Add a repeated row for Ann dated
   1970-01-01, and she gets 20,850 days and goes first. The warning only says that the row was dropped.
   Should it also say when that row's date is the one that's credited?
2. **Ditto marks can still lose an applicant without a word,** if the swallowed row's date is blank or
   mistyped. This gives "Ranked 1 applicant". Without the marks, Bo's row is refused.

       building,position,member,name,joined,note
       Engen,1,1,Ann,2020-01-01,"
       Engen,2,2,Bo,31/03/2020,"

3. **Without `--buildings`, a misspelling hides a reversal.** Ann is 1 in Solgården, and Bo, who has
   waited longer, is 2 in Solgaarden. Bo ranks first, and the summary says that nobody is overtaken.
   Should the option be required?
4. **A mistyped member number joins two people, with only a warning,** if they're on different lists.
   Ann gets Bo's building and his waiting time, and Bo gets no rank or statement.
5. **An interrupted run leaves personal data in a hidden folder.** After Ctrl-C there's no `result`, but
   `.partial-tree-of-result` beside it has the CSV files and some statements. It's private, and stays
   until a run with the same `--out`.
6. **A file that's cut short can look whole.** A pause that's cut after its last comma never ends, which
   took a member from 2,922 days to 0. A list whose last column is `member` turned 1002 into member 10.
7. **From 13 people up, some reversals may be needless.** Of 600 random associations of 13, 31 got more
   than the fewest possible, at worst 35 for 32. Of 6,000 with only a few misplaced rows, none got more
   than the order from which its lists were made would have caused.

## 2027-01-09, second review, at 6a06231
Two new bugs, of which the first silently loses an applicant. The code hasn't changed since the review
above, so its findings stand, and aren't repeated here.

### What was tried
- Ditto marks in several columns at once, in lists, pauses and promises, and in a buildings file.
- Few buildings with long lists, up to 60 choices each, and up to 120,000 promises, with and without
  `--front`. Many promises cost no time to speak of.
- How few the reversals are, in about 1,300 associations of 60 to 5,000 people that were built from a
  known order. In 200 more, of 200 to 900 people, no single move would have removed a reversal, and none
  had more than credited time alone would cause.
- Names and buildings that look like formulas, the largest member number, the earliest and latest
  `--date`, repeated options, odd `--out` paths, a link in the hidden folder's place, and output streams
  that are full or closed.

### Bug 1: ditto marks in several columns lose a row whose date is valid, without a word
Bo lives in the same town as Ann, and Cai shares Bo's address and phone:

    cat > ditto.csv <<'END'
    building,position,member,name,joined,street,town,phone
    Engen,1,1,Ann,2019-01-01,Algade 1,Valby,11111111
    Engen,2,2,Bo,2020-01-01,Bygade 2,",22222222
    Engen,3,3,Cai,2021-01-01,",","
    Engen,4,4,Dea,2022-01-01,Cvej 3,Vanløse,44444444
    END
    tmp/main ditto.csv --date 2027-02-01 --out ditto

**Right:** a refusal that points to line 3, as when the marks are all in one column, or else four
applicants. Each applicant has to get a rank, and README.md's only exception is a row "whose date is
blank or mistyped". Every date here is valid, and with `do` for each mark, all four are ranked.

**Seen:** exit 0, no warning, and "Ranked 3 applicants for 1 building." Cai has no rank, choice or
statement, and Dea's statement says "place 3 before", though she was 4th. Semicolons do the same.
Of the 255 ways to put marks in four extra columns of two rows, 16 lost a row, and the rest were refused.

The other files lose rows in the same way, also with exit 0. Beside that list with `do` for the marks,
these pauses give Bo 2,588 days and `paused` no, where he should have 366 and yes:

    member,from,to,reason,approved,note
    1,2020-01-01,2020-12-31,abroad,",x
    2,2021-01-01,,",","

And these promises give "Protected places: 1 kept", where there are 2:

    member,building,reason,meeting,note
    1,Engen,appeal,",x
    2,Engen,",","

### Bug 2: long lists take minutes if a few people added a building late, with no option given
This writes 100,000 applicants in 10 buildings. Every list is in order of sign-up, and just 20 people
have joined one more list recently, at its back:

    python3 - > long.csv <<'END'
    import datetime, random
    random.seed(1); print("building,position,member,name,joined")
    for m in range(1, 100001):
        day = datetime.date(1997, 1, 1) + datetime.timedelta(m // 10)
        for i, b in enumerate(random.sample(range(10), 4)):
            if i == 0 and m % 5000 == 1: print(f"B{b},{100000 + m},{m},Name {m},2027-01-01")
            else: print(f"B{b},{m},{m},Name {m},{day}")
    END
    tmp/main long.csv --date 2027-02-01 --out long

**Right:** seconds. It takes 3 s when those 20 rows aren't late. README.md's association of 100,000,
which has eleven times the reversals, takes under a minute. And the time buys almost nothing: there are
419,813 reversals, against 419,819 by credited time alone.

**Seen:** 127 s, with nothing printed meanwhile. With other runs going on beside them, 25,000 applicants
took 10 s, 50,000 took 37 s and 100,000 took 163 s, and 100,000 with just one late row took 63 s. Another
100,000 in 10 buildings, with pauses and about 40 late rows, took 341 s, against 3 s with none late.
It takes lists of tens of thousands: the same 20 late rows among 400 buildings took 5 s.

### For the owner to decide
1. **A large circle can get many times the reversals that it needs.** README.md allows that, but it can
   be far worse than the 35 for 32 above. Here the lists agree but for the two people in Annex, so one
   reversal would do. The result overtakes 65 applicants in 76 reversals, and Annex is still reversed.
   That takes lists whose order has little to do with credited time, as when an earlier system gave
   everyone the same date. With true dates and ordinary pauses, the worst seen was 4 for 1.

       import random
       random.seed(1); print("building,position,member,name,joined")
       people = random.sample(range(1, 2001), 2000)
       for at, m in enumerate(people):
           for b in random.sample(range(40), 2): print(f"B{b},{at},{m},Name {m},2020-01-01")
       for at, m in enumerate([people[1800], people[200]]): print(f"Annex,{at},{m},Name {m},2020-01-01")

2. **A building's name can be changed in the files for the new system.** `+55 Seniorboliger` is written
   as `'+55 Seniorboliger` in choices.csv, and `Engen,+55 boliger` as `Engen,'+55 boliger`. NOTES.md says
   both that a formula gets a ' in front, and that buildings are written plainly. Which should win?
3. **A pause that begins far in the future is ignored without a word.** `1,2201-01-01,` for 2021 is
   accepted as "still going on", and the member keeps six years and isn't marked as paused. The same slip
   in a `joined` is refused. Should a pause that begins after the changeover get a warning?
4. **Only standard error says which rows were dropped.** If it can't be written, as with a log on a full
   disk, the rows are dropped with no warning, and the run exits with 0. The summary still counts them.
   If it's standard output that's full, the result is whole, but the exit code is 101, which README.md
   doesn't list.
