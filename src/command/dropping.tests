// The option --drop-repeats.
import server/scenarios { read_file, run_command, write_file }
import ./helpers {
  command, drop_warning, header, nobody_overtaken, printed, refusal, rows_of, run_dropping,
  statement_of, warned, with_tool,
}

test "a repeated row is dropped with --drop-repeats, and refused without" with scenarios {
  rows = "Engen,1,1,Anne,2006-03-01\nEngen,2,2,Bo,2007-03-01\nEngen,3,1,Anne,2012-03-01\n"
  with_tool(() => {
    write_file("lists.csv", header + rows)
    expect run_command("lists.csv --date 2027-02-01 --out out")
      == refusal(["lists.csv:4: member 1 is already on the list for Engen, at lists.csv:2"])

    expect run_dropping(rows)
      == printed(
        "Ranked 2 applicants for 1 building.\n{nobody_overtaken}\nRepeated rows dropped: 1.",
        ["lists.csv:4: dropped a repeated row of member 1 for Engen"],
      )

    expect rows_of("choices.csv") == ["1,Engen,1,1", "2,Engen,2,2"]
  })
}

test "--drop-repeats takes no value" with scenarios {
  with_tool(() => {
    expect run_command("{command} --drop-repeats=no").exit_code == 2
    expect run_command("--drop-repeats {command}").exit_code == 0
  })
}

test "the lowest position stays, and a dropped row's may be another member's" with scenarios {
  rows = """
    Engen,9,1,Anne,2012-03-01
    Engen,2,1,Anne,2006-03-01
    Engen,5,2,Bo,2007-03-01
    Engen,9,3,Cai,2008-03-01
    Havnen,1,2,Bo,2007-03-01
    Havnen,2,1,Anne,2006-03-01
    """
  with_tool(() => {
    expect run_dropping(rows)
      == printed(
        """
          Ranked 3 applicants for 2 buildings.
          Settled 1 contradiction among 2 applicants.
          1 applicant is overtaken, in 1 reversal. See reversals.csv.
          Repeated rows dropped: 1.
          """,
        [drop_warning("lists.csv:2", 1, "Engen")],
      )

    expect statement_of(3).contains("Engen: place 3 before, place 3 now, of 3\n")
  })
}

test "repeats are found across files, however numbers and buildings are written" with scenarios {
  more = """
    ENGEN,1,001,Anne,01.03.2006
    Engen,2,2,Bo,2007-03-01
    Engen,3,3,Cai,2008-03-01
    Engen,4,1,Anne,2012-03-01
    """
  with_tool(() => {
    write_file("more.csv", header + more)
    expect run_dropping("Engen,1,1,Anne,2006-03-01\nEngen,2,2,Bo,2007-03-01\n", "more.csv")
      == printed(
        "Ranked 3 applicants for 1 building.\n{nobody_overtaken}\nRepeated rows dropped: 3.",
        [
          drop_warning("more.csv:2", 1, "ENGEN"),
          drop_warning("more.csv:3", 2, "Engen"),
          drop_warning("more.csv:5", 1, "Engen"),
        ],
      )
  })
}

test "--front counts only the rows that stay" with scenarios {
  rows = """
    Engen,1,1,Anne,2006-03-01
    Engen,2,1,Anne,2006-03-01
    Engen,3,2,Bo,2007-03-01
    Engen,4,3,Cai,2008-03-01
    Havnen,1,4,Dea,2009-03-01
    Havnen,2,5,Eli,2010-03-01
    Havnen,3,3,Cai,2008-03-01
    Havnen,4,2,Bo,2007-03-01
    Åen,1,4,Dea,2009-03-01
    Åen,2,5,Eli,2010-03-01
    Åen,3,3,Cai,2008-03-01
    Åen,4,2,Bo,2007-03-01
    """
  with_tool(() => {
    expect run_dropping(rows, "--front 2")
      == printed(
        """
          Ranked 5 applicants for 3 buildings.
          Settled 1 contradiction among 2 applicants.
          1 applicant is overtaken, in 2 reversals. See reversals.csv.
          Protected places: 6 kept, 0 gave way.
          Repeated rows dropped: 1.
          """,
        [drop_warning("lists.csv:3", 1, "Engen")],
      )
  })
}

test "two names on one list are refused, since they may be two people" with scenarios {
  rows = "Engen,1,1,Anne,2006-03-01\nEngen,2,2,Bo,2007-03-01\nEngen,3,1,Cai,2008-03-01\n"
  with_tool(() => {
    expect run_dropping(rows) == refusal([
      "lists.csv:4: member 1, Cai, is already on the list for Engen as Anne, at lists.csv:2, so they may be two people",
    ])
    expect read_file("out/ranks.csv") is none
  })
}

test "two names on different lists still only give a warning" with scenarios {
  with_tool(() => {
    outcome = run_dropping("A,1,1,Ann,2020-01-01\nA,2,1,ANN,2022-01-01\nB,1,1,Bo,2021-01-01\n")
    expect outcome.exit_code == 0
    expect outcome.stderr
      == warned([drop_warning("lists.csv:3", 1, "A"), "member 1, ANN, is also listed as Bo"])
  })
}

test "two rows that stay may not share a position" with scenarios {
  rows = """
    Engen,1,1,Anne,2006-03-01
    Engen,2,2,Bo,2007-03-01
    Engen,2,3,Cai,2008-03-01
    Engen,3,1,Anne,2012-03-01
    """
  with_tool(() => {
    expect run_dropping(rows)
      == refusal(["lists.csv:4: position 2 in Engen is already taken, at lists.csv:3"])
  })
}

test "the summary says so when no row is dropped" with scenarios {
  rows = "Engen,1,1,Anne,2006-03-01\nEngen,2,2,Bo,2007-03-01\nHavnen,1,1,Anne,2006-03-01\n"
  with_tool(() => {
    expect run_dropping(rows) == printed(
      "Ranked 2 applicants for 2 buildings.\n{nobody_overtaken}\nRepeated rows dropped: 0."
    )
  })
}

test "each of many dropped rows has a warning, and their count has a comma" with scenarios {
  with_tool(() => {
    outcome = run_dropping("Engen,1,1,Anne,2006-03-01\n".repeat(1205))
    expect outcome.stdout.ends_with("\nRepeated rows dropped: 1,204.\n")
    expect outcome.stderr
      == warned(List.filled_by(1204, at => drop_warning("lists.csv:{at + 3}", 1, "Engen")))
  })
}
