// The command's main job, and the folder that it writes. The tests in command/ have the rest.
import server/scenarios { check_all_or_nothing, check_concurrent, run_command, write_file }
import ./command/helpers {
  command, header, nobody_overtaken, printed, result_file, rows_of, statement_of, with_tool,
}

test "a circle is settled, and its one reversal is listed" with scenarios {
  with_tool(() => {
    expect run_command(command).exit_code == 0
    expect rows_of("ranks.csv") == [
      "1,4,Dea,10,no,", "2,1,Ann,30,no,1", "3,2,Bo,25,no,1", "4,3,Cai,20,no,1", "5,5,Eli,61,no,",
    ]
    expect rows_of("choices.csv") == [
      "4,Engen,1,1",
      "1,Engen,2,2",
      "1,Solgården,2,1",
      "2,Engen,3,3",
      "2,Havnen,1,1",
      "3,Havnen,2,2",
      "3,Solgården,1,2",
      "5,Solgården,3,3",
    ]
    expect result_file("reversals.csv")
      == "\u{feff}building,overtaken_member,overtaken_name,by_member,by_name,contradiction\r\n"
        + "Solgården,3,Cai,1,Ann,1\r\n"
  })
}

test "the summary counts contradictions and reversals" with scenarios {
  with_tool(() => {
    expect run_command(command) == printed("""
      Ranked 5 applicants for 3 buildings.
      Settled 1 contradiction among 3 applicants.
      1 applicant is overtaken, in 1 reversal. See reversals.csv.
      """)
  })
}

test "a statement shows the places before and after, and says who overtook and why" with scenarios {
  with_tool(() => {
    write_file("pauses.csv", "member,from,to\n1,2027-01-16,\n")
    expect run_command("{command} --pauses pauses.csv").exit_code == 0
    expect statement_of(1) == """
      Waiting list statement, 2027-01-31
      Ann, member 1

      Your new rank: 4 of 5
      Credited waiting time: 15 days since 2027-01-01, not counting 15 days on pause
      Your membership is paused.

      Your buildings
        Engen: place 2 before, place 3 now, of 3
          Member 2 was behind you, and is now ahead.
        Solgården: place 2 before, place 2 now, of 3

      You have been overtaken because the old lists disagreed about the order of 3 applicants,
      including you (contradiction 1). No single order could keep all their places, so it was
      settled by credited waiting time and by keeping the number of reversals down.

      """
    expect statement_of(2) == """
      Waiting list statement, 2027-01-31
      Bo, member 2

      Your new rank: 2 of 5
      Credited waiting time: 25 days since 2027-01-06

      Your buildings
        Engen: place 3 before, place 2 now, of 3
          You have moved ahead of 1 applicant.
        Havnen: place 1 before, place 1 now, of 2

      Nobody has overtaken you.

      """
  })
}

test "a pause changes who gives way" with scenarios {
  with_tool(() => {
    write_file("pauses.csv", "member,from,to\n1,2027-01-16,\n")
    expect run_command("{command} --pauses pauses.csv").exit_code == 0
    expect rows_of("ranks.csv")[3] == "4,1,Ann,15,yes,1"
    expect rows_of("reversals.csv") == ["Engen,1,Ann,2,Bo,1"]
  })
}

test "contradictions are numbered by their most senior members, whatever their ranks"
    with scenarios {
  // Ann and Bo have waited longest, but stand behind Cai, Dea and Eli.
  rows = """
    A,1,3,Cai,2027-01-21
    A,2,4,Dea,2027-01-22
    A,3,5,Eli,2027-01-23
    A,4,1,Ann,2027-01-01
    A,5,2,Bo,2027-01-02
    B,1,5,Eli,2027-01-23
    B,2,3,Cai,2027-01-21
    C,1,2,Bo,2027-01-02
    C,2,1,Ann,2027-01-01
    """
  with_tool(() => {
    write_file("lists.csv", header + rows)
    expect run_command(command).stdout.lines()[1] == "Settled 2 contradictions among 5 applicants."
    expect rows_of("ranks.csv") == [
      "1,3,Cai,10,no,2", "2,4,Dea,9,no,2", "3,5,Eli,8,no,2", "4,1,Ann,30,no,1", "5,2,Bo,29,no,1",
    ]
    expect rows_of("reversals.csv") == ["B,5,Eli,3,Cai,2", "C,2,Bo,1,Ann,1"]
    expect statement_of(5).contains("of 3 applicants,\nincluding you (contradiction 2)")
    expect statement_of(2).contains("of 2 applicants,\nincluding you (contradiction 1)")
  })
}

test "lists with nobody on them give an empty result" with scenarios {
  with_tool(() => {
    write_file("lists.csv", header)
    expect run_command(command).stdout.starts_with("Ranked 0 applicants for 0 buildings.")
    expect rows_of("ranks.csv").is_empty()
  })
}

test "an earlier result is never written over" with scenarios {
  with_tool(() => {
    expect run_command(command).exit_code == 0
    before = rows_of("ranks.csv")
    again = run_command("lists.csv --date 2028-01-01 --out out")
    expect again.exit_code == 3 and again.stdout == "" and again.stderr.contains("exists")
    expect rows_of("ranks.csv") == before
  })
}

test "a run that gave a warning leaves a result that a second run doesn't touch" with scenarios {
  once = "lists.csv --date 2027-02-01 --out out"
  files = ["ranks.csv", "choices.csv", "reversals.csv", "statements/7.txt"]
  with_tool(() => {
    write_file(
      "lists.csv",
      "{header}Engen,1,7,Anne Holm,2019-01-01\nHavnen,1,007,Anne Lund,2021-01-01\n",
    )
    expect run_command(once) == printed("Ranked 1 applicant for 2 buildings.\n{nobody_overtaken}", [
      "member 7, Anne Lund, is also listed as Anne Holm",
    ])

    before = files.map(result_file)
    again = run_command(once)
    expect again.exit_code == 3 and again.stdout == "" and again.stderr.contains("exists")
    expect files.map(result_file) == before
  })
}

test "whatever fails, the result is whole or missing" with scenarios {
  with_tool(() => check_all_or_nothing(command))
}

test "whatever fails, a result with protected places is whole or missing" with scenarios {
  with_tool(() => check_all_or_nothing("{command} --front 2"))
}

test "of two runs at once into one folder, only one writes" with scenarios {
  with_tool(() => check_concurrent(command, "lists.csv --date 2028-01-01 --out out", busy: [
    "in progress",
  ]))
}
