// The option --buildings.
import server/scenarios { CommandResult, read_file, run_command, write_file }
import ./helpers { command, header, nobody_overtaken, printed, refusal, rows_of, with_tool }

const misspelled = """
  building,position,member,name,joined
  Solgården,1,1,Anne,2015-03-01
  Solgaarden,2,2,Bo,2016-03-31
  Solgården,3,3,Cai,2010-03-31
  """

test "a misspelled building is refused with --buildings, and is another without" with scenarios {
  with_tool(() => {
    write_file("lists.csv", misspelled)
    write_file("buildings.csv", "building\nSolgården\nEngen\n")
    expect run_command("{command} --buildings buildings.csv")
      == refusal([`lists.csv:3: building "Solgaarden" isn't in any buildings file`])
    expect read_file("out/ranks.csv") is none

    expect run_command(command)
      == printed("Ranked 3 applicants for 2 buildings.\n{nobody_overtaken}")
  })
}

test "buildings files count together, and change no spelling or count" with scenarios {
  with_tool(() => {
    write_file(
      "lists.csv",
      """
        building;position;member;name;joined
        Afd. 12, Engen;1;1;Anne;01-03-2015
        Afd. 12, Engen;2;2;Bo;31-03-2016
        Solgården;1;2;Bo;31-03-2016
        Solgården;2;1;Anne;01-03-2017
        """,
    )
    write_file("buildings.csv", "building\nAfd. 12,  Engen\n\nHavnen\n")
    write_file("more.csv", "flats,building\n40,SOLGÅRDEN\n12,Havnen\n")
    expect run_command("{command} --buildings buildings.csv --buildings more.csv") == printed("""
      Ranked 2 applicants for 2 buildings.
      Settled 1 contradiction among 2 applicants.
      1 applicant is overtaken, in 1 reversal. See reversals.csv.
      """)

    expect rows_of("reversals.csv") == ["Solgården;2;Bo;1;Anne;1"]
  })
}

test "a buildings file with only a header allows no building" with scenarios {
  with_tool(() => {
    write_file("lists.csv", "{header}Engen,1,1,Anne,2015-03-01\n")
    write_file("buildings.csv", "building\n")
    expect run_command("{command} --buildings buildings.csv")
      == refusal([`lists.csv:2: building "Engen" isn't in any buildings file`])
  })
}

test "a buildings file that's missing or has a mistake stops the run" with scenarios {
  with_tool(() => {
    expect run_command("{command} --buildings buildings.csv")
      == CommandResult { exit_code: 2, stderr: "onelist: buildings.csv: no such file or folder\n" }

    write_file("buildings.csv", "Engen\nHavnen\nSolgården\n")
    expect run_command("{command} --buildings buildings.csv")
      == refusal(["buildings.csv: the header lacks building"])
    expect read_file("out/ranks.csv") is none
  })
}
