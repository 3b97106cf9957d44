// The options --promises and --front.
import server/scenarios { CommandResult, read_file, run_command, write_file }
import ./helpers {
  command, drop_warning, header, nobody_overtaken, printed, refusal, result_file, rows_of,
  run_dropping, statement_of, with_tool,
}

const names = [
  "Anne", "Bo", "Cai", "Dea", "Eli", "Finn", "Gry", "Hans", "Ida", "Jens", "Kaj", "Lis", "Mie",
  "Nis",
]

// Writes each building's members, front first. Member 1 has waited longest, and then member 2.
fn write_queues(buildings: [(Str, List<Int>)]) {
  var text = "{header}"
  for (building, members) in buildings {
    for at, member in members {
      text.add("{building},{at + 1},{member},{names[member - 1]},{2005 + member}-03-01\n")
    }
  }

  write_file("lists.csv", text)
}

fn run_with_promises(rows: Str, options: Str = "") -> CommandResult {
  write_file("promises.csv", "member,building\n{rows}")
  run_command("{command} --promises promises.csv {options}")
}

// Anne is first in Engen, and Bo in the other two.
fn two_against_one(anne_joined: Str) -> Text {
  """
    Engen,1,1,Anne,{anne_joined}
    Engen,2,2,Bo,2020-01-01
    Havnen,1,2,Bo,2020-01-01
    Havnen,2,1,Anne,{anne_joined}
    Solgården,1,2,Bo,2020-01-01
    Solgården,2,1,Anne,{anne_joined}

    """
}

const anne_goes_first = """
  Ranked 2 applicants for 3 buildings.
  Settled 1 contradiction among 2 applicants.
  1 applicant is overtaken, in 2 reversals. See reversals.csv.
  Protected places: 1 kept, 2 gave way.
  """

test "a promise is kept, though two other lists disagree" with scenarios {
  with_tool(() => {
    write_queues([("Engen", [1, 2]), ("Havnen", [2, 1]), ("Åen", [2, 1])])
    expect run_with_promises("1,Engen\n") == printed("""
      Ranked 2 applicants for 3 buildings.
      Settled 1 contradiction among 2 applicants.
      1 applicant is overtaken, in 2 reversals. See reversals.csv.
      Protected places: 1 kept, 0 gave way.
      """)
  })
}

test "a promise is kept in a large contradiction too" with scenarios {
  others = List.filled_by(13, at => at + 2)
  with_tool(() => {
    write_queues([
      ("Engen", List.filled_by(14, at => at + 1)),
      ("Havnen", others + [1]),
      ("Åen", others + [1]),
    ])
    expect run_with_promises("1,Engen\n") == printed("""
      Ranked 14 applicants for 3 buildings.
      Settled 1 contradiction among 14 applicants.
      13 applicants are overtaken, in 26 reversals. See reversals.csv.
      Protected places: 1 kept, 0 gave way.
      """)
  })
}

test "promises files count together, and a repeated promise counts once" with scenarios {
  with_tool(() => {
    write_file(
      "lists.csv",
      """
        building;position;member;name;joined
        Afd. 12, Engen;1;3;Cai;2008-03-01
        Afd. 12, Engen;2;1;Anne;2006-03-01
        Afd. 12, Engen;3;2;Bo;2007-03-01
        Solgården;1;1;Anne;2006-03-01
        Solgården;2;2;Bo;2007-03-01
        """,
    )
    write_file("more.csv", "building;note;member\nAfd. 12,  Engen;appeal;002\n\nSOLGÅRDEN;;1\n")
    expect run_with_promises("2,\"Afd. 12, Engen\"\n", "--promises more.csv --front 1")
      == printed("""
        Ranked 3 applicants for 2 buildings.
        {nobody_overtaken}
        Protected places: 3 kept, 0 gave way.
        """)
  })
}

test "a promises file with only a header protects nothing, and the result says so" with scenarios {
  with_tool(() => {
    expect run_with_promises("").stdout.ends_with("\nProtected places: 0 kept, 0 gave way.\n")
    expect rows_of("protections.csv").is_empty()
  })
}

test "promises that form a circle are refused, and no other is named" with scenarios {
  with_tool(() => {
    write_queues([("Engen", [4, 1, 2]), ("Havnen", [2, 3]), ("Solgården", [3, 1])])
    expect run_with_promises("4,Engen\n1,Engen\n2,Havnen\n3,Solgården\n") == refusal([
      "these promises form a circle, so they can't all be kept:",
      "promises.csv:4: member 2 must stay ahead of member 3 in Havnen",
      "promises.csv:5: member 3 must stay ahead of member 1 in Solgården",
      "promises.csv:3: member 1 must stay ahead of member 2 in Engen",
    ])
    expect read_file("out/ranks.csv") is none
  })
}

test "a promise whose member isn't on that list is refused, before any circle is" with scenarios {
  with_tool(() => {
    refused = refusal(["promises.csv:3: member 1 isn't on the list for Havnen"])
    write_queues([("Engen", [1, 2]), ("Havnen", [2])])
    expect run_with_promises("2,Havnen\n1,Havnen\n") == refused

    write_queues([("Engen", [1, 2]), ("Havnen", [2]), ("Åen", [2, 1])])
    expect run_with_promises("2,Åen\n1,Havnen\n1,Engen\n") == refused
    expect read_file("out/ranks.csv") is none
  })
}

test "--front is from 1 to 100, and a promises file has to exist" with scenarios {
  with_tool(() => {
    wrong = each("--front 0", "--front 101", "--front -1", "--front ten", "--promises none.csv")
    outcome = run_command("{command} {wrong}")
    expect outcome.exit_code == 2 and outcome.stdout == ""
    expect run_command("{command} --front 100").exit_code == 0
  })
}

test "front places take turns by credited time" with scenarios {
  with_tool(() => {
    write_queues([
      ("Engen", [1, 2]),
      ("Havnen", [2, 3, 1]),
      ("Solgården", [4, 3, 2]),
      ("Åen", [4, 3, 2]),
    ])
    expect run_command("{command} --front 1") == printed("""
      Ranked 4 applicants for 4 buildings.
      Settled 1 contradiction among 3 applicants.
      2 applicants are overtaken, in 4 reversals. See reversals.csv.
      Protected places: 3 kept, 1 gave way.
      """)
  })
}

test "promises come before front places, and a place that's both counts once" with scenarios {
  with_tool(() => {
    write_queues([("Engen", [1, 2, 3]), ("Havnen", [2, 1]), ("Åen", [2, 1])])
    expect run_with_promises("2,Havnen\n", "--front 1") == printed("""
      Ranked 3 applicants for 3 buildings.
      Settled 1 contradiction among 2 applicants.
      1 applicant is overtaken, in 1 reversal. See reversals.csv.
      Protected places: 2 kept, 1 gave way.
      """)
  })
}

test "second places give way to what the first places have bound" with scenarios {
  with_tool(() => {
    write_queues([
      ("Engen", [2, 3]),
      ("Havnen", [3, 1]),
      ("Solgården", [4, 1, 2]),
      ("Åen", [4, 1, 2]),
    ])
    expect run_command("{command} --front 2") == printed("""
      Ranked 4 applicants for 4 buildings.
      Settled 1 contradiction among 3 applicants.
      1 applicant is overtaken, in 2 reversals. See reversals.csv.
      Protected places: 6 kept, 2 gave way.
      """)
  })
}

test "one paused day can decide whose front place has the first turn" with scenarios {
  paused = "lists.csv --date 2027-02-01 --pauses pauses.csv --front 1"
  with_tool(() => {
    write_file("lists.csv", header + two_against_one("2019-01-01"))

    // These take just the year that Anne has over Bo. The last begins after the changeover.
    write_file(
      "pauses.csv",
      "member,from,to\n1,2021-01-01,2021-08-31\n1,2021-06-01,2021-12-31\n1,2027-03-01,\n",
    )
    expect run_command("{paused} --out tied") == printed(anne_goes_first)

    write_file("pauses.csv", "member,from,to\n1,2021-01-01,2022-01-01\n")
    expect run_command("{paused} --out out") == printed("""
      Ranked 2 applicants for 3 buildings.
      Settled 1 contradiction among 2 applicants.
      1 applicant is overtaken, in 1 reversal. See reversals.csv.
      Protected places: 2 kept, 1 gave way.
      """)
  })
}

test "a dropped row's date can decide whose front place has the first turn" with scenarios {
  with_tool(() => {
    expect run_dropping(two_against_one("2021-01-01") + "Engen,3,1,Anne,2019-01-01\n", "--front 1")
      == printed("{anne_goes_first}\nRepeated rows dropped: 1.", [
        drop_warning("lists.csv:8", 1, "Engen"),
      ])
  })
}

test "protections.csv and the statements say which places were kept" with scenarios {
  with_tool(() => {
    write_queues([("Engen", [1, 2, 3]), ("Havnen", [2, 1]), ("Åen", [2, 1])])
    expect run_with_promises("2,Havnen\n", "--front 1").exit_code == 0
    expect result_file("protections.csv")
      == "\u{feff}member,building,old_place,new_place,reason,kept\r\n"
        + "2,Havnen,1,1,promise,yes\r\n2,Åen,1,1,front,yes\r\n1,Engen,1,2,front,no\r\n"
    expect statement_of(1).ends_with("""
      Your buildings
        Engen: place 1 before, place 2 now, of 3
          This place was protected, but gave way to other protected places.
          Member 2 was behind you, and is now ahead.
        Havnen: place 2 before, place 2 now, of 2
        Åen: place 2 before, place 2 now, of 2

      You have been overtaken because the old lists disagreed about the order of 2 applicants,
      including you (contradiction 1). No single order could keep all their places, so it was
      settled by credited waiting time and by keeping the number of reversals down.
      In settling it, protected places were honoured first.

      """)
    expect statement_of(2).contains("place 1 now, of 2\n    This place was protected.\n  Åen")
    expect not statement_of(3).contains("protected")
  })
}
