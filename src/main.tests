// These tests run the real main on a simulated machine.
import random
import server/scenarios {
  CommandResult, check_all_or_nothing, check_concurrent, read_file, run_command, write_file,
}
import ./model { Association }
import ./samples { clustered_queues, everyone, random_queues }
import ./turns_model { Bound, random_promises, take_turns }

// Ann, Bo and Cai form a circle. Dea is ahead of it, and Eli is behind it.
const lists = """
  building,position,member,name,joined
  Engen,1,4,Dea,2027-01-21
  Engen,2,1,Ann,2027-01-01
  Engen,3,2,Bo,2027-01-06
  Havnen,1,2,Bo,2027-01-06
  Havnen,2,3,Cai,2027-01-11
  Solgården,1,3,Cai,2027-01-11
  Solgården,2,1,Ann,2027-01-12
  Solgården,3,5,Eli,2026-12-01
  """

const command = "lists.csv --date 2027-01-31 --out out"
const header = "building,position,member,name,joined\n"

fn with_tool(scene: fn()) {
  scenarios.run(main, autostart: false, files: [("lists.csv", lists)], scene)
}

fn result_file(name: Str) -> Text {
  read_file("out/{name}") else panic("the result has no {name}")
}

// The lines of a CSV file of the result, without its header.
fn rows_of(name: Str) -> List<Text> { result_file(name).lines()[1..].map(line => "{line}") }

test "a circle is settled, and its one reversal is listed" with scenarios {
  with_tool(() => {
    expect run_command(command).exit_code == 0
    expect rows_of("ranks.csv") == [
      "1,4,Dea,10,no,", "2,1,Ann,30,no,1", "3,2,Bo,25,no,1", "4,3,Cai,20,no,1", "5,5,Eli,61,no,",
    ]
    expect rows_of("choices.csv") == [
      "4,Engen,1,1",
      "1,Engen,2,2",
      "1,Solgården,2,1",
      "2,Engen,3,3",
      "2,Havnen,1,1",
      "3,Havnen,2,2",
      "3,Solgården,1,2",
      "5,Solgården,3,3",
    ]
    expect result_file("reversals.csv")
      == "\u{feff}building,overtaken_member,overtaken_name,by_member,by_name,contradiction\r\n"
        + "Solgården,3,Cai,1,Ann,1\r\n"
  })
}

test "a pause changes who gives way" with scenarios {
  with_tool(() => {
    write_file("pauses.csv", "member,from,to\n1,2027-01-16,\n")
    expect run_command("{command} --pauses pauses.csv").exit_code == 0
    expect rows_of("ranks.csv")[3] == "4,1,Ann,15,yes,1"
    expect rows_of("reversals.csv") == ["Engen,1,Ann,2,Bo,1"]
  })
}

test "lists may be in several files, and the first chooses the separator" with scenarios {
  with_tool(() => {
    write_file("more.csv", "building;position;member;name;joined\nÅen;1;6;=Fie;30.01.2027\n")
    expect run_command("more.csv {command}").exit_code == 0
    expect result_file("ranks.csv")
      .starts_with("\u{feff}rank;member;name;credited_days;paused;contradiction\r\n")
    expect rows_of("ranks.csv")[5] == `"6";"6";"'=Fie";"1";"no";""`
  })
}

test "bad input is reported, and nothing is written" with scenarios {
  with_tool(() => {
    expect run_command("lists.csv --date 2027-01-20 --out out")
      == refusal(["lists.csv:2: joined is after the changeover on 2027-01-20"])
    expect run_command("nothing.csv {command}")
      == CommandResult { exit_code: 2, stderr: "onelist: nothing.csv: no such file or folder\n" }
    expect run_command("lists.csv --out out").exit_code == 2
    expect read_file("out/ranks.csv") is none
  })
}

test "a statement shows the places before and after, and says who overtook and why" with scenarios {
  with_tool(() => {
    write_file("pauses.csv", "member,from,to\n1,2027-01-16,\n")
    expect run_command("{command} --pauses pauses.csv").exit_code == 0
    expect statement_of(1) == """
      Waiting list statement, 2027-01-31
      Ann, member 1

      Your new rank: 4 of 5
      Credited waiting time: 15 days since 2027-01-01, not counting 15 days on pause
      Your membership is paused.

      Your buildings
        Engen: place 2 before, place 3 now, of 3
          Member 2 was behind you, and is now ahead.
        Solgården: place 2 before, place 2 now, of 3

      You have been overtaken because the old lists disagreed about the order of 3 applicants,
      including you (contradiction 1). No single order could keep all their places, so it was
      settled by credited waiting time and by keeping the number of reversals down.

      """
    expect statement_of(2) == """
      Waiting list statement, 2027-01-31
      Bo, member 2

      Your new rank: 2 of 5
      Credited waiting time: 25 days since 2027-01-06

      Your buildings
        Engen: place 3 before, place 2 now, of 3
          You have moved ahead of 1 applicant.
        Havnen: place 1 before, place 1 now, of 2

      Nobody has overtaken you.

      """
  })
}

test "the summary counts contradictions and reversals" with scenarios {
  with_tool(() => {
    expect run_command(command) == printed("""
      Ranked 5 applicants for 3 buildings.
      Settled 1 contradiction among 3 applicants.
      1 applicant is overtaken, in 1 reversal. See reversals.csv.
      """)
  })
}

test "two names for one member number give a warning" with scenarios {
  with_tool(() => {
    write_file("lists.csv", "{header}A,1,1,Ann,2020-01-01\nB,1,1,Bo,2021-01-01\n")
    expect run_command(command)
      == printed("Ranked 1 applicant for 2 buildings.\n{nobody_overtaken}", [
        "member 1, Bo, is also listed as Ann",
      ])
  })
}

test "lists with nobody on them give an empty result" with scenarios {
  with_tool(() => {
    write_file("lists.csv", header)
    expect run_command(command).stdout.starts_with("Ranked 0 applicants for 0 buildings.")
    expect rows_of("ranks.csv").is_empty()
  })
}

test "an earlier result is never written over" with scenarios {
  with_tool(() => {
    expect run_command(command).exit_code == 0
    before = rows_of("ranks.csv")
    again = run_command("lists.csv --date 2028-01-01 --out out")
    expect again.exit_code == 3 and again.stdout == "" and again.stderr.contains("exists")
    expect rows_of("ranks.csv") == before
  })
}

test "whatever fails, the result is whole or missing" with scenarios {
  with_tool(() => check_all_or_nothing(command))
}

test "of two runs at once into one folder, only one writes" with scenarios {
  with_tool(() => check_concurrent(command, "lists.csv --date 2028-01-01 --out out", busy: [
    "in progress",
  ]))
}

test "damaged input is converted or refused, and never crashes the program" (
  position: u16,
  new_byte: u8?,
) with scenarios {
  var input = copy lists.bytes
  index = Int(position) % input.size
  if new_byte is some(byte) { input[index] = byte } else { input.truncate(index) }
  with_tool(() => {
    write_file("lists.csv", input)
    outcome = run_command(command)
    expect outcome.exit_code <= 2
    expect (outcome.exit_code == 0) == (read_file("out/ranks.csv") is not none)
  })
}

test "contradictions are numbered by their most senior members, whatever their ranks"
    with scenarios {
  // Ann and Bo have waited longest, but stand behind Cai, Dea and Eli.
  rows = """
    A,1,3,Cai,2027-01-21
    A,2,4,Dea,2027-01-22
    A,3,5,Eli,2027-01-23
    A,4,1,Ann,2027-01-01
    A,5,2,Bo,2027-01-02
    B,1,5,Eli,2027-01-23
    B,2,3,Cai,2027-01-21
    C,1,2,Bo,2027-01-02
    C,2,1,Ann,2027-01-01
    """
  with_tool(() => {
    write_file("lists.csv", header + rows)
    expect run_command(command).stdout.lines()[1] == "Settled 2 contradictions among 5 applicants."
    expect rows_of("ranks.csv") == [
      "1,3,Cai,10,no,2", "2,4,Dea,9,no,2", "3,5,Eli,8,no,2", "4,1,Ann,30,no,1", "5,2,Bo,29,no,1",
    ]
    expect rows_of("reversals.csv") == ["B,5,Eli,3,Cai,2", "C,2,Bo,1,Ann,1"]
    expect statement_of(5).contains("of 3 applicants,\nincluding you (contradiction 2)")
    expect statement_of(2).contains("of 2 applicants,\nincluding you (contradiction 1)")
  })
}

fn statement_of(member: Int) -> Text { result_file("statements/{member}.txt") }

// The model doesn't search, so it takes the order from ranks.csv and works out all the rest.
fn expect_as_modeled(association: Association, options: Str = "", bound: Bound? = none) {
  write_file("lists.csv", association.list_files[0])
  write_file("more.csv", association.list_files[1])
  write_file("pauses.csv", association.pause_files[0])
  write_file("more-pauses.csv", association.pause_files[1])
  outcome = run_command("more.csv {command} --pauses pauses.csv --pauses more-pauses.csv {options}")
  expect outcome.exit_code == 0

  order = rows_of("ranks.csv").map(row => association.applicant_in(row))
  expect order.sorted() == everyone(association.members.size)

  expected = model.outcome(association, order, bound?.places else [])
  var said = CommandResult { stdout: expected.summary() }
  if bound is some(bindings) {
    expect bindings.is_obeyed_by(order)
    said.stdout += expected.protection_summary()
    expect rows_of("protections.csv") == expected.protection_rows()
  } else {
    expect read_file("out/protections.csv") is none
  }

  if options.contains("--drop-repeats") {
    dropped = model.dropped_rows([
      ("more.csv", association.list_files[1]),
      ("lists.csv", association.list_files[0]),
    ])
    said.stdout += "Repeated rows dropped: {dropped.size}.\n"
    said.stderr = warned(dropped.map(row => drop_warning(row.origin, row.member, row.building)))
  }

  expect outcome == said
  expect rows_of("ranks.csv") == expected.rank_rows()
  expect rows_of("choices.csv") == expected.choice_rows()
  expect rows_of("reversals.csv") == expected.reversal_rows()
  for applicant, member in association.members {
    expect statement_of(member.number) == expected.statement(applicant)
  }
}

test "all that's written agrees with a plain model" (seed: u64) with scenarios {
  with_tool(() => expect_as_modeled(model.association(seed, random_queues(seed, 20, 5, 12))))
}

test "it agrees with the model where there are several contradictions" (seed: u64) with scenarios {
  with_tool(() => expect_as_modeled(model.association(seed, clustered_queues(seed, 20, 5, 5))))
}

test "a no-break space in a building's name doesn't split its queue" with scenarios {
  with_tool(() => {
    write_file("lists.csv", "{header}Blok A,1,1,Ann,2020-01-01\nBlok\u{a0}A,2,2,Bo,2019-01-01\n")
    expect run_command(command).exit_code == 0
    expect rows_of("choices.csv") == ["1,Blok A,1,1", "2,Blok A,2,2"]
  })
}

test "blank rows and other columns don't get a list refused" with scenarios {
  text = each(
    ";;;;\nbuilding;position;member;name;joined\nA;1;1;Ann;2027-01-30\n",
    "{header}A,1,1,Ann,2027-01-30\n  \n,,\n",
    "building,position,member,name,joined,Phone,Phone\nA,1,1,Ann,2027-01-30,1,2\n",
    "building;position;member;name;joined;Street, no., floor, door, zip, town, country\n"
      + "A;1;1;Ann;2027-01-30;Engen, 1, 2, tv., 2100, København, DK\n",
  )
  with_tool(() => {
    write_file("lists.csv", text)
    expect run_command(command).stderr == ""
    expect rows_of("ranks.csv") == [if text.has(';') { "1;1;Ann;1;no;" } else { "1,1,Ann,1,no," }]
  })
}

test "two ditto marks in another column don't make applicants disappear" with scenarios {
  with_tool(() => {
    write_file(
      "lists.csv",
      """
        building,position,member,name,joined,note
        A,1,1,Ann,2020-01-01,"
        A,2,2,Bo,2020-01-02,by phone
        A,3,3,Cai,2020-01-03,"
        A,4,4,Dea,2020-01-04,
        """,
    )
    expect run_command(command) == refusal(["lists.csv:2: {stray_quote}"])
  })
}

// What the command gives when it refuses its input for these mistakes.
fn refusal(problems: [Text]) -> CommandResult {
  CommandResult { exit_code: 1, stderr: problems.map(problem => "onelist: {problem}\n").join("") }
}

test "a sign-up in an impossible year is refused" with scenarios {
  with_tool(() => {
    write_file("lists.csv", "{header}Engen,1,1,Anne,1985-03-01\nHavnen,1,2,Bo,0219-03-31\n")
    expect run_command("lists.csv --date 2027-02-01 --out out")
      == refusal(["lists.csv:3: joined is 0219-03-31, but the earliest year allowed is 1927"])

    rows = "Engen,1,1,Anne,30-12-1899\nEngen,2,2,Bo,1927-01-01\nEngen,3,3,Cai,31.12.1926\n"
    write_file("lists.csv", header + rows)
    expect run_command("lists.csv --date 2027-02-01 --out out") == refusal([
      "lists.csv:2: joined is 1899-12-30, but the earliest year allowed is 1927",
      "lists.csv:4: joined is 1926-12-31, but the earliest year allowed is 1927",
    ])
    expect read_file("out/ranks.csv") is none
  })
}

test "a pause from an impossible year is refused" with scenarios {
  with_tool(() => {
    write_file("lists.csv", "{header}Engen,1,1,Anne,1985-03-01\nHavnen,1,2,Bo,2019-03-31\n")
    write_file("pauses.csv", "member,from,to\n1,0220-01-01,2020-12-31\n")
    expect run_command("lists.csv --date 2027-02-01 --out out --pauses pauses.csv")
      == refusal(["pauses.csv:2: from is 0220-01-01, but the earliest year allowed is 1927"])
    expect read_file("out/ranks.csv") is none
  })
}

test "the earliest year is allowed, and a pause may reach far outside the wait" with scenarios {
  with_tool(() => {
    write_file("lists.csv", "{header}Engen,1,1,Anne,1927-01-01\nHavnen,1,2,Bo,2019-03-31\n")
    write_file("pauses.csv", "member,from,to\n2,1927-01-01,9999-12-31\n")
    expect run_command("lists.csv --date 2027-02-01 --out out --pauses pauses.csv")
      == printed("Ranked 2 applicants for 2 buildings.\n{nobody_overtaken}")

    expect rows_of("ranks.csv") == ["1,1,Anne,36556,no,", "2,2,Bo,0,yes,"]
  })
}

const misspelled = """
  building,position,member,name,joined
  Solgården,1,1,Anne,2015-03-01
  Solgaarden,2,2,Bo,2016-03-31
  Solgården,3,3,Cai,2010-03-31
  """

test "a misspelled building is refused with --buildings, and is another without" with scenarios {
  with_tool(() => {
    write_file("lists.csv", misspelled)
    write_file("buildings.csv", "building\nSolgården\nEngen\n")
    expect run_command("{command} --buildings buildings.csv")
      == refusal([`lists.csv:3: building "Solgaarden" isn't in any buildings file`])
    expect read_file("out/ranks.csv") is none

    expect run_command(command)
      == printed("Ranked 3 applicants for 2 buildings.\n{nobody_overtaken}")
  })
}

test "buildings files count together, and change no spelling or count" with scenarios {
  with_tool(() => {
    write_file(
      "lists.csv",
      """
        building;position;member;name;joined
        Afd. 12, Engen;1;1;Anne;01-03-2015
        Afd. 12, Engen;2;2;Bo;31-03-2016
        Solgården;1;2;Bo;31-03-2016
        Solgården;2;1;Anne;01-03-2017
        """,
    )
    write_file("buildings.csv", "building\nAfd. 12,  Engen\n\nHavnen\n")
    write_file("more.csv", "flats,building\n40,SOLGÅRDEN\n12,Havnen\n")
    expect run_command("{command} --buildings buildings.csv --buildings more.csv") == printed("""
      Ranked 2 applicants for 2 buildings.
      Settled 1 contradiction among 2 applicants.
      1 applicant is overtaken, in 1 reversal. See reversals.csv.
      """)

    expect rows_of("reversals.csv") == ["Solgården;2;Bo;1;Anne;1"]
  })
}

test "a buildings file with only a header allows no building" with scenarios {
  with_tool(() => {
    write_file("lists.csv", "{header}Engen,1,1,Anne,2015-03-01\n")
    write_file("buildings.csv", "building\n")
    expect run_command("{command} --buildings buildings.csv")
      == refusal([`lists.csv:2: building "Engen" isn't in any buildings file`])
  })
}

test "a buildings file that's missing or has a mistake stops the run" with scenarios {
  with_tool(() => {
    expect run_command("{command} --buildings buildings.csv")
      == CommandResult { exit_code: 2, stderr: "onelist: buildings.csv: no such file or folder\n" }

    write_file("buildings.csv", "Engen\nHavnen\nSolgården\n")
    expect run_command("{command} --buildings buildings.csv")
      == refusal(["buildings.csv: the header lacks building"])
    expect read_file("out/ranks.csv") is none
  })
}

test "with its buildings listed, an association still agrees with the model" (seed: u64)
    with scenarios {
  with_tool(() => {
    write_file("buildings.csv", "building\nb5\nb4\nb3\nb2\nb1\nb0\nB0\n")
    association = model.association(seed, random_queues(seed, 20, 5, 12))
    expect_as_modeled(association, "--buildings buildings.csv")
  })
}

const names = [
  "Anne", "Bo", "Cai", "Dea", "Eli", "Finn", "Gry", "Hans", "Ida", "Jens", "Kaj", "Lis", "Mie",
  "Nis",
]

// Writes each building's members, front first. Member 1 has waited longest, and then member 2.
fn write_queues(buildings: [(Str, List<Int>)]) {
  var text = "{header}"
  for (building, members) in buildings {
    for at, member in members {
      text.add("{building},{at + 1},{member},{names[member - 1]},{2005 + member}-03-01\n")
    }
  }

  write_file("lists.csv", text)
}

fn run_with_promises(rows: Str, options: Str = "") -> CommandResult {
  write_file("promises.csv", "member,building\n{rows}")
  run_command("{command} --promises promises.csv {options}")
}

// What the command gives when it writes a result.
fn printed(summary: Str, warnings: [Text] = []) -> CommandResult {
  CommandResult { stdout: "{summary}\n", stderr: warned(warnings) }
}

fn warned(warnings: [Text]) -> Text { warnings.map(one => "onelist: warning: {one}\n").join("") }

test "a promise is kept, though two other lists disagree" with scenarios {
  with_tool(() => {
    write_queues([("Engen", [1, 2]), ("Havnen", [2, 1]), ("Åen", [2, 1])])
    expect run_with_promises("1,Engen\n") == printed("""
      Ranked 2 applicants for 3 buildings.
      Settled 1 contradiction among 2 applicants.
      1 applicant is overtaken, in 2 reversals. See reversals.csv.
      Protected places: 1 kept, 0 gave way.
      """)
  })
}

test "front places take turns by credited time" with scenarios {
  with_tool(() => {
    write_queues([
      ("Engen", [1, 2]),
      ("Havnen", [2, 3, 1]),
      ("Solgården", [4, 3, 2]),
      ("Åen", [4, 3, 2]),
    ])
    expect run_command("{command} --front 1") == printed("""
      Ranked 4 applicants for 4 buildings.
      Settled 1 contradiction among 3 applicants.
      2 applicants are overtaken, in 4 reversals. See reversals.csv.
      Protected places: 3 kept, 1 gave way.
      """)
  })
}

test "promises come before front places, and a place that's both counts once" with scenarios {
  with_tool(() => {
    write_queues([("Engen", [1, 2, 3]), ("Havnen", [2, 1]), ("Åen", [2, 1])])
    expect run_with_promises("2,Havnen\n", "--front 1") == printed("""
      Ranked 3 applicants for 3 buildings.
      Settled 1 contradiction among 2 applicants.
      1 applicant is overtaken, in 1 reversal. See reversals.csv.
      Protected places: 2 kept, 1 gave way.
      """)
  })
}

test "second places give way to what the first places have bound" with scenarios {
  with_tool(() => {
    write_queues([
      ("Engen", [2, 3]),
      ("Havnen", [3, 1]),
      ("Solgården", [4, 1, 2]),
      ("Åen", [4, 1, 2]),
    ])
    expect run_command("{command} --front 2") == printed("""
      Ranked 4 applicants for 4 buildings.
      Settled 1 contradiction among 3 applicants.
      1 applicant is overtaken, in 2 reversals. See reversals.csv.
      Protected places: 6 kept, 2 gave way.
      """)
  })
}

test "a promise is kept in a large contradiction too" with scenarios {
  others = List.filled_by(13, at => at + 2)
  with_tool(() => {
    write_queues([
      ("Engen", List.filled_by(14, at => at + 1)),
      ("Havnen", others + [1]),
      ("Åen", others + [1]),
    ])
    expect run_with_promises("1,Engen\n") == printed("""
      Ranked 14 applicants for 3 buildings.
      Settled 1 contradiction among 14 applicants.
      13 applicants are overtaken, in 26 reversals. See reversals.csv.
      Protected places: 1 kept, 0 gave way.
      """)
  })
}

test "promises files count together, and a repeated promise counts once" with scenarios {
  with_tool(() => {
    write_file(
      "lists.csv",
      """
        building;position;member;name;joined
        Afd. 12, Engen;1;3;Cai;2008-03-01
        Afd. 12, Engen;2;1;Anne;2006-03-01
        Afd. 12, Engen;3;2;Bo;2007-03-01
        Solgården;1;1;Anne;2006-03-01
        Solgården;2;2;Bo;2007-03-01
        """,
    )
    write_file("more.csv", "building;note;member\nAfd. 12,  Engen;appeal;002\n\nSOLGÅRDEN;;1\n")
    expect run_with_promises("2,\"Afd. 12, Engen\"\n", "--promises more.csv --front 1")
      == printed("""
        Ranked 3 applicants for 2 buildings.
        {nobody_overtaken}
        Protected places: 3 kept, 0 gave way.
        """)
  })
}

test "promises that form a circle are refused, and no other is named" with scenarios {
  with_tool(() => {
    write_queues([("Engen", [4, 1, 2]), ("Havnen", [2, 3]), ("Solgården", [3, 1])])
    expect run_with_promises("4,Engen\n1,Engen\n2,Havnen\n3,Solgården\n") == refusal([
      "these promises form a circle, so they can't all be kept:",
      "promises.csv:4: member 2 must stay ahead of member 3 in Havnen",
      "promises.csv:5: member 3 must stay ahead of member 1 in Solgården",
      "promises.csv:3: member 1 must stay ahead of member 2 in Engen",
    ])
    expect read_file("out/ranks.csv") is none
  })
}

test "a promise whose member isn't on that list is refused, before any circle is" with scenarios {
  with_tool(() => {
    refused = refusal(["promises.csv:3: member 1 isn't on the list for Havnen"])
    write_queues([("Engen", [1, 2]), ("Havnen", [2])])
    expect run_with_promises("2,Havnen\n1,Havnen\n") == refused

    write_queues([("Engen", [1, 2]), ("Havnen", [2]), ("Åen", [2, 1])])
    expect run_with_promises("2,Åen\n1,Havnen\n1,Engen\n") == refused
    expect read_file("out/ranks.csv") is none
  })
}

test "--front is from 1 to 100, and a promises file has to exist" with scenarios {
  with_tool(() => {
    wrong = each("--front 0", "--front 101", "--front -1", "--front ten", "--promises none.csv")
    outcome = run_command("{command} {wrong}")
    expect outcome.exit_code == 2 and outcome.stdout == ""
    expect run_command("{command} --front 100").exit_code == 0
  })
}

test "protections.csv and the statements say which places were kept" with scenarios {
  with_tool(() => {
    write_queues([("Engen", [1, 2, 3]), ("Havnen", [2, 1]), ("Åen", [2, 1])])
    expect run_with_promises("2,Havnen\n", "--front 1").exit_code == 0
    expect result_file("protections.csv")
      == "\u{feff}member,building,old_place,new_place,reason,kept\r\n"
        + "2,Havnen,1,1,promise,yes\r\n2,Åen,1,1,front,yes\r\n1,Engen,1,2,front,no\r\n"
    expect statement_of(1).ends_with("""
      Your buildings
        Engen: place 1 before, place 2 now, of 3
          This place was protected, but gave way to other protected places.
          Member 2 was behind you, and is now ahead.
        Havnen: place 2 before, place 2 now, of 2
        Åen: place 2 before, place 2 now, of 2

      You have been overtaken because the old lists disagreed about the order of 2 applicants,
      including you (contradiction 1). No single order could keep all their places, so it was
      settled by credited waiting time and by keeping the number of reversals down.
      In settling it, protected places were honoured first.

      """)
    expect statement_of(2).contains("place 1 now, of 2\n    This place was protected.\n  Åen")
    expect not statement_of(3).contains("protected")
  })
}

test "a promises file with only a header protects nothing, and the result says so" with scenarios {
  with_tool(() => {
    expect run_with_promises("").stdout.ends_with("\nProtected places: 0 kept, 0 gave way.\n")
    expect rows_of("protections.csv").is_empty()
  })
}

test "with protected places, all that's written agrees with the model" (seed: u64) with scenarios {
  drawn = if seed % 2 == 0 {
    random_queues(seed, 20, 5, 12)
  } else {
    clustered_queues(seed, 20, 5, 5)
  }

  association = model.association(seed, drawn)
  (promise_count, front) = each((4, 0), (0, 2), (4, 3))
  promised = random_promises(seed, association.queues, promise_count)
  var options = ""
  if promise_count > 0 { options.add(" --promises promises.csv") }
  if front > 0 { options.add(" --front {front}") }
  with_tool(() => {
    write_file("promises.csv", association.promises_file(promised))
    expect_as_modeled(association, options, take_turns(association.queues, promised, front))
  })
}

test "whatever fails, a result with protected places is whole or missing" with scenarios {
  with_tool(() => check_all_or_nothing("{command} --front 2"))
}

fn run_dropping(rows: Str, options: Str = "") -> CommandResult {
  write_file("lists.csv", header + rows)
  run_command("lists.csv --date 2027-02-01 --out out --drop-repeats {options}")
}

fn drop_warning(origin: Str, member: Int, building: Str) -> Text {
  "{origin}: dropped a repeated row of member {member} for {building}"
}

const nobody_overtaken = "The old lists allow a common order, so nobody is overtaken."

test "a repeated row is dropped with --drop-repeats, and refused without" with scenarios {
  rows = "Engen,1,1,Anne,2006-03-01\nEngen,2,2,Bo,2007-03-01\nEngen,3,1,Anne,2012-03-01\n"
  with_tool(() => {
    write_file("lists.csv", header + rows)
    expect run_command("lists.csv --date 2027-02-01 --out out")
      == refusal(["lists.csv:4: member 1 is already on the list for Engen, at lists.csv:2"])

    expect run_dropping(rows)
      == printed(
        "Ranked 2 applicants for 1 building.\n{nobody_overtaken}\nRepeated rows dropped: 1.",
        ["lists.csv:4: dropped a repeated row of member 1 for Engen"],
      )

    expect rows_of("choices.csv") == ["1,Engen,1,1", "2,Engen,2,2"]
  })
}

test "the lowest position stays, and a dropped row's may be another member's" with scenarios {
  rows = """
    Engen,9,1,Anne,2012-03-01
    Engen,2,1,Anne,2006-03-01
    Engen,5,2,Bo,2007-03-01
    Engen,9,3,Cai,2008-03-01
    Havnen,1,2,Bo,2007-03-01
    Havnen,2,1,Anne,2006-03-01
    """
  with_tool(() => {
    expect run_dropping(rows)
      == printed(
        """
          Ranked 3 applicants for 2 buildings.
          Settled 1 contradiction among 2 applicants.
          1 applicant is overtaken, in 1 reversal. See reversals.csv.
          Repeated rows dropped: 1.
          """,
        [drop_warning("lists.csv:2", 1, "Engen")],
      )

    expect statement_of(3).contains("Engen: place 3 before, place 3 now, of 3\n")
  })
}

test "repeats are found across files, however numbers and buildings are written" with scenarios {
  more = """
    ENGEN,1,001,Anne,01.03.2006
    Engen,2,2,Bo,2007-03-01
    Engen,3,3,Cai,2008-03-01
    Engen,4,1,Anne,2012-03-01
    """
  with_tool(() => {
    write_file("more.csv", header + more)
    expect run_dropping("Engen,1,1,Anne,2006-03-01\nEngen,2,2,Bo,2007-03-01\n", "more.csv")
      == printed(
        "Ranked 3 applicants for 1 building.\n{nobody_overtaken}\nRepeated rows dropped: 3.",
        [
          drop_warning("more.csv:2", 1, "ENGEN"),
          drop_warning("more.csv:3", 2, "Engen"),
          drop_warning("more.csv:5", 1, "Engen"),
        ],
      )
  })
}

test "--front counts only the rows that stay" with scenarios {
  rows = """
    Engen,1,1,Anne,2006-03-01
    Engen,2,1,Anne,2006-03-01
    Engen,3,2,Bo,2007-03-01
    Engen,4,3,Cai,2008-03-01
    Havnen,1,4,Dea,2009-03-01
    Havnen,2,5,Eli,2010-03-01
    Havnen,3,3,Cai,2008-03-01
    Havnen,4,2,Bo,2007-03-01
    Åen,1,4,Dea,2009-03-01
    Åen,2,5,Eli,2010-03-01
    Åen,3,3,Cai,2008-03-01
    Åen,4,2,Bo,2007-03-01
    """
  with_tool(() => {
    expect run_dropping(rows, "--front 2")
      == printed(
        """
          Ranked 5 applicants for 3 buildings.
          Settled 1 contradiction among 2 applicants.
          1 applicant is overtaken, in 2 reversals. See reversals.csv.
          Protected places: 6 kept, 0 gave way.
          Repeated rows dropped: 1.
          """,
        [drop_warning("lists.csv:3", 1, "Engen")],
      )
  })
}

test "two names on one list are refused, since they may be two people" with scenarios {
  rows = "Engen,1,1,Anne,2006-03-01\nEngen,2,2,Bo,2007-03-01\nEngen,3,1,Cai,2008-03-01\n"
  with_tool(() => {
    expect run_dropping(rows) == refusal([
      "lists.csv:4: member 1, Cai, is already on the list for Engen as Anne, at lists.csv:2, so they may be two people",
    ])
    expect read_file("out/ranks.csv") is none
  })
}

test "two names on different lists still only give a warning" with scenarios {
  with_tool(() => {
    outcome = run_dropping("A,1,1,Ann,2020-01-01\nA,2,1,ANN,2022-01-01\nB,1,1,Bo,2021-01-01\n")
    expect outcome.exit_code == 0
    expect outcome.stderr
      == warned([drop_warning("lists.csv:3", 1, "A"), "member 1, ANN, is also listed as Bo"])
  })
}

test "two rows that stay may not share a position" with scenarios {
  rows = """
    Engen,1,1,Anne,2006-03-01
    Engen,2,2,Bo,2007-03-01
    Engen,2,3,Cai,2008-03-01
    Engen,3,1,Anne,2012-03-01
    """
  with_tool(() => {
    expect run_dropping(rows)
      == refusal(["lists.csv:4: position 2 in Engen is already taken, at lists.csv:3"])
  })
}

test "the summary says so when no row is dropped" with scenarios {
  rows = "Engen,1,1,Anne,2006-03-01\nEngen,2,2,Bo,2007-03-01\nHavnen,1,1,Anne,2006-03-01\n"
  with_tool(() => {
    expect run_dropping(rows) == printed(
      "Ranked 2 applicants for 2 buildings.\n{nobody_overtaken}\nRepeated rows dropped: 0."
    )
  })
}

test "each of many dropped rows has a warning, and their count has a comma" with scenarios {
  with_tool(() => {
    outcome = run_dropping("Engen,1,1,Anne,2006-03-01\n".repeat(1205))
    expect outcome.stdout.ends_with("\nRepeated rows dropped: 1,204.\n")
    expect outcome.stderr
      == warned(List.filled_by(1204, at => drop_warning("lists.csv:{at + 3}", 1, "Engen")))
  })
}

test "--drop-repeats takes no value" with scenarios {
  with_tool(() => {
    expect run_command("{command} --drop-repeats=no").exit_code == 2
    expect run_command("--drop-repeats {command}").exit_code == 0
  })
}

test "with repeated rows, all that's written agrees with the model" (seed: u64) with scenarios {
  association = model.association(seed, random_queues(seed, 20, 5, 12), max_repeats: 2)
  with_tool(() => expect_as_modeled(association, "--drop-repeats"))
}

test "with repeated rows and protected places, it agrees with the model too" (seed: u64)
    with scenarios {
  association = model.association(seed, random_queues(seed, 20, 5, 12), max_repeats: 2)
  promised = random_promises(seed, association.queues, 4)
  with_tool(() => {
    write_file("promises.csv", association.promises_file(promised))
    options = "--drop-repeats --promises promises.csv --front 3"
    expect_as_modeled(association, options, take_turns(association.queues, promised, 3))
  })
}

const stray_quote = `a quoted cell seems to hold other rows, so look for a stray "`
const noted_header = "building,position,member,name,joined,note\n"

test "ditto marks in several columns, or beside a mistyped date, lose no applicant" with scenarios {
  with_tool(() => {
    write_file(
      "lists.csv",
      """
        building,position,member,name,joined,street,town,phone
        Engen,1,1,Anne,2019-01-01,Algade 1,Valby,11111111
        Engen,2,2,Bo,2020-01-01,Bygade 2,",22222222
        Engen,3,3,Cai,2021-01-01,",","
        Engen,4,4,Dea,2022-01-01,Cvej 3,Vanløse,44444444
        """,
    )
    expect run_command(command) == refusal(["lists.csv:3: {stray_quote}"])

    write_file(
      "lists.csv",
      "{noted_header}Engen,1,1,Anne,2020-01-01,\"\nEngen,2,2,Bo,31/03/2020,\"\n",
    )
    expect run_command(command) == refusal(["lists.csv:2: {stray_quote}"])
    expect read_file("out/ranks.csv") is none
  })
}

test "ditto marks in several columns lose no pause or promise" with scenarios {
  (kind, text) = each(
    (
      "pauses",
      "member;from;to;reason;approved;note\n1;2020-01-01;2020-12-31;abroad;\";x\n2;2021-01-01;;\";\";\"\n",
    ),
    ("promises", "member,building,reason,meeting,note\n1,Engen,appeal,\",x\n2,Engen,\",\",\"\n"),
  )
  with_tool(() => {
    write_file("{kind}.csv", text)
    expect run_command("{command} --{kind} {kind}.csv") == refusal(["{kind}.csv:2: {stray_quote}"])
  })
}

test "with six columns, a row of several lines may hold four commas, but not five" with scenarios {
  with_tool(() => {
    write_file(
      "lists.csv",
      noted_header + """
        Engen,1,1,Anne,2019-01-01,
        "Afd. 12, Engen",1,2,Bo,2020-01-01,"Algade 1, 2. tv,
        2500 Valby, lift, no stairs"

        """,
    )
    expect run_command(command) == refusal(["lists.csv:3: {stray_quote}"])

    write_file(
      "lists.csv",
      noted_header + """
        Engen,1,1,Anne,2019-01-01,"Algade 1, 2. tv,
        2500 Valby, moved,2020-05-01"
        Engen,2,2,Bo,2020-01-01,"one, line, may, have, any, number, of, commas"

        """,
    )
    expect run_command(command)
      == printed("Ranked 2 applicants for 1 building.\n{nobody_overtaken}")
  })
}

// Takes rows apart as the new system would, since their quoting is the library's choice.
fn cells_in(rows: [Text], separator: csv.Separator) -> List<List<Text>> {
  rows.flat_map(row => csv.rows(row, separator))
}

test "a building that looks like a formula is written as it is, and a name isn't" with scenarios {
  (senior, engen) = ("+55 Seniorboliger", "Engen,+55 boliger")
  with_tool(() => {
    write_file(
      "lists.csv",
      """
        building;position;member;name;joined
        {senior};1;2;=Bo;2020-01-01
        {senior};2;1;Anne;2019-01-01
        {engen};1;2;=Bo;2020-01-01
        {engen};2;1;Anne;2019-01-01
        Havnen;1;1;Anne;2019-01-01
        Havnen;2;2;=Bo;2020-01-01
        """,
    )
    expect run_command("{command} --front 1") == printed("""
      Ranked 2 applicants for 3 buildings.
      Settled 1 contradiction among 2 applicants.
      1 applicant is overtaken, in 2 reversals. See reversals.csv.
      Protected places: 1 kept, 2 gave way.
      """)
    expect cells_in(rows_of("choices.csv"), ';').map(row => row[1])
      == [senior, engen, "Havnen", senior, engen, "Havnen"]
    expect cells_in(rows_of("protections.csv"), ';').map(row => row[1]) == ["Havnen", senior, engen]
    expect cells_in(rows_of("reversals.csv"), ';')
      == [[senior, "2", "'=Bo", "1", "Anne", "1"], [engen, "2", "'=Bo", "1", "Anne", "1"]]
  })
}

// A label of signs that mean something to CSV or to a spreadsheet.
fn odd_label(edit rng: random.Rng) -> Text {
  parts = ["=", "+", "-", "@", "'", "\"", ",", ";", "|", "\\", "55", "Å", "a b", "TRUE", "1-2"]
  List.filled_by(1 + rng.below(4), _ => parts[rng.below(parts.size)]).join("")
}

test "every building reads back as it was chosen, and every name with its guard" (seed: u64)
    with scenarios {
  var rng = random.new(seed)
  (building, ann, bo) = (odd_label(edit rng), odd_label(edit rng), odd_label(edit rng))
  separator = each<csv.Separator>(',', ';')

  // Two other lists have Bo first, so Ann is overtaken in the odd building.
  var list = csv.Writer.for_programs(separator)
  list.write_row(["building", "position", "member", "name", "joined"])
  for (name, first, second) in [(building[..], "1", "2"), ("X", "2", "1"), ("Y", "2", "1")] {
    list.write_row([name, first, "1", ann, "2020-01-01"])
    list.write_row([name, second, "2", bo, "2019-01-01"])
  }

  text = list.take_text()
  var sheet = csv.Writer.for_people(separator)
  sheet.write_row(["1", ann, "2", bo, "1"])
  guarded = csv.rows(sheet.take_text(), separator)[0]

  with_tool(() => {
    write_file("lists.csv", text)
    expect run_command("{command} --front 2").exit_code == 0
    expect statement_of(1).contains("\n  {building}: place 1 before")
    chosen: List<Text> = [building, building, "X", "X", "Y", "Y"]
    for name in ["choices.csv", "protections.csv"] {
      expect cells_in(rows_of(name), separator).map(row => row[1]).sorted() == chosen.sorted()
    }

    expect cells_in(rows_of("reversals.csv"), separator) == [chosen[..1] + guarded]
    expect cells_in(rows_of("ranks.csv"), separator).map(row => row[2]) == [guarded[3], guarded[1]]
  })
}

test "names that only differ in spaces or invisible characters are one name" with scenarios {
  rows = """
    Engen,1,1,Åse Lund,2019-01-01
    Engen,2,2,Bo,2020-01-01
    Engen,3,1,Åse\u{a0}Lund,2019-01-01
    Engen,4,1,ÅSE  LUND,2019-01-01
    Engen,5,1,Åse Lu\u{200b}nd,2019-01-01
    """
  with_tool(() => {
    expect run_dropping("{rows}\nEngen,6,1,ÅseLund,2019-01-01") == refusal([
      "lists.csv:7: member 1, ÅseLund, is already on the list for Engen as Åse Lund, at lists.csv:2, so they may be two people",
    ])
    expect run_dropping(rows) == printed(
      "Ranked 2 applicants for 1 building.\n{nobody_overtaken}\nRepeated rows dropped: 3.",
      [4, 5, 6].map(line => drop_warning("lists.csv:{line}", 1, "Engen")),
    )

    // Of the names from the latest sign-up, this one sorts last.
    expect cells_in(rows_of("ranks.csv"), ',')[0][2] == "Åse\u{a0}Lund"
  })
}

// Anne is first in Engen, and Bo in the other two.
fn two_against_one(anne_joined: Str) -> Text {
  """
    Engen,1,1,Anne,{anne_joined}
    Engen,2,2,Bo,2020-01-01
    Havnen,1,2,Bo,2020-01-01
    Havnen,2,1,Anne,{anne_joined}
    Solgården,1,2,Bo,2020-01-01
    Solgården,2,1,Anne,{anne_joined}

    """
}

const anne_goes_first = """
  Ranked 2 applicants for 3 buildings.
  Settled 1 contradiction among 2 applicants.
  1 applicant is overtaken, in 2 reversals. See reversals.csv.
  Protected places: 1 kept, 2 gave way.
  """

test "one paused day can decide whose front place has the first turn" with scenarios {
  paused = "lists.csv --date 2027-02-01 --pauses pauses.csv --front 1"
  with_tool(() => {
    write_file("lists.csv", header + two_against_one("2019-01-01"))

    // These take just the year that Anne has over Bo. The last begins after the changeover.
    write_file(
      "pauses.csv",
      "member,from,to\n1,2021-01-01,2021-08-31\n1,2021-06-01,2021-12-31\n1,2027-03-01,\n",
    )
    expect run_command("{paused} --out tied") == printed(anne_goes_first)

    write_file("pauses.csv", "member,from,to\n1,2021-01-01,2022-01-01\n")
    expect run_command("{paused} --out out") == printed("""
      Ranked 2 applicants for 3 buildings.
      Settled 1 contradiction among 2 applicants.
      1 applicant is overtaken, in 1 reversal. See reversals.csv.
      Protected places: 2 kept, 1 gave way.
      """)
  })
}

test "a dropped row's date can decide whose front place has the first turn" with scenarios {
  with_tool(() => {
    expect run_dropping(two_against_one("2021-01-01") + "Engen,3,1,Anne,2019-01-01\n", "--front 1")
      == printed("{anne_goes_first}\nRepeated rows dropped: 1.", [
        drop_warning("lists.csv:8", 1, "Engen"),
      ])
  })
}

test "a run that gave a warning leaves a result that a second run doesn't touch" with scenarios {
  once = "lists.csv --date 2027-02-01 --out out"
  files = ["ranks.csv", "choices.csv", "reversals.csv", "statements/7.txt"]
  with_tool(() => {
    write_file(
      "lists.csv",
      "{header}Engen,1,7,Anne Holm,2019-01-01\nHavnen,1,007,Anne Lund,2021-01-01\n",
    )
    expect run_command(once) == printed("Ranked 1 applicant for 2 buildings.\n{nobody_overtaken}", [
      "member 7, Anne Lund, is also listed as Anne Holm",
    ])

    before = files.map(result_file)
    again = run_command(once)
    expect again.exit_code == 3 and again.stdout == "" and again.stderr.contains("exists")
    expect files.map(result_file) == before
  })
}

test "a short row or a header that swallows a complete row is refused" with scenarios {
  with_tool(() => {
    write_file(
      "lists.csv",
      """
        building,position,member,name,joined,street,town,phone
        Engen,1,1,Anne,2019-01-01,Algade 1,Valby,11111111
        Engen,2,2,Bo,2020-01-01,Bygade 2,"
        Engen,3,3,Cai,2021-01-01,Cvej 3,",33333333

        """,
    )
    expect run_command(command) == refusal(["lists.csv:3: {stray_quote}"])

    write_file("lists.csv", "{header}Engen,1,1,Anne,2019-01-01\n")
    write_file("promises.csv", "member,reason,building,\"\n1,\",Engen,x\n")
    expect run_command("{command} --promises promises.csv")
      == refusal(["promises.csv:1: {stray_quote}"])
  })
}

test "in a buildings file, an address of two lines isn't taken for two rows" with scenarios {
  with_tool(() => {
    write_file("lists.csv", "{header}Engen,1,1,Anne,2019-01-01\n")
    write_file("buildings.csv", "building,address,flats\nEngen,\"Algade\nValby, DK\",4\n")
    expect run_command("{command} --buildings buildings.csv")
      == printed("Ranked 1 applicant for 1 building.\n{nobody_overtaken}")
  })
}
