// What the command reads, and which files and dates it refuses.
import server/scenarios { CommandResult, read_file, run_command, write_file }
import ./helpers {
  command, header, lists, nobody_overtaken, printed, refusal, result_file, rows_of, with_tool,
}

test "lists may be in several files, and the first chooses the separator" with scenarios {
  with_tool(() => {
    write_file("more.csv", "building;position;member;name;joined\nÅen;1;6;=Fie;30.01.2027\n")
    expect run_command("more.csv {command}").exit_code == 0
    expect result_file("ranks.csv")
      .starts_with("\u{feff}rank;member;name;credited_days;paused;contradiction\r\n")
    expect rows_of("ranks.csv")[5] == `"6";"6";"'=Fie";"1";"no";""`
  })
}

test "blank rows and other columns don't get a list refused" with scenarios {
  text = each(
    ";;;;\nbuilding;position;member;name;joined\nA;1;1;Ann;2027-01-30\n",
    "{header}A,1,1,Ann,2027-01-30\n  \n,,\n",
    "building,position,member,name,joined,Phone,Phone\nA,1,1,Ann,2027-01-30,1,2\n",
    "building;position;member;name;joined;Street, no., floor, door, zip, town, country\n"
      + "A;1;1;Ann;2027-01-30;Engen, 1, 2, tv., 2100, København, DK\n",
  )
  with_tool(() => {
    write_file("lists.csv", text)
    expect run_command(command).stderr == ""
    expect rows_of("ranks.csv") == [if text.has(';') { "1;1;Ann;1;no;" } else { "1,1,Ann,1,no," }]
  })
}

test "bad input is reported, and nothing is written" with scenarios {
  with_tool(() => {
    expect run_command("lists.csv --date 2027-01-20 --out out")
      == refusal(["lists.csv:2: joined is after the changeover on 2027-01-20"])
    expect run_command("nothing.csv {command}")
      == CommandResult { exit_code: 2, stderr: "onelist: nothing.csv: no such file or folder\n" }
    expect run_command("lists.csv --out out").exit_code == 2
    expect read_file("out/ranks.csv") is none
  })
}

test "damaged input is converted or refused, and never crashes the program" (
  position: u16,
  new_byte: u8?,
) with scenarios {
  var input = copy lists.bytes
  index = Int(position) % input.size
  if new_byte is some(byte) { input[index] = byte } else { input.truncate(index) }
  with_tool(() => {
    write_file("lists.csv", input)
    outcome = run_command(command)
    expect outcome.exit_code <= 2
    expect (outcome.exit_code == 0) == (read_file("out/ranks.csv") is not none)
  })
}

test "a sign-up in an impossible year is refused" with scenarios {
  with_tool(() => {
    write_file("lists.csv", "{header}Engen,1,1,Anne,1985-03-01\nHavnen,1,2,Bo,0219-03-31\n")
    expect run_command("lists.csv --date 2027-02-01 --out out")
      == refusal(["lists.csv:3: joined is 0219-03-31, but the earliest year allowed is 1927"])

    rows = "Engen,1,1,Anne,30-12-1899\nEngen,2,2,Bo,1927-01-01\nEngen,3,3,Cai,31.12.1926\n"
    write_file("lists.csv", header + rows)
    expect run_command("lists.csv --date 2027-02-01 --out out") == refusal([
      "lists.csv:2: joined is 1899-12-30, but the earliest year allowed is 1927",
      "lists.csv:4: joined is 1926-12-31, but the earliest year allowed is 1927",
    ])
    expect read_file("out/ranks.csv") is none
  })
}

test "a pause from an impossible year is refused" with scenarios {
  with_tool(() => {
    write_file("lists.csv", "{header}Engen,1,1,Anne,1985-03-01\nHavnen,1,2,Bo,2019-03-31\n")
    write_file("pauses.csv", "member,from,to\n1,0220-01-01,2020-12-31\n")
    expect run_command("lists.csv --date 2027-02-01 --out out --pauses pauses.csv")
      == refusal(["pauses.csv:2: from is 0220-01-01, but the earliest year allowed is 1927"])
    expect read_file("out/ranks.csv") is none
  })
}

test "the earliest year is allowed, and a pause may reach far outside the wait" with scenarios {
  with_tool(() => {
    write_file("lists.csv", "{header}Engen,1,1,Anne,1927-01-01\nHavnen,1,2,Bo,2019-03-31\n")
    write_file("pauses.csv", "member,from,to\n2,1927-01-01,9999-12-31\n")
    expect run_command("lists.csv --date 2027-02-01 --out out --pauses pauses.csv")
      == printed("Ranked 2 applicants for 2 buildings.\n{nobody_overtaken}")

    expect rows_of("ranks.csv") == ["1,1,Anne,36556,no,", "2,2,Bo,0,yes,"]
  })
}
