// Stray quotes get the run refused, and honest notes don't.
import server/scenarios { read_file, run_command, write_file }
import ./helpers { command, header, nobody_overtaken, printed, refusal, with_tool }

const stray_quote = `a quoted cell seems to hold other rows, so look for a stray "`

const noted_header = "building,position,member,name,joined,note\n"

test "two ditto marks in another column don't make applicants disappear" with scenarios {
  with_tool(() => {
    write_file(
      "lists.csv",
      """
        building,position,member,name,joined,note
        A,1,1,Ann,2020-01-01,"
        A,2,2,Bo,2020-01-02,by phone
        A,3,3,Cai,2020-01-03,"
        A,4,4,Dea,2020-01-04,
        """,
    )
    expect run_command(command) == refusal(["lists.csv:2: {stray_quote}"])
  })
}

test "ditto marks in several columns, or beside a mistyped date, lose no applicant" with scenarios {
  with_tool(() => {
    write_file(
      "lists.csv",
      """
        building,position,member,name,joined,street,town,phone
        Engen,1,1,Anne,2019-01-01,Algade 1,Valby,11111111
        Engen,2,2,Bo,2020-01-01,Bygade 2,",22222222
        Engen,3,3,Cai,2021-01-01,",","
        Engen,4,4,Dea,2022-01-01,Cvej 3,Vanløse,44444444
        """,
    )
    expect run_command(command) == refusal(["lists.csv:3: {stray_quote}"])

    write_file(
      "lists.csv",
      "{noted_header}Engen,1,1,Anne,2020-01-01,\"\nEngen,2,2,Bo,31/03/2020,\"\n",
    )
    expect run_command(command) == refusal(["lists.csv:2: {stray_quote}"])
    expect read_file("out/ranks.csv") is none
  })
}

test "ditto marks in several columns lose no pause or promise" with scenarios {
  (kind, text) = each(
    (
      "pauses",
      "member;from;to;reason;approved;note\n1;2020-01-01;2020-12-31;abroad;\";x\n2;2021-01-01;;\";\";\"\n",
    ),
    ("promises", "member,building,reason,meeting,note\n1,Engen,appeal,\",x\n2,Engen,\",\",\"\n"),
  )
  with_tool(() => {
    write_file("{kind}.csv", text)
    expect run_command("{command} --{kind} {kind}.csv") == refusal(["{kind}.csv:2: {stray_quote}"])
  })
}

test "with six columns, a row of several lines may hold four commas, but not five" with scenarios {
  with_tool(() => {
    write_file(
      "lists.csv",
      noted_header + """
        Engen,1,1,Anne,2019-01-01,
        "Afd. 12, Engen",1,2,Bo,2020-01-01,"Algade 1, 2. tv,
        2500 Valby, lift, no stairs"

        """,
    )
    expect run_command(command) == refusal(["lists.csv:3: {stray_quote}"])

    write_file(
      "lists.csv",
      noted_header + """
        Engen,1,1,Anne,2019-01-01,"Algade 1, 2. tv,
        2500 Valby, moved,2020-05-01"
        Engen,2,2,Bo,2020-01-01,"one, line, may, have, any, number, of, commas"

        """,
    )
    expect run_command(command)
      == printed("Ranked 2 applicants for 1 building.\n{nobody_overtaken}")
  })
}

test "a short row or a header that swallows a complete row is refused" with scenarios {
  with_tool(() => {
    write_file(
      "lists.csv",
      """
        building,position,member,name,joined,street,town,phone
        Engen,1,1,Anne,2019-01-01,Algade 1,Valby,11111111
        Engen,2,2,Bo,2020-01-01,Bygade 2,"
        Engen,3,3,Cai,2021-01-01,Cvej 3,",33333333

        """,
    )
    expect run_command(command) == refusal(["lists.csv:3: {stray_quote}"])

    write_file("lists.csv", "{header}Engen,1,1,Anne,2019-01-01\n")
    write_file("promises.csv", "member,reason,building,\"\n1,\",Engen,x\n")
    expect run_command("{command} --promises promises.csv")
      == refusal(["promises.csv:1: {stray_quote}"])
  })
}

test "in a buildings file, an address of two lines isn't taken for two rows" with scenarios {
  with_tool(() => {
    write_file("lists.csv", "{header}Engen,1,1,Anne,2019-01-01\n")
    write_file("buildings.csv", "building,address,flats\nEngen,\"Algade\nValby, DK\",4\n")
    expect run_command("{command} --buildings buildings.csv")
      == printed("Ranked 1 applicant for 1 building.\n{nobody_overtaken}")
  })
}
