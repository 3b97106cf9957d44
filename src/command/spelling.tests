// How the names of buildings and people match, and how they're written.
import csv
import random
import server/scenarios { run_command, write_file }
import ./helpers {
  command, drop_warning, header, nobody_overtaken, printed, refusal, rows_of, run_dropping,
  statement_of, with_tool,
}

// Takes rows apart as the new system would, since their quoting is the library's choice.
fn cells_in(rows: [Text], separator: csv.Separator) -> List<List<Text>> {
  rows.flat_map(row => csv.rows(row, separator))
}

// A label of signs that mean something to CSV or to a spreadsheet.
fn odd_label(edit rng: random.Rng) -> Text {
  parts = ["=", "+", "-", "@", "'", "\"", ",", ";", "|", "\\", "55", "Å", "a b", "TRUE", "1-2"]
  List.filled_by(1 + rng.below(4), _ => parts[rng.below(parts.size)]).join("")
}

test "a no-break space in a building's name doesn't split its queue" with scenarios {
  with_tool(() => {
    write_file("lists.csv", "{header}Blok A,1,1,Ann,2020-01-01\nBlok\u{a0}A,2,2,Bo,2019-01-01\n")
    expect run_command(command).exit_code == 0
    expect rows_of("choices.csv") == ["1,Blok A,1,1", "2,Blok A,2,2"]
  })
}

test "two names for one member number give a warning" with scenarios {
  with_tool(() => {
    write_file("lists.csv", "{header}A,1,1,Ann,2020-01-01\nB,1,1,Bo,2021-01-01\n")
    expect run_command(command)
      == printed("Ranked 1 applicant for 2 buildings.\n{nobody_overtaken}", [
        "member 1, Bo, is also listed as Ann",
      ])
  })
}

test "names that only differ in spaces or invisible characters are one name" with scenarios {
  rows = """
    Engen,1,1,Åse Lund,2019-01-01
    Engen,2,2,Bo,2020-01-01
    Engen,3,1,Åse\u{a0}Lund,2019-01-01
    Engen,4,1,ÅSE  LUND,2019-01-01
    Engen,5,1,Åse Lu\u{200b}nd,2019-01-01
    """
  with_tool(() => {
    expect run_dropping("{rows}\nEngen,6,1,ÅseLund,2019-01-01") == refusal([
      "lists.csv:7: member 1, ÅseLund, is already on the list for Engen as Åse Lund, at lists.csv:2, so they may be two people",
    ])
    expect run_dropping(rows) == printed(
      "Ranked 2 applicants for 1 building.\n{nobody_overtaken}\nRepeated rows dropped: 3.",
      [4, 5, 6].map(line => drop_warning("lists.csv:{line}", 1, "Engen")),
    )

    // Of the names from the latest sign-up, this one sorts last.
    expect cells_in(rows_of("ranks.csv"), ',')[0][2] == "Åse\u{a0}Lund"
  })
}

test "a building that looks like a formula is written as it is, and a name isn't" with scenarios {
  (senior, engen) = ("+55 Seniorboliger", "Engen,+55 boliger")
  with_tool(() => {
    write_file(
      "lists.csv",
      """
        building;position;member;name;joined
        {senior};1;2;=Bo;2020-01-01
        {senior};2;1;Anne;2019-01-01
        {engen};1;2;=Bo;2020-01-01
        {engen};2;1;Anne;2019-01-01
        Havnen;1;1;Anne;2019-01-01
        Havnen;2;2;=Bo;2020-01-01
        """,
    )
    expect run_command("{command} --front 1") == printed("""
      Ranked 2 applicants for 3 buildings.
      Settled 1 contradiction among 2 applicants.
      1 applicant is overtaken, in 2 reversals. See reversals.csv.
      Protected places: 1 kept, 2 gave way.
      """)
    expect cells_in(rows_of("choices.csv"), ';').map(row => row[1])
      == [senior, engen, "Havnen", senior, engen, "Havnen"]
    expect cells_in(rows_of("protections.csv"), ';').map(row => row[1]) == ["Havnen", senior, engen]
    expect cells_in(rows_of("reversals.csv"), ';')
      == [[senior, "2", "'=Bo", "1", "Anne", "1"], [engen, "2", "'=Bo", "1", "Anne", "1"]]
  })
}

test "every building reads back as it was chosen, and every name with its guard" (seed: u64)
    with scenarios {
  var rng = random.new(seed)
  (building, ann, bo) = (odd_label(edit rng), odd_label(edit rng), odd_label(edit rng))
  separator = each<csv.Separator>(',', ';')

  // Two other lists have Bo first, so Ann is overtaken in the odd building.
  var list = csv.Writer.for_programs(separator)
  list.write_row(["building", "position", "member", "name", "joined"])
  for (name, first, second) in [(building[..], "1", "2"), ("X", "2", "1"), ("Y", "2", "1")] {
    list.write_row([name, first, "1", ann, "2020-01-01"])
    list.write_row([name, second, "2", bo, "2019-01-01"])
  }

  text = list.take_text()
  var sheet = csv.Writer.for_people(separator)
  sheet.write_row(["1", ann, "2", bo, "1"])
  guarded = csv.rows(sheet.take_text(), separator)[0]

  with_tool(() => {
    write_file("lists.csv", text)
    expect run_command("{command} --front 2").exit_code == 0
    expect statement_of(1).contains("\n  {building}: place 1 before")
    chosen: List<Text> = [building, building, "X", "X", "Y", "Y"]
    for name in ["choices.csv", "protections.csv"] {
      expect cells_in(rows_of(name), separator).map(row => row[1]).sorted() == chosen.sorted()
    }

    expect cells_in(rows_of("reversals.csv"), separator) == [chosen[..1] + guarded]
    expect cells_in(rows_of("ranks.csv"), separator).map(row => row[2]) == [guarded[3], guarded[1]]
  })
}
