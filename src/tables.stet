// The CSV files of a result. Ranks, places and contradictions are numbered from 1 here.
import csv
import ./conversion { Conversion }
import ./queues { Applicant, Spot }

pub table Sheet | file_name: Str    | header: Str {
  ranks         | "ranks.csv"       | "rank,member,name,credited_days,paused,contradiction"
  choices       | "choices.csv"     | "member,building,old_place,new_place"
  reversals     | "reversals.csv"   | "building,overtaken_member,overtaken_name,by_member,by_name,contradiction"
  protections   | "protections.csv" | "member,building,old_place,new_place,reason,kept"
}

// Passes the file to `add` in pieces, since there can be millions of reversals.
pub fn write<E>(
  converted: Conversion,
  sheet: Sheet,
  separator: csv.Separator,
  add: fn([u8]) fails E,
) fails E {
  var out = Out { separator }
  out.write_exact(sheet.header.split(',').map(name => "{name}"))
  add("\u{feff}{out.take_text()}")  // Excel needs this mark to show æ, ø and å.

  for applicant in converted.ranking.order {
    match sheet {
      :ranks => write_rank(edit out, converted, applicant)
      :choices => write_choices(edit out, converted, applicant)
      :reversals => write_reversals(edit out, converted, applicant)
      :protections => write_protections(edit out, converted, applicant)
    }

    add(out.take_text())
  }
}

// The new system has to get each building exactly, but a person's name mustn't run as a formula in
// a spreadsheet. A csv.Writer guards all of a row's cells or none.
type Out { separator: csv.Separator, text: Text = "" }

fn Out.write_exact(edit self, cells: [Text]) { csv.add_exact_row(edit @text, cells, @separator) }

fn Out.write_guarded(edit self, cells: [Text]) {
  var writer = csv.Writer.for_people(@separator)
  writer.write_row(cells)
  @text.add(writer.take_text())
}

// Writes one row, of a cell that's exact and then others that are guarded.
fn Out.write_mixed(edit self, exact: Text, guarded: [Text]) {
  // The library only quotes whole rows. So each part is written as a row, and a separator takes the
  // place of the line ending between them.
  @write_exact([exact])
  @text.truncate(@text.size - "\r\n".size)
  @text.push(@separator)
  @write_guarded(guarded)
}

fn Out.take_text(edit self) -> Text { replace(edit @text, "") }

fn write_rank(edit out: Out, converted: Conversion, applicant: Applicant) {
  person = converted.register.people[applicant]
  out.write_guarded([
    "{converted.ranking.ranks[applicant] + 1}",
    "{person.member}",
    person.name,
    "{person.credited_days}",
    if person.is_paused { "yes" } else { "no" },
    contradiction_cell(converted, applicant),
  ])
}

fn write_choices(edit out: Out, converted: Conversion, applicant: Applicant) {
  for spot in converted.spots[applicant] {
    out.write_exact(choice_cells(converted, applicant, spot))
  }
}

fn write_protections(edit out: Out, converted: Conversion, applicant: Applicant) {
  for spot in converted.spots[applicant] {
    place = converted.protected.get(spot) else continue
    cells: List<Text> = [place.reason.name, if place.is_kept() { "yes" } else { "no" }]
    out.write_exact(choice_cells(converted, applicant, spot) + cells)
  }
}

fn choice_cells(converted: Conversion, applicant: Applicant, spot: Spot) -> List<Text> {
  [
    "{converted.register.people[applicant].member}",
    converted.register.buildings[spot.building],
    "{spot.at + 1}",
    "{converted.new_place(spot) + 1}",
  ]
}

fn write_reversals(edit out: Out, converted: Conversion, applicant: Applicant) {
  overtaken = converted.register.people[applicant]
  for spot in converted.spots[applicant] {
    for other in reverse converted.overtakers_at(spot) {
      overtaker = converted.register.people[other]
      out.write_mixed(converted.register.buildings[spot.building], [
        "{overtaken.member}",
        overtaken.name,
        "{overtaker.member}",
        overtaker.name,
        contradiction_cell(converted, applicant),
      ])
    }
  }
}

fn contradiction_cell(converted: Conversion, applicant: Applicant) -> Text {
  if converted.contradictions[applicant] is some(index) { "{index + 1}" } else { "" }
}
