// What the person who runs the command is told.
import ./conversion { Conversion }
import ./people { Person }
import ./records { Entry }
import ./register { Register }

// All that's printed once the result is written. An option has its line even if it did nothing.
pub fn summary(converted: Conversion, protects_places: Bool, drop_repeats: Bool) -> Text {
  var text = ranks_and_reversals(converted)
  if protects_places { text.add("\n{protected_places(converted)}") }
  if drop_repeats { text.add("\n{repeated_rows(converted)}") }
  text
}

fn ranks_and_reversals(converted: Conversion) -> Text {
  applicants = converted.register.people.size.with_noun("applicant", "applicants")
  buildings = converted.register.buildings.size.with_noun("building", "buildings")
  opening = "Ranked {applicants} for {buildings}."
  circles = converted.ranking.circles
  if circles.is_empty() {
    return "{opening}\nThe old lists allow a common order, so nobody is overtaken."
  }

  contradictions = circles.size.with_noun("contradiction", "contradictions")
  caught = circles.sum(members => members.size).with_commas()
  reversals = converted.reversal_count().with_noun("reversal", "reversals")
  overtaken = converted.spots
    .count(own => own.any(spot => not converted.overtakers_at(spot).is_empty()))
    .with_noun("applicant is", "applicants are")
  """
    {opening}
    Settled {contradictions} among {caught} applicants.
    {overtaken} overtaken, in {reversals}. See reversals.csv.
    """
}

fn protected_places(converted: Conversion) -> Text {
  kept = converted.protected.count((_, place) => place.is_kept())
  gave_way = converted.protected.size - kept
  "Protected places: {kept.with_commas()} kept, {gave_way.with_commas()} gave way."
}

fn repeated_rows(converted: Conversion) -> Text {
  "Repeated rows dropped: {converted.register.dropped.size.with_commas()}."
}

// All the warnings, which are given before the result is written.
pub fn warnings(register: Register) -> List<Text> {
  register.dropped.map(dropped_row) + register.people.filter_map(several_names)
}

fn dropped_row(row: Entry) -> Text {
  "{row.origin}: dropped a repeated row of member {row.member} for {row.building}"
}

// Two names may be a marriage, or a mistyped number that has joined two people into one.
fn several_names(person: Person) -> Text? {
  if person.other_names.is_empty() { return none }
  "member {person.member}, {person.name}, is also listed as {person.other_names.join(" and as ")}"
}
