// What the person who runs the command is told.
import ./conversion { Conversion }
import ./people { Person }
import ./records { Entry }

pub fn summary(converted: Conversion) -> Text {
  applicants = converted.register.people.size.with_noun("applicant", "applicants")
  buildings = converted.register.buildings.size.with_noun("building", "buildings")
  opening = "Ranked {applicants} for {buildings}."
  circles = converted.ranking.circles
  if circles.is_empty() {
    return "{opening}\nThe old lists allow a common order, so nobody is overtaken."
  }

  contradictions = circles.size.with_noun("contradiction", "contradictions")
  caught = circles.sum(members => members.size).with_commas()
  reversals = converted.reversal_count().with_noun("reversal", "reversals")
  overtaken = converted.spots
    .count(own => own.any(spot => not converted.overtakers_at(spot).is_empty()))
    .with_noun("applicant is", "applicants are")
  """
    {opening}
    Settled {contradictions} among {caught} applicants.
    {overtaken} overtaken, in {reversals}. See reversals.csv.
    """
}

pub fn protected_places(converted: Conversion) -> Text {
  kept = converted.protected.count((_, place) => place.is_kept())
  gave_way = converted.protected.size - kept
  "Protected places: {kept.with_commas()} kept, {gave_way.with_commas()} gave way."
}

pub fn repeated_rows(converted: Conversion) -> Text {
  "Repeated rows dropped: {converted.register.dropped.size.with_commas()}."
}

pub fn dropped_row(row: Entry) -> Text {
  "{row.origin}: dropped a repeated row of member {row.member} for {row.building}"
}

// Two names may be a marriage, or a mistyped number that has joined two people into one.
pub fn warnings(people: [Person]) -> List<Text> {
  people.filter(person => not person.other_names.is_empty()).map(person => {
    "member {person.member}, {person.name}, is also listed as {person.other_names.join(" and as ")}"
  })
}
