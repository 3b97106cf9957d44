// The before-and-after statement that an applicant is sent. It gives other people's member numbers,
// and never their names.
import ./conversion { Conversion }
import ./queues { Applicant, Spot }

pub fn statement(converted: Conversion, applicant: Applicant) -> Text {
  var text = heading(converted, applicant)
  text.add("\nYour buildings\n")
  for spot in converted.spots[applicant] { text.add(building_lines(converted, spot)) }
  text + "\n" + explanation(converted, applicant)
}

fn heading(converted: Conversion, applicant: Applicant) -> Text {
  person = converted.register.people[applicant]
  changeover = converted.register.changeover
  paused_days = changeover.day_number() - person.joined.day_number() - person.credited_days

  var text = """
    Waiting list statement, {changeover}
    {person.name}, member {person.member}

    Your new rank: {converted.ranking.ranks[applicant] + 1} of {converted.ranking.order.size}
    Credited waiting time: {days(person.credited_days)} since {person.joined}
    """
  if paused_days > 0 { text.add(", not counting {days(paused_days)} on pause") }
  text.add("\n")
  if person.is_paused { text.add("Your membership is paused.\n") }
  text
}

fn days(count: Int) -> Text { count.with_noun("day", "days") }

fn building_lines(converted: Conversion, spot: Spot) -> Text {
  building = converted.register.buildings[spot.building]
  size = converted.register.queues.lists[spot.building].size
  new_place = converted.new_place(spot)
  var text = "  {building}: place {spot.at + 1} before, place {new_place + 1} now, of {size}\n"

  if converted.protected.get(spot) is some(place) {
    outcome = if place.is_kept() { "" } else { ", but gave way to other protected places" }
    text.add("    This place was protected{outcome}.\n")
  }

  for other in reverse converted.overtakers_at(spot) {
    text.add(
      "    Member {converted.register.people[other].member} was behind you, and is now ahead.\n"
    )
  }

  passed = converted.passed_at(spot)
  if passed > 0 {
    text.add("    You have moved ahead of {passed.with_noun("applicant", "applicants")}.\n")
  }

  text
}

fn explanation(converted: Conversion, applicant: Applicant) -> Text {
  if converted.spots[applicant].all(spot => converted.overtakers_at(spot).is_empty()) {
    return "Nobody has overtaken you.\n"
  }

  index = converted.contradictions[applicant] else panic("only a contradiction causes a reversal")
  size = converted.ranking.circles[index].size
  var text = """
    You have been overtaken because the old lists disagreed about the order of {size} applicants,
    including you (contradiction {index + 1}). No single order could keep all their places, so it was
    settled by credited waiting time and by keeping the number of reversals down.

    """
  if converted.has_holder[index] {
    text.add("In settling it, protected places were honoured first.\n")
  }

  text
}
