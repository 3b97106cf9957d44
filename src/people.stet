// Joins the rows by member number, and credits each person with their waiting time.
import time { Date }
import ./faithful
import ./names
import ./records { Entry, PauseEntry }
import ./waiting { Pause }

pub data Person {
  member: Int,
  name: Text,
  other_names: List<Text>,  // Other names that the lists give this member number.
  joined: Date,
  credited_days: Int,
  is_paused: Bool,  // On the day of the changeover.
}

pub fn people_of(entries: [Entry], pauses: [PauseEntry], changeover: Date) -> List<Person> {
  claim faithful.are_the_members(result, entries)
  claim faithful.are_by_seniority(result)
  claim every one in result { faithful.is_credited(one, entries, pauses, changeover) }

  pauses_by_member = pauses.group_by(pause => pause.member)
  entries_by_member = entries.group_by(entry => entry.member)
  var people = List<Person>()
  for member, own in entries_by_member {
    invariant people.all_distinct(one => one.member)
    invariant every one in people { not _rest.has(one.member) }
    invariant every entry in entries {
      _rest.has(entry.member) or any one in people { one.member == entry.member }
    }

    invariant every one in people { faithful.is_credited(one, entries, pauses, changeover) }

    prove own == entries.filter(entry => entry.member == member)
    one = person(own, pauses_by_member.get(member) else [], changeover)
    proof own_rows_suffice(one, entries, pauses, changeover)
    people.push(one)
  }

  people.sort_by(one => (-one.credited_days, one.member))
  people
}

// `own` is all of one member's entries, and `own_pauses` is all of their pauses.
fn person(own: [Entry], own_pauses: [PauseEntry], changeover: Date) -> Person {
  proved require own.size > 0, every entry in own { entry.member == own[0].member }
  proved require every pause in own_pauses { pause.member == own[0].member }
  claim result.member == own[0].member
  claim faithful.is_credited(result, own, own_pauses, changeover)

  by_date = own.sorted_by(entry => (entry.joined, entry.name))
  (earliest, latest) = (by_date[0], by_date[by_date.size - 1])

  var spellings = Set.of([names.key(latest.name)]), other_names = List<Text>()
  for entry in by_date {
    if spellings.add(names.key(entry.name)) { other_names.push(entry.name) }
  }

  today = changeover.day_number()
  pauses = own_pauses.map(pause => Pause {
    first: pause.first.day_number(),
    last: pause.last.map(day => day.day_number()),
  })

  Person {
    member: latest.member,
    name: latest.name,
    other_names,
    joined: earliest.joined,
    credited_days: waiting.credited_days(earliest.joined.day_number(), today, pauses),
    is_paused: waiting.is_paused(pauses, today),
  }
}

// Other members' rows have no say in a person's credit.
proof fn own_rows_suffice(one: Person, entries: [Entry], pauses: [PauseEntry], changeover: Date) {
  spec own_entries = entries.filter(entry => entry.member == one.member)
  spec own_pauses = pauses.filter(pause => pause.member == one.member)

  require faithful.is_credited(one, own_entries, own_pauses, changeover)

  claim faithful.is_credited(one, entries, pauses, changeover)

  prove every day: Int {
    faithful.is_on_pause(one.member, own_pauses, day)
      == faithful.is_on_pause(one.member, pauses, day)
  }
}

pub proof fn credit_is_limited(
  one: Person,
  entries: [Entry],
  pauses: [PauseEntry],
  changeover: Date,
) {
  require faithful.is_credited(one, entries, pauses, changeover)
  require faithful.have_possible_years(entries, pauses, changeover)
  claim one.credited_days <= 101 * 366
}
