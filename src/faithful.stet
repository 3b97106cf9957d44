// What it means for a register to say just what the rows say. Only claims use these terms.
import time { Date }
import unicode
import ./names
import ./people { Person }
import ./queues { Applicant }
import ./records { Entry, PauseEntry, PromiseEntry }
import ./register { Register }

// Whether the rows can all be true, apart from the places of any that are dropped.
pub spec fn can_be_queued(
  entries: [Entry],
  pauses: [PauseEntry],
  changeover: Date,
  drop_repeats: Bool,
) -> Bool {
  are_consistent(queued_rows(entries, drop_repeats), pauses, changeover)
    and (not drop_repeats or have_one_name_per_list(entries))
    and every entry in entries { entry.joined <= changeover }
}

// Whether the rows can all be true.
pub spec fn are_consistent(entries: [Entry], pauses: [PauseEntry], changeover: Date) -> Bool {
  (every entry in entries { entries.count_of(entry) == 1 and entry.joined <= changeover })
    and (every a in entries {
      every b in entries { a == b or not clash(a, b) }
    })
    and are_for_members(pauses, entries)
}

// Whether each pause is for someone who is on a list.
pub spec fn are_for_members(pauses: [PauseEntry], entries: [Entry]) -> Bool {
  every pause in pauses {
    any entry in entries { entry.member == pause.member }
  }
}

spec fn clash(a: Entry, b: Entry) -> Bool {
  is_for(a, b.building) and (a.member == b.member or a.position == b.position)
}

pub spec fn is_same_choice(a: Entry, b: Entry) -> Bool {
  a.member == b.member and is_for(a, b.building)
}

// Whether none of the member's rows for that building has a lower position, or has the same and was
// read first.
pub spec fn is_foremost(entries: [Entry], at: Int) -> Bool {
  0 <= at < entries.size and every i, other in entries {
    if is_same_choice(other, entries[at]) {
      entries[at].position < other.position or (entries[at].position == other.position and at <= i)
    }
  }
}

// The rows that have a place in a queue.
pub spec fn queued_rows(entries: [Entry], drop_repeats: Bool) -> [Entry] {
  if drop_repeats { kept_rows(entries) } else { entries }
}

pub spec fn kept_rows(entries: [Entry]) -> [Entry] {
  opaque
  range_list(0, entries.size).filter(at => is_foremost(entries, at)).map(at => entries[at])
}

pub spec fn dropped_rows(entries: [Entry]) -> [Entry] {
  opaque
  range_list(0, entries.size).filter(at => not is_foremost(entries, at)).map(at => entries[at])
}

pub spec fn have_one_name_per_list(entries: [Entry]) -> Bool {
  every a in entries {
    every b in entries {
      if is_same_choice(a, b) { is_same_name(a.name, b.name) }
    }
  }
}

// Whether no sign-up or pause begins in a year that's more than 100 below the changeover's.
pub spec fn have_possible_years(entries: [Entry], pauses: [PauseEntry], changeover: Date) -> Bool {
  (every entry in entries { changeover.year - entry.joined.year <= 100 })
    and every pause in pauses { changeover.year - pause.first.year <= 100 }
}

// Whether each entry is for one of these buildings.
pub spec fn are_listed(entries: [Entry], buildings: [Text]) -> Bool {
  every entry in entries {
    any name in buildings { is_for(entry, name) }
  }
}

// Whether each promise's member is on that building's list.
pub spec fn are_on_the_lists(promises: [PromiseEntry], entries: [Entry]) -> Bool {
  every promise in promises {
    any entry in entries {
      entry.member == promise.member and is_for(entry, promise.building)
    }
  }
}

// Each row is one promise, of the place that its member has in its building.
pub spec fn has_the_promises(register: Register, rows: [PromiseEntry]) -> Bool {
  lists = register.queues.lists
  register.promises.size == rows.size and every index, promise in register.promises {
    (row, building, at) = (rows[index], promise.spot.building, promise.spot.at)
    promise.origin == row.origin
      and building < min(lists.size, register.buildings.size)
      and is_same_name(register.buildings[building], row.building)
      and at < lists[building].size
      and lists[building][at] < register.people.size
      and register.people[lists[building][at]].member == row.member
  }
}

pub spec fn is_the_register(
  register: Register,
  entries: [Entry],
  pauses: [PauseEntry],
  changeover: Date,
  drop_repeats: Bool,
) -> Bool {
  (people, buildings, lists) = (register.people, register.buildings, register.queues.lists)
  queued = queued_rows(entries, drop_repeats)
  register.changeover == changeover
    and (if drop_repeats {
      register.dropped == dropped_rows(entries)
    } else {
      register.dropped.is_empty()
    })
    and are_the_members(people, entries)
    and are_by_seniority(people)
    and (every one in people { is_credited(one, entries, pauses, changeover) })
    and are_the_buildings(buildings, entries)
    and register.queues.applicant_count == people.size
    and lists.size == buildings.size
    and every building, list in lists { is_the_queue(list, buildings[building], people, queued) }
}

// Each member number in the entries is one person, and there's nobody else.
pub spec fn are_the_members(people: [Person], entries: [Entry]) -> Bool {
  people.all_distinct(one => one.member)
    and (every entry in entries {
      any one in people { one.member == entry.member }
    })
    and (every one in people {
      any entry in entries { one.member == entry.member }
    })
}

// Longer credited time comes first, and then the lower member number.
pub spec fn are_by_seniority(people: [Person]) -> Bool {
  every j in 0..people.size {
    every i in 0..j {
      people[i].credited_days > people[j].credited_days
        or (people[i].credited_days == people[j].credited_days
          and people[i].member < people[j].member)
    }
  }
}

// The person waits from their earliest sign-up, on every day that none of their own pauses covers.
pub spec fn is_credited(
  one: Person,
  entries: [Entry],
  pauses: [PauseEntry],
  changeover: Date,
) -> Bool {
  (any entry in entries { entry.member == one.member and entry.joined == one.joined })
    and (every entry in entries {
      if entry.member == one.member { one.joined <= entry.joined }
    })
    and one.credited_days == range_list(one.joined.day_number(), changeover.day_number())
      .count(day => not is_on_pause(one.member, pauses, day))
    and one.is_paused == is_on_pause(one.member, pauses, changeover.day_number())
}

pub spec fn is_on_pause(member: Int, pauses: [PauseEntry], day: Int) -> Bool {
  any pause in pauses {
    pause.member == member
      and pause.first.day_number() <= day
      and if pause.last is some(last) { day <= last.day_number() }
  }
}

// Each building in the entries has one queue, and there are no other queues.
pub spec fn are_the_buildings(buildings: [Text], entries: [Entry]) -> Bool {
  buildings.all_distinct(name => key_of(name))
    and (every entry in entries {
      any name in buildings { is_for(entry, name) }
    })
    and (every name in buildings {
      any entry in entries { entry.building == name }
    })
}

pub spec fn is_for(entry: Entry, building: Str) -> Bool { is_same_name(entry.building, building) }

pub spec fn is_same_name(a: Str, b: Str) -> Bool { key_of(a) == key_of(b) }

// What's left of a name when case, spacing and invisible characters don't count.
pub spec fn key_of(name: Str) -> Str {
  opaque
  unicode.name_key(names.as_seen(name))
}

// The queue has the members that the building's entries name, once each, in the order of their
// positions.
pub spec fn is_the_queue(
  list: [Applicant],
  building: Str,
  people: [Person],
  entries: [Entry],
) -> Bool {
  (every one in list { one < people.size })
    and list.all_distinct(one => one)
    and (every entry in entries {
      if is_for(entry, building) {
        any one in list { people[one].member == entry.member }
      }
    })
    and (every one in list {
      any entry in entries { is_entry_of(entry, people[one], building) }
    })
    and every j in 0..list.size {
      every i in 0..j {
        every front in entries {
          every back in entries {
            if is_entry_of(front, people[list[i]], building)
                and is_entry_of(back, people[list[j]], building) {
              front.position < back.position
            }
          }
        }
      }
    }
}

// This looks at all the rows, and doesn't ask which were dropped.
pub spec fn has_one_place_each(register: Register, entries: [Entry]) -> Bool {
  register.queues.lists.size == register.buildings.size
    and every building, list in register.queues.lists {
      goes_by_foremost_rows(list, register.buildings[building], register.people, entries)
    }
}

// The queue has the members that the building's entries name, once each, and each has a row that's
// ahead of all the rows of those behind them.
pub spec fn goes_by_foremost_rows(
  list: [Applicant],
  building: Str,
  people: [Person],
  entries: [Entry],
) -> Bool {
  (every one in list { one < people.size })
    and list.all_distinct(one => one)
    and (every entry in entries {
      if is_for(entry, building) {
        any one in list { people[one].member == entry.member }
      }
    })
    and every i in 0..list.size {
      any front in entries {
        is_entry_of(front, people[list[i]], building) and every j in i + 1..list.size {
          every back in entries {
            if is_entry_of(back, people[list[j]], building) { front.position < back.position }
          }
        }
      }
    }
}

pub spec fn is_entry_of(entry: Entry, one: Person, building: Str) -> Bool {
  entry.member == one.member and is_for(entry, building)
}
