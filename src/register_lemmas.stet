// Lemmas for the proof that the register says what the rows say.
part of register

import ./people

proof fn sound_lists_are_consistent(lists: [List<Entry>], entries: [Entry], changeover: Date) {
  require every list in lists { is_one_list(list, entries) }
  require every entry in entries {
    any list in lists { faithful.is_for(entry, list[0].building) }
  }

  claim (every list in lists { is_sound(list, changeover) })
    == faithful.are_consistent(entries, [], changeover)

  prove every list in lists {
    list.all_distinct(entry => entry) == every entry in list { list.count_of(entry) == 1 }
  } by {
    distinct_counts(list)
  }
}

proof fn distinct_counts(list: [Entry]) {
  claim list.all_distinct(entry => entry) == every entry in list { list.count_of(entry) == 1 }

  prove every j in 0..list.size {
    every i in 0..j {
      if list[i] == list[j] { list.count_of(list[j]) >= 2 }
    }
  }
}

proof fn numbering_keeps_queue(
  list: [Applicant],
  own: [Entry],
  people: [Person],
  entries: [Entry],
  changeover: Date,
) {
  require is_one_list(own, entries), is_sound(own, changeover), list.size == own.size
  require every at, one in list { one < people.size and people[one].member == own[at].member }
  claim faithful.is_the_queue(list, own[0].building, people, entries)
}

proof fn dropping_keeps_queue(
  list: [Applicant],
  building: Str,
  people: [Person],
  queued: [Entry],
  entries: [Entry],
) {
  require faithful.is_the_queue(list, building, people, queued)
  require every entry in queued { entries.has(entry) }
  require every entry in entries {
    any own in queued {
      faithful.is_same_choice(own, entry) and own.position <= entry.position
    }
  }

  claim faithful.goes_by_foremost_rows(list, building, people, entries)
}
