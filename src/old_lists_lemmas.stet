// Lemmas for the proof that the lists, and their queues, say what the rows say.
part of old_lists

// The rows can all be true just when their lists are sound.
pub proof fn can_be_queued_if_sound(
  lists: OldLists,
  entries: [Entry],
  changeover: Date,
  drop_repeats: Bool,
) {
  require lists.are_made_from(entries, drop_repeats)
  claim lists.are_sound(changeover) == faithful.can_be_queued(entries, [], changeover, drop_repeats)

  sound_lists_are_consistent(
    lists.by_building,
    faithful.queued_rows(entries, drop_repeats),
    changeover,
  )
}

proof fn sound_lists_are_consistent(lists: [List<Entry>], entries: [Entry], changeover: Date) {
  require are_the_lists(lists, entries)
  claim (every list in lists { is_sound(list, changeover) })
    == faithful.are_consistent(entries, [], changeover)

  prove every list in lists {
    list.all_distinct(entry => entry) == every entry in list { list.count_of(entry) == 1 }
  } by {
    distinct_counts(list)
  }
}

proof fn distinct_counts(list: [Entry]) {
  claim list.all_distinct(entry => entry) == every entry in list { list.count_of(entry) == 1 }

  prove every j in 0..list.size {
    every i in 0..j {
      if list[i] == list[j] { list.count_of(list[j]) >= 2 }
    }
  }
}

pub proof fn queues_are_faithful(
  lists: OldLists,
  buildings: [Text],
  queues: Queues,
  people: [Person],
  entries: [Entry],
  changeover: Date,
  drop_repeats: Bool,
) {
  spec queued = faithful.queued_rows(entries, drop_repeats)

  require lists.are_made_from(entries, drop_repeats), lists.are_sound(changeover)
  require are_numbered(queues, lists.by_building, people)
  require buildings == lists.by_building.map(list => list[0].building)

  claim faithful.are_the_buildings(buildings, entries)
  claim every building, list in queues.lists {
    faithful.is_the_queue(list, buildings[building], people, queued)
      and faithful.goes_by_foremost_rows(list, buildings[building], people, entries)
  }

  prove faithful.are_the_buildings(buildings, queued)
  prove every building, list in queues.lists {
    faithful.is_the_queue(list, buildings[building], people, queued)
  } by {
    numbering_keeps_queue(list, lists.by_building[building], people, queued, changeover)
  }
}

proof fn numbering_keeps_queue(
  list: [Applicant],
  own: [Entry],
  people: [Person],
  entries: [Entry],
  changeover: Date,
) {
  require is_one_list(own, entries), is_sound(own, changeover), list.size == own.size
  require every at, one in list { one < people.size and people[one].member == own[at].member }
  claim faithful.is_the_queue(list, own[0].building, people, entries)
}
