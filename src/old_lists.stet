// Sorts the rows into each building's list, and makes queues of those.
part old_lists_lemmas

import time { Date }
import ./faithful
import ./names
import ./people { Person }
import ./queues { Applicant, Queues }
import ./records { Entry }
import ./repeats

// A dropped row only loses its place on a list. It's still a sign-up.
pub data OldLists {
  by_building: List<List<Entry>>,  // The rows that have a place.
  dropped: List<Entry> = [],
  name_problems: List<Text> = [],  // A line for each dropped row that may be another person's.
}

pub fn arrange(entries: [Entry], drop_repeats: Bool) -> OldLists {
  claim result.are_made_from(entries, drop_repeats)

  if not drop_repeats { return OldLists { by_building: lists_of(entries) } }
  repeats.Repeats { kept, dropped, problems } = repeats.find(entries)
  OldLists { by_building: lists_of(kept), dropped, name_problems: problems }
}

pub spec fn OldLists.are_made_from(self, entries: [Entry], drop_repeats: Bool) -> Bool {
  queued = faithful.queued_rows(entries, drop_repeats)
  are_the_lists(@by_building, queued)
    and are_the_foremost(queued, entries)
    and (every entry in entries { queued.has(entry) or @dropped.has(entry) })
    and (every entry in @dropped { entries.has(entry) })
    and if drop_repeats {
      @dropped == faithful.dropped_rows(entries)
        and @name_problems.is_empty() == faithful.have_one_name_per_list(entries)
    } else {
      @dropped.is_empty() and @name_problems.is_empty()
    }
}

// Whether the queued rows are among the entries, and no entry is ahead of its member's queued row.
pub spec fn are_the_foremost(queued: [Entry], entries: [Entry]) -> Bool {
  (every entry in queued { entries.has(entry) }) and every entry in entries {
    any own in queued {
      faithful.is_same_choice(own, entry) and own.position <= entry.position
    }
  }
}

// Whether there's one list for each of the entries' buildings.
pub spec fn are_the_lists(lists: [List<Entry>], entries: [Entry]) -> Bool {
  (every list in lists { is_one_list(list, entries) })
    and lists.all_distinct(list => faithful.key_of(list[0].building))
    and every entry in entries {
      any list in lists { faithful.is_for(entry, list[0].building) }
    }
}

// Each building's entries, sorted by position.
fn lists_of(entries: [Entry]) -> List<List<Entry>> {
  claim are_the_lists(result, entries)

  groups =
    entries.group_by(entry => names.key(entry.building)).entry_list().sorted_by(group => group.key)
  prove groups.all_distinct(group => group.key)
  prove every entry in entries { names.key(entry.building) returns _ }
  prove every group in groups {
    group.value.size > 0 and every entry in group.value {
      entries.has(entry) and faithful.key_of(entry.building) == group.key
    }
  }

  prove every entry in entries {
    any group in groups { group.key == faithful.key_of(entry.building) }
  }

  lists = groups.map(group => by_position(group.value))
  prove every at, list in lists {
    list.size > 0 and faithful.key_of(list[0].building) == groups[at].key
  }

  prove every list in lists { is_one_list(list, entries) }
  lists
}

fn by_position(own: [Entry]) -> List<Entry> {
  claim is_permutation(result, own) and is_by_position(result)

  own.sorted_by(entry => entry.position)
}

// Whether the list is all of one building's entries, sorted by position.
pub spec fn is_one_list(list: [Entry], entries: [Entry]) -> Bool {
  list.size > 0
    and is_by_position(list)
    and (every entry in list { list.count_of(entry) == entries.count_of(entry) })
    and (every entry in list {
      entries.has(entry) and faithful.is_for(entry, list[0].building)
    })
    and (every entry in entries {
      if faithful.is_for(entry, list[0].building) { list.has(entry) }
    })
}

pub spec fn is_by_position(list: [Entry]) -> Bool {
  every j in 0..list.size {
    every i in 0..j { list[i].position <= list[j].position }
  }
}

pub spec fn is_sound(list: [Entry], changeover: Date) -> Bool {
  has_no_clash(list) and every entry in list { entry.joined <= changeover }
}

pub spec fn has_no_clash(list: [Entry]) -> Bool {
  list.all_distinct(entry => entry.member) and list.all_distinct(entry => entry.position)
}

pub spec fn OldLists.are_sound(self, changeover: Date) -> Bool {
  (every list in @by_building { is_sound(list, changeover) })
    and @name_problems.is_empty()
    and every entry in @dropped { entry.joined <= changeover }
}

// Each building is spelled as in its front row.
pub fn OldLists.buildings(self) -> List<Text> { @by_building.map(list => list[0].building) }

// Replaces each entry with its member's index in `people`.
pub fn queues_of(lists: [List<Entry>], people: [Person]) -> Queues {
  proved require every list in lists { list.all_distinct(entry => entry.member) }
  claim are_numbered(result, lists, people)

  var applicants = Map<Int, Applicant>()
  for applicant, one in people {
    invariant every member, index in applicants {
      index < people.size and people[index].member == member
    }

    applicants[one.member] = applicant
  }

  numbered = lists.map(
    list => list.map(entry => applicants.get(entry.member) else panic("every member is a person"))
  )
  Queues(people.size, numbered)
}

// Whether every list keeps its members, in their order.
pub spec fn are_numbered(queues: Queues, lists: [List<Entry>], people: [Person]) -> Bool {
  queues.applicant_count == people.size
    and queues.lists.size == lists.size
    and every building, list in lists {
      queues.lists[building].size == list.size
        and every at, entry in list { people[queues.lists[building][at]].member == entry.member }
    }
}
