// A generated association, and a slow, plain model of what the command writes for it. It calls none
// of the program's code. Days are counted from the changeover, which is day 0.
import random
import time { Date }
import ./queues { Applicant, Queues, Spot }
import ./samples { contradictions_in, reversals }
import ./turns_model { Place }

pub data Member { number: Int, joined: Int, credited_days: Int, is_paused: Bool }

// `members` is in order of seniority, and `queues` has indexes in it.
pub data Association {
  list_files: List<Text>,
  pause_files: List<Text>,
  members: List<Member>,
  queues: Queues,
}

fn date(day: Int) -> Date {
  Date { year: 2027, month: 1, day: 31 }.plus_days(day) else panic("a day near the changeover")
}

// Gives the people in `drawn` sign-ups and pauses, within so few days that ties and overlaps are
// common. Positions have gaps, and the rows are spread over two files in any order. A place has up
// to `max_repeats` more rows, each with its own sign-up, at its position or further back.
pub fn association(seed: u64, drawn: Queues, max_repeats: Size = 0) -> Association {
  var rng = random.new(seed), members = List<Member>()
  var list_rows = List<Text>(), pause_rows = List<Text>()
  lists = drawn.lists.filter(list => not list.is_empty()).map(list => list.map(member_number))
  for number in member_number(0)..member_number(drawn.applicant_count) {
    var signups = List<Int>()
    for building, list in lists {
      at = list.find(number) else continue
      for repeat in 0..=rng.below(max_repeats + 1) {
        day = -rng.below(15)
        position = at * 5 + if repeat == 0 { 0 } else { [0, 1, 5, 12][rng.below(4)] }
        signups.push(day)
        list_rows.push("B{building},{position},{number},N{number},{date(day)}")
      }
    }

    joined = signups.min() else continue
    var paused = Set<Int>()
    for _ in 0..rng.below(4) {
      first = rng.below(20) - 17
      (last, is_open) = (first + rng.below(5), rng.below(5) == 0)
      pause_rows.push("{number},{date(first)},{if is_open { "" } else { "{date(last)}" }}")
      for day in first..=(if is_open { 0 } else { last }) { paused.add(day) }
    }

    credited_days = -joined - paused.count(day => joined <= day < 0)
    members.push(Member { number, joined, credited_days, is_paused: paused.has(0) })
  }

  // The sort is stable, so equal credit leaves the lower member number first.
  members.sort_by(member => -member.credited_days)
  Association {
    list_files: two_files("building,position,member,name,joined", list_rows, edit rng),
    pause_files: two_files("member,from,to", pause_rows, edit rng),
    queues: Queues(
      members.size,
      lists.map(list => list.map(number => applicant_of(members, number))),
    ),
    members,
  }
}

// These pass 100, so that their order as numbers isn't their order as text.
fn member_number(person: Applicant) -> Int { person + 90 }

fn applicant_of(members: [Member], number: Int) -> Applicant {
  members.find_where(member => member.number == number) else panic("{number} is on no list")
}

fn two_files(header: Str, take rows: List<Text>, edit rng: random.Rng) -> List<Text> {
  rng.shuffle(edit rows)
  cut = rng.below(rows.size + 1)
  ["{header}\n{rows[..cut].join("\n")}", "{header}\n{rows[cut..].join("\n")}"]
}

pub fn Association.promises_file(self, promised: [Spot]) -> Text {
  rows = promised.map(spot => {
    "b{spot.building},0{@members[@queues.lists[spot.building][spot.at]].number}\n"
  })

  "building,member\n" + rows.join("")
}

pub data ListRow { origin: Text, building: Text, position: Int, member: Int }

// The rows that --drop-repeats drops from these (name, text) files, as they're read.
pub fn dropped_rows(files: [(Str, Str)]) -> List<ListRow> {
  var rows = List<ListRow>(), dropped = List<ListRow>()
  for (name, text) in files {
    for at, line in text.lines()[1..] {
      cells = line.split(',').list()
      rows.push(ListRow {
        origin: "{name}:{at + 2}",
        building: cells[0],
        position: cells[1].to_int() else panic("no position in {line}"),
        member: cells[2].to_int() else panic("no member in {line}"),
      })
    }
  }

  for at, row in rows {
    has_lower = rows.any(other => have_one_place(other, row) and other.position < row.position)
    has_earlier =
      rows[..at].any(other => have_one_place(other, row) and other.position == row.position)
    if has_lower or has_earlier { dropped.push(row) }
  }

  dropped
}

fn have_one_place(a: ListRow, b: ListRow) -> Bool {
  a.member == b.member and a.building == b.building
}

// The applicant whom a row of ranks.csv is about.
pub fn Association.applicant_in(self, row: Str) -> Applicant {
  applicant_of(@members, row.split(',').list()[1].to_int() else panic("no member in {row}"))
}

pub type Outcome {
  members: List<Member>,
  queues: Queues,
  order: List<Applicant>,
  circles: List<List<Applicant>>,
  protected: List<Place>,
}

pub fn outcome(given: Association, order: [Applicant], protected: [Place]) -> Outcome {
  circles = contradictions_in(given.queues)
  Outcome { members: given.members, queues: given.queues, order, circles, protected }
}

// One applicant's line in one building. Places count from 1.
data Choice {
  building: Text,
  size: Int,
  before: Int,
  now: Int,
  overtakers: List<Int>,
  passed: Int,
  protection: Place?,
}

fn Outcome.choices(self, applicant: Applicant) -> List<Choice> {
  earlier = @order[..@order.find(applicant) else panic("no rank")]
  var found = List<Choice>()
  for building, list in @queues.lists {
    at = list.find(applicant) else continue
    found.push(Choice {
      building: "B{building}",
      size: list.size,
      before: at + 1,
      now: list.count(other => earlier.has(other)) + 1,
      overtakers: earlier
        .filter(other => list[at..].has(other))
        .map(other => @members[other].number),
      passed: list[..at].count(other => not earlier.has(other)),
      protection: @protected.first_where(place => place.spot == Spot { building, at }),
    })
  }

  found
}

fn Outcome.circle_cell(self, applicant: Applicant) -> Text {
  if @circles.find_where(circle => circle.has(applicant)) is some(at) { "{at + 1}" } else { "" }
}

pub fn Outcome.rank_rows(self) -> List<Text> {
  List.filled_by(@order.size, at => {
    one = @members[@order[at]]
    paused = if one.is_paused { "yes" } else { "no" }
    "{at + 1},{one.number},N{one.number},{one.credited_days},{paused},{@circle_cell(@order[at])}"
  })
}

pub fn Outcome.choice_rows(self) -> List<Text> {
  @order.flat_map(applicant => @choices(applicant).map(choice => {
    "{@members[applicant].number},{choice.building},{choice.before},{choice.now}"
  }))
}

// A place counts as kept here if nobody overtakes it, whatever happened at its turn.
pub fn Outcome.protection_rows(self) -> List<Text> {
  @order.flat_map(applicant => @choices(applicant).filter_map(choice => {
    reason = if (try choice.protection).is_promise { "promise" } else { "front" }
    kept = if choice.overtakers.is_empty() { "yes" } else { "no" }
    "{@members[applicant].number},{choice.building},{choice.before},{choice.now},{reason},{kept}"
  }))
}

pub fn Outcome.protection_summary(self) -> Text {
  rows = @protection_rows()
  (kept, gave_way) =
    (rows.count(row => row.ends_with("yes")), rows.count(row => row.ends_with("no")))
  "Protected places: {kept} kept, {gave_way} gave way.\n"
}

pub fn Outcome.reversal_rows(self) -> List<Text> {
  var rows = List<Text>()
  for applicant in @order {
    number = @members[applicant].number
    for choice in @choices(applicant) {
      for by in choice.overtakers {
        rows.push("{choice.building},{number},N{number},{by},N{by},{@circle_cell(applicant)}")
      }
    }
  }

  rows
}

pub fn Outcome.summary(self) -> Text {
  opening =
    "Ranked {@order.size.with_noun("applicant")} for {@queues.lists.size.with_noun("building")}."
  pairs = reversals(@queues, @order)
  if pairs.is_empty() {
    return "{opening}\nThe old lists allow a common order, so nobody is overtaken.\n"
  }

  caught = @order.count(applicant => @circle_cell(applicant) != "")
  overtaken = Set.of(pairs.map(pair => pair.0)).size.with_noun("applicant is", "applicants are")
  """
    {opening}
    Settled {@circles.size.with_noun("contradiction")} among {caught} applicants.
    {overtaken} overtaken, in {pairs.size.with_noun("reversal")}. See reversals.csv.

    """
}

pub fn Outcome.statement(self, applicant: Applicant) -> Text {
  one = @members[applicant]
  paused_days = -one.joined - one.credited_days
  var text = "Waiting list statement, {date(0)}\nN{one.number}, member {one.number}\n\n"
  text.add("Your new rank: {(@order.find(applicant) else panic("no rank")) + 1} of {@order.size}\n")
  text.add("Credited waiting time: {one.credited_days.with_noun("day")} since {date(one.joined)}")
  if paused_days > 0 {
    text.add(", not counting {paused_days.with_noun("day")} on pause")
  }

  if one.is_paused { text.add("\nYour membership is paused.") }

  text.add("\n\nYour buildings\n")
  for choice in @choices(applicant) {
    text.add("  {choice.building}: place {choice.before} before, ")
    text.add("place {choice.now} now, of {choice.size}\n")
    if choice.protection is some(place) {
      text.add(
        if place.gives_way_to.is_empty() {
          "    This place was protected.\n"
        } else {
          "    This place was protected, but gave way to other protected places.\n"
        }
      )
    }

    for by in choice.overtakers {
      text.add("    Member {by} was behind you, and is now ahead.\n")
    }

    if choice.passed > 0 {
      text.add("    You have moved ahead of {choice.passed.with_noun("applicant")}.\n")
    }
  }

  if @choices(applicant).all(choice => choice.overtakers.is_empty()) {
    return text + "\nNobody has overtaken you.\n"
  }

  size = @circles.filter(circle => circle.has(applicant)).sum(circle => circle.size)
  text += """

    You have been overtaken because the old lists disagreed about the order of {size} applicants,
    including you (contradiction {@circle_cell(applicant)}). No single order could keep all their places, so it was
    settled by credited waiting time and by keeping the number of reversals down.

    """
  holders = @protected.map(place => @queues.lists[place.spot.building][place.spot.at])
  if holders.any(holder => @circle_cell(holder) == @circle_cell(applicant)) {
    text.add("In settling it, protected places were honoured first.\n")
  }

  text
}
