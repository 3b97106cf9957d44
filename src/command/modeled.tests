// Compares all that the command writes with a plain model, on generated associations.
import server/scenarios { CommandResult, read_file, run_command, write_file }
import ../model { Association }
import ../samples { clustered_queues, everyone, random_queues }
import ../turns_model { Bound, random_promises, take_turns }
import ./helpers { command, drop_warning, rows_of, statement_of, warned, with_tool }

// The model doesn't search, so it takes the order from ranks.csv and works out all the rest.
fn expect_as_modeled(association: Association, options: Str = "", bound: Bound? = none) {
  write_file("lists.csv", association.list_files[0])
  write_file("more.csv", association.list_files[1])
  write_file("pauses.csv", association.pause_files[0])
  write_file("more-pauses.csv", association.pause_files[1])
  outcome = run_command("more.csv {command} --pauses pauses.csv --pauses more-pauses.csv {options}")
  expect outcome.exit_code == 0

  order = rows_of("ranks.csv").map(row => association.applicant_in(row))
  expect order.sorted() == everyone(association.members.size)

  expected = model.outcome(association, order, bound?.places else [])
  var said = CommandResult { stdout: expected.summary() }
  if bound is some(bindings) {
    expect bindings.is_obeyed_by(order)
    said.stdout += expected.protection_summary()
    expect rows_of("protections.csv") == expected.protection_rows()
  } else {
    expect read_file("out/protections.csv") is none
  }

  if options.contains("--drop-repeats") {
    dropped = model.dropped_rows([
      ("more.csv", association.list_files[1]),
      ("lists.csv", association.list_files[0]),
    ])
    said.stdout += "Repeated rows dropped: {dropped.size}.\n"
    said.stderr = warned(dropped.map(row => drop_warning(row.origin, row.member, row.building)))
  }

  expect outcome == said
  expect rows_of("ranks.csv") == expected.rank_rows()
  expect rows_of("choices.csv") == expected.choice_rows()
  expect rows_of("reversals.csv") == expected.reversal_rows()
  for applicant, member in association.members {
    expect statement_of(member.number) == expected.statement(applicant)
  }
}

test "all that's written agrees with a plain model" (seed: u64) with scenarios {
  with_tool(() => expect_as_modeled(model.association(seed, random_queues(seed, 20, 5, 12))))
}

test "it agrees with the model where there are several contradictions" (seed: u64) with scenarios {
  with_tool(() => expect_as_modeled(model.association(seed, clustered_queues(seed, 20, 5, 5))))
}

test "with its buildings listed, an association still agrees with the model" (seed: u64)
    with scenarios {
  with_tool(() => {
    write_file("buildings.csv", "building\nb5\nb4\nb3\nb2\nb1\nb0\nB0\n")
    association = model.association(seed, random_queues(seed, 20, 5, 12))
    expect_as_modeled(association, "--buildings buildings.csv")
  })
}

test "with protected places, all that's written agrees with the model" (seed: u64) with scenarios {
  drawn = if seed % 2 == 0 {
    random_queues(seed, 20, 5, 12)
  } else {
    clustered_queues(seed, 20, 5, 5)
  }

  association = model.association(seed, drawn)
  (promise_count, front) = each((4, 0), (0, 2), (4, 3))
  promised = random_promises(seed, association.queues, promise_count)
  var options = ""
  if promise_count > 0 { options.add(" --promises promises.csv") }
  if front > 0 { options.add(" --front {front}") }
  with_tool(() => {
    write_file("promises.csv", association.promises_file(promised))
    expect_as_modeled(association, options, take_turns(association.queues, promised, front))
  })
}

test "with repeated rows, all that's written agrees with the model" (seed: u64) with scenarios {
  association = model.association(seed, random_queues(seed, 20, 5, 12), max_repeats: 2)
  with_tool(() => expect_as_modeled(association, "--drop-repeats"))
}

test "with repeated rows and protected places, it agrees with the model too" (seed: u64)
    with scenarios {
  association = model.association(seed, random_queues(seed, 20, 5, 12), max_repeats: 2)
  promised = random_promises(seed, association.queues, 4)
  with_tool(() => {
    write_file("promises.csv", association.promises_file(promised))
    options = "--drop-repeats --promises promises.csv --front 3"
    expect_as_modeled(association, options, take_turns(association.queues, promised, 3))
  })
}
