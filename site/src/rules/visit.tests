import ./festival { play_out }

test "each evening counts its own runs, and a new one takes the next unused number" {
  var visit = Visit(10)
  expect visit.first_moment(Setup {}).cakes == Festival(10, Setup {}).cakes
  run_to_the_end(edit visit, 1)
  expect visit.run == RunId { evening_number: 1, number: 2 }

  _ = visit.begin_evening(20, Setup {})
  expect visit.run == RunId { evening_number: 2, number: 1 }

  again = visit.begin_run(1, Setup { sight: 2 })
  expect again.cakes == Festival(10, Setup {}).cakes and again.setup.sight == 2
  expect visit.run == RunId { evening_number: 1, number: 3 }

  expect visit.begin_evening(30, Setup {}).cakes == Festival(30, Setup {}).cakes
  expect visit.run == RunId { evening_number: 3, number: 1 }
}

fn run_to_the_end(edit visit: Visit, evening_number: Int) {
  var festival = visit.begin_run(evening_number, Setup {})
  play_out(edit festival)
  visit.finish(festival)
}

test "a run is set beside the latest of its own evening that had finished before it began" {
  var visit = Visit(10)
  run_to_the_end(edit visit, 1)
  expect visit.earlier is none

  run_to_the_end(edit visit, 1)
  expect visit.earlier?.id == RunId { evening_number: 1, number: 2 }

  _ = visit.begin_evening(20, Setup {})
  expect visit.earlier is none
  run_to_the_end(edit visit, 2)

  // The first of these is abandoned.
  for _ in 0..2 {
    _ = visit.begin_run(1, Setup {})
    expect visit.earlier?.id == RunId { evening_number: 1, number: 3 }
  }
}
