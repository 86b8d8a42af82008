test "each evening counts its own runs, and a new one takes the next unused number" {
  var visit = Visit(10)
  _ = visit.begin_run(1, Setup {})
  expect visit.run == RunId { evening: 1, number: 2 }

  _ = visit.begin_evening(20, Setup {})
  expect visit.run == RunId { evening: 2, number: 1 }

  again = visit.begin_run(1, Setup { sight: 2 })
  expect again.cakes == Festival(10, Setup {}).cakes and again.setup.sight == 2
  expect visit.run == RunId { evening: 1, number: 3 }

  expect visit.begin_evening(30, Setup {}).cakes == Festival(30, Setup {}).cakes
  expect visit.run == RunId { evening: 3, number: 1 }
}
