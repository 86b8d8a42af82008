import ./hints { is_about }

test "the waits between walkers run evenly from 12 to 36 ticks" {
  waits = List.filled_by(50_000, walker => Luck(1).wait_after(walker))
  expect waits.min() == 12 and waits.max() == 36
  for wait in 12..=36 {
    expect is_about(4, waits.count(other => other == wait), waits.size)
  }
}

test "a coin is fair, and tells nothing about its owner's hint, their wait or any other coin" {
  fork = each(0..fork_count)
  var lefts = 0, agreements = [0; 7]
  for seed in 0..100 {
    luck = Luck(seed)
    for walker in 0..200 {
      draw = luck.hint_draw(walker)
      others = [
        draw.ticket < 50,
        draw.forks[fork].ticket < 50,
        draw.forks[fork].guess == :left,
        luck.wait_after(walker) < 24,
        luck.coin(walker, (fork + 1) % fork_count) == :left,
        luck.coin(walker + 1, fork) == :left,
        Luck(seed + 1).coin(walker, fork) == :left,
      ]

      is_left = luck.coin(walker, fork) == :left
      if is_left { lefts += 1 }
      for i, other in others {
        if other == is_left { agreements[i] += 1 }
      }
    }
  }

  expect is_about(50, lefts, 20_000)
  expect agreements.all(count => is_about(50, count, 20_000))
}
