import ../rules/luck { opening_seed }
import ../rules/setup { Setup }

fn most_stars(seed: Int) -> Int {
  var festival = Festival(seed, Setup {})
  while not festival.is_over() {
    festival.step()
    expect fireworks(festival, F32(festival.now)).is_empty()
  }

  expect fireworks(festival, F32(festival.now + ticks)).is_empty()
  List.filled_by(ticks / 20, k => fireworks(festival, F32(festival.now + k * 20)).size).max() else 0
}

test "fireworks wait for the last guest, and only follow an evening when people were fed" {
  // These evenings feed 104 people and 2.
  expect most_stars(opening_seed) > 300
  expect most_stars(41) == 0
}
