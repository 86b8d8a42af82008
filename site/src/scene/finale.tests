import ../rules/luck { opening_seed }
import ../rules/setup { Setup }

fn most_stars(seed: Int) -> Int {
  var evening = Festival(seed, Setup {})
  while not evening.is_over() {
    evening.step()
    expect fireworks(evening, F32(evening.now)).is_empty()
  }

  expect fireworks(evening, F32(evening.now + ticks)).is_empty()
  List.filled_by(ticks / 20, k => fireworks(evening, F32(evening.now + k * 20)).size).max() else 0
}

test "fireworks wait for the last guest, and only follow an evening when people were fed" {
  // These evenings feed 104 people and 2.
  expect most_stars(opening_seed) > 300
  expect most_stars(41) == 0
}
