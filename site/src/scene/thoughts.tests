import ../rules/luck { opening_seed }
import ../rules/setup { Setup }

test "each recent hunch has a spark and each tie a coin, but imitation and decoys have nothing" {
  var evening = Festival(opening_seed, Setup {})
  evening.toggle_decoys(1, :left)
  for _ in 0..2000 {
    evening.step()
    recent = evening.passages.filter(turn => not turn.is_decoy and evening.now - turn.at < 70)
    drawn = actors(evening, F32(evening.now))
    expect drawn.count(actor => actor.subject == :spark)
      == recent.count(turn => turn.choice.motive == :hunch)
    expect drawn.count(actor => actor.subject is :coin(_))
      == recent.count(turn => turn.choice.motive == :coin_toss)
  }
}
