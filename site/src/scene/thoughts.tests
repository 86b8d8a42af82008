import ../rules/luck { opening_seed }
import ../rules/setup { Setup }

test "each recent hunch has a spark and each tie a coin, but imitation and decoys have nothing" {
  var festival = Festival(opening_seed, Setup {})
  festival.toggle_decoys(1, :left)
  for _ in 0..2000 {
    festival.step()
    recent = festival.passages.filter(turn => not turn.is_decoy and festival.now - turn.at < 70)
    drawn = actors(festival, F32(festival.now))
    expect drawn.count(actor => actor.subject == :spark)
      == recent.count(turn => turn.choice.motive == :hunch)
    expect drawn.count(actor => actor.subject is :coin(_))
      == recent.count(turn => turn.choice.motive == :coin_toss)
  }
}
