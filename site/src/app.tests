import shading { vec2 }
import test_tabs { role, wait }
import ./helpers/browsing { festival_after, move_cakes, news, open_page, run_for }
import ./helpers/looking {
  color_at, is_blue, is_cobble, is_gold, is_green, look, resembles, shows_cakes,
}
import ./scene/cast { Actor }
import ./scene/crowd
import ./scene/finale
import ./scene/footprints
import ./scene/gates
import ./scene/guests
import ./scene/light
import ./scene/map
import ./scene/scenery
import ./scene/signposts
import ./scene/thoughts
import ./scene/townsfolk { Looks }

with test_tabs

test "a browser without WebGPU is told so" {
  tab = open_page()
  wait(1s)
  expect tab.texts(role(:alert)) == ["This page needs a browser with WebGPU."]
}

test "cobbled lanes cross a green meadow, between the town and the big wheel" {
  set_time_limit(8m)
  tab = open_page(gpu: :drawing)
  look(tab)
  expect is_green(color_at(tab, vec2(8, 87)))
  expect resembles(color_at(tab, scenery.wheel_at - vec2(0, scenery.wheel_hub)), gates.colors[0])

  // This is the nearest one, so no other tree is in front of it.
  blossom = scenery.trees
      .filter(tree => tree.subject.variety > 0.86 and 20 < tree.at.x < 70)
      .max_by(tree => tree.at.y)
    else panic("a tree by the town is in blossom")
  expect resembles(
    color_at(tab, blossom.at + vec2(-0.9, -8) * blossom.scale),
    shading.srgb(0xd98aa8),
  )
  house = scenery.houses[1]
  expect resembles(color_at(tab, house.at + vec2(2.92, -3.4) * house.scale), shading.srgb(0xffd9a0))
  for lane in [6, 11, 14] { expect is_cobble(color_at(tab, map.along(lane, 0.3))) }
}

test "a walker is drawn in their own coat, as far along the lane as they've walked" {
  set_time_limit(8m)
  tab = open_page(gpu: :drawing)
  leader = festival_after(1s).walking[0]
  chest = crowd.on_lane(leader.id, leader.lane, F32(14 * 60 - leader.since) / 250) - vec2(0, 1.4)
  look(tab)
  expect not resembles(color_at(tab, chest), Looks.of(leader.id).coat)

  run_for(tab, 1s)
  look(tab)
  expect resembles(color_at(tab, chest), Looks.of(leader.id).coat)
}

test "the one who went right left gold prints, and those who follow the crowd left leave blue" {
  set_time_limit(8m)
  tab = open_page(gpu: :drawing)
  look(tab)
  found = footprints.prints(festival_after(0s), 780)
  right = found.filter(print => 8 < print.at.x < 16).map(print => color_at(tab, print.at))
  expect right.size >= 5 and right.all(is_gold)

  // Some of these are behind people.
  left = found.filter(print => -12 < print.at.x < -9).map(print => color_at(tab, print.at))
  expect left.count(is_blue) * 3 > left.size
}

test "a lane that decoys march down is still blue to its end when the evening is over" {
  set_time_limit(32m)
  tab = open_page(gpu: :drawing)
  tab.click("Decoys")
  tab.click("Send decoys right at Market Cross")
  tab.click("Cakes")
  tab.click("Hurry")
  run_for(tab, 21.5s)
  look(tab)
  expect news(tab) == "The evening is over. 69 of 200 found a cake."

  var twin = festival_after(0s)
  twin.toggle_decoys(0, :right)
  for _ in 0..86 * 60 { twin.step() }
  far_end = footprints.prints(twin, 99 * 60).filter(print => print.at.x > 35 and print.at.y > 65)
  expect far_end.count(print => is_blue(color_at(tab, print.at))) >= 10
}

test "every gate has an arch and a stall, and only the last two have cakes" {
  set_time_limit(8m)
  tab = open_page(gpu: :drawing)
  look(tab)
  for gate in 0..8 {
    expect not is_green(color_at(tab, vec2(map.gate_x(gate) + 4, map.wall_y - 4.1)))
    expect resembles(color_at(tab, gates.stall_position(gate) - vec2(0, 10)), gates.colors[gate])
    expect shows_cakes(tab, gate) == (gate >= 6)
  }
}

test "a guest at a bare stall gets a rain cloud, and one at a stocked stall holds up a cake" {
  set_time_limit(32m)
  tab = open_page(gpu: :drawing)
  run_for(tab, 8s)
  look(tab)
  cloud = guests.actors(festival_after(8s), Set(), 21 * 60)
      .first_where(figure => figure.subject is :rain_cloud and figure.opacity == 1)
    else panic("the first guests find nothing")
  expect resembles(color_at(tab, cloud.at - vec2(0, cloud.lift + 1.6)), shading.srgb(0x8c8ca4))

  tab.click("Hurry")
  run_for(tab, 6.5s)
  look(tab)
  cake = guests.actors(festival_after(34s), Set(), 47 * 60)
      .first_where(figure => figure.subject is :cupcake(_))
    else panic("the crowd has come round by now")
  :cupcake(icing) = cake.subject else panic("it was chosen as a cupcake")
  expect cake.at.x > 38 and resembles(color_at(tab, cake.at - vec2(0, cake.lift + 0.6)), icing)
}

test "night falls on the meadow, but the bulbs and the footprints stay bright" {
  set_time_limit(32m)
  tab = open_page(gpu: :drawing)
  look(tab)
  at_sunset = color_at(tab, vec2(-22, 86))
  tab.click("Hurry")
  run_for(tab, 17.5s)
  look(tab)
  expect 10 < color_at(tab, vec2(-22, 86)).g < at_sunset.g * 2 / 3
  expect color_at(tab, light.festoons(0)[3].at).r > 200
  lane = footprints.prints(festival_after(70s), 83 * 60)
    .filter(print => -25 < print.at.x < -20 and print.at.y > 65)
  expect lane.any(print => is_blue(color_at(tab, print.at)))
}

test "a signpost has an arrow for each turn in view, and a hunch shows as a spark" {
  set_time_limit(8m)
  tab = open_page(gpu: :drawing)
  look(tab)

  // An arrow's head is taller than its tail, so this tells which way the first one points.
  arrow = signposts.position(0) - vec2(2.55, signposts.board_height)
  expect color_at(tab, arrow + vec2(-0.05, 0.35)).r > 200
  expect color_at(tab, arrow + vec2(0.45, 0.45)).r < 120
  expect color_at(tab, signposts.position(6) - vec2(2.55, signposts.board_height)).r < 120

  run_for(tab, 1.4s)
  look(tab)
  spark = thoughts.actors(festival_after(1.4s), 864)
      .first_where(figure => figure.subject == :spark and figure.scale > 0.9)
    else panic("someone has just had a hunch")
  expect resembles(color_at(tab, spark.at - vec2(0, spark.lift)), shading.srgb(0xffe07a))
}

test "fireworks burst over the meadow when the evening ends" {
  set_time_limit(32m)
  tab = open_page(gpu: :drawing)
  tab.click("Hurry")
  run_for(tab, 22s)
  look(tab)
  stars = finale.fireworks(festival_after(88s), 101 * 60)
    .filter(star => star.radius > 0.3 and star.color.g > 0.5)
  expect stars.size > 10 and stars[..10].all(star => color_at(tab, star.at).g > 170)
}

test "a tie is shown by a spinning coin" {
  set_time_limit(8m)
  tab = open_page(gpu: :drawing)
  time = List.filled_by(250, k => 100ms * k).first_where(time => coin_at(time) is not none)
    else panic("there's a tie soon after the page opens")
  run_for(tab, time)
  look(tab)
  coin = coin_at(time) else panic("it was found above")
  expect is_gold(color_at(tab, coin.at - vec2(0, coin.lift)))
}

// A coin that's high in the air after this long, with its gold face showing.
fn coin_at(time: Duration) -> Actor? {
  festival = festival_after(time)
  thoughts.actors(festival, F32(festival.now))
    .first_where(actor => actor.lift > 7 and actor.subject is :coin(spin) and spin.cos() > 0.5)
}

test "the picture comes back, with the same evening, after the GPU is lost" {
  set_time_limit(8m)
  tab = open_page(gpu: :drawing)
  move_cakes(tab, "Poppy", "Lime")
  tab.set_frame_rate(1)
  tab.set_gpu_drawing(true)
  tab.lose_gpu(missing_for: 1s)
  wait(5s)
  expect shows_cakes(tab, 1) and not shows_cakes(tab, 7)
  expect is_cobble(color_at(tab, map.along(14, 0.3)))
}

test "a paused picture is lit, at any moment from the fireworks to the next evening" {
  set_time_limit(32m)
  tab = open_page(gpu: :drawing)
  var festival = festival_after(0s)
  while not festival.is_over() { festival.step() }

  // A hurried frame takes 24 ticks, and this stops two short of the evening's last one.
  tab.click("Hurry")
  run_for(tab, 100ms * ((festival.now + finale.ticks - 781) / 24 - 2))
  for number in [1, 1, 1, 2] {
    expect tab.is_visible("Evening {number}")
    wait(1s)
    look(tab)
    expect color_at(tab, light.festoons(0)[3].at).r > 200
    run_for(tab, 100ms)
  }
}
