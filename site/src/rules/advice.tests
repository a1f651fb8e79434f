import ./basket { Basket }
import ./day { Plan }
import ./wind { Gust }

test "the last pin isn't counted on twice while a sock is on its way out" {
  socks = Basket { owner: :pia, arrives: 0, wanted_by: 900, kinds: [:sock, :sock, :sock] }
  var today = Day(Plan { pins: 2, baskets: [socks], gusts: [Gust { arrives: 0, top: :breeze }] })
  today.choose(0)
  expect Advice.of(today) == :hang
  today.choose(1)
  expect today.yard.spare_pins == 1 and Advice.of(today) == :hold_off
}
