import ./day { Plan }
import ./wind { Gust }

test "each thing that happens to a sock is told once" {
  basket = Basket { owner: :mei, arrives: 5, wanted_by: 900, kinds: [:sock] }
  var today = Day(Plan { pins: 1, baskets: [basket], gusts: [Gust { arrives: 700, top: :gale }] })
  var told = List<News>()
  for tick in 0..900 {
    before = copy today
    if tick == 10 { today.choose(0) }
    if tick == 20 { today.pull(50) }
    today.finish_errand()
    today.advance()
    told += between(before, today)
  }

  expect told == [:arrived(:mei), :pinned, :reeled, :dried, :gust_seen, :gust_struck, :flew]
}
