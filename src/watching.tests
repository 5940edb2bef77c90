import ./game/engine
import ./game/plan { house_plan }

test "the pages add up to the whole replay" {
  played = engine.play(house_plan(), house_plan(), 1)
  limit: PageSize = each(1, 7, 2000)
  var plays = List<Play>(), next: Int? = 0
  while next is some(from) {
    sent = page(played, Wanted { from: Size(from), limit })
    plays.extend(sent.plays)
    next = sent.next
  }

  expect plays == played.plays
  expect page(played, Wanted { from: 9999 }).plays.is_empty()
}
