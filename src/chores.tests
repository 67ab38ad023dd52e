pub fn ranking_of(order: [Chore]) -> Ranking { Ranking.of(order) else panic("that's every chore") }

expect Chore.all.size == chore_count

test "one letter is enough to name a chore" {
  expect Set.of(Chore.all.map(chore => chore.name[0])).size == chore_count
}

test "misery runs from 1 for the first chore to 8 for the last" {
  ranking = ranking_of(Chore.all.reversed())
  expect Chore.all.map(chore => ranking.misery(chore)) == [8, 7, 6, 5, 4, 3, 2, 1]
}

test "a ranking can't leave out or repeat a chore" {
  expect Ranking.of([]) is none
  expect Ranking.of(Chore.all[1..]) is none
  expect Ranking.of(Chore.all[1..] + [Chore.toilet]) is none
  expect Ranking.of(Chore.all[..] + [Chore.toilet]) is none
}
