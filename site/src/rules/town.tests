test "everyone has a name of their own, and every trouble has six or seven sufferers" (seed: Int) {
  var rng = random.new(seed)
  town = generate(edit rng)
  expect Set.of(town.map(person => person.surname)).size == 40
  expect town.count(person => person.is_trouble_known) == 12
  for trouble in Trouble.all {
    expect town.count(person => person.situation.trouble == trouble) is 6 | 7
  }
}

test "the houses are numbered from 1 along each street" {
  var rng = random.new(1)
  town = generate(edit rng)
  expect (house_number(9), town[9].situation.street) == (10, :church_walk)
  expect (house_number(10), town[10].situation.street) == (1, :mill_lane)
  expect (house_number(39), town[39].situation.street) == (10, :pudding_row)
}
