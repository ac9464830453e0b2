test "a stem lasts for as many mornings as its cart said" {
  var bucket = Bucket.new()
  days: Days = each(1..=5)
  bucket.add(3, days)
  for _ in 1..days { bucket.pass_night() }
  expect bucket.stems.size == 3 and bucket.wilting_tonight() == 3
  bucket.pass_night()
  expect bucket.stems.is_empty() and bucket.wilted == 3
}

test "the stems that would wilt first are sold first, whenever they were bought" {
  var bucket = Bucket.new()
  bucket.add(2, 4)
  bucket.add(2, 1)
  bucket.sell(3)
  bucket.pass_night()
  expect bucket.stems == [3] and bucket.sold == 3 and bucket.wilted == 0
}
