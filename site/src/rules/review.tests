import ./sample { sample }

const morag = 0
const erlend = 1
const inga = 2
const magnus = 3

test "the sample's groups are those worked out by hand" {
  listed = Review(sample()).bands.map(band => band.groups.map(group => group.signers))
  expect listed[0] == [[1], [2]]
  expect listed[1] == [[1, 0], [1, 3], [1, 4], [1, 5], [0, 2]]
  expect listed[2].size == 6 + 4
  expect listed[3] == [[0, 1]]
}

test "a payment is decided by the band that its amount is in" {
  review = Review(sample())
  expect review.decide(499, [inga]) is :pay(0, _)
  expect review.decide(500, [morag, erlend, inga]) is :uncovered
  expect review.decide(501, [erlend]) is :refuse(1)
  expect review.decide(5000, [magnus, erlend]) is :pay(1, _)
  expect review.decide(5001, [magnus, erlend]) is :refuse(2)
}

test "a signature that isn't needed does no harm, and one given twice counts once" {
  review = Review(sample())
  expect review.decide(30_000, [inga, erlend, morag]) is :pay(3, _)
  expect review.decide(900, [erlend, erlend]) is :refuse(1)
}

test "an amount that two instructions cover is never paid" {
  var draft = sample()
  draft.instructions[0].limits.high = 600
  expect Review(draft).decide(550, [morag, erlend, inga]) is :overlapping
}
