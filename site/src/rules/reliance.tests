import ../helpers { member, signed_by, treasurer }
import ./review { Review }
import ./sample { sample }

test "only those in every group are indispensable" {
  var draft = sample()
  draft.instructions[1].rule = signed_by([[member, treasurer]])
  expect Review(draft).bands.map(band => indispensable(band.groups)) == [[], [1], [], [0, 1]]
}
