import ../helpers { played }
import ./cast { Tale }

test "every finished braid's link opens, with the same three tales" (
  morning: Morning,
  picks: [u8; 15],
) {
  braid = played(morning, picks)
  opened = decode(encode(braid)) else panic("refused")
  expect opened.morning == morning and opened.crossings == braid.crossings
  for tale in Tale.all { expect opened.strand(tale).lines == braid.strand(tale).lines }
}
