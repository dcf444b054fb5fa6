import ../helpers/braids { played }

test "a saved braid comes back with the same three tales" (
  morning: Morning,
  picks: [u8; 15],
  length: u8,
) {
  braid = played(morning, picks[..length % 16])
  var in_tab = Week()
  expect in_tab.keep(braid, Braid(morning))
  restored = json.decode<Week>(json.encode(in_tab)).braid(morning)
  expect restored.crossings == braid.crossings
  for tale in Tale.all {
    expect restored.strand(tale).lines == braid.strand(tale).lines
  }
}
