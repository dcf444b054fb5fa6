expect outlook(Braid(:monday), :ladder)
  == Outlook { thing: :ladder, to: :moon, troubles_mended: 1, snag: :hayloft }

expect outlook(Braid(:monday), :owl) is none

test "a snag isn't warned of if a visitor can stand in" {
  braid = Braid.replay(:monday, [:sheep, :lighthouse]) else panic("refused")
  expect outlook(braid, :ladder)
    == Outlook { thing: :ladder, to: :sea, troubles_mended: 0, snag: none }
}
