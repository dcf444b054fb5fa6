test "a strand's lanes follow its crossings" {
  braid = Braid.replay(:monday, [:ladder, :whale, :owl]) else panic("refused")
  expect lanes_of(braid, :farm) == [-1, 0, 1, 1]
  expect lanes_of(braid, :moon) == [0, -1, -1, 0]
  expect lanes_of(braid, :sea) == [1, 1, 0, -1]
}

test "a lock ends where the next of its strand begins" {
  braid = Braid.replay(:monday, [:ladder, :whale, :owl, :goose]) else panic("refused")
  [_, first, second] =
    locks(braid).filter(each_lock => each_lock.tale == :farm) else panic("not three")
  expect first.path.ends_with(" 184.0,294")
  expect second.path.contains(" L184.0,294 ")
}
