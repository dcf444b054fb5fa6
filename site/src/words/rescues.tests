test "a rescue names its helper, and no other thing" {
  helper = each(Thing.all)
  for trouble in Trouble.all {
    words = rescue(trouble, helper) else continue
    expect Thing.all.filter(thing => words.contains(" {thing.noun}")) == [helper]
  }
}
