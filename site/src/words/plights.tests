import ../rules/cast { Thing }

test "a trouble names no thing but the one whose leaving caused it" {
  trouble = each(Trouble.all)
  for thing in Thing.all {
    expect onset(trouble).contains(" {thing.noun}") == (trouble.cause == thing)
  }
}
