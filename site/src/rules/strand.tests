fn events_at(strand: Strand, crossing: Int) -> List<Event> {
  strand.lines.filter(line => line.crossing == crossing).map(line => line.event)
}

test "a tale opens with its own first trouble" {
  strand = Strand(:moon, [:drought, :darkness, :pine, :crack])
  expect strand.things == [:star, :owl, :cloud, :cat]
  expect strand.troubles == [:pine, :crack]
  expect events_at(strand, 0) == [:begins(:pine)]
}

test "a thing without the quality mends nothing, but is used when its turn comes" {
  var strand = Strand(:moon, [:pine, :crack])
  strand.receive(:honeypot, :farm, 1)
  expect events_at(strand, 1) == [:arrives(:honeypot, :farm)]
  expect not strand.is_happy()

  strand.receive(:ladder, :farm, 2)
  expect events_at(strand, 2) == [
    :arrives(:ladder, :farm), :mends(:pine, :ladder), :begins(:crack), :mends(:crack, :honeypot),
  ]
  expect strand.is_happy()
}

test "of two that could help, the later to arrive does" {
  (earlier, later) = each((Thing.sheep, Thing.kettle), (Thing.kettle, Thing.sheep))
  var strand = Strand(:moon, [:pine, :chill])
  strand.receive(earlier, earlier.home, 1)
  strand.receive(later, later.home, 2)
  strand.receive(:ladder, :farm, 3)
  expect events_at(strand, 3).last() == :mends(:chill, later)
}

test "a thing that comes home again counts as a new arrival" {
  var strand = Strand(:farm, [:drought, :crows])
  strand.receive(:kettle, :sea, 1)
  strand.give(:goose, :sea, 2)
  strand.receive(:goose, :sea, 3)
  strand.receive(:cloud, :moon, 4)
  expect events_at(strand, 4).last() == :mends(:crows, :goose)
}

test "a thing that has left can't help" {
  var strand = Strand(:farm, [:drought, :crows])
  strand.give(:goose, :sea, 1)
  strand.receive(:cloud, :moon, 2)
  expect strand.troubles == [:crows]
}

test "a snag holds the tale up until it's mended" {
  var strand = Strand(:farm, [:drought, :hayloft])
  strand.give(:ladder, :moon, 1)
  expect events_at(strand, 1) == [:departs(:ladder, :moon), :begins(:hayloft)]

  strand.receive(:cloud, :moon, 2)
  expect strand.troubles == [:hayloft, :drought]

  strand.receive(:lighthouse, :sea, 3)
  expect events_at(strand, 3)[1..]
    == [:mends(:hayloft, :lighthouse), :resumes(:drought), :mends(:drought, :cloud)]
}

test "a snag happens only once" {
  var strand = Strand(:farm, [:hayloft])
  strand.give(:ladder, :moon, 1)
  expect not strand.is_happy()
  strand.receive(:ladder, :moon, 2)
  strand.give(:ladder, :moon, 3)
  expect strand.is_happy()
}
