// What can go wrong in each tale, and the quality that puts it right.
import ./cast { Quality, Tale, Thing }

// A trouble with a cause is a snag, which happens only when that thing is carried off.
pub table Trouble | tale: Tale | need: Quality | cause: Thing? {
  drought         | :farm      | :wet          | none
  brambles        | :farm      | :sharp        | none
  sulk            | :farm      | :musical      | none
  gloom           | :farm      | :bright       | none
  paperwork       | :farm      | :clever       | none
  crows           | :farm      | :loud         | none
  hayloft         | :farm      | :tall         | Thing.ladder
  frost           | :farm      | :warm         | Thing.sheep
  pine            | :moon      | :tall         | none
  boulders        | :moon      | :strong       | none
  snoring         | :moon      | :loud         | none
  chill           | :moon      | :warm         | none
  crack           | :moon      | :sticky       | none
  hunger          | :moon      | :sweet        | none
  darkness        | :moon      | :bright       | Thing.star
  thistles        | :moon      | :soft         | Thing.cloud
  gust            | :sea       | :winged       | none
  storm           | :sea       | :soft         | none
  serpent         | :sea       | :sweet        | none
  seaweed         | :sea       | :sharp        | none
  sandbank        | :sea       | :wet          | none
  leak            | :sea       | :sticky       | none
  mast            | :sea       | :strong       | Thing.whale
  tangle          | :sea       | :clever       | Thing.octopus
}

// A snag happens where its cause lives, and bringing that thing back is always a way to mend it.
claim every trouble: Trouble {
  if trouble.cause is some(thing) { thing.home == trouble.tale and thing.has(trouble.need) }
}
