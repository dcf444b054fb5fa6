// How Grandmother tells of things coming and going.
import ../rules/cast { Tale, Thing }

pub fn arrival(thing: Thing, from: Tale, to: Tale, is_again: Bool) -> Text {
  if to == thing.home {
    return "Home came the {thing.noun}, full of tales about {from.place}."
  }

  if is_again {
    return "And who should turn up again but the {thing.noun}, from {from.place}."
  }

  "Then the {thing.noun} came {gait(thing)} in from {from.place}, {first_impression(thing, to)}."
}

pub fn departure(thing: Thing, to: Tale, is_again: Bool) -> Text {
  if is_again {
    return "Off went the {thing.noun} once more, {gait(thing)} away to {to.place}."
  }

  "The {thing.noun} {farewell(thing)}, and went {gait(thing)} off to {to.place}."
}

pub fn flying_visit(thing: Thing, from: Tale, to: Tale) -> Text {
  way = if to == from { "back" } else { "on" }
  "The {thing.noun} looked in from {from.place}, and went {gait(thing)} {way} to {to.place}."
}

table gait(thing: Thing) -> Str {
  :ladder     => "striding"
  :goose      => "flapping"
  :sheep      => "ambling"
  :honeypot   => "rolling"
  :star       => "fizzing"
  :owl        => "gliding"
  :cloud      => "drifting"
  :cat        => "dancing"
  :lighthouse => "stumping"
  :whale      => "wallowing"
  :kettle     => "clattering"
  :octopus    => "tiptoeing"
}

table farewell(thing: Thing) -> Str {
  :ladder     => "grew tired of being stood on"
  :goose      => "took offence at nothing at all"
  :sheep      => "found a gap in the story"
  :honeypot   => "pulled its lid down tight"
  :star       => "heard somebody making a wish"
  :owl        => "remembered an appointment"
  :cloud      => "felt a change in the weather"
  :cat        => "decided that she was on the wrong side of the door"
  :lighthouse => "picked up its stripy skirts"
  :whale      => "took one enormous breath"
  :kettle     => "felt that it was teatime somewhere"
  :octopus    => "waved goodbye eight times"
}

// Each thing has two tales to visit, so its second row is for the one that its first leaves out.
table first_impression(thing: Thing, tale: Tale) -> Str {
  :ladder     | :moon => "with hay still stuck in its rungs"
  :ladder     | _     => "and was mistaken for a very thin raft"
  :goose      | :moon => "and took the Moon for an egg"
  :goose      | _     => "and said that she had seen bigger ponds"
  :sheep      | :moon => "and everyone who counted her felt sleepy"
  :sheep      | _     => "and shrank a little in the spray"
  :honeypot   | :moon => "smelling of somebody else’s afternoon"
  :honeypot   | _     => "and was entered in the log as treasure"
  :star       | :farm => "and set the rooster off at the wrong time"
  :star       | _     => "and fell in love with its own reflection"
  :owl        | :farm => "and inspected the barn for mistakes"
  :owl        | _     => "and asked why the boat was not pea green"
  :cloud      | :farm => "and headed straight for the washing line"
  :cloud      | _     => "and said that it had been born near here"
  :cat        | :farm => "and took the farmer’s chair"
  :cat        | _     => "being very careful about her feet"
  :lighthouse | :farm => "and warned everyone away from the cabbages"
  :lighthouse | _     => "and winked at the Moon every nine seconds"
  :whale      | :farm => "and fitted some of herself into the duck pond"
  :whale      | _     => "for the night is deep enough to swim in"
  :kettle     | :farm => "and asked who took milk"
  :kettle     | _     => "and said that things would look better after tea"
  :octopus    | :farm => "and borrowed four pairs of boots"
  :octopus    | _     => "and thanked the Moon for all the tides"
}
