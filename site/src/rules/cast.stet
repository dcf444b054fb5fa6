// The three tales, and the characters and objects that can pass between them.

pub table Tale | title: Str             | place: Str {
  farm         | "The Farmer’s Turnip"  | "the farm"
  moon         | "The Stranded Moon"    | "Midnight Hill"
  sea          | "The Captain’s Parcel" | "the sea"
}

pub type Quality =
  | tall
  | strong
  | loud
  | winged
  | soft
  | warm
  | sticky
  | sweet
  | bright
  | sharp
  | clever
  | wet
  | musical

// A thing is a character or an object. Each begins the morning in its home tale.
pub table Thing | noun: Str      | home: Tale | first: Quality | second: Quality {
  ladder        | "ladder"       | :farm      | :tall          | :strong
  goose         | "goose"        | :farm      | :loud          | :winged
  sheep         | "sheep"        | :farm      | :soft          | :warm
  honeypot      | "honeypot"     | :farm      | :sticky        | :sweet
  star          | "little star"  | :moon      | :bright        | :sharp
  owl           | "owl"          | :moon      | :clever        | :winged
  cloud         | "rain cloud"   | :moon      | :soft          | :wet
  cat           | "fiddling cat" | :moon      | :musical       | :sharp
  lighthouse    | "lighthouse"   | :sea       | :tall          | :bright
  whale         | "whale"        | :sea       | :strong        | :musical
  kettle        | "kettle"       | :sea       | :warm          | :loud
  octopus       | "octopus"      | :sea       | :clever        | :sticky
}

pub fn Thing.has(self, quality: Quality) -> Bool { @first == quality or @second == quality }

// Whatever a tale needs, something somewhere has it.
claim every quality: Quality {
  any thing: Thing { thing.has(quality) }
}

expect Thing.all.filter(thing => thing.has(:tall)) == [:ladder, :lighthouse]
expect Tale.all.all(tale => Thing.all.count(thing => thing.home == tale) == 4)
