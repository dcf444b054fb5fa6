// Mornings and braids for any test to use. Nothing here opens the page.
import ../rules/braid { Braid }
import ../rules/cast { Tale, Thing }
import ../rules/gold { gold_braids }
import ../rules/mornings { Morning }

// The mornings of week 1.
pub const monday = Morning(1, :monday)
pub const tuesday = Morning(1, :tuesday)
pub const wednesday = Morning(1, :wednesday)
pub const thursday = Morning(1, :thursday)
pub const friday = Morning(1, :friday)
pub const first_week = [monday, tuesday, wednesday, thursday, friday]

// Page tests are too slow to try the whole year, so they add a day from each of five later weeks.
pub const some_mornings = first_week[..] + [
  Morning(2, :monday), Morning(11, :tuesday), Morning(23, :wednesday), Morning(34, :thursday),
  Morning(40, :friday),
]

// For tests of two tabs. With two mornings in one week and one in another, the tabs often meet.
pub const in_play = [monday, tuesday, Morning(2, :monday)]

// Ends all three of Monday's tales happily, with no twists.
pub const neat_monday: List<Thing> = [
  :ladder, :lighthouse, :cloud, :sheep, :cloud, :star, :honeypot, :whale, :honeypot, :goose,
  :honeypot, :goose, :cloud, :kettle, :owl,
]

// A friend's Friday, which opens on the sea's tale. It's spelled as week 1's links always were.
pub const friends_friday = "friday-ladder-lighthouse-cloud-sheep-kettle-owl-honeypot-octopus-star-lighthouse-cloud-cat-goose-cat-honeypot"
pub const friends_link = "/?braid={friends_friday}"

// The things are read here, and not by the page's own link.decode.
pub const friends_things: List<Thing> =
  friends_friday.split('-').list()[1..].map(name => Thing.from_name(name) else panic("unknown"))

pub fn replayed(morning: Morning, carried: [Thing]) -> Braid {
  Braid.replay(morning, carried) else panic("refused")
}

// Any number picks one of the things that can be carried now.
pub fn picked(braid: Braid, pick: u8) -> Thing {
  choices = braid.left.things + braid.right.things
  choices[Int(pick) % choices.size]
}

pub fn played(morning: Morning, picks: [u8]) -> Braid {
  var braid = Braid(morning)
  for pick in picks { expect braid.cross(picked(braid, pick)) }
  braid
}

// A braid that wins the morning's gold star.
pub fn well_played(morning: Morning) -> Braid { replayed(morning, gold_braids[morning.index()]) }

// She never twists, and carries whatever leaves the fewest troubles, or the first such on the
// cards.
pub fn hastily_played(morning: Morning) -> Braid {
  var braid = Braid(morning)
  while not braid.is_done() {
    tried = (braid.left.things + braid.right.things).map(thing => {
      var next = copy braid
      expect next.cross(thing)
      next
    })

    neat = tried.filter(next => next.twists() == 0)
    fewest = neat.map(troubles_left).min()
    braid = neat.first_where(next => troubles_left(next) == fewest) else panic("stuck")
  }

  braid
}

fn troubles_left(braid: Braid) -> Int { Tale.all.sum(tale => braid.strand(tale).troubles.size) }
