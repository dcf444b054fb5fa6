// A braid that wins the gold star, for each morning. The page doesn't use these.
import ./braid { Braid }
import ./cast { Thing }
import ./link
import ./mornings { Morning, all_mornings }
import ./week { gold_star, prize_for }

const links: Str = embed "gold_links.txt"

pub const gold_braids: List<List<Thing>> =
  links.lines().map(line => link.decode(line)?.carried() else panic("a link is broken"))

// The build finds these by making each of those braids under the real rules.
const won_mornings: List<Morning> = all_mornings.filter(morning => {
  Braid.replay(morning, gold_braids[morning.index()]).map(prize_for) == gold_star
})

pub proof fn gold_star_can_be_won(morning: Morning) {
  claim won_mornings.has(morning)

  prove won_mornings[morning.index()] == morning
}
