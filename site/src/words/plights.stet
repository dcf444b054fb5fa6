// How Grandmother tells of each trouble. A morning may have them in any order, so none of them
// leans on another, and none names a thing that might be elsewhere. A snag can interrupt any
// trouble, so it has to make sense wherever its hero is stuck, and must leave them there.
import ../rules/troubles { Trouble }

// A trouble in a few words, such as "the turnip" and "dry as a biscuit".
pub data Plight { who: Str, state: Str }

pub fn plight(trouble: Trouble) -> Plight {
  (who, state) = plight_words(trouble)
  Plight { who, state }
}

table plight_words(trouble: Trouble) -> (Str, Str) {
  :drought   => ("the turnip", "dry as a biscuit")
  :brambles  => ("the turnip", "choked with brambles")
  :sulk      => ("the turnip", "sulking for a tune")
  :gloom     => ("the farm", "waiting for daylight")
  :paperwork => ("the farmer", "buried in forms")
  :crows     => ("the field", "full of crows")
  :hayloft   => ("the farmer", "stuck in the hayloft")
  :frost     => ("the turnip", "white with frost")
  :pine      => ("the Moon", "caught in a pine tree")
  :boulders  => ("the Moon", "wedged between rocks")
  :snoring   => ("the North Wind", "fast asleep")
  :chill     => ("the Moon", "blue with cold")
  :crack     => ("the Moon", "cracked like a plate")
  :hunger    => ("the Moon", "thin with hunger")
  :darkness  => ("the Moon", "scared of the dark")
  :thistles  => ("the Moon", "sitting on thistles")
  :gust      => ("the map", "loose in the sky")
  :storm     => ("the parcel", "bumping about")
  :serpent   => ("the sea serpent", "in a sour mood")
  :seaweed   => ("the boat", "tied up in seaweed")
  :sandbank  => ("the boat", "high and dry")
  :leak      => ("the boat", "leaking")
  :mast      => ("the mast", "flat on its back")
  :tangle    => ("the captain", "upside down")
}

pub table onset(trouble: Trouble) -> Str {
  :drought   => "It did not rain for forty days. The well coughed up dust, and the turnip went as dry as a biscuit."
  :brambles  => "One night the brambles crept over the wall and wound themselves nine times round the turnip, too tough for any hand to break."
  :sulk      => "One day the turnip folded its leaves and sulked. It would not grow another inch, it said, until it had heard a proper tune."
  :gloom     => "One morning the Sun overslept. Breakfast came and went in the pitch dark, and nothing grows in the dark but mushrooms and worries."
  :paperwork => "A form came from the Fair, ninety pages long. Question one was the weight of the turnip in sneezes. Farmer Odo had to lie down."
  :crows     => "Down came a hundred crows with napkins round their necks. “Shoo,” said Farmer Odo, but he had never in his life raised his voice."
  :hayloft   => "And who had only that minute climbed into the hayloft? With the ladder gone, Farmer Odo could only dangle his boots and say “Hello?”"
  :frost     => "Now, the sheep had always slept on top of the turnip. That very night the frost found it uncovered, and furred it white all over."
  :pine      => "The Moon took a great jump at the sky, and stuck fast in the top of a pine tree, much too high for anyone to reach."
  :boulders  => "The Moon tried a run-up, but round things do not run. They roll. She rolled between two rocks and wedged there like an egg in a cup."
  :snoring   => "Only the North Wind knew the road back to the sky, and he lay snoring on the hilltop. “Ahem,” said the Moon. It was not nearly enough."
  :chill     => "The Moon had never sat on wet grass before. She sneezed, she shivered, and she turned quite blue, which does not happen often."
  :crack     => "The Moon tripped on a molehill and heard a small, dreadful tink. She had cracked right across, like somebody’s best plate."
  :hunger    => "Nobody had thought to give the Moon any pudding, and pudding is all she eats. She waned and waned until she was thin as an eyelash."
  :darkness  => "Now here is a secret: the Moon is afraid of the dark. Without the little star for a night-light, she shut her eyes and would not budge."
  :thistles  => "But the rain cloud had been the Moon’s cushion. A clump of thistles blew straight into its place, and she did not dare to move."
  :gust      => "A gust snatched the map from Captain Pia’s hands and whirled it up, and up, far higher than anything could climb."
  :storm     => "A storm blew up, and the parcel began to bump from one end of the deck to the other. It said FRAGILE on all six sides."
  :serpent   => "Up rose a sea serpent, right in the way. He had tasted nothing but salt for three hundred years, and it had made him very sour."
  :seaweed   => "Long green fingers of seaweed took hold of the boat and tied it up in double knots, the kind that nobody can undo."
  :sandbank  => "The tide went out and forgot to come back. There sat the boat on a sandbank, without a puddle’s worth of water to float in."
  :leak      => "Captain Pia noticed that her socks were wet. Then her knees. A plank had sprung loose, and the sea was letting itself in."
  :mast      => "The whale waved as she went, and that was a mistake. Her tail caught the mast, and down it came, far too heavy for one captain to lift."
  :tangle    => "But only the octopus knew which rope was which. Captain Pia pulled the wrong one, and hung by her boots in a knot as hard as long division."
}
