// How Grandmother mends each trouble. A helper may be carried off at the next crossing, so every
// rescue has to last without it.
import ../rules/cast { Thing }
import ../rules/troubles { Trouble }

// There are words for every rescue that the rules allow, and for no other.
claim every trouble: Trouble {
  every helper: Thing {
    (rescue(trouble, helper) is not none) == helper.has(trouble.need)
  }
}

pub table rescue(trouble: Trouble, helper: Thing) -> Str? {
  :drought   | :cloud      => "Farmer Odo told the rain cloud the saddest story he knew. It wept all afternoon, and the turnip drank until it hiccuped."
  :brambles  | :star       => "The little star cartwheeled through the brambles on all five points, snip, snip, snip, and left nothing but blackberries."
  :brambles  | :cat        => "The fiddling cat put down her bow, put out one claw, and unzipped the brambles from top to bottom."
  :sulk      | :cat        => "The fiddling cat struck up a jig. The turnip tried not to tap its root, but by the second verse it had grown a whole yard."
  :sulk      | :whale      => "The whale sang one long, low note that came up through the soil like summer. The turnip sighed, and forgot to stay small."
  :gloom     | :star       => "The little star shone straight through the Sun’s curtains, as only a small relation can, until he groaned and got up."
  :gloom     | :lighthouse => "The lighthouse lit the field so well that the Sun, afraid for his job, came running over the hill in his slippers."
  :paperwork | :owl        => "The owl filled in all ninety pages, corrected the spelling of the questions, and asked whether there were any more."
  :paperwork | :octopus    => "The octopus did eight pages at a time, in his own ink. The turnip, it turned out, weighed four million sneezes."
  :crows     | :goose      => "The goose walked to the middle of the field and said HONK. Those crows are still going, as far as anybody knows."
  :crows     | :kettle     => "The kettle let out such a shriek that the crows took it for the last train home, and all rushed off to catch it."
  :hayloft   | :ladder     => "The ladder leaned on the barn as though it had never been away, and Farmer Odo climbed down, thanking every rung."
  :hayloft   | :lighthouse => "The lighthouse shuffled up to the barn. Farmer Odo stepped in at the top and came out at the bottom, rather dizzy from the stairs."
  :frost     | :sheep      => "The sheep turned round twice and lay down on the turnip, until the frost gave up for the year."
  :frost     | :kettle     => "The kettle sat by the turnip and puffed steam at it, until the frost ran off down the furrow and did not come back."
  :pine      | :ladder     => "The ladder stood on tiptoe against the pine, and it was exactly long enough. Down came the Moon, bump, bump, bump, a rung at a time."
  :pine      | :lighthouse => "The lighthouse stood next to the pine and offered its balcony. The Moon rolled in, and rattled down the stairs like a marble."
  :boulders  | :ladder     => "The ladder, which was good stout oak, put one foot under a rock and heaved. Out shot the Moon with a pop."
  :boulders  | :whale      => "The whale gave one flick of her tail. The rocks landed in the next county, and the Moon rolled free."
  :snoring   | :goose      => "The goose put her whole head in the North Wind’s ear and honked. “Straight up and second left!” he yelped."
  :snoring   | :kettle     => "The kettle whistled until the North Wind woke up wanting tea. Over the second cup, he drew the road on a napkin."
  :chill     | :sheep      => "The sheep leaned on the Moon, as sheep do, all wool and patience, until she was warm right through to her far side."
  :chill     | :kettle     => "The kettle poured the Moon a hot bath in a hollow of the hill, and she soaked until she was as yellow as butter."
  :crack     | :honeypot   => "A dribble from the honeypot stuck the Moon together as good as new. You can still see the smudges, on a clear night."
  :crack     | :octopus    => "The octopus hugged the Moon with every sucker he had until the crack closed up. That is how she got all those little round marks."
  :hunger    | :honeypot   => "The Moon had one spoonful from the honeypot and was a quarter. She had another and was a half. “One more,” she said, and was full."
  :darkness  | :star       => "“You can look now,” said the little star, and shone into every shadow until the Moon could see that there was nothing in them."
  :darkness  | :lighthouse => "The lighthouse swept its beam under every bush, twice. No monsters. The Moon said that she had never really thought there were."
  :thistles  | :cloud      => "The rain cloud squeezed in under the Moon and eased out the thistles, prickle by prickle. Neither of them ever spoke of it again."
  :thistles  | :sheep      => "The sheep tossed the Moon a great wad of fleece to sit on. The thistles got lost in it, and were never felt again."
  :gust      | :goose      => "The goose flew up after the map and gave the gust a good bite. She brought it back with only one small island eaten."
  :gust      | :owl        => "The owl went up without a sound and caught the map. On the way down, he pencilled in a shortcut."
  :storm     | :sheep      => "Captain Pia pushed the parcel into the wool of the sheep, right up to her elbow, and there it slept until the storm was over."
  :storm     | :cloud      => "The rain cloud wrapped itself round the parcel like a quilt, and had a word with the storm, who was its uncle."
  :serpent   | :honeypot   => "Captain Pia held out the honeypot. The serpent took one lick, turned pink, and made himself into an arch for her to sail through."
  :seaweed   | :star       => "The little star dived in with a hiss and sawed through every knot. The starfish still talk about it."
  :seaweed   | :cat        => "The fiddling cat hung over the side by her tail and shredded the seaweed as if it were somebody’s new sofa."
  :sandbank  | :cloud      => "The rain cloud wrung itself out like a dishcloth. It made a puddle, then a pond, then a river, and away slid the boat."
  :leak      | :honeypot   => "Captain Pia spread the plank from the honeypot, right to the edges, and stamped it down. It has never come up since."
  :leak      | :octopus    => "The octopus stuck four arms to the plank and four to the boat, and held them together while Captain Pia hammered."
  :mast      | :whale      => "The whale, who was very sorry, picked up the mast like a toothpick and tapped it into its hole with her chin."
  :mast      | :ladder     => "The ladder got its shoulders under the mast and walked it upright, rung by rung, without so much as a creak."
  :tangle    | :octopus    => "The octopus sighed, and undid the knot from eight ends at once. When Captain Pia was the right way up, he labelled all the ropes."
  :tangle    | :owl        => "The owl turned his head upside down to study the problem, and suggested that Captain Pia take off her boots. Down she came."
  _          | _           => none
}
