// What Grandmother says to the child between the tales.
import ../rules/braid { Braid, braid_length }
import ../rules/outlook { Outlook }
import ../rules/plan { Hint }
import ../rules/week { gold_star }
import ./plights { plight }

// There's one for each crossing that's still to come, and the first few teach the game.
const asides: [Str; braid_length] = [
  "Three tales, my dear, and fifteen crossings to mend them before school. Pick something from the left or right strand, and I’ll carry it over into the middle one.",
  "There! The strand that crossed lies in the middle now, so it’s next to be given something. See what it needs, and look for that word on either side.",
  "Left, then right, then left makes a neat braid. You may take the same side twice, if you don’t mind a twist.",
  "If nothing fits just now, carry something that a tale will want later, or that it can pass along.",
  "Hold still, wriggler. Each tale needs its things in order, but it will use whatever it has been keeping.",
  "Have you got your spelling book? Well, don’t look now.",
  "My own grandmother could tell five at once. But then, I had more hair.",
  "What’s this, a twig? Is it a twig you were keeping?",
  "Past halfway. No, I am not making it up as I go along. You are.",
  "That was not a pull. You would know a pull.",
  "Five minutes. I can hear the children next door losing their shoes.",
  "Of course it’s all true. I knew the goose.",
  "Three more. Think carefully, and stop swinging your feet.",
  "Two more. Now where did I put that bow?",
  "Last one, my dear. Make it a good one.",
]

pub const longest_aside: Text = asides.max_by(words => words.size) else ""

pub const welcome = "Somebody has sent you their braid, my dear. There are three tales in it. Pick a strand, and we’ll read along it."

pub fn aside(braid: Braid) -> Text {
  if braid.is_done() {
    farewell = if braid.morning.next() is none { " And now it’s the holidays!" } else { "" }
    return "There’s the bell! {verdict(braid.happy_endings(), braid.twists())}{farewell}"
  }

  if braid.happy_endings() == 3 {
    return "All three mended, and hair to spare! Let them pay a few visits while I finish, so long as nobody is missed."
  }

  asides[braid.crossings.size]
}

table verdict(happy_endings: Int, twists: Int) -> Str {
  3 | 0 => "Three happy endings, and not a hair out of place. I couldn’t have told it better myself."
  3 | _ => "Three happy endings. Do it with no twists next time, and there’s a gold star in it."
  2 | _ => "Two happy endings, and one poor soul left waiting. That’s better than most mornings."
  1 | _ => "One happy ending is one more than we had at breakfast. Off you go."
  _ | _ => "What a glorious muddle. Nobody is saved, but they’ve all had a nice outing."
}

pub fn musing(outlook: Outlook) -> Text {
  help = match outlook.troubles_mended {
    0 => "That wouldn’t mend anything just yet."
    1 => "That’s just what is needed there."
    else => "That would see {outlook.troubles_mended} troubles mended, one after another!"
  }

  harm = match outlook.snag {
    some(snag) => " Mind, it would leave {plight(snag).who} {plight(snag).state}."
    none => ""
  }

  "The {outlook.thing.noun}, to {outlook.to.place}? {help}{harm}"
}

pub fn advice(hint: Hint) -> Text {
  outcome: Text = if hint.prize == gold_star {
    "I can see 3 happy endings that way. The gold star can be won, too!"
  } else if hint.prize > 0 {
    "I can see {hint.prize.with_noun("happy ending", "happy endings")} that way."
  } else {
    "But I can’t see a happy ending from here, unless we undo a little."
  }

  "If it were me, I’d carry the {hint.thing.noun}. {outcome}"
}
