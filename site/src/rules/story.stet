// A story is a list of events. The spec functions here say what a listener who hears just that list
// would know, and so what it means for a strand to make sense alone.
import ./cast { Tale, Thing }
import ./troubles { Trouble }

pub type Event =
  | arrives(thing: Thing, from: Tale)
  | departs(thing: Thing, to: Tale)
  | begins(Trouble)
  | resumes(Trouble)
  | mends(trouble: Trouble, helper: Thing)

// Crossings count from 1, and what's told before any of them is at 0.
pub data Line { crossing: Int, event: Event }

// Whether the listener believes that the thing is in the tale.
pub spec fn is_present(tale: Tale, lines: [Line], thing: Thing) -> Bool {
  line = lines.last() else return thing.home == tale
  match line.event {
    :arrives(other, _) if other == thing => true
    :departs(other, _) if other == thing => false
    else => is_present(tale, lines[..lines.size - 1], thing)
  }
}

// The things that the listener believes are in the tale, with the latest to arrive last.
pub spec fn company(tale: Tale, lines: [Line]) -> [Thing] {
  line = lines.last() else return Thing.all.filter(thing => thing.home == tale)
  earlier = company(tale, lines[..lines.size - 1])
  match line.event {
    :arrives(thing, _) => earlier + [thing]
    :departs(thing, _) => earlier.filter(other => other != thing)
    else => earlier
  }
}

// Whether the listener has heard the trouble begin, and is waiting to hear it mended.
pub spec fn is_open(lines: [Line], trouble: Trouble) -> Bool {
  line = lines.last() else return false
  match line.event {
    :begins(other) if other == trouble => true
    :mends(other, _) if other == trouble => false
    else => is_open(lines[..lines.size - 1], trouble)
  }
}

// The troubles that have begun and aren't mended, in the order that they began.
pub fn open_troubles(lines: [Line]) -> List<Trouble> {
  claim every trouble: Trouble { result.has(trouble) == is_open(lines, trouble) }

  var open = List<Trouble>()
  for line in lines {
    match line.event {
      :begins(trouble) => open.push(trouble)
      :mends(trouble, _) => open.retain(other => other != trouble)
      else => {}
    }
  }

  open
}

pub spec fn was_mended(lines: [Line], trouble: Trouble) -> Bool {
  lines.any(line => line.event is :mends(other, _) and other == trouble)
}

spec fn can_follow(tale: Tale, lines: [Line], event: Event) -> Bool {
  match event {
    :arrives(thing, _) => not is_present(tale, lines, thing)
    :departs(thing, _) => is_present(tale, lines, thing)
    :begins(trouble) => trouble.tale == tale and not is_open(lines, trouble)
    :resumes(trouble) => is_open(lines, trouble)
    :mends(trouble, helper) => is_open(lines, trouble)
      and is_present(tale, lines, helper)
      and helper.has(trouble.need)
      // Of two that could help, it's the later to arrive.
      and company(tale, lines).last_where(thing => thing.has(trouble.need)) == helper
  }
}

pub spec fn is_coherent(tale: Tale, lines: [Line]) -> Bool {
  // Whatever else it comes to mean, it never lets an absent or useless thing take the credit.
  claim if result {
    every i in 0..lines.size {
      if lines[i].event is :mends(trouble, helper) {
        is_present(tale, lines[..i], helper) and helper.has(trouble.need)
      }
    }
  }

  line = lines.last() else return true
  earlier = lines[..lines.size - 1]
  is_coherent(tale, earlier) and can_follow(tale, earlier, line.event)
}

pub spec fn is_journey(line: Line) -> Bool { line.event is :arrives(_, _) | :departs(_, _) }

// Whether `after` is all of `before`, in order, and then only what befalls those who stay in the
// tale at this crossing.
pub spec fn goes_on(before: [Line], after: [Line], crossing: Int) -> Bool {
  before.is_prefix_of(after) and every i in before.size..after.size {
    after[i].crossing == crossing and not is_journey(after[i])
  }
}
