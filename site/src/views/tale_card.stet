// The three tales side by side, in the order that their strands lie.
import icons { Icon }
import ../art/scene { Scene }
import ../art/things { ThingIcon }
import ../game
import ../rules/braid { Side }
import ../rules/cast { Quality, Tale, Thing }
import ../rules/story { open_troubles }
import ../rules/strand { Strand }
import ../words/narration { passages }
import ../words/plights { plight }
import ./prose { Prose }

pub view TaleCards() {
  live moving = if game.cross.running { game.braid.crossings.last()?.side } else { none }

  <div id="tales" class="tales" tabindex="-1" data-crossing={@moving?.name}>
    <TaleCard key={game.braid.left.tale} strand={game.braid.left} side={Side.left}/>
    <TaleCard key={game.braid.middle.tale} strand={game.braid.middle} side={none}/>
    <TaleCard key={game.braid.right.tale} strand={game.braid.right} side={Side.right}/>
  </div>
  <p class="legend">
    "A coloured word is one that the tale of that colour needs now. "
    <span class="missed">"!"</span> " marks something that will be missed if it leaves."
  </p>
  <News/>
}

// What the last crossing did to its two tales. This is for screen readers, and for phones, whose
// cards are too narrow to hold their own passages.
view News() {
  tales: List<Tale> = match game.braid.crossings.last() {
    some(crossing) => [crossing.under, crossing.over]
    none => [game.braid.left.tale, game.braid.middle.tale, game.braid.right.tale]
  }

  <div class="news" role="status">
    for tale in tales {
      passage = passages(game.braid.strand(tale)).last() else continue
      <div class="tale-{tale.name}"><b>{tale.title}</b><Prose passage={passage}/></div>
    }
  </div>
}

// `side` is none for the middle strand.
view TaleCard(strand: Strand, side: Side?) {
  <section
    class="tale tale-{strand.tale.name}"
    data-place={side?.name else "middle"}
    aria-label={strand.tale.title}
  >
    <Place side={side}/>
    <Scene tale={strand.tale} troubles={open_troubles(strand.lines)}/>
    <h2><span>{strand.tale.title}</span></h2>
    <Needs strand={strand}/>
    <ul class="things">
      for thing in strand.things {
        <li>
          <ThingButton
            thing={thing}
            can_cross={side is not none}
            is_missed={strand.snag_for(thing) is not none}
          />
        </li>
      }
    </ul>
    if passages(strand).last() is some(passage) {
      <div class="latest"><Prose passage={passage}/></div>
    }
  </section>
}

view Place(side: Side?) {
  <p class="place">
    match side {
      some(:left) => <span>"Left" <Icon name={icons.redo}/></span>
      some(:right) => <span><Icon name={icons.undo}/> "Right"</span>
      none => <span>"Middle"</span>
    }
    if side is some(outer) {
      if game.braid.would_twist(outer) { <small>"would twist"</small> }
    } else {
      <small>"gets what you carry"</small>
    }
  </p>
}

view Needs(strand: Strand) {
  <div class="needs">
    if strand.troubles.first() is some(trouble) {
      <p class="plight">"{capitalized(plight(trouble).who)} is {plight(trouble).state}."</p>
      <p class="need">"Needs something " <strong>{trouble.need.name}</strong></p>
      later = strand.troubles[1..].map(next => next.need.name).join(", ")
      <p class="later">
        if later.is_empty() { "and that’s all" } else { "then {later}" }
      </p>
    } else {
      <p class="plight">"Nothing is left to mend."</p>
      <p class="need"><strong><Icon name={icons.heart}/> "All is well"</strong></p>
      <p class="later">"keep it so until the bell"</p>
    }
  </div>
}

view ThingButton(thing: Thing, can_cross: Bool, is_missed: Bool) {
  <button
    class="thing"
    class.hinted={game.hint?.thing == thing}
    aria-label="Carry the {thing.noun}"
    aria-describedby="about-{thing.name}"
    disabled={not can_cross}
    on.click={game.cross(thing)}
    on.pointermove={game.consider(thing)}
    on.pointerleave={game.consider(none)}
    on.focus={game.consider(thing)}
    on.blur={game.consider(none)}
  >
    <ThingIcon thing={thing}/>
    <span class="noun">{capitalized(thing.noun)}</span>
    <span id="about-{thing.name}" class="qualities">
      <QualityTag quality={thing.first}/> " " <QualityTag quality={thing.second}/>
      if is_missed {
        <span class="missed" role="img" aria-label="will be missed">"!"</span>
      }
    </span>
  </button>
}

// A quality takes the color of a tale that's waiting for it.
view QualityTag(quality: Quality) {
  live wanted_by = game.braid.waiting_for(quality)

  if @wanted_by is some(tale) {
    <span class="quality wanted tale-{tale.name}">{quality.name}</span>
  } else {
    <span class="quality">{quality.name}</span>
  }
}

fn capitalized(words: Str) -> Text { "{words[..1].upper_ascii()}{words[1..]}" }
