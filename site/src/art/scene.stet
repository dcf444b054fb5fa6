// The picture at the head of a tale, which shows the trouble that it's held up at.
import ../rules/cast { Tale }
import ../rules/troubles { Trouble }
import ./farm_scene { FarmScene }
import ./moon_scene { MoonScene }
import ./sea_scene { SeaScene }

// With no trouble, it shows the happy ending.
pub view Scene(tale: Tale, trouble: Trouble?) {
  <svg
    class="scene inked"
    viewBox="0 0 300 120"
    preserveAspectRatio="xMidYMid slice"
    aria-hidden="true"
    data-tale={tale.name}
    data-trouble={trouble?.name}
  >
    match tale {
      :farm => <FarmScene trouble={trouble}/>
      :moon => <MoonScene trouble={trouble}/>
      :sea => <SeaScene trouble={trouble}/>
    }
  </svg>
}
