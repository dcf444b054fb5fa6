// The picture at the head of a tale, which shows all the troubles that it's given.
import ../rules/cast { Tale }
import ../rules/troubles { Trouble }
import ./farm_scene { FarmScene }
import ./moon_scene { MoonScene }
import ./sea_scene { SeaScene }

// With no troubles, it shows the happy ending.
pub view Scene(tale: Tale, troubles: [Trouble]) {
  <svg
    class="scene inked"
    viewBox="0 0 300 120"
    preserveAspectRatio="xMidYMid slice"
    aria-hidden="true"
    data-tale={tale.name}
    data-troubles={troubles.map(trouble => trouble.name).join(" ")}
  >
    match tale {
      :farm => <FarmScene troubles={troubles}/>
      :moon => <MoonScene troubles={troubles}/>
      :sea => <SeaScene troubles={troubles}/>
    }
  </svg>
}
