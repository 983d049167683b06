// The drawing beside the phone.
import ../rules/meaning { Day }
import ../rules/mind { Mood }
import ../rules/people { Neighbor }
import ./lot { Daytime, Lot, Sky }
import ./street { Street }

pub view Picture(day: Day, moods: [Mood], lit: [Neighbor], on.pick: Neighbor) {
  <svg class="scene" viewBox="0 0 {lot.width} {lot.height}" role="img" aria-label="The street">
    <Sky is_night={false}/>
    <Street at_home={Neighbor.all} moods={moods} lit={lit} on.pick={on.pick(value)}/>
    <Lot day={day}/>
    <Daytime day={day}/>
  </svg>
}
