// The drawing beside the phone.
import ../rules/evening { Lineup }
import ../rules/meaning { Day }
import ../rules/mind { Mood }
import ../rules/people { Neighbor }
import ../rules/rehearsals { Rehearsal }
import ./dancers { Troupes }
import ./lot { Daytime, Lanterns, Lot, Sky }
import ./street { Street }

// It's night if there's a lineup.
pub view Picture(
  day: Day,
  lineup: Lineup?,
  rehearsals: [Rehearsal],
  moods: [Mood],
  lit: [Neighbor],
  on.pick: Neighbor,
) {
  live is_night = lineup is not none

  <svg
    class="scene"
    class.night={@is_night}
    viewBox="0 0 {lot.width} {lot.height}"
    role="img"
    aria-label={if @is_night { "The dancers in the lot" } else { "The neighbors at their windows" }}
  >
    <Sky is_night={@is_night}/>
    <Street
      at_home={lineup?.at_home() else Neighbor.all}
      moods={moods}
      lit={lit}
      on.pick={on.pick(value)}
    />
    <Lot day={day}/>
    if lineup is some(tonight) {
      <Lanterns/>
      <Troupes
        key={day}
        lineup={tonight}
        rehearsals={rehearsals}
        moods={moods}
        lit={lit}
        on.pick={on.pick(value)}
      />
    } else {
      <Daytime day={day}/>
    }
  </svg>
}
