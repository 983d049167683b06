// The people in the lot at night.
import ../rules/evening { Lineup }
import ../rules/mind { Mood }
import ../rules/people { Neighbor }
import ../rules/rehearsals { Rehearsal }
import ./face { Head }
import ./floor_plan { Spot }
import ./looks { Sash, look_of, sash_of, shirt_of }
import ./street { house_width, pavement_y }

// Each troupe dances in a light of its own color.
const lights: List<Literal> = ["#ffd98a", "#ff4fa3", "#36e0c8"]

pub view Troupes(
  lineup: Lineup,
  rehearsals: [Rehearsal],
  moods: [Mood],
  lit: [Neighbor],
  on.pick: Neighbor,
) {
  <defs>
    for i, color in lights key i {
      <radialGradient id="light-{i}">
        <stop offset="0.55" stop-color={color} stop-opacity="0.32"/>
        <stop offset="1" stop-color={color} stop-opacity="0"/>
      </radialGradient>
    }
    <linearGradient id="beam" x2="0" y2="1">
      <stop offset="0" stop-color="white" stop-opacity="0"/>
      <stop offset="1" stop-color="white" stop-opacity="0.5"/>
    </linearGradient>
  </defs>
  for i, patch in floor_plan.patches(lineup) key i {
    <g class="troupe" class.rival={i > 0} data-troupe={i}>
      <ellipse
        fill="url(#light-{i})"
        pointer-events="none"
        cx={patch.middle}
        cy="580"
        rx={patch.width * 3 / 5 + 20}
        ry="250"
      />
      for spot in patch.spots key spot.person.label() {
        if part_of(spot, rehearsals)?.outcome == :shown { <Spotlight spot={spot}/> }
      }
      for spot in patch.spots key spot.person.label() {
        who = spot.person.as_neighbor()
        <Dancer
          spot={spot}
          mood={who.map(it => moods[Int(it)]) else :content}
          sash={part_of(spot, rehearsals).map(it => sash_of(it.ordinal))}
          is_lit={who is some(it) and lit.has(it)}
          on.pick={if who is some(it) { on.pick(it) }}
        />
      }
    </g>
  }
}

// The number that someone is dancing in, on a night that counts.
fn part_of(spot: Spot, rehearsals: [Rehearsal]) -> Rehearsal? {
  who = try spot.person.as_neighbor()
  rehearsals.first_where(it => it.counted() and it.present.has(who))
}

view Spotlight(spot: Spot) {
  <g class="spotlight" transform="translate({spot.x} {spot.y})">
    <path fill="url(#beam)" d="M-14 -170h28L44 0h-88z"/>
    <ellipse rx="44" ry="8"/>
  </g>
}

// Each dancer walks in from the door of their own house.
view Dancer(spot: Spot, mood: Mood, sash: Sash?, is_lit: Bool, on.pick) {
  live house = spot.person.as_neighbor().map(who => Int(who.circle)) else 2
  live door_x = @house * house_width + house_width / 2

  <g
    class="dancer"
    role="presentation"
    class.leader={spot.is_leader}
    class.lit={is_lit}
    transform="translate({spot.x} {spot.y})"
    on.click={on.pick()}
  >
    <g class="arriving" style.translate="{@door_x - spot.x}px {pavement_y - spot.y}px">
      <ellipse class="shadow" rx="22" ry="5"/>
      if spot.is_leader { <Speaker/> }
      <path class="legs" d="M-7 -3l2-22h10l2 22"/>
      <g class="body">
        <g stroke={look_of(spot.person).skin.color}>
          <path class="arm left" d="M-10 -44l-13 9l-3-9"/>
          <path class="arm right" d="M10 -44l13 9l3-9"/>
        </g>
        <path d="M-13 -21l1-21q1-8 12-8t12 8l1 21z" fill={shirt_of(spot.person)}/>
        if sash is some(it) {
          <path
            class="sash"
            d="M-13 -44l8-6l19 23l3 13l-7-3l-5 4l-1-9z"
            fill="hsl({it.hue} 95% {it.lightness}%)"
          />
        }
        <g transform="translate(0 -62) scale(1.1)"><Head person={spot.person} mood={mood}/></g>
      </g>
      <text y="19">{spot.person.label()}</text>
    </g>
  </g>
}

view Speaker() {
  <g class="speaker" transform="translate(50 0)">
    <path d="M-14 0v-42h28V0zM-7 -42v-10h14v10"/>
    <circle cy="-14" r="9"/>
    <circle cy="-33" r="4"/>
    <path class="notes" d="M14 -52a3 3 0 1 1-3-3h3v-11l10-2v12a3 3 0 1 1-3-3h3"/>
  </g>
}
