// The five houses behind the lot. Every neighbor has a window, and is in it when they're at home.
import ../rules/mind { Mood }
import ../rules/people { Circle, Neighbor }
import ./face { Bust }
import ./looks { color_of }

pub const house_width = 200
pub const pavement_y = 322

table roof(circle: Circle) -> Str {
  :front_row   => "M0 92V70h60V56h80v14h60v22z"
  :salseros    => "M0 92V76h50a52 44 0 0 1 100 0h50v16z"
  :night_shift => "M0 92V62h132V34l18-10l18 10v28h32v30z"
  :strollers   => "M0 92V80L100 38L200 80v12z"
  :back_bench  => "M0 92l16-32h18V40h18v20h132l16 32z"
}

// `moods` is in the order of Neighbor.all. The windows of those in `lit` stand out.
// A click on one is only a shortcut, since the phone has a button for every neighbor.
pub view Street(at_home: [Neighbor], moods: [Mood], lit: [Neighbor], on.pick: Neighbor) {
  for circle in Circle.all {
    <g transform="translate({Int(circle) * house_width} 0)" style.color={color_of(circle)}>
      <rect class="wall" y="90" width={house_width} height={pavement_y - 90}/>
      <path class="roof" d={roof(circle)}/>
      <rect class="awning" x="14" y="266" width="172" height="26" rx="4"/>
      <text class="sign" x="100" y="284">{circle.label}</text>
      <path class="roof" d="M86 322v-26h28v26zM26 300h40v12H26zM134 300h40v12h-40z"/>
      for i, who in Neighbor.all.filter(it => it.circle == circle) key who {
        <g
          class="window"
          role="presentation"
          class.lit={lit.has(who)}
          class.dimmed={not lit.is_empty() and not lit.has(who)}
          class.vacant={not at_home.has(who)}
          data-who={who.name}
          data-mood={moods[Int(who)].name}
          transform="translate({38 + i % 3 * 62} {128 + i / 3 * 82})"
          on.click={on.pick(who)}
        >
          <rect class="pane" x="-25" y="-28" width="50" height="58" rx="7"/>
          if at_home.has(who) {
            <g transform="scale(1.15)"><Bust person={:neighbor(who)} mood={moods[Int(who)]}/></g>
          }
          <rect class="roof" x="-28" y="28" width="56" height="4" rx="2"/>
          if at_home.has(who) and moods[Int(who)] is :unsure | :sore | :fed_up {
            <path class="gloom" d="M12 -14a5 5 0 0 1 0-10a7 7 0 0 1 13-2a6 6 0 0 1 2 12z"/>
          }
          <text y="46">{who.label}</text>
        </g>
      }
    </g>
  }
}
