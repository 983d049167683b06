// The sky and the lot, where the road crew's things pile up as the days go by.
import ../rules/meaning { Day, last_day }
import ./street { pavement_y }

pub const width = 1000
pub const height = 790

pub view Sky(is_night: Bool) {
  <defs>
    <linearGradient id="sky" x2="0" y2="1">
      <stop class="zenith" offset="0"/>
      <stop class="horizon" offset="1"/>
    </linearGradient>
  </defs>
  <rect width={width} height="100" fill="url(#sky)"/>
  if is_night {
    <path
      class="stars"
      d="M40 22h.1M128 36h.1M215 14h.1M380 30h.1M470 16h.1M640 26h.1M775 14h.1M905 30h.1M968 12h.1"
    />
    <path fill="#fff3c9" d="M430 12a17 17 0 1 0 15 25a15 15 0 0 1-15-25z"/>
  } else {
    <path class="clouds" d="M160 36h70M180 26h30M410 30h60M760 34h56M778 24h22M920 26h50"/>
  }
}

pub view Lot(day: Day) {
  <rect class="asphalt" y={pavement_y} width={width} height={height - pavement_y}/>
  <rect class="pavement" y={pavement_y} width={width} height="16"/>
  for i in 0..9 {
    <path
      class="stall"
      d="M{100 + i * 100} 346l{(i - 4) * 4} 90M{i * 120 + 20} 690l{(i - 4) * 5} 100"
    />
  }
  <path
    class="cracks"
    d="M0 560l48 8l22-12l40 20l-8 22M1000 610l-60-10l-26 16l-44-6M610 470l30 14l34-6l12 18M250 790l20-34l36-6"
  />
  if day >= 2 {
    <path class="spray" d="M40 640h70l-16-12m16 12l-18 12M900 520l30 22m0-22l-30 22M820 740h60v24"/>
  }
  if day >= 4 {
    for i in 0..day {
      <Cone x={30 + i * 78} y={358}/>
    }
  }
  if day >= 7 { <Steamroller/> }
}

view Cone(x: Int, y: Int) {
  <g transform="translate({x} {y})">
    <path fill="#f26a21" d="M-12 0v-3h4l6-22h4l6 22h4v3z"/>
    <path fill="#fff1e0" d="M-6 -10l1.6-6h8.8l1.6 6z"/>
  </g>
}

view Steamroller() {
  <g class="steamroller" transform="translate(925 378)">
    <path fill="none" stroke="#33303f" stroke-width="4" d="M4 -44v-28M42 -44v-28"/>
    <path fill="#f2b818" d="M-2 -78h50v8H-2zM-42 -48h94v32h-94z"/>
    <circle cx="-40" cy="-20" r="20" fill="#8f93a3" stroke="#5b5e6e" stroke-width="3"/>
    <circle cx="34" cy="-13" r="10" fill="#f2b818" stroke="#22202b" stroke-width="7"/>
    <text x="-16" y="-32" font-size="12" font-weight="700" fill="#4a3600">"GERALD"</text>
  </g>
}

// By day the lot belongs to the cars.
pub view Daytime(day: Day) {
  <Car x={148} y={420} color="#d9645b"/>
  <Car x={348} y={424} color="#f0e6d2"/>
  <Car x={756} y={420} color="#5c9fb8"/>
  <Car x={196} y={764} color="#e9bd55"/>
  <Car x={684} y={768} color="#82ab86"/>
  <text class="stencil" x="500" y="540">"CLOSING FOR REPAVING"</text>
  <text class="stencil countdown" x="500" y="618">
    "{(last_day - day + 1).with_noun("night", "nights")} left"
  </text>
}

view Car(x: Int, y: Int, color: Literal) {
  <g transform="translate({x} {y})">
    <ellipse rx="44" ry="6" fill="#0003"/>
    <path fill="#2a2833" d="M-34 -10h14V2h-14zM20 -10h14V2H20z"/>
    <path fill={color} d="M-38 -6v-20q0-6 7-9l7-18q2-4 7-4h34q5 0 7 4l7 18q7 3 7 9v20z"/>
    <path fill="#d8eef5" d="M-25 -35l6-16h38l6 16z"/>
    <path stroke="#fffbe8" stroke-width="9" stroke-linecap="round" d="M-28 -22h3M25 -22h3"/>
    <path stroke="#0004" stroke-width="3" stroke-linecap="round" d="M-12 -23h24M-34 -10h68"/>
  </g>
}

pub view Lanterns() {
  for house in 0..5 {
    <g transform="translate({house * 200} 294)">
      <path class="wire" d="M0 0q100 36 200 0"/>
      <path class="bulbs halo" d="M0 0q100 36 200 0"/>
      <path class="bulbs" d="M0 0q100 36 200 0"/>
    </g>
  }
}
