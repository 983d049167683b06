// What everybody looks like.
import ../rules/people { Circle, Neighbor, Person }

pub table Skin | color: Literal {
  pale         | "#f7d9c0"
  fair         | "#efc39f"
  tan          | "#d9a06f"
  brown        | "#b47a4e"
  deep         | "#8c5a3a"
}

pub table Dye | color: Literal {
  black       | "#251d26"
  brown       | "#63402a"
  gray        | "#9d9aa3"
  white       | "#eeebe6"
  ginger      | "#c65a2b"
  blond       | "#e3b95b"
}

pub type Haircut = short | bald | bob | long | bun | curls | cap
pub type Feature = plain | glasses | mustache | beard | earrings
pub data Look { skin: Skin, dye: Dye, haircut: Haircut, feature: Feature }

pub fn look_of(person: Person) -> Look {
  who = person.as_neighbor()
    else return Look { skin: :tan, dye: :blond, haircut: :cap, feature: :plain }
  (skin, dye, haircut, feature) = features(who)
  Look { skin, dye, haircut, feature }
}

table features(who: Neighbor) -> (Skin, Dye, Haircut, Feature) {
  :mei    => (:fair, :black, :bun, :earrings)
  :pearl  => (:fair, :gray, :curls, :earrings)
  :dot    => (:pale, :ginger, :curls, :glasses)
  :bao    => (:fair, :black, :short, :plain)
  :hana   => (:fair, :gray, :bob, :plain)
  :walter => (:pale, :white, :bald, :glasses)
  :rico   => (:tan, :black, :short, :mustache)
  :carmen => (:tan, :black, :long, :earrings)
  :lupe   => (:brown, :blond, :curls, :earrings)
  :inez   => (:tan, :brown, :bob, :glasses)
  :tito   => (:brown, :black, :cap, :plain)
  :paco   => (:tan, :brown, :curls, :beard)
  :grace  => (:deep, :black, :bun, :glasses)
  :omar   => (:brown, :black, :bald, :beard)
  :femi   => (:deep, :ginger, :cap, :plain)
  :joy    => (:tan, :black, :bob, :plain)
  :yusuf  => (:tan, :white, :cap, :mustache)
  :bea    => (:pale, :blond, :short, :earrings)
  :priya  => (:brown, :black, :long, :plain)
  :dev    => (:brown, :black, :short, :glasses)
  :kat    => (:pale, :blond, :bun, :earrings)
  :neil   => (:pale, :ginger, :short, :beard)
  :amara  => (:deep, :black, :curls, :earrings)
  :suki   => (:fair, :brown, :long, :plain)
  :stan   => (:pale, :gray, :cap, :mustache)
  :vera   => (:fair, :white, :bob, :glasses)
  :gus    => (:tan, :gray, :bald, :mustache)
  :lou    => (:deep, :white, :short, :beard)
  :edna   => (:brown, :white, :bun, :glasses)
  :olek   => (:pale, :gray, :short, :plain)
}

pub table color_of(circle: Circle) -> Literal {
  :front_row   => "#e5484d"
  :salseros    => "#f5892a"
  :night_shift => "#2a9fd6"
  :strollers   => "#a573e8"
  :back_bench  => "#4fae62"
}

pub data Sash { hue: Int, lightness: Int }

const sash_tones: List<Int> = [58, 80, 36]

// Six hues in each of three tones, which is more than a season has messages to start numbers with.
pub fn sash_of(ordinal: Size) -> Sash {
  Sash { hue: (50 + ordinal * 140) % 360, lightness: sash_tones[ordinal % sash_tones.size] }
}

pub fn shirt_of(person: Person) -> Literal {
  if person is :neighbor(who) { color_of(who.circle) } else { "#fff6dc" }
}
