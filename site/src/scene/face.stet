// A head, drawn around the origin with a radius of 13.
import ../rules/mind { Mood }
import ../rules/people { Person }
import ./looks { Haircut, look_of, shirt_of }

table hair_behind(haircut: Haircut) -> Str {
  :bob           => "M-15 9V-2a15 14 0 0 1 30 0V9q-15 5-30 0z"
  :long          => "M-16 20L-15 -2a15 14 0 0 1 30 0L16 20q-5 2-8-2V8H-8V18q-3 4-8 2z"
  :bun           => "M-6.5 -16a6.5 6 0 1 1 13 0a6.5 6 0 1 1-13 0z"
  :curls         => "M-12 8a6 6 0 0 1-4-10a7 7 0 0 1 5-11a7 7 0 0 1 11-3a7 7 0 0 1 11 3a7 7 0 0 1 5 11a6 6 0 0 1-4 10z"
  :bald          => "M-12 4q-6-6 0-13H12q6 7 0 13z"
  :short or :cap => "M-13 2V-4H13V2z"
}

table hair_in_front(haircut: Haircut) -> Str {
  :short         => "M-13.5 -1a13.5 14 0 1 1 27 0q-2-6-5-8q-8 3-17 0q-3 2-5 8z"
  :bob or :curls => "M-14 0a14 14.5 0 0 1 28 0q-3-7-8-9q-12 0-20 9z"
  :long or :bun  => "M-13.5 1a13.5 15 0 1 1 27 0q-3-8-13.5-11q-10 3-13.5 11z"
  :cap           => "M-13 -5a13 12 0 0 1 25.5-3.5q7 0 8 3.5z"
  :bald          => "M0 0"
}

table mouth(mood: Mood) -> Str {
  :devoted => "M-5 5q5 8 10 0z"
  :content => "M-4 6q4 4 8 0"
  :unsure  => "M-3.5 7.5l7-1"
  :sore    => "M-4 8.5q4-3.5 8 0"
  :fed_up  => "M-5 9q5-6 10 0"
}

table brows(mood: Mood) -> Str {
  :devoted or :content => ""
  :unsure              => "M2.5 -4q2.5-2 5 0"
  :sore                => "M-8 -2.5l5-2M8 -2.5l-5-2"
  :fed_up              => "M-8 -4.5l6 2.5M8 -4.5l-6 2.5"
}

pub view Head(person: Person, mood: Mood) {
  live look = look_of(person)

  <path d={hair_behind(@look.haircut)} fill={@look.dye.color}/>
  <circle r="13" fill={@look.skin.color}/>
  <path d={hair_in_front(@look.haircut)} fill={@look.dye.color}/>
  match @look.feature {
    :glasses => <path class="glasses" d="M-1 1a4 4 0 1 0 0 .1M1 1a4 4 0 1 1 0 .1M-1 0h2"/>
    :mustache => <path d="M-7 6q3-5 7-2.5q4-2.5 7 2.5q-7-1.5-14 0z" fill={@look.dye.color}/>
    :beard => <path d="M-13 2a13 14.5 0 0 0 26 0q-5 9-13 9t-13-9z" fill={@look.dye.color}/>
    :earrings => <path class="earrings" d="M-13 7v.1M13 7v.1"/>
    :plain => {}
  }
  <path class="eyes" d="M-5 .4v.8M5 .4v.8"/>
  <path class="expression" class.grin={mood == :devoted} d="{mouth(mood)}{brows(mood)}"/>
}

// A head on its shoulders, which end 26 below the origin.
pub view Bust(person: Person, mood: Mood) {
  <path d="M-18 26q0-14 18-14t18 14z" fill={shirt_of(person)}/>
  <Head person={person} mood={mood}/>
}
