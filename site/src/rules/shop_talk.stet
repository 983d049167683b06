// What two of a cast say to each other on the morning after a call. It changes nobody's mind.
import ./club { Club, nights_needed, smallest_cast }
import ./people { Nature, Neighbor, names }
import ./rehearsals { Outcome, Rehearsal }

pub fn look_back(edit club: Club, night: Rehearsal) {
  // Removals can leave a dropped number without two to talk.
  (first, second) = speakers(night) else return
  (came, missed) = (night.present, night.absent())

  var opening = if came.has(first) {
    report(night.outcome, first.nature, second.label)
  } else {
    excuse(first.nature, second.label)
  }

  others = missed.filter(who => who != first and who != second)
  if not others.is_empty() { opening += " {roll_call(first.nature, names(others))}" }
  if missed.has(second) { opening += " We were counting on you, {second.label}." }
  club.say(night.number.chat, :neighbor(first), opening)

  var reply = if came.has(second) {
    response(night.outcome, second.nature, first.label)
  } else {
    excuse(second.nature, first.label)
  }

  if missed.has(first) {
    reply += " But you weren't with the club either, {first.label}."
  }

  club.say(night.number.chat, :neighbor(second), "{reply} {verdict(night)}")
}

// Those who were there take turns, from one morning to the next. Others speak only to make up two.
fn speakers(night: Rehearsal) -> (Neighbor, Neighbor)? {
  came = night.present
  turn = night.number.last_called - 1
  if came.size >= 2 {
    return (came[turn % came.size], came[(turn + 1) % came.size])
  }

  cast = came + night.absent()
  (try cast.get(0), try cast.get(1))
}

fn verdict(night: Rehearsal) -> Text {
  match night.outcome {
    :counted => "That's {night.number.nights} down, {nights_needed - night.number.nights} to go."
    :shown => "And that was our show."
    :no_captain => "It doesn't count without the captain."
    :too_few => "It doesn't count with fewer than {smallest_cast} of us."
    :dropped => "It doesn't count, now that the number's off."
  }
}

// The rows that fit any outcome are for a night that didn't count.
table report(outcome: Outcome, nature: Nature, other: Str) -> Text {
  :counted | :proud     | _ => "A real rehearsal, {other}. You very nearly kept up with me."
  :counted | :gossip    | _ => "{other}, people were STARING at us last night. The good kind 👀"
  :counted | :touchy    | _ => "We got through it, {other}. Was it me who was late on the turn? Be honest."
  :counted | :loyal     | _ => "Good work last night, {other}. It's coming together."
  :counted | :shy       | _ => "I think last night went well, {other}? I only looked at my feet twice."
  :counted | :easygoing | _ => "Nice one last night, {other}. We even finished at the same time."
  :shown   | :proud     | _ => "That, {other}, was a show. They will speak of it for years."
  :shown   | :gossip    | _ => "{other}!! I have our show from four angles, and so does my dentist."
  :shown   | :touchy    | _ => "They clapped at the show, {other}. Some of it was for me, wasn't it?"
  :shown   | :loyal     | _ => "What a show, {other}. I was so proud of us."
  :shown   | :shy       | _ => "{other}, everybody was watching our show, and I didn't mind."
  :shown   | :easygoing | _ => "Great show, {other}. I even did the right steps."
  _        | :proud     | _ => "I warmed up for nothing last night, {other}."
  _        | :gossip    | _ => "Well, {other}, last night was a FLOP, and everybody knows."
  _        | :touchy    | _ => "I stood there like a traffic cone last night, {other}. For nothing."
  _        | :loyal     | _ => "I was there at seven, {other}, but it never got going."
  _        | :shy       | _ => "We never really started last night, {other}. I practiced by the fence."
  _        | :easygoing | _ => "Bit of a washout last night, {other}."
}

table response(outcome: Outcome, nature: Nature, other: Str) -> Text {
  :counted | :proud     | _ => "It will do, {other}, once you all watch me more closely."
  :counted | :gossip    | _ => "I've told everyone that it's a surprise, {other} 🤐"
  :counted | :touchy    | _ => "Somebody stepped on my foot, {other}, but I'm rising above it."
  :counted | :loyal     | _ => "You were lovely, {other}. We won't let anybody down."
  :counted | :shy       | _ => "I went over it again in the kitchen, {other}."
  :counted | :easygoing | _ => "Felt good to me, {other}."
  :shown   | :proud     | _ => "I have had longer ovations, {other}, but none that I liked better."
  :shown   | :gossip    | _ => "I saw who cried, {other}, and I have a list."
  :shown   | :touchy    | _ => "I cried all the way home, {other}. Happily, for once."
  :shown   | :loyal     | _ => "I wouldn't have missed it, {other}."
  :shown   | :shy       | _ => "I'm keeping the sash, {other}, if nobody minds."
  :shown   | :easygoing | _ => "Best night I've had in a parking lot, {other}."
  _        | :proud     | _ => "Amateurs, {other}. I am surrounded by amateurs."
  _        | :gossip    | _ => "I have theories, {other}. So many theories."
  _        | :touchy    | _ => "And I'd ironed a shirt, {other}. Not that anyone cares."
  _        | :loyal     | _ => "Chin up, {other}. At least we came."
  _        | :shy       | _ => "I hope it wasn't something I did, {other}."
  _        | :easygoing | _ => "These things happen, {other}."
}

// These are as true of someone who danced apart as of someone who stayed home.
table excuse(nature: Nature, other: Str) -> Text {
  :proud     | _ => "I missed last night, {other}, and I had my reasons."
  :gossip    | _ => "I missed last night, {other}. Long story, ask me privately."
  :touchy    | _ => "I missed last night, {other}. Not that anyone would notice."
  :loyal     | _ => "I missed last night, {other}, and I feel rotten about it."
  :shy       | _ => "I missed last night, {other}. Sorry."
  :easygoing | _ => "I missed last night, didn't I, {other}? Oops."
}

table roll_call(nature: Nature, absent: Str) -> Text {
  :proud     | _ => "The absence of {absent} has been noted."
  :gossip    | _ => "And NO sign of {absent}. Interesting!"
  :touchy    | _ => "I suppose {absent} had somewhere better to be."
  :loyal     | _ => "It's a shame that {absent} missed it."
  :shy       | _ => "I hear that {absent} couldn't join us."
  :easygoing | _ => "We were short of {absent}, but hey."
}
