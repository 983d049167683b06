// The text of everything that isn't part of the day's story.
import ./evening { Whereabouts }
import ./issues { issue_of }
import ./meaning { Grievance, Meaning }
import ./messenger { Chat }
import ./people { Nature, Neighbor }

// Names a grievance so that it can follow "about", whoever is speaking.
pub fn phrase(grievance: Grievance, chats: [Chat]) -> Text {
  match grievance {
    :overruled(day) => issue_of(day).subject
    :broken_promise(day) => "the broken promise over {issue_of(day).subject}"
    :ignored(who) => "{who.label} being left on read"
    :mocked(who) => "that dig at {who.label}"
    :leaked(who) => "{who.label}'s private message getting out"
    :removed(who) => "{who.label} being thrown out of a chat"
    :favored(who) => "{who.label} getting to lead"
    :left_out(chat) => "the secret chat “{chats[chat].name}”"
    :dropped(chat) => "the number in “{chats[chat].name}” being dropped"
  }
}

// The same, as it's put by someone who may be the one it happened to.
pub fn own_phrase(speaker: Neighbor, grievance: Grievance, chats: [Chat]) -> Text {
  match grievance {
    :ignored(who) if who == speaker => "being left on read"
    :mocked(who) if who == speaker => "that dig at me"
    :leaked(who) if who == speaker => "my private message getting out"
    :removed(who) if who == speaker => "being thrown out of that chat"
    else => phrase(grievance, chats)
  }
}

// What you can say unprompted. `turn` varies the wording, so that you don't repeat yourself.
pub fn remark(meaning: Meaning, turn: Size, chats: [Chat]) -> Text {
  ways: List<Text> = match meaning {
    :invitation => [
      "Please come tonight. It's not the same without you.",
      "I'm saving you a spot tonight 💃",
      "Seven o'clock, under the lamp. I'm counting on you.",
    ]
    :check_in => [
      "How are things, honestly?",
      "Is anything bothering you?",
      "Talk to me. What's on your mind?",
    ]
    :praise(who) => [
      "{who.label} makes the rest of us look good.",
      "I don't know what this club would do without {who.label}.",
      "Have you seen {who.label}'s turns lately? Glorious.",
    ]
    :jab(who) => [
      "{who.label} dances like a shopping cart with one bad wheel.",
      "Is {who.label} hearing different music from the rest of us?",
      "I've met traffic cones that take direction better than {who.label}.",
    ]
    :handover(who) => ["{who.label}, take the speaker. You're leading tonight."]
    :apology(grievance) => ["I'm sorry about {phrase(grievance, chats)}. I handled it badly."]
    else => ["I stand by it."]
  }

  ways[turn % ways.size]
}

// The same, for those that read differently when they're said to the person they're about.
pub fn remark_to(reader: Neighbor, meaning: Meaning) -> Text? {
  match meaning {
    :praise(who) if who == reader => "You make this club better, {who.label}. I mean it."
    :jab(who) if who == reader => "{who.label}, have you ever tried listening to the music?"
    :apology(:ignored(who)) if who == reader => "I'm sorry I left you on read."
    :apology(:mocked(who)) if who == reader => "I'm sorry for what I said about you. It was cheap."
    :apology(:leaked(who)) if who == reader => "I'm sorry. That was private, and I passed it on."
    :apology(:removed(who)) if who == reader => "I'm sorry I threw you out of that chat."
    else => none
  }
}

pub fn casting(captain: Neighbor) -> Text {
  "Let's put on a number! {captain.label}, you're captain. We start tonight."
}

pub table whether_to_meet(nature: Nature) -> Str {
  :proud     => "My company awaits. Do we rehearse tonight, or don't we?"
  :gossip    => "Everyone keeps asking me, so: are we meeting tonight?? 👀"
  :touchy    => "Are we meeting tonight? If you've gone off the idea, just say."
  :loyal     => "Shall we meet tonight? Say the word, and I'll round them up."
  :shy       => "Sorry, it's me, the captain. Should we meet tonight?"
  :easygoing => "We meeting tonight, or what? I'm easy."
}

pub fn complaint(speaker: Neighbor, grievance: Grievance, chats: [Chat]) -> Text {
  it = own_phrase(speaker, grievance, chats)
  match speaker.nature {
    :proud => "I won't forget about {it}. Mrs. Lan would never have done it."
    :gossip => "Just so you know, people are TALKING about {it}. I'm people."
    :touchy => "I'm not upset about {it}. It's fine. It's completely fine."
    :loyal => "You know I'm on your side, but I'm sad about {it}."
    :shy => "I felt a bit bad about {it}. Sorry to bring it up."
    :easygoing => "Takes a lot to bug me, but I keep thinking about {it}."
  }
}

// What someone writes under your own words, when they forward them back to you.
pub fn challenge(grievance: Grievance) -> Text {
  match grievance {
    :mocked(_) => "This was sent to me. Would you care to explain it?"
    :leaked(_) => "I wrote that to YOU. Why is it going around?"
    else => "So there's another chat, and I'm not in it. Was it something I did?"
  }
}

pub fn thanks(speaker: Neighbor, meaning: Meaning) -> Text {
  match meaning {
    :opened => greeting(speaker.nature)
    :added(_) => "Oh! Hello, everyone. What did I miss?"
    :ruling(_, _) => approval(speaker.nature)
    :promise(_, _) => "Good. I'm keeping this message."
    :jab(_) => snicker(speaker.nature)
    :praise(who) if who != speaker => "Somebody ought to tell {who.label} that more often."
    :handover(_) if speaker.nature == :proud => "At last. You won't regret it."
    :handover(_) => "Me? In FRONT? …All right. Yes."
    :apology(_) => "Thank you for saying so. It's forgotten."
    else => gratitude(speaker.nature)
  }
}

table greeting(nature: Nature) -> Str {
  :proud     => "Finally, a chat with standards."
  :gossip    => "Ooh, a secret chat! I won't tell a soul 🤐"
  :touchy    => "I got picked?? I never get picked."
  :loyal     => "Present. Whatever you need."
  :shy       => "Thank you for including me."
  :easygoing => "Cozy in here. Are there snacks?"
}

table approval(nature: Nature) -> Str {
  :proud     => "The correct decision."
  :gossip    => "YES. Wait till they hear about this 👏"
  :touchy    => "Oh. Somebody listened, for once."
  :loyal     => "Good call. I knew you'd sort it out."
  :shy       => "That would be nice."
  :easygoing => "Works for me 👍"
}

pub table rsvp(plan: Whereabouts, nature: Nature) -> Str {
  :at_home | _          => "Not tonight. It's going to take more than that."
  :apart   | _          => "Oh, I'll be there. Just not in your row."
  _        | :proud     => "Since you ask properly."
  _        | :gossip    => "As if I'd miss whatever happens next."
  _        | :touchy    => "Well. If I'm really wanted."
  _        | :loyal     => "Shoes are already by the door."
  _        | :shy       => "Oh. Yes. I'll be there."
  _        | :easygoing => "On my way. Eventually 🕺"
}

table snicker(nature: Nature) -> Str {
  :proud     => "I have been saying so for years."
  :gossip    => "STOP 😂 This stays between us, obviously."
  :touchy    => "Ha! You don't talk about me like that, do you?"
  :loyal     => "Ha. That's safe with me, but be careful."
  :shy       => "Oh dear. I did laugh."
  :easygoing => "Harsh. Not wrong, but harsh."
}

table gratitude(nature: Nature) -> Str {
  :proud     => "It's good that someone has noticed."
  :gossip    => "Screenshotting this forever 🥹"
  :touchy    => "You have no idea how much I needed that."
  :loyal     => "Oh, go on with you ❤️"
  :shy       => "I have read this four times. Thank you."
  :easygoing => "Aw. You've made my day."
}

// What a founder tells their breakaway each night.
pub fn speech(founder: Neighbor, grievance: Grievance, turn: Size, chats: [Chat]) -> Text {
  it = own_phrase(founder, grievance, chats)
  match turn % 4 {
    0 => "Are we really going to keep quiet about {it}? I own a speaker too, you know."
    1 => "I lay awake thinking about {it}. Stand by me tonight, and bring a friend."
    2 => "Nobody elected our dear organizer, and nobody asked us about {it}."
    else => "This isn't only about {it}. It's about respect. Far corner, seven o'clock."
  }
}

pub table assent(nature: Nature) -> Str {
  :proud     => "Agreed. We can discuss who's in charge later."
  :gossip    => "Already forwarding this to everyone I know."
  :touchy    => "FINALLY somebody says it."
  :loyal     => "I never thought I'd be in a chat like this."
  :shy       => "I don't want any trouble. But yes."
  :easygoing => "Even I've had enough, and that's saying something."
}
