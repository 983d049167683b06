// What you can expect of a message before you send it.
import ../rules/club { Number, nights_needed, smallest_cast }
import ../rules/issues { issue_of }
import ../rules/meaning { ChatId, Day, Meaning, MessageId, last_day }
import ../rules/messenger { Messenger }
import ../rules/mind { Minds }
import ../rules/people { Circle, Neighbor, names }
import ../rules/pins
import ../rules/reactions { intimate_size }
import ../rules/slights { last_written }

pub fn effect(meaning: Meaning, readers: [Neighbor], minds: Minds) -> Text {
  is_crowd = readers.size > intimate_size
  match meaning {
    :ruling(day, choice) => {
      ruling = issue_of(day).rulings[choice]
      "Pleases {ruling.pleases.map(it => short(it)).join(" and ")}. Upsets {short(ruling.upsets)}."
    }
    :promise(_, _) => "Wins trust today, and comes due tomorrow."
    :kindness => "Wins their trust."
    :rebuff => "Stings a little, but less than silence."
    :invitation if is_crowd => "In a chat this big, nobody will feel that it's meant for them."
    :invitation => "Can coax out someone who'd have stayed home."
    :check_in if is_crowd => "In a chat this big, at most one person will speak up."
    :check_in => "Brings out any grievances, so that you can apologize."
    :praise(who) if readers.has(who) => "Wins {who.label}'s trust, though less each time."
    :praise(who) => "Wins {who.label}'s trust, if someone passes it on."
    :jab(who) => jab_effect(who, readers)
    :handover(who) if minds.of(who).heard.any(it => it.meaning == meaning) =>
      "{who.label} has led before, so this won't settle any grievance."
    :handover(who) => "Wins {who.label} over, and the dancers may get a taste for it."
    :apology(_) if is_crowd => "Looks weak to bystanders. Each person accepts only two."
    :apology(_) => "Each person accepts only two apologies a season."
    else => ""
  }
}

pub fn casting(captain: Neighbor, cast: [Neighbor]) -> Text {
  "Casts {names(cast)}, and coaxes them out tonight. {nights_needed} nights that count make a show, which wins you their trust and makes a star of {captain.label}. Dropping it will upset them."
}

// What it will do to call a cast tonight, or to drop its number.
pub fn answer_to_captain(number: Number, meaning: Meaning, today: Day) -> Text {
  if meaning == :drop {
    return "Ends the number for good. Upsets {names(number.cast)}."
  }

  to_go = nights_needed - number.nights
  if today + to_go > last_day {
    return "Coaxes the cast out, but there are too few nights left for a show."
  }

  outcome = if to_go == 1 { "It's the show" } else { "The night counts" }
  "Coaxes the cast out. {outcome} if {number.captain.label} and {smallest_cast - 1} others of them dance with the club."
}

pub fn removal(who: Neighbor, number: Number?) -> Text {
  hurt = "{who.label} will be hurt, and keeps what's been said so far."
  match number {
    some(it) if it.holds(who) and it.can_spare(who) => "{hurt} They leave the cast for good."
    some(it) if it.holds(who) => "{hurt} This drops the number, and upsets the rest of the cast."
    else => hurt
  }
}

pub fn addition(who: Neighbor, number: Number?) -> Text {
  unseen = "{who.label} won't see anything that's been said so far."
  if number?.progress == :rehearsing { "{unseen} They won't be in the cast." } else { unseen }
}

pub fn pin(messenger: Messenger, chat: ChatId, id: MessageId, today: Day) -> Text {
  replaced = messenger.pin_in(chat)
  replacing = if replaced is none { "" } else { ", in place of the old pin" }
  var text = "Keeps it at the top of the chat{replacing}."
  starting = daily_effect(messenger, id, today)
  if starting is some(change) { text += " It will {change}." }
  if replaced is some(was)
      and daily_effect(messenger, was, today) is some(change)
      and change != starting {
    text += " The old one will no longer {change}."
  }

  text + exposure(messenger, chat, today)
}

pub fn unpin(messenger: Messenger, chat: ChatId, id: MessageId, today: Day) -> Text {
  var text = "Takes it off the top of the chat."
  if daily_effect(messenger, id, today) is some(change) { text += " It will no longer {change}." }
  text + exposure(messenger, chat, today)
}

// A chat can only be spotted on a day when you write in it.
fn exposure(messenger: Messenger, chat: ChatId, today: Day) -> Text {
  if last_written(messenger, chat) == today { return "" }
  " This counts as writing here today, so outsiders may notice the chat."
}

// What this message does to someone while it's pinned, if there's a morning left.
fn daily_effect(messenger: Messenger, id: MessageId, today: Day) -> Text? {
  if today == last_day { return none }
  who = try Neighbor.all.first_where(it => pins.pull(messenger, id, it) != 0)
  pull = pins.pull(messenger, id, who)
  "make {who.label} trust you {pull.abs()} {if pull > 0 { "more" } else { "less" }} each morning"
}

fn short(circle: Circle) -> Text { circle.label.replace("The ", "") }

fn jab_effect(target: Neighbor, readers: [Neighbor]) -> Text {
  offended = readers.filter(reader => reader.cares_about(target))
  if not offended.is_empty() { return "Will offend {names(offended, most: 3)}." }
  if readers.size > intimate_size { return "Looks petty in a chat this big." }
  "Wins trust at {target.label}'s expense, but may be forwarded."
}

expect effect(:ruling(3, 1), [], Minds()) == "Pleases Back Bench and Salseros. Upsets Strollers."
expect effect(:jab(:mei), [:kat, :priya], Minds()) == "Will offend Priya."
