// An evening, told in sentences.
import ../rules/club { nights_needed, smallest_cast }
import ../rules/ending { Favorite, majority }
import ../rules/evening { Lineup, Troupe, Whereabouts }
import ../rules/messenger { Chat }
import ../rules/people { Neighbor, names }
import ../rules/rehearsals { Rehearsal }
import ../rules/season { Evening }
import ../rules/slights { Slight }

// With this many backers, a neighbor is worth warning you about.
const notable_backing = 12

pub data Turnout { together: Size, apart: Size, at_home: Size }

pub fn turnout(lineup: Lineup) -> Turnout {
  Turnout {
    together: lineup.main.neighbors().size,
    apart: lineup.rivals.flat_map(troupe => troupe.neighbors()).size,
    at_home: lineup.at_home().size,
  }
}

pub data Note { emoji: Text, text: Text }

fn note(emoji: Str, text: Str) -> Note { Note { emoji, text } }

// `missed` are those who stayed home the night before.
pub fn notes(tonight: Evening, missed: [Neighbor], chats: [Chat]) -> List<Note> {
  lineup = tonight.lineup
  var found = List<Note>()
  if lineup.main.leader is :neighbor(leader) {
    found.push(note("📣", "{leader.label} is leading the club."))
  }

  for troupe in lineup.rivals {
    followers = troupe.dancers.size.with_noun("follower", "followers")
    found.push(note("🔥", "{troupe.leader.label()} has brought another speaker, and {followers}."))
  }

  found += tonight.rehearsals.map(it => review(it, lineup, chats))
  at_home = lineup.at_home()
  returned = missed.filter(who => not at_home.has(who))
  if not returned.is_empty() {
    found.push(note("👋", "{names(returned, most: 5)} came back."))
  }

  if at_home.is_empty() {
    found.push(note("✨", "Every window is dark. All thirty came down."))
  } else {
    found.push(note("🏠", "{names(at_home, most: 5)} stayed home."))
  }

  if warning_about(tonight.favorite) is some(text) { found.push(note("⭐", text)) }
  found + odd_couples(lineup.main, chats) + tonight.slights.map(slight => describe(slight, chats))
}

fn review(rehearsal: Rehearsal, lineup: Lineup, chats: [Chat]) -> Note {
  number = rehearsal.number
  title = "{number.captain.label}'s number from “{chats[number.chat].name}”"
  why = match rehearsal.outcome {
    :counted =>
      return note("🎭", "{title} rehearsed. That's {number.nights} of its {nights_needed} nights.")
    :shown => return note("🌟", "{title} was shown, by {names(rehearsal.present)}.")
    :no_captain => "It takes its captain, and {absences([number.captain], lineup)}."
    :too_few => "It takes {smallest_cast} of the cast, and {absences(rehearsal.absent(), lineup)}."
    :dropped => "It was dropped before the dance."
  }

  note("🚫", "{title} was called, but the night didn't count. {why}")
}

fn absences(absent: [Neighbor], lineup: Lineup) -> Text {
  var parts = List<Text>()
  for (place, verb) in [(Whereabouts.at_home, "stayed home"), (:apart, "danced apart")] {
    there = absent.filter(who => lineup.whereabouts(who) == place)
    if not there.is_empty() { parts.push("{names(there)} {verb}") }
  }

  parts.join(" while ")
}

fn warning_about(favorite: Favorite) -> Text? {
  if favorite.backers < notable_backing { return none }
  "{favorite.who.label} has {favorite.backers} backers. It takes {majority} on the last night to become the club's leader."
}

expect warning_about(Favorite { who: :hana, backers: 11 }) is none
expect warning_about(Favorite { who: :hana, backers: 12 }) is not none

fn describe(slight: Slight, chats: [Chat]) -> Note {
  match slight {
    :unanswered(who) => note("⏳", "{who.label} never got an answer from you.")
    :stepped_in(who) =>
      note("📝", "{who.label} quietly settled today's question, and people noticed.")
    :gone_quiet(chat) =>
      note("🦗", "“{chats[chat].name}” has gone quiet, and its members feel dropped.")
    :spotted(chat, outsiders) =>
      note("👀", "{names(outsiders)} saw “{chats[chat].name}” light up a friend's phone.")
  }
}

// For each side chat, one pair who'd be strangers without it.
fn odd_couples(troupe: Troupe, chats: [Chat]) -> List<Note> {
  var found = List<Note>()
  for chat in chats {
    for pair in troupe.dancers.chunks(2) {
      [:neighbor(one), :neighbor(other)] = pair else continue
      if chat.kind == :side
          and not one.cares_about(other)
          and pair.all(it => chat.members.has(it)) {
        found.push(
          note("💞", "{one.label} and {other.label}, from “{chat.name}”, are side by side.")
        )
        break
      }
    }
  }

  found
}

pub fn pairs(troupe: Troupe) -> List<Text> {
  var found = List<Text>()
  for pair in troupe.dancers.chunks(2) { found.push(pair.map(it => it.label()).join(" & ")) }
  found
}
