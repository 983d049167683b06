# Reviews

## 2027-01-08, after pins (ed301e5)
Two bugs, both small. Nothing lost a save or panicked, and no proved rule failed.

**Tried**
- 2,000 seasons of random moves of every kind, checking pins, forwards, new members of breakaways, waiting questions and head counts.
- 400 such seasons with no pin, before and after pins were added. Trust, messages and lineups were the same.
- A pin in a chat that's been emptied, twelve pins about one neighbor, and adding or removing someone around a pin or a captain's question.
- In Chromium: random presses from four saves, including the longest of those seasons (435 messages); a double press on a pin's draft; both strips at three window sizes, down to 360 by 560; and chat names of markup, emoji, Hebrew and invisible characters.
- A new season in a second tab while a draft is open, and a save whose text is cut off.

The cases below use seed 1. Each day begins as in the ticket's cases, with the club's first answer and the private brush-off.

### Bugs
1. **Someone who's been removed from a chat still knows whether you answered in it.**
   - Input: on day 1, start "Us" with Rico, Carmen, Hana and Walter, and put on a number with Hana as captain. On day 2, when Hana has asked whether to meet, remove Walter. Then either call the cast or don't, and go down to the lot.
   - Right answer: Walter feels the same either way. SPEC.md says that members see only what's sent while they belong to a chat, and his phone has the same 25 messages in both seasons.
   - What it did: with the call, he ends the night at 38, "Sore". Without it he's at 32, "Fed up", with one more grievance. Checking in the next day gets "I felt a bit bad about Hana being left on read."
2. **"Start the chat" does nothing, and gives no reason, if the name is just a zero-width space.**
   - Input: in "New side chat", enter U+200B as the name, as a paste might. Choose Rico and Mei, and press "Start the chat".
   - Right answer: the chat starts under the suggested name, as it does for a name of other spaces, or else the page says what's wrong.
   - What it did: the button is enabled, but no chat starts and no message appears.

### For the owner to decide
README.md gives each of these as a choice or a limit, but a player could be hurt by it.
1. **Should a pin's draft warn that outsiders may notice?** Start "Us" with Rico, Carmen, Hana and Omar on day 1. On day 2, write nothing there, but pin Carmen's greeting. The draft says "It won't change anyone's trust." At dusk Stan and Bea spot the chat and get a grievance, so Stan ends at 40 and Bea at 57. With no pin they have none, and end at 48 and 61. The ticket says that a pin counts as writing, but also that it moves nobody else and gives no grievance.
2. **Should a pin reach someone who was added after its message?** In that "Us", praise Paco and pin it on day 1, and add him on day 2. You see the strip, but he has none, and stays at 73 as day 3 dawns. That follows SPEC.md, though the ticket says "a member". Only the general warning on adding him hints at it.
3. **Should the page ask before it replaces a save that it can't read?** It says that the save couldn't be read. But just opening a chat then saves a new season in its place, and the notice goes. The old text is kept in the browser under "season.unread", which the page doesn't mention or offer back.
