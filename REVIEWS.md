# Reviews
The owner has settled every question below. Each bug is either fixed or among README.md's known limits.

## 2027-01-08, after pins (ed301e5)
Two bugs, both small. Nothing lost a save or panicked, and no proved rule failed.

**Tried**
- 2,000 seasons of random moves of every kind, checking pins, forwards, new members of breakaways, waiting questions and head counts.
- 400 such seasons with no pin, before and after pins were added. Trust, messages and lineups were the same.
- A pin in a chat that's been emptied, twelve pins about one neighbor, and adding or removing someone around a pin or a captain's question.
- In Chromium: random presses from four saves, including the longest of those seasons (435 messages); a double press on a pin's draft; both strips at three window sizes, down to 360 by 560; and chat names of markup, emoji, Hebrew and invisible characters.
- A new season in a second tab while a draft is open, and a save whose text is cut off.

The cases below use seed 1. Each day begins as in the ticket's cases, with the club's first answer and the private brush-off.

### Bugs
1. **Someone who's been removed from a chat still knows whether you answered in it.**
   - Input: on day 1, start "Us" with Rico, Carmen, Hana and Walter, and put on a number with Hana as captain. On day 2, when Hana has asked whether to meet, remove Walter. Then either call the cast or don't, and go down to the lot.
   - Right answer: Walter feels the same either way. SPEC.md says that members see only what's sent while they belong to a chat, and his phone has the same 25 messages in both seasons.
   - What it did: with the call, he ends the night at 38, "Sore". Without it he's at 32, "Fed up", with one more grievance. Checking in the next day gets "I felt a bit bad about Hana being left on read."
2. **"Start the chat" does nothing, and gives no reason, if the name is just a zero-width space.**
   - Input: in "New side chat", enter U+200B as the name, as a paste might. Choose Rico and Mei, and press "Start the chat".
   - Right answer: the chat starts under the suggested name, as it does for a name of other spaces, or else the page says what's wrong.
   - What it did: the button is enabled, but no chat starts and no message appears.

### For the owner to decide
README.md gives each of these as a choice or a limit, but a player could be hurt by it.
1. **Should a pin's draft warn that outsiders may notice?** Start "Us" with Rico, Carmen, Hana and Omar on day 1. On day 2, write nothing there, but pin Carmen's greeting. The draft says "It won't change anyone's trust." At dusk Stan and Bea spot the chat and get a grievance, so Stan ends at 40 and Bea at 57. With no pin they have none, and end at 48 and 61. The ticket says that a pin counts as writing, but also that it moves nobody else and gives no grievance.
2. **Should a pin reach someone who was added after its message?** In that "Us", praise Paco and pin it on day 1, and add him on day 2. You see the strip, but he has none, and stays at 73 as day 3 dawns. That follows SPEC.md, though the ticket says "a member". Only the general warning on adding him hints at it.
3. **Should the page ask before it replaces a save that it can't read?** It says that the save couldn't be read. But just opening a chat then saves a new season in its place, and the notice goes. The old text is kept in the browser under "season.unread", which the page doesn't mention or offer back.

## 2027-01-08, a second look (e4bc758)
Two more bugs, both small, in what neighbors tell you. Nothing lost a save or panicked. The code is the same as in the review above, so its bugs and questions still stand.

**Tried**, away from pins:
- 1,500 seasons that mix the scripted players, comparing each new grievance and challenge with what its holder had seen, and each last night with who was asked to lead it.
- Offering the last night's lead to each of the thirty, in 70 scripted seasons.
- In Chromium: the recap of all three endings, a club that nobody is left in, a borrowed phone, an earlier night, and whether each dancer can be clicked among three troupes.
- Double clicks and double taps where one button replaces another, a held Enter, the order of Tab, and searching for guests.
- A season of 49 side chats, where no press that was timed took over 150 ms.
- Storage that's blocked, or full and then freed, and two tabs that open with no save.
- Windows from 320 to 1,366 pixels wide, with and without touch. At 320, which is narrower than the ticket asks for, "New side chat" covers the end of "Neighbors".

The cases below use seed 1, and were all seen in Chromium. Only the moves that they name are made.

### Bugs
1. **Someone can accept the last night's lead, and then stay home.**
   - Input: on each of days 1 to 9, give the club's question its first answer, and let Walter lead, in private. On day 10, give the first answer again, let Rico lead, in private, and go down to the lot.
   - Right answer: Rico comes, even if Walter takes over, or else he turns you down. README.md says that neighbors "do what they told you", and on any earlier night whoever accepts the lead comes.
   - What it did: the draft says "Wins Rico over", and he replies "At last. You won't regret it." At that same moment his profile says "Means to stay home tonight", so it isn't something that happened at dusk. The season ends as Walter's club, with Rico at his window.
2. **Forwarded praise of someone else is answered as if it were praise of the reader.**
   - Input: on day 1, praise Rico in private, and forward "You make this club better, Rico. I mean it." to Carmen.
   - Right answer: a reply about Rico. If you praise him to her directly, she says "Somebody ought to tell Rico that more often."
   - What it did: she says "You have no idea how much I needed that." Only the words are wrong.

### For the owner to decide
1. **Should someone who's sent your dig from a side chat challenge you about the dig?** On day 1, start "Us" with Kat and Omar, and take a dig at Mei there. She falls from 48 to 18, of which 22 is for the dig. She forwards it back to you, but writes only "So there's another chat, and I'm not in it." The apology on offer is for the chat, and uses one of her two. She says "It's forgotten", and stays home. Her profile calls the dig "something that nobody has told you".
2. **Should a forward give away the side chat that it came from?** On day 1, start "Zebra" with Hana and Omar, praise Mei there, and forward that to her. The copy says only "Forwarded · You wrote" and the praise, but she complains at once of "the secret chat “Zebra”", and holds a grievance. The screen for forwarding warns only about a message's author, and README.md gives only one way to learn a chat's name, which is a friend's phone lighting up.
3. **Should someone who's removed then discover the chat as a secret?** On day 1, give the club's first answer and the private brush-off. Start "Us" with Rico, Carmen, Hana and Omar, and remove Carmen. That evening she "saw “Us” light up a friend's phone", which costs 12 more trust. So she has two grievances for one removal, and the second is about "the secret chat" that she was in.
4. **Should two side chats be allowed the same name?** Start two called "Us". "Forward to…" then has two buttons that both say just "Us", and a forward to the wrong one can't be taken back.
