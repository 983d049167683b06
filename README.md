# The Parking Lot Group Chat

This is a game in a web page, about keeping a group together when every message pleases someone and leaves someone else out. Thirty neighbors dance in a parking lot that will be repaved in ten nights, and you run their club from a pretend phone. Each evening a drawing shows who came, whom they follow and whom they stand beside. The season closes with one troupe, two rivals or a new leader.

To start it, run the first of these, and open the address that it prints.

    stet run --watch    # serves the page, and needs Node 22.15 or later
    stet test           # some of the page's tests need Chromium
    stet prove

It's written in Stet, whose pages are experimental. It has only been tried in Chromium.

## How to play
Your battery lasts five messages a day. Spend them on the day's questions, or on checking in, inviting, praising, gossiping, apologizing, forwarding and running side chats. Each draft says what it's likely to do. Click a window, or a face under Neighbors, to see how much someone trusts you, out of 100, and what grievances they hold. When you're ready, go down to the lot.

Neighbors notice what you leave unanswered, forward what you said to their friends, and start chats without you. When the season is over, you can borrow anyone's phone and read what you missed.

### A first day
This goes the same way in every new season, and a test in app.tests follows it.

1. Open "Parking Lot Dancers", and answer "Jasmine Flower first, same as ever." Clouds appear at five windows, because the Salseros wanted salsa.
2. Go back, open "Lupe", and answer "Nice try, Lupe." She writes "I see."
3. Click Carmen's window. Her profile says "37 · Sore" and "Means to stay home tonight, as things stand."
4. Press "Message Carmen" and then "Check in", and send the draft. She writes "I'm not upset about the opening song. It's fine. It's completely fine."
5. Press "Apologize", and send the draft. She writes "Thank you for saying so. It's forgotten." Go back, and her profile says "47 · Content".
6. Go back to the list of chats, and press "Go down to the lot". Twenty-nine neighbors dance with you, and the recap says "Rico stayed home." Press "Go to bed" to begin day 2.

## The rules, and what's proved
Each subject has the rules that are proved, and then those that are only tested. Whatever isn't listed is only tested too, such as how much feelings change, who forwards what and who stands beside whom. The proofs have three gaps:
- What the page draws is only tested.
- Most proofs are about one step, such as adding someone or setting a pin. It's only tested that your turn takes the step that you chose, and that a move needs daytime and a message left.
- Nothing proves that the game never panics.

### Who sees what
These are proved:
- People see only what was sent while they belonged to a chat, or copies that were forwarded to them. A message is from its sender, and goes to exactly those who are in its chat at that moment. Nothing later changes the message or who has it, so someone who's removed keeps what they had.
- A person's inbox, and the conversations that it's sorted into, have just their messages, once each and in order. A neighbor is only given a message to react to if it went to them.
- A forward has the same text and author as a message that the forwarder had received, and as the one that its author first sent. Its preview is "Forwarded: " and then that text.
- A private chat holds just its two people, for good. You can't make a remark in a chat that you aren't in, or forward to one.

Two rules are checked on every call, and a failure is a panic. Whoever sends a message is in its chat, and nobody joins or leaves a private chat.

These are only tested:
- Each phone shows just its owner's messages, word for word. Phones can't be borrowed until the season is over.
- A forward is a leak if it goes to another chat, where there's someone who isn't in the one that it came from. Its author and their close friends resent each such message once, when they see it there.
- Two friends can write to each other without a grievance. That isn't a breakaway, and it's how forwards travel.
- A small line, such as "You pinned a message", can't be forwarded.

### Questions and silences
This is proved:
- When an unanswered question is counted at dusk, it changes nothing in the mind of anyone who hasn't been in its chat ever since it was asked. Being added back makes no difference.

These are only tested:
- Those who stayed in the chat do mind the silence.
- A chat offers answers to its latest question first, and then to the one before.
- Someone who's forwarded your words may challenge you about them. They stop waiting for an answer once the grievance is put right, or once you apologize for it in any chat of theirs. That holds even for a third apology, which nobody accepts.
- Gossip waits for dusk while your battery is flat, so nobody challenges you when you can't answer.

### Side chats
These are proved:
- A new side chat has just the guests that it's given. You can add and remove people only in your side chats, and that changes just their place in it.
- Starting a side chat of more than eight neighbors, or adding someone so that it has more than eight, changes no neighbor's trust in another. That includes your message that announces it.
- Whoever comes into a side chat no longer resents being left out of it. Nothing that they see or hear after that can make them, even once they've been removed.

These are only tested:
- Starting a chat of up to eight neighbors brings them all closer. A newcomer and the members grow closer if it still has eight at most. Growing past eight takes back no trust, and shrinking gives none. The replies and gossip in a bigger chat's turn change no trust between neighbors.
- An outsider who learns of a side chat and its name resents being left out. It may light up a friend's phone on a day when you write in it, which shows them none of its messages. Or they may read a forward from it, though the copy doesn't show the name. The two who spot it at dusk are never people who've been in it.
- If a forwarded dig upsets its reader and also gives a side chat away, they resent both. What they say at once is about the dig, even if they already resented an earlier one.
- Two chats may have the same name.
- A side chat changes feelings, and attendance follows from those. It needn't change that night's turnout.

### Numbers
A side chat can put on a number, with one of its members as captain. These are proved:
- A number can start just when its chat has three to eight neighbors, has never had one and has nobody from another cast, it's day 7 or earlier, and the captain is in the chat. Its cast is then exactly the chat's neighbors.
- Nobody is in two casts that are still rehearsing, and a cast is always in its chat. No turn adds anyone to a cast, or restarts a number that was shown or dropped. So whoever is added later isn't in the cast, and whoever is removed is out for good.
- A night's rehearsals change feelings only if there's a show, and then only of those whom the lineup puts with the club.

These are only tested, mostly by a model that follows whole seasons:
- Starting costs a message, and calls the cast for tonight. On each later morning the captain asks whether to meet, and your answer calls them or drops the number. Silence hurts as it does with any question.
- A call coaxes the cast out as an invitation in person does, and they answer it in the same way, however big the chat has grown. It wins no trust, and a forwarded copy calls nobody. Like an invitation, it isn't taken back by a removal or a drop.
- A night counts if you called it, and the captain and two others of the cast dance with the club or lead it. Those of the cast wear matching sashes and pair with each other, and their pairs stand where their trust in the leader puts them.
- The morning after any call, two of the cast talk it over, if two are left, and name whoever missed it. A number that's called and then dropped that day is in the recap as one that didn't count.
- The third night that counts is the show, and has a spotlight. Each of the cast who's with the club trusts you 20 more and forgives their oldest grievance, which uses up no apology. Then everyone who's with the club trusts the captain 5 more, and forgives being left out of that chat if they resent it. With two shows in a night, both casts forgive their oldest grievances first.
- A number is also dropped when you remove its captain, when its cast falls below three, or when day 10 dawns without a show. So on a day when you've already called them, only a removal drops it. Those still in the cast share a grievance that costs 8 trust, scaled by nature, and one of them complains. Nobody else in that chat brings it up unasked.
- Nobody leaves a cast but by being removed. Once a number is shown or dropped, its cast is free.

### Pins
These are proved:
- Only a side chat has a pin. It can be any one message that was sent there, whoever wrote it and however old it is, but not a small line. A new pin replaces the old one, and changes no other chat's. The pinned message can be unpinned, but not pinned again.
- Pinning or unpinning costs a message, leaves a small line from you, and changes nothing in anyone's mind as it's done.
- Someone's phone has a pin only if they received that message in that chat. So a member who was added later has none.
- When the pins are counted, a neighbor trusts you 2 more for each pinned praise of them that you wrote, and 2 less for each such dig, whatever their nature. A pin counts only if they're in its chat and received the message, and a forwarded copy counts as the original does. Their pins are added up before their trust is kept between 0 and 100. Nothing else changes in anyone's mind, so a pin gives no grievance and coaxes nobody out.

These are only tested, partly by a model that follows whole seasons:
- The pins are counted once at each dawn, after the night's plotting.
- A pin stays until you change it. Every member who received the message has it as their pin, and someone who's removed keeps the one that they last saw. The small line doesn't quote the message, so to reach a latecomer, forward it there and pin the copy.
- Nobody replies to a pin or an unpin, and gossip that's on its way waits for your next message, or for dusk. But both count as writing in the chat, so outsiders may spot it that evening.
- A draft says whose trust the pin will move each morning, and what the old pin will stop doing, unless the new one does the same. If you haven't written in that chat today, it warns that outsiders may notice.
- A strip at the top of the chat, under the number's, gives the pin's author and up to two lines of its words, and says if it's a forward. Pressing it brings the message into view. It's on borrowed phones too.

### Breakaways
A breakaway is a chat that neighbors start without you. These are proved:
- When one is founded, it has at least three different members, including the founder. All of them hold the same grievance at that moment, and trust the founder at least 60. The same goes for anyone who's admitted later. Founding and admitting can't change what anyone feels, and each night they come before any founder's speech.
- There's no other way into a breakaway. Nobody is in two, and you're never in one. Every other chat has you in it, or just two people.

These are only tested:
- The grievance and the trust were there before the turn began, and each grievance has grounds in the season's messages. That's checked after every turn of eighty scripted seasons, and of generated ones.
- Breakaways do form, grow and fall apart.
- A founder's speech can spread a grievance about a silence to people who never saw the question, but it doesn't say which silence it means. So once someone is removed, and leaves a captain's question waiting, no speech gives them a grievance about that captain being left on read. A silence that they see for themselves still does.
- A speech that can't give a removed person its grievance still changes what they think of the founder. One about a secret chat does nothing to those who are still in that chat.

### The evening
These are proved:
- On every night that a season records, each neighbor has one place in one troupe, or else is at home, and you're with the club.
- When a lineup is worked out, a rival troupe is led by a breakaway's founder, and has only members who still follow it. That means that they still hold its grievance, and trust its founder at least 60 and at least as much as they trust you.
- When any night is worked out, whoever is found to have that day's lead is with the club or with a rival, and not at home.
- A neighbor's backers are the others who trust them at least 60, and more than they trust you. The favorite is whoever has the most, or the first under Neighbors if there's a tie, and is given the right count.

These are only tested:
- Whoever is found to have the lead is the one who accepted it. The season records each night as it was worked out, and the drawing, the head counts and the shows go by that lineup.
- Neighbors do what they told you, and what their profile says. But that plan is as things stand, and silences, gossip and side chats that are spotted at dusk can still change it.
- Backers are counted afresh each night, after the dance and any show. The recap names the favorite just when they have 12 or more.

### The ending
These are proved:
- If anyone ends the season with at least 16 backers, the one with the most is the new leader, and a tie is broken as it is for the favorite. Otherwise, if at least 6 people still follow a breakaway, including its founder, the founder of the largest is your rival. Otherwise there's one troupe. The last lineup has that leader, that one rival, or no rival.
- When a night is worked out, it gives an ending just if it's the tenth, and then a rival has all who still follow them.

These are only tested:
- The nights run from one to ten, and each ending can be reached. The instructions give those numbers, and the page announces the right ending, with a new leader's count of backers.
- Asking a founder to lead the last night reunites the club only if it wins them back, which it may not if they've led before. If whoever you asked leaves with the rival, you lead those who stay. If the club gets another leader, whoever you asked dances with it, and their coming changes neither the ending nor anyone else's plans.

### Saves
The season is saved in the browser as you play, as a seed and a list of turns. These are proved:
- Starting over is always confirmed first.
- A replay plays a save's turns in order and skips none, up to the first that isn't allowed.

These are only tested:
- Turns are saved and stay saved, and a tab that's out of date plays nothing.
- Under changed rules, a save needn't replay to the same season. So if it has any turns, and the last was played under other rules or it's too old to name them, the phone says that the rules have changed. The notice stays until you play a turn or start a new season.
- If a turn is no longer allowed, the season picks up just before it, and your next turn drops the rest. A save that can't be read is replaced as soon as you open a chat. Each of these gets just its own notice, and neither asks for confirmation.
- A save names its rules by a fingerprint of every file in site/src/rules/ but the tests, which is worked out as the page is built. Any edit there gives older saves the notice, even one to a comment.

## Known limits
- If a new side chat's name is just an invisible character, such as a zero-width space, "Start the chat" does nothing and gives no reason.
- Someone who's forwarded your praise of another neighbor may reply as if it were about them. Only the words are wrong.
- At 320 pixels wide, "New side chat" covers the end of "Neighbors".
- The fingerprint sees nothing outside rules/, such as the phone's own wording, how game.stet replays a save, or a new version of Stet whose `random` draws other numbers. If such a change can alter a season, edit a comment in rules/ with it. A test fails if the rules import one of the project's files from outside their folder.

## The code
| In site/src | What it has |
|-|-|
| rules/ | The game, with no vars or views. season.stet ties it together, and the story is in issues.stet and favors.stet |
| rules/club.stet | The club, which delivers messages through messenger.stet. Only it and its parts in club/ can change the chats, the breakaways and the numbers |
| rules/moves.stet | What you can do. All that follows a move is in aftermath.stet |
| rules/reactions.stet | What a message does to a mind. What's counted at dusk is in slights.stet |
| phone/ | The phone's screens, whose styles are in site/phone.css |
| scene/ | The drawing |
| game.stet | The saved season, which names its rules by the fingerprint in rulebook.stet |
| app.stet | The page, and the claims that keep all of its code from going around the rules |

A file's tests are beside it, in a .tests file of the same name. Tests share the steps in rules/playing.tests, the starts in rules/openings.tests, the scripted players in rules/players.tests and the page's steps in steps.tests. rules/unchanged.tests has hashes of whole scripted seasons, and a change that's meant to alter those has to record them again.

Some of the code's words differ from the page's.

| In the code | On the page, or above |
|-|-|
| `jab` | A dig, which the Gossip button sends |
| `issue`, `ruling` | The club's question of the day, and your answer to it |
| `favor`, `rebuff` | The private question of the day, and a brush-off |
| `handover`, `stand_in` | Letting someone lead, and whoever has tonight's lead |
| `understudy` | The neighbor who settles the club's question when you don't |
| `complaint` | A complaint, or a challenge if it waits for an answer |
| `plot` | A founder's speech |
| `notice` | A small line in a chat. The notice about a save is `game.warning` |
| `circle` | A house, such as the Salseros |
| `direct` | A private chat |
| `Playbill` | A number's strip |

The page uses Stet's look, icons, tabs, dialogs, tooltips, MultiSelect and zoomable. It leaves out `avatar`, since the faces have to show moods, and toasts, since the phone has its own unread badges. The choices of what to say are plain buttons and not a menu, so that they're always in view.
