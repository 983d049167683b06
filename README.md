# The Parking Lot Group Chat

A game in a web page. Thirty neighbors dance in a parking lot that will be repaved in ten nights, and you run their club from a pretend phone. Each evening a drawing shows who came, whom they follow and whom they stand beside. The season closes with one troupe, two rivals or a new leader.

    stet run --watch    # serves the page, and needs Node 22.15 or later
    stet test           # some of the page's tests need Chromium
    stet prove

It's written in Stet, whose pages are experimental. It has only been tried in Chromium.

## How to play
Your battery lasts five messages a day. Spend them on the day's questions, or on checking in, inviting, praising, gossiping, apologizing, forwarding and starting side chats. Each draft says what it's likely to do. A small side chat also brings its members closer to each other, and can put on a number. Any side chat can have one of its messages pinned. Click a window, or a face under Neighbors, to see what you know about someone. When you're ready, go down to the lot.

Neighbors notice what you leave unanswered, forward what you said to their friends, and start chats without you. When the season is over, you can borrow anyone's phone and read what you missed. The season is saved in the browser as you play.

## The rules that it keeps
Three gaps apply to all of these rules:
- What the page draws is only tested.
- Most proofs are about one step, such as adding someone or setting a pin. It's only tested that your turn takes the step that you chose, with the people or the message that you chose. The rule that a move needs daytime and a message left is only tested too.
- Nothing proves that the game never panics.

**People see only messages that were sent while they belonged to a chat, or copies that were forwarded.**
- Proved: a message is from the person who sent it, and goes to exactly those who are in its chat at that moment. No later turn, and nothing else that's done to the messenger, changes the message or who has it.
- Proved: a person's inbox has all the messages that went to them and no others, once each and in order. So do the conversations that it's sorted into. A neighbor is only given a message to react to if it went to them.
- Proved: a private chat holds just its two people, for good. You can't make a remark in a chat that you aren't in, or forward to one. A new side chat has just the guests that it's given, and adding or removing someone changes just their place in it.
- Checked on every call: that whoever sends a message is in its chat, which also covers your answers and the neighbors' messages, and that nobody tries to join or leave a private chat. A failed check is a panic.
- Only tested: that each phone shows its owner's messages, and that a phone can't be borrowed early.

**Nobody minds a silence in a chat that they've been removed from since the question.**
- Proved: when an unanswered question is counted, it changes nothing in the mind of anyone who hasn't been in its chat ever since it was asked. Being added back makes no difference.
- Only tested: that those who stayed do mind, and that no founder's speech talks someone who was removed into minding.

**Nobody comes to resent being left out of a chat that they've been in.**
- Proved: whoever comes into a side chat, as a first guest or later, no longer resents being left out of it. Nothing that they see or hear after that can make them, even once they've been removed.
- Only tested: that such a person isn't one of the evening's two who spot the chat, and that outsiders do still resent it.

**Forwarded text is never altered.**
- Proved: every forward has the same text and author as an earlier message that the forwarder had received, and as the one that its author first sent. Its preview in the list of chats is "Forwarded: " and then that text.
- Only tested: that the page draws that text, in a chat, in the list and on the screen for forwarding.

**A breakaway chat forms only among people who share a grievance and already trust its founder.**
- Proved: when a breakaway is founded, it has at least three different members, including the founder. All of them hold the same grievance at that moment, and trust the founder at least 60 out of 100. The same goes for anyone who's admitted later. Founding and admitting can't change what anyone feels, and each night they come before any founder's speech.
- Proved: there's no other way into a breakaway. Nobody is in two, and you're never in one. Every other chat has you in it, or just two people. You can add and remove people only in your side chats.
- Only tested, after every turn of eighty scripted seasons and of generated ones: that the grievance and the trust were there before that turn began, and that each grievance has grounds in the season's messages. That breakaways do form, grow and fall apart is only tested too.

**A side chat brings its members closer to each other only if it's small.**
- Small means eight neighbors at most, not counting you. Starting one brings all of its guests closer. Someone who's added grows closer to the members, and they to the newcomer, only if the chat is small with the newcomer in it. A chat that grows past eight takes back no trust, and one that shrinks to eight gives none by shrinking.
- Proved: starting a side chat of more than eight neighbors, or adding someone so that it has more than eight, changes no neighbor's trust in another. That includes the message of yours that announces it.
- Only tested: that the replies and the gossip in the same turn change none either, that removing someone changes none, and who grows closer in a small chat, and by how much.

**Each evening, each of the thirty is in exactly one place.**
- Proved, for every night that a season records: each neighbor has one place in one troupe, or else is at home, and you're with the club.
- Proved, when a lineup is worked out: a rival troupe is led by a breakaway's founder, and has only members of that breakaway who still follow it. That means that they still hold its grievance, and trust its founder at least 60 and at least as much as they trust you.
- Only tested: that the first nine nights record the rivals that were worked out, and that the drawing and the head counts match the lineup.

**Whoever accepts a night's lead is in the lot that night.**
- Proved, when any night is worked out, including the last: whoever is found to have today's lead is with the club or with a rival, and not at home.
- Only tested: finding who that is, that the season records the night as it was worked out, that their profile says that they mean to come, and that their coming on the last night changes neither the ending nor anyone else's plans.

**The ending is the one that the instructions promise.**
- Proved, for any season that's over: if 16 others trust one neighbor at least 60, and more than they trust you, the neighbor with the most such backers is the new leader. Otherwise, if 6 people still follow a breakaway, including its founder, the founder of the largest is your rival. Otherwise there's one troupe. The last lineup has that leader, that one rival, or no rival.
- Proved, when a night is worked out: it gives an ending just when it's the tenth, and on that night a rival has all who still follow them.
- Only tested: that the season records that night as it was worked out, that the instructions give those numbers, that the nights run from one to ten, that each ending can be reached, and that the page announces the right one.

**Nobody is in two casts, or in one without having been in its chat ever since the number began.**
- Proved: a number can start just when its side chat has three to eight neighbors, has never had one and has nobody from another cast, it's day 7 or earlier, and the captain is in the chat. Its cast is then exactly the chat's neighbors.
- Proved: nobody is in two casts that are still rehearsing, and a cast is always in its chat. No turn adds anyone to a cast, or restarts a number that was shown or dropped. So whoever is removed stays out of it.
- Only tested, by a model that follows whole seasons: that nobody leaves a cast but by being removed, who's called, which nights count, when a number is dropped, who pairs with whom, and who's named in the morning. The page's reasons for a refusal, its strip about the number and its sashes are only tested too.

**A show changes the feelings only of those who danced with the club that night.**
- Proved: a night's rehearsals change feelings only if there's a show, and then only of those whom the lineup puts with the club.
- Only tested, by the same model: that this is the lineup that's drawn, and what a show does for those who were there.

**A chat has one pin at most, and it's one of that chat's own messages.**
- Proved: only a side chat has a pin, and it's one message that was sent there, and not a small line. Any such message can be pinned unless it already is, and only the pinned one can be unpinned. Setting a chat's pin replaces its old one, leaves one line from you there, and changes no other chat's pin.
- Proved: if someone's phone has a pin for a chat, it's a message that they received in that chat.
- Only tested, by a model that follows whole seasons: that a pin stays until you change it, that members who received the pinned message do have it as their pin, and that someone who's removed keeps the one that they last saw. The strip, the buttons and the drafts are only tested too.

**A pin moves only the member whom it's about, and only at dawn.**
- Proved: a turn that pins or unpins costs one message, and changes nothing in anyone's mind.
- Proved: when the pins are counted, a neighbor trusts you 2 more for each pinned praise of them that you wrote, and 2 less for each such dig, within 0 and 100. A pin counts only if they're in its chat and received that message. Nothing else changes in anyone's mind.
- Only tested, by the same model: that the pins are counted once at each dawn.
- The exception: pinning or unpinning counts as writing in the chat. So that evening, outsiders may spot the chat, trust you less and hold a grievance.

**Numbers and pins change nothing in a season that doesn't use them.**
- Proved: if no chat has a pin, counting the pins changes nobody's mind.
- Only tested: the rest. Twenty scripted seasons with neither, and eight with numbers, match the hashes in rules/unchanged.tests. A change that's meant to alter those seasons has to record them again.

**The recap names the neighbor with the most backers.**
- Proved: the neighbor who's picked has the most backers, is the first of any who tie, and is given the right count. The ending picks its new leader in the same way.
- Only tested: that they're counted after the dance and any show, that it takes 12 to be named, and what the page says.

**A season isn't thrown away without a word.**
- Proved: starting over is always confirmed first. A replay plays a save's turns in order and skips none, up to the first that isn't allowed.
- Only tested: that turns are saved and stay saved, that a tab which is out of date plays nothing, and that the page says when a save is cut short or can't be read.
- Those two notices ask for no confirmation. Your next turn drops the rest of a save that was cut short, and just opening a chat replaces one that can't be read.

**A season that was saved under other rules never opens without telling you.**
- If a save has any turns, and the last was played under other rules, the phone says that the rules have changed, whether or not the season came out differently. That includes every save that's too old to name its rules. The notice stays until you play a turn or start a new season. A save that's cut short, or can't be read, gets just its own notice.
- A save names its rules by a fingerprint of every file in site/src/rules/ but the tests, which is worked out as the page is built. So after an edit to the numbers or the story, older saves get the notice by themselves.
- The limit of that check: it compares text, so an edit to just a comment or a claim there gives the notice too. And it sees nothing outside that folder, such as the phone's own wording, how game.stet replays a save, or a new version of Stet whose `random` draws other numbers. If such a change can alter a season, edit a comment in rules/ with it. A test fails if the rules import one of the project's files from outside their folder.
- Only tested: when the notice shows, in two tabs at once, and that an edit to any of those files changes the fingerprint.

Everything else is only tested: how feelings change, who forwards what, who wants to come, that they do what they told you, and whom they stand beside.

## Numbers
A side chat can put on a number, with one of its members as captain.
- **Starting** costs a message, makes the chat's neighbors the cast, and calls them for tonight. The chat needs three to eight neighbors, none of them in another cast. It can have only one number, ever, and day 7 is the last day to start. Anyone who's added later isn't in the cast, and anyone who's removed leaves it for good. Once a number is shown or dropped, its cast is free.
- **A call** coaxes the cast out as an invitation in person does, but wins no trust. A forwarded copy does nothing of the kind. On each later morning the captain asks whether to meet, and you can call them or drop the number. Silence hurts as it does with any question.
- **A night counts** if you called it, and the captain and two others of the cast dance with the club or lead it. Those of the cast wear matching sashes, and pair with each other. The morning after any call, two of the cast talk it over, and name whoever missed it.
- **The show** is the third night that counts, and has a spotlight. Each of the cast who's with the club trusts you 20 more and forgives their oldest grievance, which uses up no apology. Then everyone who's with the club forgives being left out of that chat, and trusts the captain 5 more.
- **It's dropped** when you say so, when you remove its captain, when its cast falls below three, or when day 10 dawns without a show. Those still in the cast share a grievance that costs 8 trust, scaled by nature, and one of them complains.
- **A backer** trusts a neighbor at least 60, and more than you. If someone has 12 after the dance, the recap names whoever has the most, and a tie goes to the first under Neighbors. A new leader's ending gives their count.

Where the ticket for numbers was silent, these were chosen, and the owner has since confirmed them:
- You say that a number is dropped by answering its captain's question. So on a day when you've already called them, only a removal drops it.
- A call reaches the cast however big the chat has grown, and they answer it as they do an invitation. Like an invitation, it isn't taken back by a removal or a drop.
- A number that's called and then dropped on the same day is in the recap as one that didn't count. Its cast still talk in the morning, if two of them are left in the chat.
- A cast's pairs stand where their trust in the leader puts them, like any others.
- If there are two shows in one night, both casts forgive their oldest grievances before anyone forgives being left out.
- A show forgives being left out only for those who already resent it. If it settles what someone has challenged you about, they no longer wait for an answer.
- Backers are counted afresh each night, after any show. So the recap stops naming anyone if nobody has 12 any more.

## Pins
A side chat can have one of its own messages pinned, whoever wrote it and however old it is. The club's chat and private chats can't.
- **Pinning and unpinning** each cost a message, count as writing in the chat, and leave a small line there, which can't be pinned. A new pin replaces the old one.
- **A draft** says whose trust the pin will move each morning, and what the old pin will stop doing, unless the new one does the same. If you haven't written in that chat today, it warns that outsiders may notice.
- **The strip** is at the top of the chat, under the number's. It gives the author and up to two lines of the words, and says if it's a forward. Pressing it brings the message into view. It's on borrowed phones too.
- **As each day dawns,** a member who finds your praise of them pinned trusts you 2 more, and one who finds your dig at them trusts you 2 less, whatever their nature. A forwarded copy counts as the original does, and each chat's pin counts separately.
- **That's all it does.** A pin moves nobody else, does nothing at the moment that it's made, gives no grievance and coaxes nobody out.

Where the ticket for pins met an older rule, or was silent, these were chosen, and the owner has since confirmed them:
- People still see only what was sent while they belonged to a chat. So someone who was added after the pinned message has no strip, and isn't moved by it. Forwarding it into the chat and pinning the copy does reach them. For the same reason, the small line doesn't quote the message.
- Someone who's removed is no longer moved by the chat's pin. Their phone keeps the pin as it stood when they left.
- Nobody replies to a pin or an unpin, and gossip that's on its way waits for your next message, or for dusk.
- Since they count as writing, outsiders may see the chat light up a friend's phone that evening, as on any day that you use it.
- Dawn comes after the night's plotting. Someone's pins are added up before their trust is kept between 0 and 100, so a praise and a dig always cancel.
- The small lines can't be forwarded either.

## Its rules where the brief was silent
- A side chat changes feelings, and attendance follows from those. It needn't change that night's turnout.
- An outsider can learn that a side chat exists, and its name, by seeing it light up a friend's phone. They see none of its messages that way.
- A forward may give away the name of the side chat that it came from. The copy doesn't show the name, but an outsider who reads it can complain of the chat by name.
- Two chats may have the same name.
- Someone who's removed from a chat keeps the messages that they already had.
- A founder's speech can spread a grievance about a silence to people who never saw the question. But it doesn't say which silence it means. So once someone is removed while a captain's question is waiting, no speech gives them a grievance about that captain being left on read. A silence that they see for themselves still does.
- A speech that can't give a removed person its grievance still changes what they think of the founder.
- A forward is a leak if it goes to another chat, where there's someone who isn't in the one that it came from. Its author and their close friends resent each such message once, when they see it there.
- If a forwarded dig upsets its reader and also tells them of a side chat, they resent both. Any challenge or complaint that they make at once is about the dig, even if they already resented an earlier one.
- A neighbor's plan for tonight is as things stand. Silences, gossip and side chats that are noticed at dusk can still change it.
- Two friends can write to each other without a grievance. That isn't a breakaway, and it's how forwards travel.
- Phones may be borrowed once the season is over, and not while there's a move left to make. Each shows just what that neighbor received.
- Asking a founder to lead the last night reunites the club only if it wins them back, which it may not if they've led before. If whoever you asked leaves with the rival, you lead those who stay. If the club gets another leader, whoever you asked still comes, and dances with it.
- A chat offers answers to its latest question first, and then to the one before.
- A save is a seed and a list of turns. So changing the story or the numbers changes how a saved season replays, and it needn't come out the same. If a turn is no longer allowed, the season picks up just before it, and the page says so.

## Known limits
- If a new side chat's name is just an invisible character, such as a zero-width space, "Start the chat" does nothing and gives no reason.
- Someone who's forwarded your praise of another neighbor may reply as if it were about them. Only the words are wrong.
- At 320 pixels wide, "New side chat" covers the end of "Neighbors".

## The code
| In site/src | What it has |
|-|-|
| rules/ | The game, with no vars or views. The main claims are in messenger.stet, mind.stet, club.stet, breakaways.stet, evening.stet and ending.stet. Numbers are in numbers.stet, rehearsals.stet and shop_talk.stet. Pins are kept in messenger.stet, and pins.stet has what they do. The story is in issues.stet and favors.stet, and season.stet ties it all together |
| phone/ | The phone's screens, whose styles are in site/phone.css |
| scene/ | The drawing |
| game.stet | The saved season |
| rulebook.stet | The fingerprint of rules/, by which a save names its rules |
| app.stet | The page, and the claims that keep all of its code from going around the rules |

The page uses Stet's look, icons, tabs, dialogs, tooltips, MultiSelect and zoomable. It leaves out `avatar`, since the faces have to show moods, and toasts, since the phone has its own unread badges. The choices of what to say are plain buttons and not a menu, so that they're always in view.
