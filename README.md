# The Parking Lot Group Chat

A game in a web page. Thirty neighbors dance in a parking lot that will be repaved in ten nights, and you run their club from a pretend phone. Each evening a drawing shows who came, whom they follow and whom they stand beside. The season closes with one troupe, two rivals or a new leader.

    stet run --watch    # serves the page, and needs Node 22.15 or later
    stet test           # some of the page's tests need Chromium
    stet prove

It's written in Stet, whose pages are experimental. It has only been tried in Chromium.

## How to play
Your battery lasts five messages a day. Spend them on the day's questions, or on checking in, inviting, praising, gossiping, apologizing, forwarding and starting side chats. Each draft says what it's likely to do. Click a window to see what you know about a neighbor. When you're ready, go down to the lot.

Neighbors notice what you leave unanswered, forward what you said to their friends, and start chats without you. When the season is over, you can borrow anyone's phone and read what you missed. The season is saved in the browser as you play.

## The rules that it keeps
**People see only messages that were sent while they belonged to a chat, or copies that were forwarded.**
- Proved: a message goes to exactly those who are in its chat when it's sent. Nothing later changes the message or who has it. The messenger gives a person all the messages that went to them, and no others.
- Only tested: that the phone asks for the right person's messages and draws them, and that neighbors react only to words that are on their own phones.

**Forwarded text is never altered.**
- Proved: every forward has the same text and author as an earlier message, which the forwarder had received.
- Only tested: that the page draws that text.

**A breakaway chat forms only among people who share a grievance and already trust its founder.**
- Proved: when a breakaway is founded, it has at least three members, including the founder and never you. All of them hold the same grievance, and trust the founder at least 60 out of 100. The same goes for anyone who's admitted later. Founding and admitting can't change what anyone feels.
- Only tested, after every turn of forty scripted seasons: that there's no other way into such a chat, and that the grievance and the trust were there before that turn. That breakaways do form, and fall apart, is only tested too.

Everything else is only tested: how feelings change, who forwards what, who shows up, where they stand, and which ending you get.

## Where the brief was silent
- An outsider can learn that a side chat exists, and its name, by seeing it light up a friend's phone. They see none of its messages that way.
- Someone who's removed from a chat keeps the messages that they already had.
- Two friends can write to each other without a grievance. That isn't a breakaway, and it's how forwards travel.
- Borrowing a phone is an epilogue. It can't be done while there's a move left to make, and it shows just what that neighbor received.
- A save is a seed and a list of turns. So changing the story or the numbers changes how a saved season replays, and a turn that's no longer allowed is skipped.

## The code
| In site/src | What it has |
|-|-|
| rules/ | The game, with no vars or views. The proofs are in messenger.stet and breakaways.stet, the story is in issues.stet and favors.stet, and season.stet ties it all together |
| phone/ | The phone's screens, whose styles are in site/phone.css |
| scene/ | The drawing |
| game.stet | The saved season |

The page uses Stet's look, icons, tabs, dialogs, tooltips, MultiSelect and zoomable. It leaves out `avatar`, since the faces have to show moods, and toasts, since the phone has its own unread badges. The choices of what to say are plain buttons and not a menu, so that they're always in view.
