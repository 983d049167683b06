/* The handset */
.phone {
  display: flex;
  flex-direction: column;
  height: clamp(32rem, 100dvh - 2rem, 56rem);
  overflow: hidden;
  outline: none;
  border: 9px solid #08060f;
  border-radius: 2.4rem;
  background: #fffdf9;
  color: #2a2033;
  font-size: 0.9rem;
  overflow-wrap: anywhere;
  box-shadow: 0 0 0 2px #4c4468, 0 1.5rem 4rem #000a;
  --soft: #6c6176;
  --line: #ece4dc;
  --paper: #f4ece1;
  --mine: #ffe9a8;
}
.phone.borrowed { border-color: #1f7f78; --mine: #c6f0e6 }
:where(.phone) :where(h2, h3, p) { margin: 0 }
.phone h2 { font-size: 1.05rem; line-height: 1.2 }
.phone h3 { margin-top: 0.5rem; font-size: 0.72rem; letter-spacing: 0.07em; text-transform: uppercase; color: var(--soft) }
.phone ul { margin: 0; padding: 0; list-style: none }
.phone li { margin: 0 }

.status-bar { display: flex; align-items: center; gap: 0.4rem; padding: 0.6rem 1.3rem 0.35rem; font-size: 0.78rem; font-weight: 600 }
.status-bar time { flex: 1 }
.battery { width: 2rem; fill: #2f9e55 }
.battery.low { fill: #d92d3a; color: #d92d3a }
.phone > .alert { margin: 0.2rem 0.8rem 0.4rem }

/* What the screens share */
.scroller { flex: 1; min-height: 0; overflow-y: auto; scrollbar-width: thin }
.sheet { display: grid; grid-template-columns: minmax(0, 1fr); grid-auto-rows: max-content; gap: 0.7rem; padding: 0.9rem 1rem }
.hint { font-size: 0.78rem; line-height: 1.35; color: var(--soft) }
.actions, .composer { display: grid; gap: 0.45rem; padding: 0.6rem 0.8rem 0.8rem; border-top: 1px solid var(--line); outline: none }
.actions .hint, .composer > .hint { text-align: center }
.actions button { min-height: 2.7rem; border-radius: 2rem }

.title-bar { display: flex; align-items: center; gap: 0.5rem; padding: 0.3rem 0.6rem 0.5rem; border-bottom: 1px solid var(--line) }
.title-bar hgroup { display: block; flex: 1; min-width: 0 }
.title-bar p { margin: 0; overflow: hidden; font-size: 0.75rem; color: var(--soft); white-space: nowrap; text-overflow: ellipsis }
.back { gap: 0; padding: 0 0.2rem }
.back svg { width: 1.5rem; height: 1.5rem }

.portrait { flex: none; width: var(--portrait, 2.4rem); height: var(--portrait, 2.4rem); border-radius: 50%; background: color-mix(in oklab, currentColor 32%, #f3eee8) }
.emblem { display: grid; place-items: center; background: #5b4a8f; color: white; font-size: 1.1rem }
.emblem.kind-club { background: #c2366b }
.emblem.kind-breakaway { background: #d9531e }
.unread { min-width: 1.25rem; padding: 0 0.3rem; border-radius: 1rem; background: #c2366b; color: white; font-size: 0.72rem; font-weight: 700; line-height: 1.25rem; text-align: center; animation: pop 0.3s }

/* The list of chats */
.chat-row { display: flex; align-items: center; gap: 0.7rem; width: 100%; padding: 0.6rem 1rem; border-radius: 0; text-align: start; --portrait: 2.9rem }
.chat-row:hover { background: var(--paper) }
.gist { display: grid; flex: 1; min-width: 0 }
.gist small { overflow: hidden; font-size: 0.8rem; color: var(--soft); white-space: nowrap; text-overflow: ellipsis }
.waiting { margin-left: 0.4rem; padding: 0.1rem 0.4rem; border-radius: 1rem; background: var(--mine); font-size: 0.68rem; font-style: normal; white-space: nowrap }
.welcome { display: grid; gap: 0.5rem; margin: 1rem; padding: 1rem; border-radius: 1rem; background: var(--paper); line-height: 1.4 }
.welcome b { font: 700 1.15rem Georgia, serif }

/* A conversation */
.messages { display: flex; flex-direction: column; gap: 0.4rem; padding: 0.6rem; background: var(--paper); outline-offset: -2px; --portrait: 1.9rem }
.message { display: flex; align-items: end; gap: 0.3rem; max-width: 100% }
.message:last-of-type { animation: pop 0.2s }
.message.own { flex-direction: row-reverse; align-self: end }
.bubble { display: flow-root; padding: 0.4rem 0.65rem; border-radius: 1rem 1rem 1rem 0.25rem; background: white; line-height: 1.3; box-shadow: 0 1px 1px #0002 }
.own .bubble { border-radius: 1rem 1rem 0.25rem; background: var(--mine) }
.bubble > p { display: inline }
.bubble time { float: right; margin: 0.35rem 0 0 0.6rem; font-size: 0.65rem; color: var(--soft) }
.sender { display: block; font-size: 0.78rem }
.sender small { margin-left: 0.4rem; font-size: 0.68rem; font-weight: 400; color: var(--soft) }
.phone blockquote { margin: 0.15rem 0 0; padding: 0.3rem 0.55rem; border-left: 3px solid #c2366b; border-radius: 0.3rem; background: #c2366b14; color: inherit }
.phone cite { font-size: 0.72rem; font-style: normal; font-weight: 700; color: #a32556 }
.message-actions { display: grid; flex: none; align-self: center; gap: 0.3rem }
.message-actions button { color: var(--soft) }
/* Where there are two, each has an edge of its own, so that Pin isn't read as the arrow's caption. */
.message-actions:has(.pin) button { width: 100%; min-width: 2.7rem; height: 1.5rem; min-height: 0; padding: 0 0.2rem; border: 1px solid #b5a89b; border-radius: 1rem; background: #fffdf9; font-size: 0.72rem }
.message-actions:has(.pin) button:hover { background: var(--mine) }
.destinations { --gap: 0.3rem }
.destinations button { max-width: 100%; white-space: normal }
.divider { align-self: center; padding: 0.1rem 0.7rem; border-radius: 1rem; background: #fff9; font-size: 0.72rem; color: var(--soft) }
.typing { padding-left: 0.4rem; font-size: 0.78rem; font-style: italic; color: var(--soft) }

.playbill { padding: 0.35rem 0.8rem; border-bottom: 1px solid var(--line); background: #f3ecff; font-size: 0.78rem; line-height: 1.35 }
.playbill p { display: flex; flex-wrap: wrap; justify-content: space-between; column-gap: 0.6rem }
.pin-strip { display: flex; flex: none; align-items: center; justify-content: start; gap: 0.5rem; width: 100%; padding: 0.3rem 0.8rem; border-bottom: 1px solid var(--line); border-radius: 0; background: #fff7dc; font-size: 0.78rem; line-height: 1.3; text-align: start; white-space: normal; outline-offset: -2px }
.pin-strip:hover { background: var(--mine) }
.pin-strip svg { flex: none; color: #a37c0b }
.pin-strip b { display: block; font-size: 0.72rem }
.pin-strip .words { display: -webkit-box; overflow: hidden; -webkit-box-orient: vertical; -webkit-line-clamp: 2 }
/* If the strip leaves too little room to read, it's the choices below that give way and scroll. */
.pin-strip ~ .messages { flex-basis: 10rem }
.pin-strip ~ .composer { flex-shrink: 1000; min-height: 3rem }
/* But a pin's draft has to be read whole, so the messages give way to that. */
.messages:has(~ .composer .pin-draft) { flex-basis: 0 }
.message.pinned { scroll-margin-block: 0.6rem }
.pinned .bubble { box-shadow: 0 0 0 2px #d9a916 }

/* Choosing what to send */
.composer { grid-auto-rows: max-content; max-height: 62%; overflow-y: auto; scrollbar-width: thin }
.choices { display: grid; gap: 0.3rem }
.choice { display: grid; grid-template-columns: 1fr auto; gap: 0 0.4rem; align-items: center; padding: 0.35rem 0.7rem; border: 1px solid #ecd283; border-radius: 0.9rem 0.9rem 0.25rem; background: #fff7dc; line-height: 1.3; text-align: start; white-space: normal }
.choice:hover:enabled { background: var(--mine) }
.choice small { font-size: 0.72rem; color: var(--soft) }
.choice svg { grid-area: 1 / 2 / 3; color: #a37c0b }
.composer header { display: flex; align-items: center; justify-content: space-between }
.composer .faces { --portrait: 2.1rem }
.intents { display: grid; grid-template-columns: repeat(3, 1fr); gap: 0.3rem }
.intents button { padding-inline: 0.2rem; border-radius: 2rem; white-space: nowrap }
.put-on { margin-top: -0.15rem; border-radius: 2rem }
.refusal { padding: 0.4rem 0.7rem; border-radius: 0.6rem; background: var(--paper) }

/* The neighbors */
.home-bar { display: flex; align-items: center; justify-content: space-between; padding: 0 0.7rem 0 1rem; border-bottom: 1px solid var(--line) }
.home-bar > button { border-radius: 2rem; white-space: nowrap }
.forecast { min-height: 2lh }
.phone [role="tablist"] { margin: 0; border: 0; box-shadow: none }
.phone [role="tab"] { font-size: 1.05rem; font-weight: 700 }
.phone [role="tabpanel"] { margin: 0; padding: 0; outline-offset: -2px }
.faces { display: grid; grid-template-columns: repeat(6, minmax(0, 1fr)); gap: 2px; --portrait: 2.6rem }
.face { display: grid; justify-items: center; gap: 0.1rem; padding: 0.25rem 0 0.15rem; border-radius: 0.6rem; font-size: 0.74rem; white-space: nowrap }
.face:hover { background: var(--paper) }
:is(.face, .destinations button)[aria-pressed="true"] { background: var(--mine); box-shadow: inset 0 0 0 2px #d9a916; font-weight: 700 }
.introduction { display: flex; align-items: center; gap: 1rem; font-size: 1rem; line-height: 1.3; --portrait: 6rem }
.introduction .hint { margin-top: 0.4rem }
.trust { display: flex; align-items: center; gap: 0.8rem; white-space: nowrap }
.trust meter { flex: 1 }
.grievances { display: grid; gap: 0.3rem }
.held { padding: 0.4rem 0.7rem; border-radius: 0.6rem; background: #fbe4e6 }

/* The evening */
.phone:has(.after-dark) { background: linear-gradient(#241c4a, #4a2a5a); color: #fff6e6; --soft: #d3c6e6; --paper: #fff2; --line: #fff2 }
.after-dark { gap: 1rem; padding: 1.1rem }
.after-dark hgroup { text-align: center }
.after-dark hgroup p { color: var(--soft) }
.phone .after-dark h2 { font: 700 1.9rem Georgia, serif; color: inherit; outline: none }
.after-dark details { border-color: #fff3; background: none }
.after-dark summary { color: inherit }
.after-dark details h3 { margin-top: 0.7rem }
.turnout { display: grid; grid-template-columns: repeat(3, 1fr); margin: 0; text-align: center }
.turnout div { display: flex; flex-direction: column-reverse }
.turnout dt { font-size: 0.78rem; color: var(--soft) }
.turnout dd { margin: 0; font-size: 2.2rem; font-weight: 700; line-height: 1.1 }
.turnout .together { color: var(--lamp) }
.turnout .apart { color: var(--neon) }
.recap { display: grid; gap: 0.4rem }
.recap li { display: flex; gap: 0.6rem; padding: 0.55rem 0.8rem; border-radius: 0.9rem; background: #ffffff1c; line-height: 1.35 }
.recap span { flex: none }
.epilogue { font: italic 1.05rem / 1.4 Georgia, serif; text-align: center }
.unseen { margin-block: -0.7rem -0.4rem; font-size: 0.85rem }
.side-by-side { grid-template-columns: 1fr 1fr }

@keyframes pop { from { opacity: 0; scale: 0.9 } }
@media (prefers-reduced-motion: reduce) { .phone * { animation: none !important } }
