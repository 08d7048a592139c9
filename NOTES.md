# Notes

## Open questions about the spec
- **Is Thai always the other half of the pair?** A desk gives only one language, so I took it to be the visitor's, and the staff's to be Thai.
- **How do desks and phones reach the worker?** The spec doesn't say. They share one stream of lines, on standard input and output, and whatever joins them to it is trusted to say who is speaking.
- **What are the limits?** The spec names none. The ring time, the longest wait, the continuous minutes and the break are options, and their defaults are guesses.
- **What are "continuous minutes"?** I count minutes in calls, and start again only after a pause as long as a break. A call is never cut off for a break.
- **Is a direct interpreter who doesn't answer "available"?** I say no, so a relay may be tried once every free direct interpreter has declined or missed the ring.

## Rules that must always hold
1. Nobody holds two assignments at once, whether ringing, waiting for a partner or in a call.
2. A visitor gets a relay only when no direct interpreter is available, and its two interpreters share a language.
3. A call starts only when everyone in it has accepted.
4. An interpreter who reaches the limit of continuous minutes gets a whole break before the next call.
5. Of the free interpreters who could take a ticket, the one whose other languages are least scarce is rung.
6. No visitor is left waiting while people who could help are free, and nobody stays tied to a ring that went unanswered or a ticket that was withdrawn.
7. Every request ends up in the log, as a connection or as unmet.

## Other rules that a user would notice
- Tickets are served by urgency, and then by arrival. A more urgent one doesn't take over a ring or a call, and nobody is kept idle for a relay whose other half is busy.
- A language is scarcer if fewer of its speakers are free now, and then if fewer are signed in. A person is judged by their scarcest language other than Thai and the visitor's. Ties go to whoever has fewer languages, then has gone longest without a call, and then is first on the roster.
- A relay is judged by the scarcer of its two people, and then by the other. Its shared language counts as one of their other languages.
- Both halves of a relay are rung at once. If one drops out, the other stays while a new partner is rung, and is let go if there's none.
- A relay that hasn't started gives way to a direct interpreter who becomes free. One that has started goes on.
- Whoever misses a ring is rung again for that ticket when there's nobody else to try. Whoever declines never is. Half a relay may still decline after accepting.
- A ticket is unmet at once if nobody on the roster could serve it, or if those who could have declined. Otherwise it waits, even if they're all signed out, and its longest wait cuts off any ring.
- A call has no time limit, and lasts until its ticket is ended or withdrawn. Someone who signs out during a call finishes it. Signing out and in doesn't shorten a break.
- A ticket may be used again once it's closed. A request for Thai itself is refused.
- Names and tickets are single words, matched exactly. Languages are any words that the roster and the desks agree on, in either case of ASCII letters.
- The roster is read at the start. A restart signs everyone out, but reads the log to keep their minutes and breaks. Tickets that a killed run left waiting are logged as unmet, and its calls count as work until the restart.
- The log may be moved away to rotate it, but a restart only remembers what's in the current one.
- If the log can't be written, the worker stops rather than connect anyone without a record. If nobody reads its output, it waits.
