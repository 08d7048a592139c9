# Notes

## Open questions about the spec
- **Is Thai always the other half of the pair?** A desk gives only one language, so I took it to be the visitor's, and the staff's to be Thai.
- **How do desks and phones reach the worker?** The spec doesn't say. They share one stream of lines, on standard input and output, and whatever joins them to it is trusted to say who is speaking.
- **What are the limits?** The spec names none. The ring time, the longest wait, the continuous minutes and the break are options, and their defaults are guesses.
- **What are "continuous minutes"?** I count minutes in calls, and start again only after a pause as long as a break. A call is never cut off for a break.
- **Is a direct interpreter who doesn't answer "available"?** I say no, so a relay may be tried once every free direct interpreter has declined or missed the ring.

## Rules that must always hold
1. Nobody holds two assignments at once, whether ringing, waiting for a partner or in a call.
2. A visitor gets a relay only when no direct interpreter is available, and its two interpreters share a language.
3. A call starts only when everyone in it has accepted.
4. An interpreter who reaches the limit of continuous minutes gets a whole break before the next call.
5. Of the interpreters who could take a ticket, the one whose other languages are least scarce is rung.
6. No visitor is left waiting while people who could help are free, and nobody stays tied to a ring that went unanswered or a ticket that was withdrawn.
7. Every request ends up in the log, as a connection or as unmet.
