# Interpreter call queue

A worker that connects a Thai hospital's waiting visitors with interpreters. It rings for many tickets at once, saves rare languages for those who need them, chains two interpreters through a shared language when it has to, and gives breaks.

## Running it

    stet build
    tmp/main --roster roster.example --log-folder data <<END
    in malee
    in niran
    in saw
    request A1 ksw urgent
    request A2 km routine
    accept saw A1
    accept niran A1
    withdraw A2
    end A1
    END

That prints these lines, each after its time in UTC, and adds them to data/calls.log. Niran takes the relay, which saves Malee for Khmer.

    started
    queued A1 ksw urgent
    ring saw A1 ksw urgent
    ring niran A1 ksw urgent
    queued A2 km routine
    ring malee A2 km routine
    connected A1 ksw urgent relay saw en niran
    released malee A2 closed
    unmet A2 km routine withdrawn
    ended A1

In real use, keep its input open, and have the phone system write to it and read its output. You can also type at it. It runs until its input ends or a signal stops it, and then closes every ticket. It exits with 1 if it can't use its input, output or log, and with 2 for a bad option or roster, or if another worker has the log folder.

The options are `--ring-time 20s`, `--max-wait 15m`, `--work-limit 45m` and `--break-time 10m`, shown with their defaults. NOTES.md has the finer rules.

| It reads | Meaning |
|-|-|
| `request TICKET LANGUAGE URGENCY` | A desk asks for an interpreter. The urgency is `emergency`, `urgent` or `routine` |
| `withdraw TICKET` | The visitor no longer needs one |
| `end TICKET` | The call is over |
| `in NAME`, `out NAME` | An interpreter signs in or out. Everyone starts signed out |
| `accept NAME TICKET`, `decline NAME TICKET` | An interpreter answers a ring |

| It writes | Meaning |
|-|-|
| `started` | The worker is ready for people to sign in |
| `queued TICKET LANGUAGE URGENCY` | The request was taken |
| `ring NAME TICKET LANGUAGE URGENCY` | Ring this interpreter |
| `released NAME TICKET REASON` | Stop ringing or holding them: `unanswered`, `declined`, `signed_out`, `replaced`, `no_partner`, or the ticket has `closed` |
| `connected TICKET LANGUAGE URGENCY direct NAME` | Start the call |
| `connected TICKET LANGUAGE URGENCY relay NAME SHARED NAME` | Start a relay. The first speaks with the visitor, and the second with the staff |
| `ended TICKET` | The call is over |
| `unmet TICKET LANGUAGE URGENCY REASON` | There will be no call: `no_interpreter`, `declined`, `timed_out`, `withdrawn` or `shutdown` |
| `break NAME SECONDS`, `back NAME` | A break, such as `600s`, begins or ends |
| `away NAME` | They missed three rings in a row, and are signed out |
| `refused REASON LINE` | The line changed nothing |

## What's proved
- Only someone who is signed in, with no assignment and not on a break, is rung. Nobody goes from one assignment to another without being let go in between.
- A call starts only when everyone in it has accepted, and their languages link the visitor's to Thai.
- A relay is chosen, and starts, only when no direct interpreter is available. One who has declined or missed this ticket's ring doesn't count, and keeping track of those is only tested.
- The search for a ticket's team finds one whenever the available people could form one.
- Each call's time is added to its interpreter's count. Whoever reaches the limit is on a break, which lasts in full from the end of that call. Giving this rule the right times, from the clock and from the log, is only tested.
- An event is printed only after the log has taken it.

## What's only tested
The rest is tested: the preference for the least scarce, the order of the queue, timeouts, withdrawals, that each request gets one outcome in the log, restarts, and the wording of the lines. An independent observer checks the rules on random shifts (src/shift.tests), the whole program runs against kills and a failing disk (src/main.tests), and the scripts in test/ drive the built one.

Each command looks at every waiting ticket. With 300 interpreters and 1,000 tickets waiting, that takes about 5 ms.
