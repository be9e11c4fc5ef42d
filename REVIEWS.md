# Reviews

## 9 January 2027, at d6d4c45
I found one small bug, which only affects trying the app on your own machine. I found no wrong day, hour or wait, no lost data and no leak.

### Bug: started as README.md says, an invitation's link opens a blank page
- **Input:** in a fresh clone, run `stet run --watch` with ADMIN_EMAIL and ADMIN_PASSWORD, as under "Starting it". Sign in on port 8081, invite someone, and open the link that's printed.
- **Right answer:** "Choose a password". README.md says to invite people this way, and nobody can join otherwise.
- **What it did:** the link was to `/reset#…` on port 8080, which stayed blank in Chromium, with no message. It did so in two clones. The same link on port 8081 worked, and the link from a plain `stet run` opened the form.

### For the owner to decide
Each of these follows NOTES.md or README.md, and I saw each happen. The likeliest to hurt comes first. The scale is the ticket's, published on 1 March.
1. **A booked day that passes unused can't be moved.** Bo is booked for 5 Mar, and is sick, or his sergeant swaps it for 4 Mar. On 8 Mar a planner can only say that it was taken. Bo can also report it as canceled, which pays, and an admin can reverse the claim's real cancellation. None of those is true. Should a planner be able to release a day that has passed?
2. **A backdated scale can reach further back than its date.** The first scale is shown as "For every cancellation", without its date. An admin publishes a 2-hour scale "for cancellations announced from" 1 Feb. That deletes the first and becomes the first itself, so an open report announced on 9 Jan falls from 8 hours to 2. Only the form's hint warns of it. Should the old scale go on covering the time before?
3. **A date that was taken back, or recorded and undone, can become another day owed.** Ann is owed 6 Feb. Pat assigns 10 Mar and takes it back, and later records 17 Feb, which Ann undoes. She reports both dates, Pat accepts them, and she's owed 3 days. That's right if they were rest days, but only the roster check says so. Should the planner be told that the date was once on another claim?
4. **A planner can pay themselves.** Pat invites a second address as "Pat", reports a day from it, and accepts that. It earns hours, with no admin involved. Should an admin approve invitations?
5. **A date that was handed back can never be claimed.** Bo hands back 20 Mar. If the roster later makes that a rest day and it's canceled, his report is refused, so the day and its hours never reach the app or its payroll. Should an admin be able to lift the bar?

### What I tried
- **On the built server:** a visitor and a colleague asking for a claim and for the planners' queries; one request sent twice; 30 races to assign, record or report one date; and 150 races of two admins demoting each other. Each race had one winner at most.
- **In Chromium:** double clicks and taps; dialogs left open while someone else accepted, canceled, assigned, took back or reversed; a demotion and a disabling with a screen open; Back after another officer signed in; three time zones; odd addresses and hours; and formulas, quotes and line breaks in the payroll file.
- **In scenes:** screens and forms left open over midnight, an announcement corrected to after a recorded day, and the five cases above.
- **At size (one run):** with 200 officers and 30,000 claims, each planner's screen opened within a second, and the payroll file matched every statement. A `kill -9` among four writers lost none of 2,869 saved steps. A planner's 3,000 steps on one claim, which nothing limits, took 19 seconds and left 108 MB more on disk.
- **Not tried:** a real mail relay, a proxy, backups, data from an earlier release, and what timing gives away.
