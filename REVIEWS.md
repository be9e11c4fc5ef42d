# Reviews
Nothing below is still open. The bug and four of the questions were fixed by the ticket "Five faults from the reviews for bugs", which settled the rest as the app answers them.

## 9 January 2027, at d6d4c45
I found one small bug, which only affects trying the app on your own machine. I found no wrong day, hour or wait, no lost data and no leak.

### Bug: started as README.md says, an invitation's link opens a blank page
- **Input:** in a fresh clone, run `stet run --watch` with ADMIN_EMAIL and ADMIN_PASSWORD, as under "Starting it". Sign in on port 8081, invite someone, and open the link that's printed.
- **Right answer:** "Choose a password". README.md says to invite people this way, and nobody can join otherwise.
- **What it did:** the link was to `/reset#…` on port 8080, which stayed blank in Chromium, with no message. It did so in two clones. The same link on port 8081 worked, and the link from a plain `stet run` opened the form.

### For the owner to decide
Each of these follows NOTES.md or README.md, and I saw each happen. The likeliest to hurt comes first. The scale is the ticket's, published on 1 March.
1. **A booked day that passes unused can't be moved.** Bo is booked for 5 Mar, and is sick, or his sergeant swaps it for 4 Mar. On 8 Mar a planner can only say that it was taken. Bo can also report it as canceled, which pays, and an admin can reverse the claim's real cancellation. None of those is true. Should a planner be able to release a day that has passed?
2. **A backdated scale can reach further back than its date.** The first scale is shown as "For every cancellation", without its date. An admin publishes a 2-hour scale "for cancellations announced from" 1 Feb. That deletes the first and becomes the first itself, so an open report announced on 9 Jan falls from 8 hours to 2. Only the form's hint warns of it. Should the old scale go on covering the time before?
3. **A date that was taken back, or recorded and undone, can become another day owed.** Ann is owed 6 Feb. Pat assigns 10 Mar and takes it back, and later records 17 Feb, which Ann undoes. She reports both dates, Pat accepts them, and she's owed 3 days. That's right if they were rest days, but only the roster check says so. Should the planner be told that the date was once on another claim?
4. **A planner can pay themselves.** Pat invites a second address as "Pat", reports a day from it, and accepts that. It earns hours, with no admin involved. Should an admin approve invitations?
5. **A date that was handed back can never be claimed.** Bo hands back 20 Mar. If the roster later makes that a rest day and it's canceled, his report is refused, so the day and its hours never reach the app or its payroll. Should an admin be able to lift the bar?

### What I tried
- **On the built server:** a visitor and a colleague asking for a claim and for the planners' queries; one request sent twice; 30 races to assign, record or report one date; and 150 races of two admins demoting each other. Each race had one winner at most.
- **In Chromium:** double clicks and taps; dialogs left open while someone else accepted, canceled, assigned, took back or reversed; a demotion and a disabling with a screen open; Back after another officer signed in; three time zones; odd addresses and hours; and formulas, quotes and line breaks in the payroll file.
- **In scenes:** screens and forms left open over midnight, an announcement corrected to after a recorded day, and the five cases above.
- **At size (one run):** with 200 officers and 30,000 claims, each planner's screen opened within a second, and the payroll file matched every statement. A `kill -9` among four writers lost none of 2,869 saved steps. A planner's 3,000 steps on one claim, which nothing limits, took 19 seconds and left 108 MB more on disk.
- **Not tried:** a real mail relay, a proxy, backups, data from an earlier release, and what timing gives away.

## 9 January 2027, second review, at 8a448aa
I found no new bug. I looked where the review above didn't: mail, a proxy, upgrades, damaged data, timing, and typing that the browser keeps. No code has changed since, so its bug and its five questions are still open.

### For the owner to decide
None of these breaks a rule in NOTES.md or README.md, and I saw each happen. The likeliest to hurt comes first.
1. **Changing today's scale deletes a planned one, and brings its rates forward.** The scale in force pays 8, 4.5 and 0 hours, and one from 31 Mar pays 12, 6 and 2. On 3 Mar an admin opens "Set a new scale", which starts from the planned scale. They change the middle band to 5 and the date to today. The force now pays 12, 5 and 2, and the planned scale is gone, with no record of it. Only the form's general hint warns of that. Should the form name the scales that it will delete?
2. **An invitation outlives the admin who sent it.** Eve, an admin, invites a second address as an admin. She's then demoted and disabled. The link still works, and that account enabled Eve and disabled the admin who had removed her. People lists the invitation, but not who sent it. Should removing someone end their open invitations?
3. **A day that a planner recorded can come back unmarked, at any time.** Pat records 17 Feb, with "Sergeant confirms". Ann presses "It wasn't taken after all" 200 days later, and gives no reason. Her claim is in "To assign" like any other, having waited 223 days, and only its history shows that the day was disputed. The ticket asks for the undo. Should the desk point it out, so that nobody gets the day twice?
4. **A failed invitation looks like any other.** When the relay refuses the address, the invitation is still accepted and the person is listed as "Invited". Only the server's log says that it was given up. Disabling and enabling someone who is invited also ends their link, and sends no new one. Inviting them again is the way out. Should People say when an invitation can't be used?

### What I tried
- **Upgrades:** I built a2c7af0, d8141db and c57249e, took hundreds of random steps on each, and moved the data to this release, both directly and through each in turn. Statements, histories, the desk, the calendar, the waits and payroll matched each time, and further steps on the old claims gave no server error. Older releases refused the newer data and left it whole. A dialog left open across an upgrade still saved.
- **Mail, through a small relay of my own:** 300 invitations in a row, odd addresses, and a relay that refused or deferred them. A deferred one arrived after five minutes, even across a `kill -9`. ADMIN_EMAIL set to an existing or disabled person's address added no admin.
- **In Chromium:** behind a TLS proxy, and on plain HTTP under a host name, each with eleven tabs. On plain HTTP, a seventh page took 18 seconds to open, but only with all seven visible at once, and not with tabs in the background. I also tried a half-typed report followed by another day's link, a reload or another officer's sign-in; a session that ended under a dialog; two admins on the scale's form; an assignment sent while offline, after a rival's; and odd addresses.
- **The data:** a journal that was cut short, emptied or had one bit changed, a second server on the same folder, a missing folder and a mistyped TZ each stopped the start with a clear message. When a file could grow no more, the report was refused, and all 35 that had been saved were there after a restart.
- **Timing (one run):** a colleague's claim and a missing one were both refused in 1.7 ms. With 6,000 open claims, 150 officers' and 10 planners' queries at once were all answered in about 0.1 s.
- **Not tried:** backups and the Docker image, since `stet deploy docker` doesn't run with this copy of Stet, and a relay with TLS or a login.
