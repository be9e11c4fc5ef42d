# Rest Days Owed

Police officers claim for canceled rest days, and this web app follows each day through every rescheduling until it's taken.

- **Officers** report a canceled day, and see each chain of postponements with the extra hours that it has earned.
- **Duty planners** accept, return or reject reports, and assign replacements on a calendar. They can take a date back on the day that it was assigned, and record a day off that an officer has already had. They see who has waited longest, and download each month's hours for payroll.
- **Admins** set the compensation for each length of notice, and give out roles. They correct a wrong announcement date, and reverse a cancellation that never happened. Payroll gets a line for the difference, in the month when that's done. Any admin can demote or disable another, and only an admin can enable anyone.

Invitations need no approval, and the app takes two accounts for two people. A planner could invite a second address of their own and accept its claims, so an admin should look over People from time to time.

An officer can never claim a date that they've handed back, or that a reversal has released, as another lost day. If such a date later becomes an ordinary rest day and is canceled, that's settled outside the app.

## Starting it
    ADMIN_EMAIL=you@example.com ADMIN_PASSWORD=… stet run --watch

Open http://127.0.0.1:8081, sign in, set the compensation and invite people. On your own machine, the invitations are printed instead of mailed. `stet test` runs the tests, which need Node 22.15 or later and Chromium, and `stet prove` checks the proofs.

NOTES.md has the rules. In the code a claim is a *debt*, so start at src/debt.stet and src/steps.stet. src/state.stet has the rules for every change, src/access.stet says who may see and do what, and site/ is the page.

## What's proved
The proofs take the word of Stet's libraries for the store, the calendar and who is signed in. They say nothing of a call that panics.

**Every change** that the server can make keeps these rules, which are also checked as it's saved. They aren't checked of rows that some other release saved, but for the order of the scales.
- An accepted day stays owed until its booked replacement is marked as taken, which is never before that day, until it's recorded as already taken, or until its original cancellation is reversed. A replacement is only assigned to a day that has none, and never for the past. A claim is never deleted or moved to another officer.
- A day is only recorded as already taken on a claim that needs one. Its date isn't after today, or before the announcement of the chain's last cancellation as that then stands. Undoing it leaves the claim needing a day, while undoing a day that was booked leaves it booked.
- A claim never gets a date that the same officer has in another claim, or one that stands as canceled in its own chain. So two debts can't share a replacement, and while a replacement's cancellation stands, its date can't start a second debt or come back.
- Each cancellation earns hours once, by its own notice, on the scale for the day it was announced. That's the day in the report that was accepted, or today if a planner cancels, and is never in the future. Its date of acceptance is today. The scales stay in order of date.
- Hours that have been earned change only by an admin's correction or reversal, on someone else's claim.
- A correction changes one cancellation's announcement or hours, and leaves the stage alone. The new date isn't after the canceled day or its acceptance, or before that replacement was assigned. It earns by that notice, on the scale that now covers it.
- A reversal takes just the last cancellation off a chain that isn't taken and has no open report. That day is booked again, or the claim ends for good if it was the original.
- Each cancellation, correction or reversal adds one payroll line to its claim, dated today, for just the change in the claim's hours. Nothing else adds one, and none changes or goes. So a claim's lines add up to its hours.
- A booked replacement is only lost without a cancellation if its own officer hands it back before the day, a planner takes it back on the day that it was assigned, or a reversal releases it.
- Only its officer makes, alters or withdraws a report. Nobody accepts, returns, rejects, assigns, records a day as already taken, cancels or puts a mistake right on their own claim, and only a planner or an admin changes someone else's. Only an admin changes the compensation.
- Each change to a claim adds one entry to its history, which names its author and says what was done, and alters no earlier one. The entry for taking back, correcting or reversing also has the dates and hours before and after.

In those rules, "today" is the date on that entry. These are proved too, but not checked on saving:
- Each mutation on a claim records the step that was asked for, under the date in the server's time zone.
- A date that an officer has ever been assigned as a replacement, such as one that they handed back, never becomes the original day of a claim of theirs, by a report or its correction. An assignment that was taken back doesn't count, and nor does a recorded day that was undone.
- Recording a day settles just that claim's day owed, and saying that a day wasn't taken brings back just that one. Neither changes any claim's hours or payroll lines.
- A rejection changes no claim's day owed, hours earned or wait. Correcting an announcement changes no claim's stage, day owed or wait.
- Accepting or canceling earns just the hours that the server had worked out for the planner's screen. A corrected cancellation earns just the hours that the admin's page says it showed.
- The function that converts a claim from an earlier release keeps its chain, stage and history, and gives it one payroll line for each cancellation, with the same figures.

**A valid step is accepted.** The ledger takes a step, or opens a claim, exactly when the person, the stage, the dates and the officer's daily allowance of steps allow it. Counting those steps is only tested. Before that, a mutation refuses a stale screen, stale hours or a mistyped date. That it refuses nothing else is only tested.

**An officer learns nothing about a colleague's claims** from any query that's open to officers, or from whether a report or a step is refused, or in what words. That leaves out a mutation's first checks of the dates and hours that it's sent, which read no claim. src/privacy.stet names each query, so a new one needs a proof of its own, though it can only open a claim for its officer, a planner or an admin. The proof doesn't cover timing: a reply may be slower, and an open page asks again whenever anyone saves anything.

**The server's figures** are proved as far as the function that makes each reply. That a query passes it the right person and date, and that the screens and the payroll file show its answer, is only tested.
- A claim's wait is 0 days if it has never been accepted, or its original cancellation was reversed. Otherwise it runs from the original day to today, or to the day that was taken, and is never below 0.
- An officer's statement has each of their claims once. Its days owed, hours, longest wait and next replacement are those of their saved claims.
- Each saved payroll line comes once in the month in which it was made, and in no other. Each officer's row adds up just their lines, and counts just their cancellations. The name, email address, original day and link to the claim are only tested.
- Of the claims that it's given, the ranking has one row for each officer who is owed a day, with their longest wait. The longest comes first, and equal waits share a place. Finding those claims is only tested.

The form for joining without an invitation is proved to refuse everyone. Only an admin can enable an account, or withdraw the invitation of one that's disabled. That nothing else lets a disabled person in, such as a mailed link or a second invitation, is only tested.

## What's checked as each change is saved
Only a planner or an admin names someone else, and only an admin changes the name of someone who has joined.

## What's only tested
Everything on the screens, including that they all show the same wait for a claim, what a dialog says that a step will do, that negative hours download as numbers, and that a table's search finds what its cells show. Also: which claims the desk, its count, the ranking and the calendar find, who may give out roles and disable people, that an officer or a visitor is refused the planners' queries, and that each mutation applies the limits on dates.

The tests include people acting at once, stale screens, lost replies and crashes. src/mistakes.tests puts mistakes right over two months of payroll, src/already_taken_month.tests records and undoes days through one, src/model.tests compares random months with a plain model and floods the ledger, src/desk_model.tests works out the planners' screens from the officers' statements, and src/state.tests breaks each rule on purpose.

## Stet's parts
Every table is an extra/data_table, and the dialogs, tabs, menus, toasts and icons are Stet's too. The form for a scale doesn't use data_table's grid, which saves a cell at a time, since a scale is published whole. There's no part for a calendar or a chart, so the month grids, the chains and the bars are drawn here.

## Putting it online
Stet's pages are experimental.

Back up before you replace a release that had no "Already taken". This one reads its data, but the earlier one can't be started on that data again.

For a hosting service, run `stet release --verify --target x86_64-linux-gnu` and then `stet deploy docker`, which adds a Dockerfile and out/backup. Ship everything in out/, and give it these settings. `stet doc DEPLOY BACKUPS` has the rest.
- HOST=0.0.0.0 serves other machines, and PORT is 8080 by default. HOSTS lists the names that people call it by, separated by commas, such as restdays.example.com. The server refuses any other, apart from an address or a local name such as localhost.
- STET_BEHIND_PROXY=https says that a proxy in front of it handles TLS. With no proxy, as on a local network, set it to `none`. Passwords and cookies then travel unencrypted.
- DATA is the folder that it saves in, which has to be on a disk that lasts. After the first start, set DATA_THERE=1, so that it won't start empty if that disk is missing. Back it up with `out/backup --from FOLDER --to NEW_FOLDER`, and never with cp.
- TZ is the force's time zone, such as Europe/London. It decides when a day begins, and so how much notice a cancellation gave.
- ADMIN_EMAIL and ADMIN_PASSWORD add an admin. Use an address that's yours, since its mail can reset the password. If no admin can sign in, a new address adds another.
- SMTP is the mail relay's HOST:PORT, and SMTP_LOGIN is user:password@HOST if it needs a login. MAIL_FROM is the sender's address, and SITE_URL is where a mail's links lead.
