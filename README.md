# Rest Days Owed

When a police officer's rest day is canceled, the force owes them another day off, and extra hours if the notice was short. That replacement may be canceled too. This web app follows each lost day through every rescheduling until it's taken. However often it moves, it stays one day owed, while each cancellation earns hours by its own notice.

- **Officers** report a canceled day, and see each chain of postponements with the extra hours that it has earned.
- **Duty planners** accept, return or reject reports, and assign replacements on a calendar. They can take a date back on the day that it was assigned, release a booked day that has passed unused, and record a day off that an officer has already had. They see who has waited longest, and download each month's hours for payroll.
- **Admins** set the compensation for each length of notice, and give out roles. They correct a wrong announcement date, and reverse a cancellation that never happened. Payroll gets a line for the difference, in the month when that's done. Any admin can demote or disable another, and only an admin can enable anyone.

## Starting it
    ADMIN_EMAIL=admin@example.com ADMIN_PASSWORD=a-long-password stet run

Run that in this folder, and wait until it says that it's listening. Open http://127.0.0.1:8080, and sign in with that address and password. They're only for trying the app on your own machine, where it saves in the folder data/ and prints each mail instead of sending it.

## Following one canceled day
You'll be both the admin, who can do all that a planner can, and an officer called Ann. The figures are the same on whichever day you try this.

1. As the admin, follow **set its compensation**, and press **Publish**. The suggested scale gives 8 hours for under 5 days' notice, 4 hours for under 15, and none for more.
2. Go to **People**, and press **Invite someone**. Enter Ann and ann@example.com, and press **Send the invitation**.
3. The terminal prints her link. Open it in a private window, set her password to `a-long-password`, and sign in as ann@example.com.
4. As Ann, press **Report a canceled day**. Give yesterday as the rest day, and 8 days ago as the announcement. The form says "That's 7 days' notice, which earns 4 hours." Press **Send to the planners**.
5. As the admin, go to **Desk**, open Ann's claim, and press **Accept**.
6. Choose tomorrow on the calendar, and press **Assign**.
7. Suppose that she's needed tomorrow too, and press **Cancel this replacement**. The dialog says "That's 1 day's notice, which earns 8 hours." Press **Cancel the day**.
8. Choose today on the calendar, and press **Assign**.
9. As Ann, open the claim from **My days**, and press **It was taken**.

The claim's screen shows these figures as you go.

| After step | Status | Days owed | Times canceled | Extra hours | Days waited |
|-|-|-|-|-|-|
| 5 | Needs a day | 1 | 1 | 4 | 1 |
| 6 | Booked | 1 | 1 | 4 | 1 |
| 7 | Needs a day | 1 | 2 | 12 | 1 |
| 8 | Booked | 1 | 2 | 12 | 1 |
| 9 | Taken | 0 | 2 | 12 | 1 |

The admin's **Hours** screen now has 12 hours for Ann, from 2 cancellations, to download for payroll.

## Limits
- The app doesn't know the roster, and can't tell whether a report is true. The planner checks that a claimed day was a rest day, and that a replacement would have been a working day.
- An officer can never claim a date that they've handed back, or that a planner or a reversal has released, as another lost day. If such a date later becomes an ordinary rest day and is canceled, that's settled outside the app. So are the hours for a released day that turns out to have been canceled.
- Only a claim's history shows that a date was taken back, or a recorded day undone.
- A planned scale can't be removed, only replaced on its date.
- Invitations need no approval, and the app takes two accounts for two people. A planner could invite a second address of their own and accept its claims, so an admin should look over People from time to time.
- Demoting or disabling someone withdraws the invitations that they could no longer send, and the admin is told which. An earlier release's invitations outlive their senders, since it didn't record who sent them.
- An invitation that bounced or ended still shows as "Invited", and is put right by inviting again.
- The screens are built on Stet's pages, which are experimental.

## What's proved, and what's only tested
A proof covers every input, and a test covers only those that it tries. This table is a summary, and the sections below say just how far each proof goes.

| Subject | How it's checked |
|-|-|
| What a change may do to days, hours, payroll lines and history | It's proved, and also checked as each change is saved. |
| Which reports and steps are accepted | It's proved of the code that saves them. |
| What an officer can learn about a colleague's claims | It's proved for each query that's open to officers. |
| Waits, statements, payroll and the ranking | They're proved as far as the function that makes each reply. |
| Who changes a name, and who can join on an invitation | It's checked as each change is saved, but isn't proved. |
| The screens, the payroll file, and who may give out roles | They're only tested. |

The proofs are about what the server saves and works out, and not about the screens. They trust Stet's libraries for the store, the calendar and who is signed in, and say nothing of a call that panics.

### Proved of every change, and checked as it's saved
Claims that an earlier release saved aren't checked until they change, and then only that change is.

**Days**
- An accepted day stays owed until it's taken, or its original cancellation is reversed. No day is taken before it has come.
- A replacement is only assigned to a claim that needs one, and never for the past.
- A claim never gets a date that its officer has in another claim, so two claims can't share a replacement. A canceled date can't start a second claim or come back as a replacement, unless its cancellation is reversed.
- A booked day is only lost by a cancellation, by its officer handing it back before the day, by a planner taking it back on the day that it was assigned or releasing it after the day, or by a reversal.
- "Already taken" is only recorded on a claim that needs a day. The date isn't before the last cancellation's announcement, though an admin can later correct the announcement to a date after it.
- Undoing a recorded day leaves the claim needing a day. Undoing a day that was booked leaves it booked.

**Hours**
- Each cancellation earns hours once, by its own notice, on the scale for the day it was announced. That's the day in the accepted report, or today if a planner cancels, and is never in the future. The scales stay in order of date.
- Earned hours change only by an admin's correction or reversal.
- A correction changes one cancellation, which then earns by its new notice on the scale that now covers it. The new announcement isn't after the canceled day or its acceptance, or before that replacement was assigned.
- A reversal removes just the last cancellation, from a claim that isn't taken and has no open report. That day is booked again, or the claim ends for good if it was the original day.
- Each cancellation, correction or reversal adds one payroll line, dated today, for just the change in hours. Nothing else adds one, and none changes or goes. So a claim's lines add up to its hours.

**People and history**
- Only its officer makes, alters or withdraws a report. Only a planner or an admin changes someone else's claim, and only an admin changes the compensation.
- Nobody accepts, returns, rejects, assigns, cancels, records a day as already taken, releases a day or puts a mistake right on their own claim.
- A claim is never deleted, or moved to another officer.
- Each change adds one entry to the claim's history, with who did what, and alters no earlier one. An entry that puts a mistake right also has the dates and hours before and after.

### Proved, but not checked on saving
**Steps**
- A report or a step is accepted exactly when the person, the stage, the dates and the officer's daily allowance permit it, and there's a scale if it earns hours. That's proved of the code that saves it. *Counting the allowance is only tested, and so are the checks that come first, for a stale screen or a mistyped date.*
- The step that's saved is the one that was asked for. Its date, which the rules above call "today", is the date in the server's time zone.
- A date that has been assigned to an officer never starts a new claim of theirs, even if it was handed back or released. A date that was only taken back, or only recorded and undone, can start one.
- Recording a day settles just that claim's day owed, and undoing it brings back just that one. Neither changes any hours or payroll lines.
- Rejecting a report, or releasing a day, changes no day owed, hours earned, payroll line or wait. Correcting an announcement changes no stage, day owed or wait.
- Accepting, canceling or correcting an announcement earns just the hours that the page sent with the request. *That those are the hours that the person read on the screen is only tested.*
- A claim from before payroll lines were saved is converted with the same chain, stage and history, and one line for each cancellation.

**Scales**
- The form for a new scale is given today's date, and the bands in force.
- A scale that's published from a date changes nothing for an earlier announcement, unless it's the force's first. It applies from that date, and keeps each planned scale that has another date.
- A scale for every cancellation so far applies up to today, and keeps all the planned ones.
- Those two are proved of the functions that work out the new scales. *That they're given what the admin typed is only tested.*

**Figures**
- These are proved as far as the function that makes each reply. *That it's given the right person and date is only tested.*
- A claim's wait is 0 days if it has never been accepted, or its original cancellation was reversed. Otherwise it runs from the original day to today, or to the day that was taken, and is never below 0.
- An officer's statement has each of their claims once, and counts each that's owed as one day, however often it has moved. Its hours, longest wait and next replacement are those of their saved claims.
- Each payroll line comes once, in the month when it was made. Each officer's row adds up just their lines, and counts just their cancellations. *A line's name, email address, original day and link to its claim are only tested.*
- The ranking has one row for each officer who is owed a day, with their longest wait. The longest comes first, and equal waits share a place. *Finding the claims to rank is only tested.*

**Privacy and accounts**
- An officer learns nothing about a colleague's claims from any query that's open to officers, or from the refusal of a report or a step. That leaves out the first checks of the dates and hours, which read no claim. It doesn't cover timing: a reply may be slower, and an open page asks again whenever anyone saves anything.
- The route for joining without an invitation refuses everyone.
- Only an admin enables an account, or withdraws the invitation of one that's disabled. *That nothing else lets a disabled person in, such as a mailed link, is only tested.*

### Checked as each change is saved, but not proved
- Only a planner or an admin names someone else, and only an admin changes the name of someone who has joined.
- Nobody joins on an invitation whose recorded sender could no longer send it.

### Only tested
Besides the parts in italics above, only tests cover these:
- Everything on the screens and in the payroll file. That includes each claim's badge, the notice and hours beside each date in a chain, the history's wording, what a dialog says that a step will do, and a table's search.
- Which claims the desk, its count, the ranking and the calendar find.
- That a published scale has the date and bands that the admin typed, that it lasts until the next planned one, and that the admin is warned of another's.
- Who may give out roles and disable people, and that an officer or a visitor is refused the planners' queries.
- Who is recorded as an invitation's sender, and which invitations a demotion or a disabling withdraws.
- That each step applies the limits of ten years back and two ahead.

## Working on the code
`stet test` runs the tests, which need Node 22.15 or later and Chromium, and `stet prove` checks the proofs.

While you edit the code, `stet run --watch` serves the page on port 8081 instead. Add `SMTP=log SITE_URL=http://127.0.0.1:8081` to its settings, so that the printed links lead there.

In the code a claim is a *debt*, so start at src/debt.stet and src/steps.stet. src/state.stet lists the rules for every change, src/access.stet says who may see and do what, and site/ is the page. NOTES.md has the rules that must always hold, and any that this page leaves out. AGENTS.md says where new code and tests go.

The tests include people acting at once, stale screens, lost replies and crashes. These files in src/ try the most:
- model.tests compares random months with a plain model, and floods the ledger.
- invitations_model.tests has a plain model of who stays invited, and scale_changes.tests has one of what each day's announcements earn.
- desk_model.tests works out the planners' screens from the officers' statements.
- stuck_claims.tests finds a way on from wherever random steps leave a claim.
- mistakes.tests puts mistakes right over two months of payroll, and already_taken_month.tests records and undoes days through one.
- state.tests breaks each rule on purpose.

## Stet's parts
Every table is an extra/data_table, and the dialogs, tabs, menus, toasts and icons are Stet's too. The form for a scale doesn't use data_table's grid, which saves a cell at a time, since a scale is published whole. There's no part for a calendar or a chart, so the month grids, the chains and the bars are drawn here.

## Putting it online
Back up before you replace a release that had no "Release this day". This one reads its data, but the earlier one can't be started on that data again.

For a hosting service, run `stet release --verify --target x86_64-linux-gnu` and then `stet deploy docker`, which adds a Dockerfile and out/backup. Ship everything in out/, and give it these settings. `stet doc DEPLOY BACKUPS` has the rest.
- HOST=0.0.0.0 serves other machines, and PORT is 8080 by default. HOSTS lists the names that people call it by, separated by commas, such as restdays.example.com. The server refuses any other, apart from an address or a local name such as localhost.
- STET_BEHIND_PROXY=https says that a proxy in front of it handles TLS. With no proxy, as on a local network, set it to `none`. Passwords and cookies then travel unencrypted.
- DATA is the folder that it saves in, which has to be on a disk that lasts. After the first start, set DATA_THERE=1, so that it won't start empty if that disk is missing. Back it up with `out/backup --from FOLDER --to NEW_FOLDER`, and never with cp.
- TZ is the force's time zone, such as Europe/London. It decides when a day begins, and so how much notice a cancellation gave.
- ADMIN_EMAIL and ADMIN_PASSWORD add an admin. Use an address that's yours, since its mail can reset the password. If no admin can sign in, a new address adds another.
- SMTP is the mail relay's HOST:PORT, and SMTP_LOGIN is user:password@HOST if it needs a login. MAIL_FROM is the sender's address, and SITE_URL is where a mail's links lead.
