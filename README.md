# Rest Days Owed

Police officers claim for canceled rest days, and this web app follows each day through every rescheduling until it's taken.

- **Officers** report a canceled day, and see each chain of postponements with the extra hours that it has earned.
- **Duty planners** accept or return reports, and assign replacements on a calendar. They see who has waited longest, and download each month's hours for payroll.
- **Admins** set the compensation for each length of notice, and give out roles. Any admin can demote or disable another.

## Starting it
    ADMIN_EMAIL=you@example.com ADMIN_PASSWORD=… stet run --watch

Open http://127.0.0.1:8081, sign in, set the compensation and invite people. On your own machine, the invitations are printed instead of mailed. `stet test` runs the tests, which need Node 22.15 or later and Chromium, and `stet prove` checks the proofs.

NOTES.md has the rules. In the code a claim is a *debt*, so start at src/debt.stet and src/steps.stet. src/state.stet has the rules for every change, src/access.stet says who may see and do what, and site/ is the page.

## What's proved
These hold for every change that the server can make. They're also checked as each one is saved.
- An accepted day stays owed until its booked replacement is marked as taken. A replacement is only given to a day that has none. A claim is never deleted or moved to another officer.
- A claim never gets a date that the same officer has in another claim. So two debts can't share a replacement, and a canceled replacement can't start a second debt.
- Each cancellation earns hours once, by its own notice, on the scale for the day it was announced. Hours that have been earned never change. That the scales are kept in order of date is only tested.
- Nobody accepts, returns, assigns or cancels on their own claim, and only a planner or an admin changes someone else's. Only an admin changes the compensation.
- Each change to a claim adds one entry to its history, under its author, and alters no earlier one.

These are proved of one function each. That the server gives it the right date and the right person is only tested.
- The function that takes a step never marks a day as taken before it has come. It always accepts a waiting report once there's a scale, and assigns any day from today on to a debt that needs one.
- The function that prepares a claim for the screens gives it a wait of 0 days if it has never been accepted. Otherwise the wait runs from the original day to today, or to the day that was taken, and is never below 0.
- The only function through which a query can look inside a claim opens it just for its officer, a planner or an admin.

## What's only tested
Everything on the screens, including the totals, the ranking, the payroll sheet, and that they all show the same wait for a claim. Also: which steps are left to a claim's own officer, the limits on dates, that a chain doesn't reuse one of its own canceled dates, and that an officer learns nothing about a colleague's claims from a count or a refusal. The tests include planners acting at once, stale screens, lost replies and crashes, and src/model.tests compares random months with a plain model.

## Stet's parts
Every table is an extra/data_table, and the dialogs, tabs, menus, toasts and icons are Stet's too. The form for a scale doesn't use data_table's grid, which saves a cell at a time, since a scale is published whole. There's no part for a calendar or a chart, so the month grids, the chains and the bars are drawn here.

## Putting it online
Stet's pages are experimental.

For a hosting service, run `stet release --verify --target x86_64-linux-gnu` and then `stet deploy docker`, which adds a Dockerfile and out/backup. Ship everything in out/, and give it these settings. `stet doc DEPLOY BACKUPS` has the rest.
- HOST=0.0.0.0 serves other machines, and PORT is 8080 by default. HOSTS lists the names that people call it by, separated by commas, such as restdays.example.com. The server refuses any other, apart from an address or a local name such as localhost.
- STET_BEHIND_PROXY=https says that a proxy in front of it handles TLS. With no proxy, as on a local network, set it to `none`. Passwords and cookies then travel unencrypted.
- DATA is the folder that it saves in, which has to be on a disk that lasts. After the first start, set DATA_THERE=1, so that it won't start empty if that disk is missing. Back it up with `out/backup --from FOLDER --to NEW_FOLDER`, and never with cp.
- TZ is the force's time zone, such as Europe/London. It decides when a day begins, and so how much notice a cancellation gave.
- ADMIN_EMAIL and ADMIN_PASSWORD add an admin. Use an address that's yours, since its mail can reset the password. If no admin can sign in, a new address adds another.
- SMTP is the mail relay's HOST:PORT, and SMTP_LOGIN is user:password@HOST if it needs a login. MAIL_FROM is the sender's address, and SITE_URL is where a mail's links lead.
