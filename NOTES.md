# Notes

## Rules that must always hold
**Who may see and do what**
- An *officer* sees their own claims and nobody else's. They report canceled days, correct or withdraw a report that hasn't been accepted, hand back a replacement day, and say whether they took one.
- A *planner* is an officer who also sees everyone's claims. They accept, return or reject reports, assign, take back and cancel replacement days, say whether one was taken, record a day that has already been taken, release one that has passed unused, and invite and disable officers.
- An *admin* is a planner who also sets the compensation, corrects announcements, reverses cancellations, gives out roles, corrects names and enables accounts.
- On their own claim, a planner or an admin can only do what an officer can. Nobody makes a claim in someone else's name.
- Nobody joins without an invitation, or on one whose sender could no longer send it, apart from an earlier release's.
- Someone who isn't signed in sees nothing. A disabled account stays disabled until an admin enables it, whoever disabled it.

**Days**
- One lost rest day is exactly one day owed, from when it's accepted until it's taken or its original cancellation is reversed, however often it moves.
- An officer's date belongs to one claim. So two debts never get the same replacement date, no day is claimed twice, and a canceled replacement never becomes a second debt.
- A canceled date never comes back as a replacement, unless its cancellation is reversed.
- A date that an officer has handed back, or that a planner or a reversal has released, never starts another claim of theirs, by a report or a correction, whenever it was announced.
- A day isn't taken before it has come.
- Recording a day as already taken settles exactly one day owed, and undoing that brings back exactly one. Neither changes the hours earned, or adds a payroll line.
- Rejecting a report or releasing a day changes no day owed, wait, hours earned or payroll line. Correcting an announcement changes no stage, day owed or wait.
- A claim is never deleted, and its history is never rewritten.

**Waits**
- A claim has waited 0 days if its day has never been accepted, or if it ended as "Reversed".
- An accepted day's wait runs from its original day until it's taken, and is never below 0. No report about its replacement stops or restarts it, and nor does reversing a replacement's cancellation.
- Every screen that shows a claim's wait shows the same number.

**Hours**
- Each accepted cancellation earns hours once, by its own notice, on the force's scale.
- A scale published from a date never changes what an earlier announcement would earn, or removes a later planned scale.
- Earned hours change only by an admin's recorded correction or reversal, on someone else's claim.
- An officer's payroll lines, over all months, add up to the hours on their statement, and no line ever changes or goes. A line shows its officer's name as it is now, and a corrected name doesn't count as a change to it.

## Other rules
These are the ones that neither SPEC.md nor README.md gives.

**Steps**
- Whoever takes a step on a claim, other than making a report, is warned if the claim or the hours at stake have changed under them.
- Returning, rejecting, recording a day as already taken, releasing, taking back, correcting an announcement and reversing each need a reason. The history keeps it, with who, when and any date that the step names. The claim shows it until its next step, or for as long as a returned report stays returned.
- Before someone releases a day or puts a mistake right, they're told what that will do. For a release, they're also told that a canceled day should be reported instead.
- A date more than ten years back or two years ahead is refused as a slip of the keyboard.
- An officer can take 200 steps a day on their own claims, counting new reports, so that nobody fills the disk. What planners do to other people's claims isn't limited.

**Reports**
- Notice is counted in whole calendar days, from the announcement to the rest day. A cancellation can't have been announced after the day that it canceled, or before that replacement was assigned.
- A returned report stays open until its officer corrects or withdraws it, or a planner accepts or rejects it.
- Withdrawing or rejecting a report about a replacement leaves that day booked, even if it has passed.
- Withdrawing or rejecting a claim that was never accepted ends it, as reversing its original cancellation does. It then owes nothing, leaves the desk, takes no further step and frees its original date. So a wrong rejection is put right by reporting afresh.

**Replacements**
- A replacement may come before the original day, whether it's assigned or recorded as already taken.
- A booked day stays owed, and its wait goes on counting, until the officer or a planner confirms that it was taken. Either of them can undo that, or undo a day that was recorded as already taken.
- Handing back, taking back and releasing each earn nothing, and leave the claim needing a day. Any planner can take back a date, whoever assigned it.
- A date that was handed back or released can be recorded as already taken, or assigned again and then canceled or reported like any replacement. A claim that an earlier release saved with such a date as its original day can still be corrected and decided.

**Putting a mistake right**
- An admin can correct the announcement of any cancellation in a chain, at any stage. Giving the same date applies a backdated scale, and a correction that would change neither the date nor the hours is refused.
- A reversal takes off the hours that its cancellation now earns. Any replacement booked since is released, and earns nothing. A day that's booked again keeps the date on which it was assigned. It makes no difference if either day has passed.

**Scales**
- Nothing can be accepted until an admin has published a scale. The first has no date of its own, whichever one the admin gave, and covers all the time before the next.
- A new scale may be backdated, and replaces any that starts on its date, or between then and today. One "For every cancellation so far" replaces all but the planned ones, and becomes the first.
- A scale has up to 12 bands, of up to 100 hours each. The admin is warned if another has published while their form was open.

**Payroll**
- A correction's or a reversal's line is added even if the difference is 0. It has the canceled day, its announcement and notice (the new ones, for a correction), and the step's own date under "Accepted on". Chains and statements show the figures as they now stand.
- A month's totals are net, and may be negative. "Cancellations" counts only lines of that kind, and "Officers" counts everyone who has a line. The screen lists the month's corrections and reversals, linked to their claims.
- The download ends with "Email", since two people may share a name, and then "Kind" and "Reason", which is empty for a cancellation. Negative hours open as numbers. An officer's lines are in order of canceled day, and then of date.

**People**
- An invitation belongs to whoever last sent it, changed its role or enabled its person. Giving the role that it already has, or asking for a new link, doesn't move it.
- Demoting or disabling its owner doesn't withdraw an invitation whose person is disabled, or affect someone who has joined. Enabling or promoting them again brings none back.
- Until an officer has joined, a planner can invite them again under another name.
- When an officer leaves, the days that they're still owed stay on the desk and among the longest waits.

**Screens**
- The desk puts the oldest original day first, whatever its wait. Only planners see who has waited longest.
- A table's search finds dates, lengths of time, roles and badges by the words that it shows for them. A row matches if each word that's typed is somewhere in it, so "8 hours" also finds 4.5 hours on the 18th. Dates and numbers sort by value.
