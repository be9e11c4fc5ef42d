# Notes

## Open questions
- Should an admin be able to remove a planned scale? Nothing does that now. One that was planned for the wrong date is put right by publishing the rates that should apply for that same date.

## Rules that must always hold
**Who may see and do what**
- An *officer* sees their own claims and nobody else's. They report canceled days, correct or withdraw a report that hasn't been accepted, hand back a replacement day, and say whether they took one.
- A *planner* is an officer who also sees everyone's claims. They accept, return or reject reports, assign, take back and cancel replacement days, say whether one was taken, record a day that has already been taken, release one that has passed unused, and invite and disable officers.
- An *admin* is a planner who also sets the compensation, corrects announcements, reverses cancellations, gives out roles, corrects names and enables accounts.
- A disabled account stays disabled until an admin enables it, whoever disabled it.
- Nobody accepts, returns, rejects, assigns, cancels, takes back a date, records a day as already taken, releases a day, corrects an announcement or reverses on their own claim, and nobody makes a claim in someone else's name.
- Nobody joins without an invitation, and someone who isn't signed in sees nothing.
- Nobody joins on an invitation whose sender could no longer send it, apart from an earlier release's.

**Days**
- One lost rest day is exactly one day owed, from when it's accepted until it's taken or its original cancellation is reversed, however often it moves.
- An officer's date belongs to one claim. So two debts never get the same replacement date, no day is claimed twice, and a canceled replacement never becomes a second debt.
- A canceled date never comes back as a replacement, unless its cancellation is reversed.
- A date that an officer has handed back, or that a planner or a reversal has released, never starts another claim of theirs, by a report or a correction, whenever it was announced.
- A day isn't taken before it has come.
- Recording a day as already taken settles exactly one day owed, and undoing that brings back exactly one. Neither changes the hours earned, or adds a payroll line.
- Releasing a day changes no day owed, wait, hours earned or payroll line.
- A rejection never changes the days owed, the hours earned or a wait.
- Correcting an announcement never changes a stage, a day owed or a wait.
- A claim is never deleted, and its history is never rewritten.

**Waits**
- A day that has never been accepted has no wait. Its claim has waited 0 days, whether it's awaiting a decision, returned, withdrawn or rejected. So has a claim that ended as "Reversed".
- An accepted day's wait runs from its original day until it's taken, and is never below 0. A report about its replacement doesn't stop or restart it, whatever becomes of the report, and nor does reversing a replacement's cancellation.
- Every screen that shows a claim's wait shows the same number.

**Hours**
- Each accepted cancellation earns hours once, by its own notice, on the force's scale.
- A scale published from a date never changes what an earlier announcement would earn, or removes a later planned scale.
- Earned hours change only by an admin's recorded correction or reversal, on someone else's claim.
- An officer's payroll lines, over all months, add up to the hours on their statement, and no line ever changes or goes. A line shows its officer's name as it is now, and a corrected name doesn't count as a change to it.

## Other rules
- Notice is counted in whole calendar days, from the day of the announcement to the rest day.
- A cancellation earns on the scale for the day it was announced, however long the decision takes. An admin can backdate a scale, which by itself affects only reports that haven't been accepted.
- The app doesn't know the roster. The planner checks that a claimed day was a rest day, and that a replacement would have been a working day.
- A cancellation can't have been announced in the future, or after the day that it canceled.
- Nothing can be accepted until an admin has published a scale. The first scale has no date of its own, whichever one the admin gave, and covers all the time before the next.
- The form for a new scale starts from the one in force, with today's date. The admin is warned if another has published meanwhile.
- A new scale replaces any that starts on its date, or between then and today. So a planned scale is only changed by giving its date again.
- A scale "For every cancellation so far" replaces all but the planned ones, and becomes the first.
- A scale has up to 12 bands, of up to 100 hours each.
- A date more than ten years back or two years ahead is refused as a slip of the keyboard.
- A replacement is assigned for today or later. It may come before the original day, if that's still ahead.
- When a planner cancels a replacement, it's announced and accepted that same day. An officer's report about a replacement can't date from before it was assigned.
- Handing a replacement back earns nothing, and is only possible before the day.
- A replacement stays owed after its date until the officer or a planner confirms that it was taken, which either can undo, leaving it booked.
- Once a booked day has passed, a planner can release it. They give a reason, are told that it earns nothing and that a canceled day should be reported instead, and are warned if the claim has changed under them. The claim then needs a day. The history keeps who, when, the date and the reason, and the claim shows the reason until its next step.
- A returned report stays open until its officer corrects or withdraws it, or a planner accepts or rejects it.
- A planner can reject a report that's awaiting a decision or returned. They must say why, and are warned if it has changed under them. The history keeps the reason, and the claim shows it until its next step.
- Rejecting a claim that was never accepted ends it as "Rejected". It leaves the desk, and takes no further step.
- Withdrawing or rejecting a report about a replacement leaves that day booked, even if it has passed.
- A wait goes on counting past a replacement's date until it's confirmed as taken, and then ends on that date.
- The desk puts the oldest original day first, whatever its wait. Only planners see who has waited longest.
- A table's search finds dates, lengths of time, roles and badges by the words that it shows for them. A row matches if each word that's typed is somewhere in it, so "8 hours" also finds 4.5 hours on the 18th. Dates and numbers sort by value.
- Withdrawing or rejecting a claim frees its date, so a wrong rejection is put right by reporting afresh.
- A date that was handed back or released can be recorded as already taken, or assigned again and then canceled or reported like any replacement. A claim that an earlier release saved with such a date as its original day can still be corrected and decided.
- An officer can take 200 steps a day on their own claims, counting new reports, so that nobody fills the disk. What planners do to other people's claims isn't limited.
- Two people may share a name.
- Only an admin changes the name of someone who has joined. Until then, a planner can invite an officer again under another name.
- Only an admin withdraws the invitation of someone who is disabled, since their address could then be invited afresh.
- When an officer leaves, the days that they're still owed stay on the desk and among the longest waits.

**Invitations**
- An invitation belongs to whoever last sent it, changed its role or enabled its person. Giving the role that it already has, or asking for a new link, doesn't move it.
- Disabling or demoting someone withdraws each of their open invitations that they could no longer send, and tells the admin which. Enabling or promoting them again brings none back.
- An invitation whose person is disabled stays as it is, and so does one that's untouched since an earlier release. Someone who has joined isn't affected.

**A day that has already been taken**
- A planner can record one on a claim that needs a day, and at no other stage. They give the date and a reason, and are warned if the claim has changed under them.
- The date can't be after today, or before the announcement of the last cancellation in the chain. It may be before the original day. Like any replacement, it can't be a date that the officer has in any claim, including this one.
- The claim becomes "Taken" on that date in one step, and its wait ends there. The history keeps who, when, the date and the reason, and the claim shows the reason until its next step.
- That announcement can still be corrected, even to a date after the day that was recorded.
- The officer or a planner can undo it. The claim then needs a day again, since that date was never booked. The entry bars nothing, though an earlier assignment of the same date still may.

**Putting a mistake right**
- Taking back a date, correcting an announcement and reversing a cancellation each need a reason. The person sees what the step will do before confirming, and is warned if the claim or those hours have changed under them.
- The history keeps who, when, why, and the dates and hours before and after. The claim shows the reason until its next step. A returned report goes on showing why it was returned.
- Any planner can take back a booked replacement, but only on the day that it was assigned. That earns nothing, and the claim needs a day again. That assignment then bars nothing, though an earlier one of the same date still may.
- An admin can correct the announcement of any cancellation in a chain, at any stage. The date can't be after the canceled day or the day of acceptance, before that replacement was assigned, or over ten years before today.
- A corrected cancellation earns by its new notice, on the scale that now covers that date, so giving the same date applies a backdated scale. A correction that would change neither the date nor the hours is refused.
- An admin can reverse the last cancellation in a chain, unless the claim is taken or has an open report. It leaves the chain, and the hours that it now earns come off. Any replacement booked since is released, even if it has passed, and earns nothing.
- Reversing a replacement's cancellation books that day again, even if it has passed. It keeps the date on which it was assigned.
- Reversing the original cancellation ends the claim as "Reversed". It owes nothing, leaves the desk, takes no further step, and frees its original date.

**Payroll**
- A cancellation's line belongs to the month in which it was accepted, and stays as it was then. Chains and statements show the figures as they now stand.
- Each correction or reversal adds one line for the difference, even if that's 0, in the month when it's made. It has the canceled day, its announcement and notice (the new ones, for a correction), and the step's own date under "Accepted on".
- A month's totals are net, and may be negative. "Cancellations" counts only lines of that kind, and "Officers" counts everyone who has a line. The screen lists the month's corrections and reversals, linked to their claims.
- The download ends with "Email", since two officers can share a name, and then "Kind" and "Reason", which is empty for a cancellation. Negative hours open as numbers. An officer's lines are in order of canceled day, and then of date.
