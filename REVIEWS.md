# Reviews

## 8 January 2027, at f800289
I ran the built server with Chromium and a mail relay, and a few scenes for the clock. These all held:
- A visitor, a stranger and a neighbour, eight callers sending one range at once, a day named twice in a promise, a list that grows under her dialog, and a kill with mail waiting.
- Dates from year 1 to 9999, a half-typed last day, odd characters in reasons, typing left in a canceled dialog, and pages left open for hours.
- 400 doors with 5,601 requests, where the planning screen opened in under 2 s and Find a fit took 0.6 s, and the ticket's four-day chart on a phone.

The street below is the ticket's: 600 m, with odd doors 5, 7, 9 and 11 at 120, 240, 360 and 480 m, and even door 8 at 240 m. Unless it says otherwise, both sides are published from 08:00 at 120 m an hour, the odd on Monday 11 January and the even on Wednesday 13.

### Bugs, worst first
**1. The form's day changes while it's being filled in, and the request is saved for the wrong day.**
- **Input.** Door 9 presses Ask for access. "Which day" shows Monday 11, which is the day that it wants, so it leaves that and enters 11:30–12:00. Before it sends, the coordinator publishes both sides a day later. It then presses Send request.
- **Right answer.** A request for Monday 11, or else a stop that says the day has changed. That's the day that the household read and accepted, and nobody may change the time of its request (rule 4). The carer's visit doesn't move with the paving.
- **What it did.** The field turned to Tuesday 12 with no message, and Tuesday was saved. With "Every day until" Sunday 17, it saved six days and left out Monday. A day that had been typed in was kept.
- **Also by phone.** She opens Take down a request, and enters door 5, 15:00–16:00, under Monday 11. A draft for a day later is saved from another screen, and not published. The request was saved for Tuesday 12, so a private draft decided the day that the household is shown.

**2. On the chart, a request hides one from across the street, and a blocked one can't be seen.**
- **Input.** Door 7 asks for Monday 11, 10:30–11:00, which is blocked. Then door 8, which is opposite, asks for 10:30–11:30 that day, which is clear. She opens the planning screen.
- **Right answer.** Two strokes that she can tell apart and choose, with door 7's blocked. SPEC.md draws each request as a stroke, so that she sees which come clear. Doors that face each other are usual.
- **What it did.** It showed one stroke, door 8's clear one. The labels were printed on top of each other and read "8 ✕", which marks the wrong door. Clicking where door 7's stroke should be opened door 8's request, with "Promise access" chosen. The table and the count were right.

**3. Some of the chart's labels are still cut as it opens.** This is minor.
- **Input.** Both sides are today at 200 m an hour, the odd from 05:00 and recorded as finished, and the even from 16:00. She opens the chart at 390 pixels. On another street, with three days of work, a door named WILLOW MEADOW HOUSE asks for 19:00–20:00 on the last, and she opens it at 1,280.
- **Right answer.** Whole labels, as the ticket asks.
- **What it did.** The phone cut "14:00" to "1", and showed just the paved band, with the work that's left out of view. The laptop cut the name's last letter.

### Gaps for the owner to decide
I tried each of these, and each works as README.md or NOTES.md says. But each could hurt someone.
- **Find a fit can put off work that has begun.** The odd side started at 13:00, with no stop recorded, and door 5 was closed from 14:00 to 16:30. At 14:43 it suggested starting at 14:45, to clear door 5's request for 15:00–15:30. After the usual warning she could publish that and promise the time, on asphalt that would still be hot. Should it leave a side's start alone once that has passed?
- **A late crew's true times can't be entered the next day.** A stop takes the published times, so a driveway that's paved late is shown as open, and can be promised, too soon. README.md has her publish the true times first, but that's refused once the day has passed.
- **A carer who comes twice a day can't be entered for a fortnight.** The second range is refused at the limit of 20, even for the coordinator. Rain can then move the work onto visits that nobody knows about, which the ticket set out to prevent.
- **A wrong note can't be corrected by itself.** Publishing the same times with a new note is refused, so every household goes on reading the old one.
- **A request that she takes down after New occupants is read by the new household,** with its reasons, even if it was the earlier one that phoned.

## 8 January 2027, at d15c98a
I looked where the review above didn't, with the built server, Chromium and a mail relay. Its bugs and gaps still stand, since no code has changed. These all held:
- Two coordinators changing one setting, a draft that changes under the publish dialog, and 60 races between a promise and a plan that breaks it.
- 30 random plans, half of them after a stop, against my own arithmetic: the closures, the page's Clear and Blocked, and the promises after Find a fit.
- Printing the sheet, the knocks and the letters for 119 doors in dark mode. Odd door lists, time zones and metres, and double clicks on ticks.
- A session that ends or a server that's down as a request is sent, Back after signing out, and a demotion or a new code with the page open.
- A relay that refuses, defers or hangs on some addresses, which held up nobody else's mail.

The street and its plan are the same as above.

### Bugs, worst first
**1. A rain day moves the work twice if two people take it.**
- **Input.** She opens Rain day, which shows Monday 11 as lost and "Work resumes on" Tuesday 12. Meanwhile another coordinator takes the same rain day, and saves the draft. She then presses Shift the draft.
- **Right answer.** Work resumes on Tuesday 12, as her dialog says, or else she's stopped and told that the draft has changed, as she is when publishing.
- **What it did.** "The day that's lost" went blank, with no message, and the form was accepted. The odd side moved to Wednesday 13 and the even to Friday 15. The publish dialog offered those days with no warning.

**2. Searching the requests leaves out some that match, and lists some that don't.**
- **Input.** The street and her browser are both in America/Los_Angeles. On Monday 11, door 5 asks for 07:00–07:30 and door 7 for 14:30–15:00. On Tuesday 12, door 9 asks for 07:00–07:30 and door 11 for 18:00–19:00. She types "12 Jan" in the table's Search.
- **Right answer.** Doors 9 and 11, whose rows both read "Tue 12 Jan". NOTES.md has every time on the street's own clock, wherever the reader is.
- **What it did.** It listed only door 11, so Tuesday's morning carer was missed. "11 Jan" left out door 5 and listed door 9, and "10 Jan" listed door 5.
- **Also in UTC.** Words that the rows show, such as "Tue" or "14:30", find nothing. "7", for door 7, lists every request.

**3. A coordinator who sends a foreman's invitation again takes away his role.**
- **Input.** An admin invites Fred as a foreman, and he hasn't accepted yet. Under People, a coordinator who isn't an admin invites the same address again, as the page tells him to ask for if his link has expired. The only role in her list is "resident".
- **Right answer.** He's still a foreman, or she's refused. NOTES.md lets only an admin give out roles, and she can't give his back.
- **What it did.** It made him a resident, with no warning. Once he had accepted, he was refused the streets with "That's only for the paving crew."

**4. A half-typed day on one side freezes the other side's preview, with no sign of why.** This is minor.
- **Input.** Door 8 asks for Wednesday 13, 10:30–11:00, which is blocked. She deletes the month in the odd side's Day, turns to the Even side tab, and moves Start to 12:00.
- **Right answer.** The request comes clear, or the screen says that the odd side's day needs finishing. SPEC.md has her try a start and see which strokes come clear.
- **What it did.** Start read 12:00, but the request stayed "Blocked", under "This is the plan that residents have." The band didn't move, and Save draft and Publish were disabled. Leaving the screen dropped her change without asking.

### Gaps for the owner to decide
I tried each of these. None breaks README.md or NOTES.md, but each could hurt someone.
- **A mistaken "Finished" becomes permanent when she publishes the other side.** The dialog lists the side as finished, but doesn't say that this ends the chance to undo it. Its households then read that they're paved and won't be closed again, and no plan can give them times.
- **New occupants inherit the last household's tick.** Door 7 saw its new times online, and was then handed over. It stayed "Seen online" and off the count, though nobody there had been told or could sign in. Nor is she reminded of a letter for it, or for a door that's added after the first plan.
- **A coordinator can let back in a foreman whom an admin has disabled.** He could then sign in and list the streets. NOTES.md doesn't say that she can disable or enable anyone.
- **On a phone, one long house name pushes a side's promises off the crew sheet.** At 390 pixels, "Willow Meadow House" cut door 7's to "Keep" and "09:00". A name of 30 characters hid the whole Access column, until the table is scrolled sideways.
