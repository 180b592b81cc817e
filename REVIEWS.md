# Reviews

## 8 January 2027, at f800289
I ran the built server with Chromium and a mail relay, and a few scenes for the clock. These all held:
- A visitor, a stranger and a neighbour, eight callers sending one range at once, a day named twice in a promise, a list that grows under her dialog, and a kill with mail waiting.
- Dates from year 1 to 9999, a half-typed last day, odd characters in reasons, typing left in a canceled dialog, and pages left open for hours.
- 400 doors with 5,601 requests, where the planning screen opened in under 2 s and Find a fit took 0.6 s, and the ticket's four-day chart on a phone.

The street below is the ticket's: 600 m, with odd doors 5, 7, 9 and 11 at 120, 240, 360 and 480 m, and even door 8 at 240 m. Unless it says otherwise, both sides are published from 08:00 at 120 m an hour, the odd on Monday 11 January and the even on Wednesday 13.

### Bugs, worst first
**1. The form's day changes while it's being filled in, and the request is saved for the wrong day.**
- **Input.** Door 9 presses Ask for access. "Which day" shows Monday 11, which is the day that it wants, so it leaves that and enters 11:30–12:00. Before it sends, the coordinator publishes both sides a day later. It then presses Send request.
- **Right answer.** A request for Monday 11, or else a stop that says the day has changed. That's the day that the household read and accepted, and nobody may change the time of its request (rule 4). The carer's visit doesn't move with the paving.
- **What it did.** The field turned to Tuesday 12 with no message, and Tuesday was saved. With "Every day until" Sunday 17, it saved six days and left out Monday. A day that had been typed in was kept.
- **Also by phone.** She opens Take down a request, and enters door 5, 15:00–16:00, under Monday 11. A draft for a day later is saved from another screen, and not published. The request was saved for Tuesday 12, so a private draft decided the day that the household is shown.

**2. On the chart, a request hides one from across the street, and a blocked one can't be seen.**
- **Input.** Door 7 asks for Monday 11, 10:30–11:00, which is blocked. Then door 8, which is opposite, asks for 10:30–11:30 that day, which is clear. She opens the planning screen.
- **Right answer.** Two strokes that she can tell apart and choose, with door 7's blocked. SPEC.md draws each request as a stroke, so that she sees which come clear. Doors that face each other are usual.
- **What it did.** It showed one stroke, door 8's clear one. The labels were printed on top of each other and read "8 ✕", which marks the wrong door. Clicking where door 7's stroke should be opened door 8's request, with "Promise access" chosen. The table and the count were right.

**3. Some of the chart's labels are still cut as it opens.** This is minor.
- **Input.** Both sides are today at 200 m an hour, the odd from 05:00 and recorded as finished, and the even from 16:00. She opens the chart at 390 pixels. On another street, with three days of work, a door named WILLOW MEADOW HOUSE asks for 19:00–20:00 on the last, and she opens it at 1,280.
- **Right answer.** Whole labels, as the ticket asks.
- **What it did.** The phone cut "14:00" to "1", and showed just the paved band, with the work that's left out of view. The laptop cut the name's last letter.

### Gaps for the owner to decide
I tried each of these, and each works as README.md or NOTES.md says. But each could hurt someone.
- **Find a fit can put off work that has begun.** The odd side started at 13:00, with no stop recorded, and door 5 was closed from 14:00 to 16:30. At 14:43 it suggested starting at 14:45, to clear door 5's request for 15:00–15:30. After the usual warning she could publish that and promise the time, on asphalt that would still be hot. Should it leave a side's start alone once that has passed?
- **A late crew's true times can't be entered the next day.** A stop takes the published times, so a driveway that's paved late is shown as open, and can be promised, too soon. README.md has her publish the true times first, but that's refused once the day has passed.
- **A carer who comes twice a day can't be entered for a fortnight.** The second range is refused at the limit of 20, even for the coordinator. Rain can then move the work onto visits that nobody knows about, which the ticket set out to prevent.
- **A wrong note can't be corrected by itself.** Publishing the same times with a new note is refused, so every household goes on reading the old one.
- **A request that she takes down after New occupants is read by the new household,** with its reasons, even if it was the earlier one that phoned.
