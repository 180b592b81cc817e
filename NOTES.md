# Notes

## Rules that always hold
1. Once a plan is published, my driveway has exactly one closure, paved or still to come. It's shown as closed from when the tack coat reaches it until its asphalt has cooled.
2. That closure never covers a time that I've been promised. No plan is published over a promise, and nothing is promised during the closure.
3. A promise ends only if my household cancels the request, or a coordinator withdraws it with a reason that I can read for as long as I live there. That reason is never changed or removed.
4. Nobody can change the door or the time of my request.
5. A draft never changes what a resident or the foreman is told.
6. Only my household and the coordinators can read why I asked, or what was answered. Other households see nothing of my requests.
7. The foreman sees addresses and times, and never a reason or a door's code.
8. When my published times change, my door goes on the list to knock on. No other door is added, so the first plan adds none. It stays to knock on, even if the times change back, until the crew have told me the latest ones or left a card, or my household says that it has seen them.
9. Only a coordinator changes streets, doors and plans, or answers a request. Only the crew record a stop, or undo one.
10. Nobody joins my household without my door's code.
11. No household can swamp the coordinator's list. Once it has 200 requests, counting past and canceled ones but not earlier occupants', only she can add another.
12. Nobody who moves in after me can read or cancel anything that I asked for, or tell that I asked.
13. A withdrawn promise stays on her list of households to tell until she says that she's told me, my household has seen it or canceled, or it's promised again. Offering parking, closing the request, new occupants and the time passing don't take it off.
14. The earlier times that I'm shown are the last that I was ticked off for, or else my door's first. A tick that's undone doesn't count.
15. While my driveway is recorded as paved, no plan changes its times or puts it on the list to knock on.
16. Asking for several days saves all the new days or none. It skips any day on which my household already has exactly those hours, whatever the reasons, unless that request is canceled or closed. Earlier occupants' requests don't count.
17. Promising several days touches only the requests that she was shown. If one of those has changed since, nothing is saved, and one that was made since is left waiting.
18. A form acts on the days that it showed me, or does nothing and says why, whatever anyone else does meanwhile.
    - A request's form suggests a day as it opens, and keeps that until I change it, even past midnight.
    - Shift the draft is refused if either side's day has changed since she opened Rain day, on her screen or in the saved draft, or if a side has been finished or reopened. She then has to open it afresh. Any other change is kept. It asks the server first, so it needs a connection.
19. While a side is under way, Find a fit keeps its start and direction, and changes only a pause that's still ahead of the crew. So it never changes the times of a driveway that the draft's tack coat has already reached. A side is **under way** if its published start has passed, it has had no stop since that plan, and the draft also starts it in the past. A start in the present minute has passed.
20. Every time is on the street's own clock, wherever I am, so a request's day and hours are the same on the screen and in Search.

| Who | May see | May do |
|-|-|-|
| A visitor | The sign-in form | Make an account |
| A resident | Their own door's published closure, and their household's requests and answers | Open an address with its code, ask for access, cancel a request, and say that they've seen new times or a withdrawal |
| The foreman | Every door's published closure, the times that were asked for, and the doors to knock on | Tick off a door, and record or undo a stop |
| A coordinator | All of it, with drafts, reasons, codes and the households to tell. Under People, everyone's name, email address and role | What the foreman does. Set up streets, plan, publish, answer, take down a request for someone who phones, and record new occupants or that she has told a household. Under People, invite someone as a resident, disable or enable a resident or a foreman, and delete one who hasn't accepted their invitation |
| An admin | What a coordinator sees | What a coordinator does. Under People, also give out roles, and do the rest for anyone but themselves, including another admin |

## Other rules
- The paver follows 30 minutes behind the tack coat. Cooling takes two hours, unless the coordinator sets another time for that side.
- A closure is rounded outward to five minutes. A request that ends just as it begins, or begins just as it ends, is clear.
- Each side has at most one pause, and a driveway that's exactly there is paved before it. A pause on paved road has no effect.
- A street is 20 to 2,000 metres long, with up to 400 doors, each with its own number or name.
- An account has one address at a time, and a crew account has none. A resident who's given a crew role leaves their household.
- "Change its code" is for a lost letter. It shuts out everyone who used the old one, and warns that the door's requests stay readable.
- "New occupants" changes the code too, and leaves the door's requests to the coordinators, marked "Earlier occupants". It's refused, naming the earliest, while one is neither canceled, closed nor over.
- A street has one draft, which its coordinators share. It can be saved in any state.
- Each street has its own crew, so two streets may be published for the same hours.
- There's no night work. A side starts between 05:00 and 18:00, and a plan isn't published if it has the crew on both sides at once, counting paved stretches, or a driveway closed after midnight.
- A side, or its rest, can't be published for a day that has passed, or that's a year or more away, unless it's unchanged. Earlier today is allowed, for a crew that's running late.
- A request is for part of one day, less than a year ahead, and mustn't be over yet. A household can have 20 coming up. To change one, cancel it and ask again.
- A door that has ever made a request can't be removed.
- A time that's clear only in the draft can't be promised. Before anything is published, any time can be.
- A promise stands even after its time has passed. An offer of parking binds no plan.
- When she answers a request, a coordinator is warned if nobody at that door can sign in to read it.
- A street's Households to tell gives each withdrawal's door, time and reason, earliest time first. It doesn't hold up publishing. The planning screen counts the withdrawals that are left, so a household with two counts twice.
- A second withdrawal lists a request again, and a tick for the first is then refused.
- A withdrawal that she has ticked off stays on the screen, dimmed and not counted. She can undo the tick until the household says that it has seen the withdrawal, cancels, or is promised the time again. It's offered "I've seen this" whether or not she has told it.
- A coordinator can close a request that isn't promised, with a reason that the household sees.
- A correction to a door's position takes effect at once, and is refused if it would break a promise. A door that's added or corrected takes the times of its position, paved or not.
- If a listed door's times change back, its household's page and the list to knock on both say "Back to the earlier times".
- A tick for a door is accepted if the screen showed the times that it has now and the same earlier ones, even if there were others in between.
- The knock list's "They asked for…" leaves out earlier occupants' times, and the foreman's sheet includes them.
- The first plan's publish dialog says how many doors have nobody who can sign in, if any, and that they need a letter. She can print just those doors' letters.
- A rain day moves that day's work, and any that follows, by the same number of days, and leaves what's paved. That can land on a weekend.
- Find a fit changes one side's start (by up to three hours, and not to before 07:00), direction and pause. It never shortens a pause, moves one onto paved road or moves work into the past, and may miss a fit that exists.
- Everyone in a household is emailed when its times are published or changed, and when one of its own requests is answered. The email has only a link.
- A street's length is fixed once it has a published plan. A finished street is put away in the crew's list, and nothing of it is deleted.
- A request whose time has passed can't be promised or offered parking.
- A plan's note goes to every household, paved or not, under "To the whole street". The publish dialog says so.
- Search lists the requests whose rows show every word that she types, leaving out the row's button. A word can be part of a longer one, so "16 Mar" also finds 16:00 on another day in March.
- The chart opens at the first day with work left. If its days don't all fit, they scroll between the door numbers and the distances, which stay in view.

### Several days
- "Every day until" makes one ordinary request for each day, first to last inclusive, with the same hours and reasons, and says how many it added. Without that date the form makes one request, whatever "Weekdays only" says, and even if it's a repeat.
- The range is 14 days at most, counting any that are skipped. "Weekdays only" skips Saturdays and Sundays.
- It's refused if every day is skipped, or if any that's left couldn't be asked for alone. So a skipped day may be in the past, and each new one counts toward the household's 20 and its 200.
- When she promises a request, the dialog lists that door's requests for the same hours on other days that are waiting and not over. It marks any that the published plan or her draft blocks, and gives their reasons where those differ.
- With "Promise the other days too", each of those gets her words as its own answer, and each account at the door gets one email. One that the published plan blocks, or that's over by then, stays waiting. She's told which days were promised, and which weren't.

### Stops
- On the crew sheet, the crew record how far a side got: in metres, by the last door paved, or as finished. They first see the last door that it paves, with its times, and the first that it doesn't.
- From where the crew started up to that point, inclusive, is **paved**, and keeps its published times. What's left of the side is **the rest**. A stop at the street's far end finishes the side.
- A stop is refused if nothing is published, if the point is paved already or off the street, or if the published plan doesn't have the tack coat there by the start of the present minute. A rest that runs back to an earlier stop is ended with "Finished", since that point is paved already.
- A stop changes no times, lists no door and emails nobody. Until the next plan, the rest keeps its published times, for promises too. Meanwhile its households read "Work has stopped before reaching you. New times will follow.", and the planning screen and the sheet say that it needs a plan.
- A stop can be undone until the next plan is published, whichever side that changes. The side's next stop is refused until then.
- A stop, an undo or a publish is accepted only if its screen showed the plan and both sides' stops as they are now. A stop that came and went in between doesn't count.
- The draft's settings apply to the rest alone, as do dragging, Find a fit and Rain day. Its start is at the rest's low end, or its high end if the crew go high to low.
- Nothing is published unless each rest starts later than the tack coat reached its stop. A finished side's settings are ignored.
- The publish dialog warns of each side that the draft changes, if its published work was due to have started and has no stop. She may go ahead.
- The chart draws each paved stretch on its own day, and the sheet has a run for each stretch, in the order worked. The list of streets gives the day of each side's last stretch.
- A paved household reads that it won't be closed again, from when the stop is recorded. It's still shown as closed until it has cooled.
