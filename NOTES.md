# Notes

## Open questions
This one can harm a resident, and the owner has left it for a later ticket.
- **What if rain stops the crew halfway along a side?** A side is paved in one day, and moves as a whole. The doors that were already paved are given the new times and listed to knock on. A driveway that's still cooling stops being shown as closed, and can even be promised. The alternative is to record how far the crew got, and move only the rest. The clock alone can't say, since the crew may never have started.

## Rules that always hold
1. My driveway is shown as closed from when the tack coat reaches it until its asphalt has cooled.
2. The published plan never closes my driveway at a time that I've been promised.
3. A promise ends only if my household cancels the request, or a coordinator withdraws it with a reason that I can read for as long as I live there. That reason is never changed or removed.
4. Nobody can change the door or the time of my request.
5. A draft never changes what a resident or the foreman is told.
6. Only my household and the coordinators can read why I asked, or what was answered. Other households see nothing of my requests.
7. The foreman sees addresses and times, and never a reason or a door's code.
8. When my published times change, my door goes on the list to knock on. No other door is added. It stays to knock on until the crew record a call about the latest times, or my household says that it has seen them.
9. Only a coordinator changes streets, doors and plans, or answers a request.
10. Nobody joins my household without my door's code.
11. No household can swamp the coordinator's list. Once it has 200 requests, counting past and canceled ones but not earlier occupants', only she can add another.
12. Nobody who moves in after me can read or cancel anything that I asked for, or tell that I asked.
13. A withdrawn promise stays on her list until she says that she's told me, my household has seen it or canceled, or it's promised again.
14. The earlier times that I'm shown are the last that I was ticked off for, or else my door's first. A tick that's undone doesn't count.

| Who | May see | May do |
|-|-|-|
| A visitor | The sign-in form | Make an account |
| A resident | Their own door's published closure, and their household's requests and answers | Open an address with its code, ask for access, cancel a request, and say that they've seen new times or a withdrawal |
| The foreman | Every door's published closure, the times that were asked for, and the doors to knock on | Tick off a door |
| A coordinator | All of it, with drafts, reasons, codes and the households to tell | Set up streets, plan, publish, answer, take down a request for someone who phones, and record new occupants or that she has told a household |
| An admin | What a coordinator sees | What a coordinator does, and give out roles |

## Other rules
- Every time is on the street's own clock, wherever the reader is.
- The paver follows 30 minutes behind the tack coat. Cooling takes two hours, unless the coordinator sets another time for that side.
- A closure is rounded outward to five minutes. A request that ends just as it begins, or begins just as it ends, is clear.
- Each side has at most one pause, and a driveway that's exactly there is paved before it.
- A street is 20 to 2,000 metres long, with up to 400 doors, each with its own number or name.
- Anyone can make an account, but an address opens only with the code on that door's letter.
- An account has one address at a time, and a crew account has none. A resident who's given a crew role leaves their household.
- "Change its code" is for a lost letter. It shuts out everyone who used the old one, and warns that the door's requests stay readable.
- "New occupants" changes the code too, and leaves the door's requests to the coordinators, marked "Earlier occupants". It's refused, naming the earliest, while one is neither canceled, closed nor over. The door's closure and its place on the list to knock on don't change.
- A street has one draft, which its coordinators share. It can be saved in any state.
- Each street has its own crew, so two streets may be published for the same hours.
- There's no night work. A side starts between 05:00 and 18:00, and a plan isn't published if it has the crew on both sides at once, or a driveway closed after midnight.
- A side can't be published for a day that has passed, or that's a year or more away, unless it's unchanged. Earlier today is allowed, for a crew that's running late.
- A request is for part of one day, less than a year ahead, and mustn't be over yet. A household can have 20 coming up. To change one, cancel it and ask again.
- A door that has ever made a request can't be removed.
- A time that's clear only in the draft can't be promised. Before anything is published, any time can be.
- A promise stands even after its time has passed. An offer of parking binds no plan.
- When she answers a request, a coordinator is warned if nobody at that door can sign in to read it.
- Every withdrawal goes on its street's Households to tell, with its door, time and reason, earliest time first. Only coordinators see that, and it doesn't hold up publishing. The planning screen counts the withdrawals that are left, so a household with two counts twice.
- Offering parking, closing the request, new occupants and the time passing all leave a withdrawal listed. A second withdrawal lists it again, and a tick for the first is then refused.
- A withdrawal that she has ticked off stays on the screen, dimmed and not counted. She can undo the tick until the household says that it has seen the withdrawal, cancels, or is promised the time again. It's offered "I've seen this" whether or not she has told it.
- Of the requests that were saved before there was such a list, it has those whose status was "Promise withdrawn".
- A coordinator can close a request that isn't promised, with a reason that the household sees.
- A correction to a door's position takes effect at once, and is refused if it would break a promise.
- The first plan puts no door on the list to knock on. After a change, a door stays there until it's told, has a card left, or says online that it has seen the times. That's so even if they change back, and both screens then say "Back to the earlier times".
- A tick for a door is accepted if the screen showed the times that it has now and the same earlier ones, even if there were others in between.
- The knock list's "They asked for…" leaves out earlier occupants. The foreman's sheet still has their times.
- The first plan's publish dialog says how many doors have nobody who can sign in, if any, and that they need a letter. She can print just those doors' letters.
- A rain day moves that day's work, and any that follows, by the same number of days. That can land on a weekend.
- Find a fit changes one side's start (by up to three hours, and not to before 07:00), direction and pause. It never shortens a pause or moves work into the past, and may miss a fit that exists.
- Everyone in a household is emailed when its times are published or changed, and when one of its own requests is answered. The email has only a link.
- A street's length is fixed once it has a published plan. A finished street is put away in the crew's list, and nothing of it is deleted.
- A request whose time has passed can't be promised or offered parking.
