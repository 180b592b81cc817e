# Notes

## Open questions
The first three can harm a resident, so please settle them before a release.
- **Should a household's requests outlive a change of code?** They do, because they belong to the door. That suits a lost letter, but new occupants can read why the old ones asked, and cancel their promises. The alternative is a second action, for new occupants, that hides the old requests and has her withdraw their promises.
- **What if rain stops the crew halfway along a side?** A side is paved in one day, and moves as a whole. The doors that were already paved are given the new times and listed to knock on. A driveway that's still cooling stops being shown as closed, and can even be promised. The alternative is to record how far the crew got, and move only the rest. The clock alone can't say, since the crew may never have started.
- **Should the first plan put doors on the list to knock on?** It doesn't, since the letters carry its times. But if they went out earlier, to gather requests, a household that never signs in gets no times unless she prints them again. The alternative is to list the doors where nobody can sign in, and any that's added later.
- **Is a warning enough when a promise is withdrawn from a household that can't sign in?** She's told to tell them herself, but nothing records that she did. The alternative is a list of such calls, for coordinators only.
- **What if times change twice before a household is told?** Its "They were…" shows the last published ones, which it may never have seen, and not those on its letter. It stays on the list even if they change back, since it may have read the others online. The alternative is to go by the times that it was last known to have, which saves knocks but would miss that reader.
- **Does one crew pave all the streets?** Each street is checked alone, so two can be published for the same hours. The alternative is to refuse that.
- **How does a resident show where they live?** The brief doesn't say. Anyone can make an account, but an address opens only with the code on that door's letter. If people could just pick an address, a stranger could read when a carer calls.
- **May she promise a time that's clear only in her draft?** Not while the published plan blocks it, since the resident would be told two things that disagree. She publishes first, and then promises. Before anything is published, she may promise any time.

## Rules that always hold
1. My driveway is shown as closed from when the tack coat reaches it until its asphalt has cooled.
2. The published plan never closes my driveway at a time that I've been promised.
3. A promise ends only if my household cancels the request, or a coordinator withdraws it with a reason that I can read. That reason is never changed or removed.
4. Nobody can change the door or the time of my request.
5. A draft never changes what a resident or the foreman is told.
6. Only my household and the coordinators can read why I asked, or what was answered. Other households see nothing of my requests.
7. The foreman sees addresses and times, and never a reason or a door's code.
8. When my published times change, my door goes on the list to knock on. No other door is added. It stays to knock on until the crew record a call about the latest times, or my household says that it has seen them.
9. Only a coordinator changes streets, doors and plans, or answers a request.
10. Nobody joins my household without my door's code.
11. No household can swamp the coordinator's list. Once a door has 200 requests, counting past and canceled ones, only she can add another.

| Who | May see | May do |
|-|-|-|
| A visitor | The sign-in form | Make an account |
| A resident | Their own door's published closure, requests and answers | Open an address with its code, ask for access, cancel a request, and say that they've seen new times |
| The foreman | Every door's published closure, the times that were asked for, and the doors to knock on | Tick off a door |
| A coordinator | All of it, with drafts, reasons and codes | Set up streets, plan, publish, answer, and take down a request for someone who phones |
| An admin | What a coordinator sees | What a coordinator does, and give out roles |

## Other rules
- Every time is on the street's own clock, wherever the reader is.
- The paver follows 30 minutes behind the tack coat. Cooling takes two hours, unless the coordinator sets another time for that side.
- A closure is rounded outward to five minutes. A request that ends just as it begins, or begins just as it ends, is clear.
- Each side has at most one pause, and a driveway that's exactly there is paved before it.
- A street is 20 to 2,000 metres long, with up to 400 doors, each with its own number or name.
- An account has one address at a time, and a crew account has none. A resident who's given a crew role leaves their household. Changing a door's code shuts out everyone who used the old one.
- A street has one draft, which its coordinators share. It can be saved in any state.
- A street has one crew, and there's no night work. A side starts between 05:00 and 18:00, and a plan isn't published if it has the crew on both sides at once, or a driveway closed after midnight.
- A side can't be published for a day that has passed, or that's a year or more away, unless it's unchanged. Earlier today is allowed, for a crew that's running late.
- A request is for part of one day, less than a year ahead, and mustn't be over yet. A household can have 20 coming up. To change one, cancel it and ask again.
- A door that has ever made a request can't be removed.
- A promise stands even after its time has passed. An offer of parking binds no plan.
- When she answers a request, a coordinator is warned if nobody at that door can sign in to read it.
- A coordinator can close a request that isn't promised, with a reason that the household sees.
- A correction to a door's position takes effect at once, and is refused if it would break a promise.
- The first plan puts no door on the list to knock on. After a change, a door stays there until it's told, has a card left, or says online that it has seen the times. That's so even if they change back.
- A rain day moves that day's work, and any that follows, by the same number of days. That can land on a weekend.
- Find a fit changes one side's start (by up to three hours, and not to before 07:00), direction and pause. It never shortens a pause or moves work into the past, and may miss a fit that exists.
- Everyone in a household is emailed when its times are published or changed, and when a request is answered. The email has only a link.
- A street's length is fixed once it has a published plan. A finished street is put away in the crew's list, and nothing of it is deleted.
- A request whose time has passed can't be promised or offered parking.
