# Driveway Access

When a street is resurfaced, each driveway is closed from when the tack coat reaches it until the asphalt has cooled. This web app lets a paving coordinator fit that moving closure around the promises that she has made.

- **A resident** enters the code on their letter, sees their own closure, and asks for access, on one day or on each of up to 14.
- **A coordinator** tries plans in private on a chart of distance against time, promises access or offers parking, and publishes. She can promise a door's other days at the same hours along with one. After rain she shifts what isn't paved yet, and gets the doors to knock on. Each promise that she withdraws goes on her list of households to tell.
- **The foreman** gets a sheet of addresses and times, with no reasons, records how far a side got if work stops, and ticks off the doors.

The program can't know which letters were delivered. It knows only at which doors nobody can sign in, so after the first plan it's up to her to print those letters and get them there. Nor can it know that people have moved, until she chooses **New occupants** under **Addresses**.

It takes the published times as when a stretch was paved. So if the crew ran early or late, she publishes the true times before the stop is recorded. Paving that nobody records moves with the next plan, though she's warned first.

NOTES.md has the rules.

## Trying it
It's written in Stet, and needs Node 22.15 or later for these commands.

    ADMIN_EMAIL=you@example.com ADMIN_PASSWORD=choose-a-long-one stet run --watch

Sign in at http://127.0.0.1:8081, and press **Load a sample street**. Drag a band, press **Find a fit**, and try a **Rain day**, which breaks a promise to door 13. To be a resident, copy a code from **Addresses**, and create an account in a private window. Mail is printed in the terminal. An admin makes foremen and coordinators under **People**, and can demote or disable any other admin.

    stet prove --thorough
    stet test --thorough --scripts    # A few of these need Chromium.

Start reading at share/schedule.stet and share/stretch.stet, which work out the closures, and then src/state.stet, src/guarantees.stet, src/rules.stet and src/access.stet. The page is in site/.

## What's proved
These are numbered as the rules in NOTES.md are. What's said of saved data holds for every mutation, including the sample street and any that's added later.

1. **Closures.** Every door is on its street, and every published plan pauses on its street and ends by midnight. The closure that's sent to a resident, the letters, the foreman's sheet and the list to knock on is the published one. It runs from the tack coat until the asphalt has cooled, on the driveway's own stretch, with under five minutes to spare at each end. The sheet leaves out no door and no promise. Every door gets a letter, with its own number and code.
2. **Promises.** The plan that's published for a door's street never closes it at a time that's promised. A request is on its door's street, a door never changes streets, and a published plan is never taken down.
3. **Answers.** A promise ends only when its household cancels, or a coordinator withdraws it with a reason. Her words are saved as she sent them, and no reason or answer is ever changed or removed. Until it's canceled, a request's status is what its last answer says. A signed-in resident is sent all of their household's requests and answers.
4. **Requests.** A request is saved with the door and the time that were asked for, and keeps them. A coordinator can still correct that door's number and position.
5. **Drafts.** Saving a draft changes nothing else, and no reply or refusal to a resident or the foreman depends on one.
6. **Reasons.** Every request has reasons that belong to its own door, or to the office once its household has moved out. One function opens them for a reply, and just for a coordinator or a resident of the door that they belong to. A household's lists have no other's requests or withdrawals, and a neighbour's request changes no other reply to a resident. That last proof leaves out asking for access.
7. **The foreman.** No reply or refusal to him depends on a door's code, on why a household asked, or on the words of an answer. He does see each request's time and status.
8. **Doors to knock on.** A door goes on the list when its published times change, and no other door is added. Planning doesn't undo a door's tick unless it changes that door's times. The crew are sent every listed door, under its own number, and its household is sent the same news. A door stays listed unless it's removed. It's ticked off only by a call that names it and its latest times. Only the crew can say that they called, and only the household that it saw the times online. Whether someone really knocked is taken on their word.
9. **Who may do what.** Only a coordinator changes streets, doors, codes and plans, or answers a request. Only the crew record or undo a stop. Anyone else can make or cancel a request only for their own household, and can't put an answer in it.
10. **Codes.** Joining a household takes its door's code, which works for any resident and none of the crew. Changing the code shuts out everyone who used the old one. That a typed code matches whatever its case or dashes, and that a different one doesn't, is only tested.
11. **Room.** Only a coordinator takes a household past 200 requests.
12. **New occupants.** Recording them shuts out every account at that door, and marks all of its requests, and no other's, as earlier occupants'. The mark is never taken off. No resident is sent a marked request or can change one, and it's hidden from their other replies just as a neighbour's is in 6.
13. **Households to tell.** Every withdrawal is listed. It leaves the list only by a coordinator's tick, a new promise or a call from its own household, and never by another answer, by planning or by new occupants. A tick or an "I've seen this" changes just one request, and has to name its latest withdrawal. She's sent every listed one, with its own door, time and reason. That a household's only such calls are "I've seen this" and canceling is only tested.
14. **Earlier times.** When a door's times change, by a plan or a correction, it keeps its earlier times if it's still to knock on. Otherwise they become the times that it had just before, which are its first or those that it was ticked off for. That's proved of each change, and tested over whole histories.
15. **Paving.** No plan changes a paved door's times or its place on the list to knock on, or makes it unpaved. A plan takes in the stops before it just as they were, and drops no earlier one. Recording or undoing a stop changes no times, no knock and no other stop, and takes a call that names the present plan and stops. A stop in metres is saved where it was given. A household is sent that it's paved just when that's recorded. Which stops are accepted, and where a door or "Finished" puts one, is only tested.
16. **One closure.** A driveway's closure is that of the first stretch that reached it, or else of its side's rest, and it's the one in 1 and 2. That a door is on just one of the sheet's runs, and that the right runs are marked "Paved", is only tested.
17. **Asking for several days.** If the call is accepted, the household then has a request for those hours on every day that it chose. Each new one is waiting, has the reasons that were sent, is for one of those days, and repeats none of the household's that isn't canceled or closed. No other request changes. That a refusal saves nothing rests on the store, and is tested. Which ranges are accepted, and the number that's reported, are only tested.
18. **Promising several days.** The call changes no request but those that it names, and is accepted only if each still has the time, status, reasons and answers that it gives. All that can happen to one is a promise, with her words as one more answer. That the call names just what the dialog listed, that every day that can be promised is, and what she's told, are only tested.

It's also proved that the search behind Find a fit never breaks a promise that it was given and that the draft was keeping, and never moves the crew's arrival anywhere to a time that has passed.

Days are printed without a year, so it's proved that the checks on a new request and on a changed side accept only the next day that has that date.

### Where the proofs stop
- They take Stet's store and sign-in on trust, including that an export which takes `Staff` refuses anyone but a coordinator.
- They know the latest published plan, and the stops that were recorded, and not what has really been paved.
- A request belongs to whoever has the door when it's saved. One that she takes down after New occupants is the new household's, whoever phoned.
- They end at what an export returns, and say nothing of the page, email, timing or a call that panics.
- "No reply" means the 18 exports that src/privacy.stet lists by hand. Today those are all that a resident or the foreman can call, apart from the ones for signing in, passwords and asking one's own role.
- The rules can't see the code or the times that a call was sent. Those are checked in src/edits.stet, and the compiler keeps other modules from changing the two tables. New code in the state module could go round them. Which withdrawal was seen is checked in src/withdrawals.stet, and a new mutation could skip that.

## What's checked as it runs
- Every rule in src/rules.stet is also checked at each change. That only a coordinator sets someone else's name is checked there, and not proved.
- Rows that another release saved are checked against the invariants, and the server doesn't start if they break one.

## What's only tested
- Good requests, answers and plans are accepted, and bad ones are refused in plain words. src/model.tests compares random histories with a plain model of which are which.
- A rest starts after its stop, and the crew aren't on both sides at once. src/paving_model.tests does the same for stops, undoing them and planning the rest, with the clock running.
- Ranges, skipped days and the limit of 20, and which days are promised or left waiting. src/daily_model.tests does the same for those. That each account gets one email for several days.
- Who reads that work has stopped, that a stop emails nobody, and the warning about paving that isn't recorded.
- A neighbour or a new occupant can't tell that a request exists by asking for access, or from the order of their own list. src/secrets.tests compares the outsiders' replies with each secret and without it, and finds new exports by itself.
- The foreman and the residents are refused the routes that aren't for them, and can't tell which households she has told.
- New occupants is refused while a request is still to come. It gives the door a different code and a fresh 200 requests, and an answer to an earlier request mails nobody.
- A household is offered "I've seen this", and a withdrawal does leave the list when it's canceled or promised again.
- The withdrawn requests that the last release saved are listed.
- The counts of households to tell and of doors that need a letter, and which letters are printed.
- A resident who joins the crew leaves their household, and a coordinator is warned just when nobody at a door can read her answer.
- The order of the lists, the requests that are shown beside the doors to knock on, and what the sheet shows besides the real promises.
- Races, stale screens, lost replies, crashes, email, shifting for rain, and how good a fit is found.
- Nearly everything on the page, including the chart, where it opens, and that a resident is shown their times and answers.

## Parts
The tables, dialogs, tabs, menus, toasts, tooltips and the door picker are Stet's own. There's no part for charts, so that's plain SVG. It isn't in extra/zoomable, where a drag pans the picture, because here a drag moves a band. The other days in the answer dialog are a plain list, since there are at most 20 and one tick covers them all. The doors to knock on are a checklist and not an extra/data_table, since sorting or paging would lose the order of the walk. The households to tell are the same checklist, always earliest first. The last door paved is a plain select, since a combobox's list covers the two doors that the foreman has to check.

## Putting it online
Stet's pages are experimental, and `stet doc KNOWN.pages` lists their known bugs.

Stops and what's paved are saved, so going back to a release without them needs a backup from before they were added. Existing streets open with no stops. Asking for several days saves nothing of a new kind.

For a hosting service, run `stet release --verify --target x86_64-linux-gnu` and then `stet deploy docker`, which adds a Dockerfile and out/backup. Ship everything in out/, and give it these settings. `stet doc DEPLOY BACKUPS` has the rest.
- HOST=0.0.0.0 serves other machines, and PORT is 8080 by default. HOSTS lists the names that people call it by, separated by commas, such as notes.example.com or a router's nas.lan or nas.fritz.box. The server refuses any other, apart from an address or a local name such as localhost.
- STET_BEHIND_PROXY=https says that a proxy in front of it handles TLS. With no proxy, as on a local network, set it to `none`. Passwords and cookies then travel unencrypted.
- DATA is the folder that it saves in, which has to be on a disk that lasts. After the first start, set DATA_THERE=1, so that it won't start empty if that disk is missing. Back it up with `out/backup --from FOLDER --to NEW_FOLDER`, and never with cp.
- ADMIN_EMAIL and ADMIN_PASSWORD add an admin. Use an address that's yours, since its mail can reset the password. If no admin can sign in, a new address adds another.
- SMTP is the mail relay's HOST:PORT, and SMTP_LOGIN is user:password@HOST if it needs a login. MAIL_FROM is the sender's address, and SITE_URL is where a mail's links lead.
