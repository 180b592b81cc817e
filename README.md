# Driveway Access

When a street is resurfaced, each driveway is closed from when the tack coat reaches it until the asphalt has cooled. This web app lets a paving coordinator fit that moving closure around the promises that she has made.

- **A resident** enters the code on their letter, sees their own closure, and asks for access, on one day or on each of up to 14.
- **A coordinator** tries plans in private on a chart of distance against time, promises access or offers parking, and publishes. She can promise a door's other days at the same hours along with one. After rain she shifts what isn't paved yet, and gets the doors to knock on. Each promise that she withdraws goes on her list of households to tell.
- **The foreman** gets a sheet of addresses and times, with no reasons, records how far a side got if work stops, and ticks off the doors.

The program can't know which letters were delivered. It knows only at which doors nobody can sign in, so after the first plan it's up to her to print those letters and get them there. Nor can it know that people have moved, until she chooses **New occupants** under **Addresses**.

It takes the published times as when a stretch was paved. So if the crew ran early or late, she publishes the true times before the stop is recorded. Paving that nobody records moves with the next plan, though she's warned first.

On the chart, strokes that would cover each other, as facing doors' do, are moved up or down by less than a tenth of the street. Two by themselves always fit, and up to four fit at one spot, or fewer near the street's ends or other strokes. Where it's more crowded than that they overlap, with a blocked one on top, so it can hide others that are clear or blocked. The table below the chart lists them all.

NOTES.md has the rules.

## Trying it
It's written in Stet, and needs Node 22.15 or later for these commands.

    ADMIN_EMAIL=you@example.com ADMIN_PASSWORD=choose-a-long-one stet run --watch

Sign in at http://127.0.0.1:8081, and press **Load a sample street**. Drag a band, press **Find a fit**, and try a **Rain day**, which breaks a promise to door 13. To be a resident, copy a code from **Addresses**, and create an account in a private window. Mail is printed in the terminal. An admin makes foremen and coordinators under **People**, and can demote or disable any other admin.

    stet prove --thorough
    stet test --thorough --scripts    # A few of these need Chromium.

Start reading at share/schedule.stet and share/stretch.stet, which work out the closures, and then src/state.stet, src/guarantees.stet, src/rules.stet and src/access.stet. The page is in site/.

## What's proved
These are numbered as the rules in NOTES.md are. They're about what the server saves and sends. What the page shows, and what it sends when someone presses a button, is only tested. What's said of saved data holds for every kind of change, including any that's added later.

1. **Closures.** Every door is on its street, and every published plan pauses on its street and ends by midnight. Residents, letters, the foreman's sheet and the list to knock on are all given the published closure. It runs from the tack coat until the asphalt has cooled, with under five minutes to spare at each end. The sheet leaves out no door and no promise. Every door gets a letter, with its own number and code. A driveway's closure comes from the first paved stretch that reached it, or else from the plan for the rest of its side. That the sheet lists each door once, under the right day, and under "Paved" only if it is, is only tested.
2. **Promises.** The published plan never closes a driveway at a time that's promised. A request stays on its door's street, and a published plan is never taken down.
3. **Answers.** A promise ends only when its household cancels, or a coordinator withdraws it with a reason. Her words are saved as she sent them, and no reason or answer is ever changed or removed. Until it's canceled, a request's status is what its last answer says. A resident is sent all of their household's requests and answers.
4. **Requests.** A request keeps the door and the time that the form sent. A coordinator can still correct that door's number and position.
5. **Drafts.** Saving a draft changes nothing else. Nothing that's sent to a resident or the foreman depends on a draft, not even a refusal.
6. **Reasons.** Only a coordinator or the household itself can open a request's reasons and answers. A household's lists have nobody else's requests or withdrawals, and a neighbour's request changes nothing else that it's sent. That asking for access gives away nothing of a neighbour's is only tested.
7. **The foreman.** Nothing that he's sent depends on a door's code, on why a household asked, or on the words of an answer. He does see each request's time and status.
8. **Doors to knock on.** A door goes on the list when its published times change, and no other door is added. The crew are sent every listed door, and its household is sent the same news. A door is ticked off only for its latest times: by the crew, who say that they called, or by the household, which says that it saw them online. A plan undoes that tick only by changing the door's times. Ticked or not, a door stays listed unless it's removed from the street.
9. **Who may do what.** Only a coordinator changes streets, doors, codes and plans, or answers a request. Only the crew record or undo a stop. Anyone else can make or cancel a request only for their own household, and can't put an answer in it.
10. **Codes.** Joining a household takes its door's code, which works for any resident and none of the crew. When the code changes, everyone who had joined is put out. That they can't get back in with the old code is only tested, as is matching a typed code whatever its case or dashes.
11. **Room.** Only a coordinator takes a household past 200 requests.
12. **New occupants.** Recording them puts out every account at that door, and marks all of its requests, and no other door's, as earlier occupants'. The mark is never taken off. No resident can read or change a marked request, and it's hidden just as a neighbour's is in 6.
13. **Households to tell.** Every withdrawal is listed, and she's sent each with its door, time and reason. It leaves the list only when she ticks it off or promises it again, or by its own household's act. Her tick, or an "I've seen this", changes just one request, and has to be for its latest withdrawal. That a household's only other way is to cancel is only tested.
14. **Earlier times.** When a door's times change, its "earlier times" become the ones that it had just before. But if it's still to knock on, it keeps the earlier times that it already had. That's proved of each change, and tested over whole histories.
15. **Paving.** No plan changes a paved door's times or its place on the list to knock on, or makes it unpaved, though correcting its position can. Publishing keeps every stop as it was recorded. Recording or undoing a stop changes no times, no knock and no other stop, and is refused from a screen with an out-of-date plan or stops. A stop in metres is saved where it was given. A household is sent that it's paved just when its door counts as paved. Which doors those are after a stop, which stops are accepted, and where a door or "Finished" puts one, are only tested.
16. **Asking for several days.** If that's accepted, the household then has a request for those hours on every day that it chose. Each new one is for one of those days, is waiting, and has the reasons that were sent. None repeats a request of the household's that isn't canceled or closed, and no other request changes. Which ranges are accepted, the number that's reported, and that a refusal saves nothing, are only tested.
17. **Promising several days.** Only the requests that her screen sends can change, and only if each still has the time, status, reasons and answers that it sends. All that can happen to one is a promise, with her words as one more answer. That they're just the ones that the dialog listed, that every day that can be promised is, and what she's told, are only tested.

Two more things are proved:
- **Find a fit** never breaks a promise that the draft was keeping, and never moves work to a time that has passed. On a side that's under way, it changes nothing but a pause that's still ahead of the crew, and every driveway that the draft's tack coat had reached by the start of this minute keeps its times (rule 19). That it finds any fit, and that the page gives it every promise, the published plan, the stops and the time, are only tested.
- **Days are printed without a year,** so "2 March" has to mean the next 2 March. The checks on a new request and on a changed side accept no other.

### Where the proofs stop
- They take Stet's store and sign-in on trust, including that a call which takes `Staff` refuses anyone but a coordinator.
- They know the published plan and what the crew have recorded, and not what has really been paved or who has really been told.
- A request belongs to whoever has the door when it's saved. One that she takes down after New occupants is the new household's, whoever phoned.
- They say nothing of email, of how long a reply takes, or of a call that panics.
- The secrets in 5, 6, 7 and 12 are followed from where they're saved, through the 18 calls that src/privacy.stet lists by hand. Today those are all that a resident or the foreman can make, apart from the ones for signing in, passwords and asking one's own role. That a secret isn't also copied somewhere public, as it's first saved or by a coordinator's call, is only tested.
- Three checks are proved of today's calls, and new code could go round them: the code that a resident gives and the times that a door is ticked off for, in src/edits.stet, and which withdrawal was seen, in src/withdrawals.stet.

## What's checked as it runs
- Every rule in src/rules.stet is also checked at each change. That only a coordinator sets someone else's name is checked there, and not proved.
- Rows that another release saved are checked against the invariants, and the server doesn't start if they break one.

## What's only tested
- Good requests, answers and plans are accepted, and bad ones are refused in plain words. src/model.tests compares random histories with a plain model of which are which.
- A rest starts after its stop, and the crew aren't on both sides at once. src/paving_model.tests does the same for stops, undoing them and planning the rest, with the clock running.
- Ranges, skipped days and the limit of 20, and which days are promised or left waiting. src/daily_model.tests does the same for those. That each account gets one email for several days.
- Who reads that work has stopped, that a stop emails nobody, and the warning about paving that isn't recorded.
- A neighbour or a new occupant can't tell that a request exists by asking for access, or from the order of their own list. src/secrets.tests compares the outsiders' replies with each secret and without it, and finds new exports by itself.
- The foreman and the residents are refused the routes that aren't for them, and can't tell which households she has told.
- New occupants is refused while a request is still to come. It gives the door a different code and a fresh 200 requests, and an answer to an earlier request mails nobody.
- A household is offered "I've seen this", and a withdrawal does leave the list when it's canceled or promised again.
- The withdrawn requests that the last release saved are listed.
- The counts of households to tell and of doors that need a letter, and which letters are printed.
- A resident who joins the crew leaves their household, and a coordinator is warned just when nobody at a door can read her answer.
- The order of the lists, the requests that are shown beside the doors to knock on, and what the sheet shows besides the real promises.
- A request form and Rain day act on the days that they showed, or refuse and say why (rule 18). src/open_forms.tests tries both against random drafts, plans and stops, and midnight.
- Search finds just the rows that show a word, in three time zones (rule 20), and strokes are drawn apart. src/search.tests and src/strokes.tests try random requests.
- Races, stale screens, lost replies, crashes, email, shifting for rain, and how good a fit is found.
- Nearly everything on the page, including the chart, where it opens, and that a resident is shown their times and answers.

## Parts
The tables, dialogs, tabs, menus, toasts, tooltips and the door picker are Stet's own. There's no part for charts, so that's plain SVG. It isn't in extra/zoomable, where a drag pans the picture, because here a drag moves a band. The other days in the answer dialog are a plain list, since there are at most 20 and one tick covers them all. The doors to knock on are a checklist and not an extra/data_table, since sorting or paging would lose the order of the walk. The households to tell are the same checklist, always earliest first. The last door paved is a plain select, since a combobox's list covers the two doors that the foreman has to check.

## Putting it online
Stet's pages are experimental, and `stet doc KNOWN.pages` lists their known bugs.

Stops and what's paved are saved, so going back to a release without them needs a backup from before they were added. Existing streets open with no stops. Of the requests that were saved before there was a list of households to tell, those whose status was "Promise withdrawn" go on it. Asking for several days saves nothing of a new kind.

For a hosting service, run `stet release --verify --target x86_64-linux-gnu` and then `stet deploy docker`, which adds a Dockerfile and out/backup. Ship everything in out/, and give it these settings. `stet doc DEPLOY BACKUPS` has the rest.
- HOST=0.0.0.0 serves other machines, and PORT is 8080 by default. HOSTS lists the names that people call it by, separated by commas, such as notes.example.com or a router's nas.lan or nas.fritz.box. The server refuses any other, apart from an address or a local name such as localhost.
- STET_BEHIND_PROXY=https says that a proxy in front of it handles TLS. With no proxy, as on a local network, set it to `none`. Passwords and cookies then travel unencrypted.
- DATA is the folder that it saves in, which has to be on a disk that lasts. After the first start, set DATA_THERE=1, so that it won't start empty if that disk is missing. Back it up with `out/backup --from FOLDER --to NEW_FOLDER`, and never with cp.
- ADMIN_EMAIL and ADMIN_PASSWORD add an admin. Use an address that's yours, since its mail can reset the password. If no admin can sign in, a new address adds another.
- SMTP is the mail relay's HOST:PORT, and SMTP_LOGIN is user:password@HOST if it needs a login. MAIL_FROM is the sender's address, and SITE_URL is where a mail's links lead.
