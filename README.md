# Driveway Access

When a street is resurfaced, each driveway is closed from when the tack coat reaches it until the asphalt has cooled. This web app lets a paving coordinator fit that moving closure around the promises that she has made.

- **A resident** enters the code on their letter, sees their own closure, and asks for access, on one day or on each of up to 14.
- **A coordinator** tries plans in private on a chart of distance against time, promises access or offers parking, and publishes. She can promise a door's other days at the same hours along with one. After rain she shifts what isn't paved yet, and gets the doors to knock on. Each promise that she withdraws goes on her list of households to tell.
- **The foreman** gets a sheet of addresses and times, with no reasons, records how far a side got if work stops, and ticks off the doors.

NOTES.md has all the rules.

## Trying it
The app is written in Stet, and these commands need Node 22.15 or later. Run this in the project's folder, and leave it running:

    ADMIN_EMAIL=you@example.com ADMIN_PASSWORD=choose-a-long-one stet run --watch

Then take a sample street through the main job, which is to fit a plan around a request and promise it.

1. Open http://127.0.0.1:8081, and sign in with that email address and password. You're an admin, who can do all that a coordinator can.
2. Press **Load a sample street**. You'll see a chart of Tuesday next week, with a slanting band for each side's closure and a short stroke for each request. Beside it you'll read "6 of 10 requests clear". Door 3's stroke has a ✕, because its request for 07:15–07:45 is blocked.
3. Press **Find a fit**. The odd side's Start moves from 07:00 to 07:30, and you'll read "7 of 10 requests clear" and "A private draft. It would change the times at 12 doors."
4. Press **Publish…**, which lists those doors, and then **Publish**. You'll read "This is the plan that residents have.", and **Doors to knock** now has a 12 beside it.
5. In the table under the chart, press **Answer** in door 3's row, and then **Tell the household**. The row now reads "Access promised".
6. Press **Rain day…**, and then **Shift the draft**. You'll read "This breaks your promise to door 13 (10:00–11:00). Change the plan, or withdraw the promise.", and **Publish…** is disabled. Press **Revert** to go back to the published plan.
7. To see what a resident sees, open **Addresses** and copy door 3's code. Open the same web address in a private window, and press **Create an account**. Enter another email address, a name and a password, and press **Join**. Mail is printed in the terminal, so copy the emailed code from there into **Code**, and press **Join** again.
8. Paste door 3's code into **Door code**, and press **Find my driveway**. You'll see "3 Linden Avenue (sample)", closed 07:50–10:25, with "Access promised" beside its request.

An admin makes foremen and coordinators under **People**, and can demote or disable any other admin.

## Known limits
**What the program can't know**
- It doesn't know which letters were delivered, but only at which doors nobody can sign in. After the first plan it's up to the coordinator to print those letters and get them there. Nothing reminds her of a letter for new occupants, or for a door that's added later.
- It doesn't know that people have moved, until she chooses **New occupants** under **Addresses**. A request that she takes down after that is the new household's, whoever phoned.
- It takes the published times as when a stretch was paved. So if the crew ran early or late, she has to publish the true times that same day, before the stop is recorded. Paving that nobody records moves with the next plan, though she's warned first.

**People and plans**
- A coordinator who invites a foreman again, before he accepts, makes him a resident. Only an admin can give him his role back.
- A coordinator can enable a resident or a foreman whom an admin has disabled.
- New occupants inherit the door's tick on the list to knock on, though nobody has told them anything.
- A mistaken "Finished" is permanent after any publish, even one that changes only the other side.
- A plan's note can't be corrected without changing the plan.
- A household can have only 20 requests coming up, so a carer who comes twice a day can't be entered for a fortnight.

**On the screen**
- A half-typed Day freezes both sides' preview, until it's a whole date again.
- On a phone, a long house name can push the crew sheet's promises out of view, until its table is scrolled sideways.
- Some of the chart's labels can be cut, such as a long house name late in the day, or an hour on a phone.
- Strokes that would cover each other, as facing doors' do, are moved up or down by less than a tenth of the street. A stroke that's moved aside can look inside or outside a band when it isn't, so go by its ✕.
- Two strokes by themselves always fit, and up to four fit at one spot, or fewer near the street's ends or other strokes. Any more overlap, with a blocked one on top, which can hide others. The table below the chart lists them all.

## What's proved
A proof shows that a rule holds for every input, where a test tries only some. These are numbered as the rules in NOTES.md are. Apart from Find a fit, they're about what the server saves and sends. What the page shows, and what it sends when someone presses a button, is only tested. What's said of saved data holds for every kind of change, including any that's added later.

1. **Closures.** Every door is on its street, and every published plan pauses on its street and ends by midnight. Residents, letters, the foreman's sheet and the list to knock on are all given the published closure. It runs from the tack coat until the asphalt has cooled, with under five minutes to spare at each end. The sheet leaves out no door and no promise. Every door gets a letter, with its own number and code. A driveway's closure comes from the first paved stretch that reached it, or else from the plan for the rest of its side. That the sheet lists each door once, under the right day, and under "Paved" only if it is, is only tested.
2. **Promises.** The published plan never closes a driveway at a time that's promised. A request stays on its door's street, and a published plan is never taken down.
3. **Answers.** A promise ends only when its household cancels, or a coordinator withdraws it with a reason. Her words are saved as she sent them, and no reason or answer is ever changed or removed. Until it's canceled, a request's status is what its last answer says. A resident is sent all of their household's requests and answers.
4. **Requests.** A request keeps the door and the time that the form sent. A coordinator can still correct that door's number and position.
5. **Drafts.** Saving a draft changes nothing else. Nothing that's sent to a resident or the foreman depends on a draft, not even a refusal.
6. **Reasons.** Only a coordinator or the household itself can open a request's reasons and answers. A household's lists have nobody else's requests or withdrawals, and a neighbour's request changes nothing else that it's sent. That asking for access gives away nothing of a neighbour's is only tested.
7. **The foreman.** Nothing that he's sent depends on a door's code, on why a household asked, or on the words of an answer. He does see each request's time and status.
8. **Doors to knock on.** A door goes on the list when its published times change, and no other door is added. The crew are sent every listed door, and its household is sent the same news. A door is ticked off only for its latest times: by the crew, who say that they called, or by the household, which says that it saw them online. A plan undoes that tick only by changing the door's times. Ticked or not, a door stays listed unless it's removed from the street.
9. **Who may do what.** Only a coordinator changes streets, doors, codes and plans, or answers a request. Only the crew record or undo a stop. Anyone else can make or cancel a request only for their own household, and can't put an answer in it.
10. **Codes.** Joining a household takes its door's code, which works for any resident and none of the crew. When the code changes, everyone who had joined is put out. That they can't get back in with the old code is only tested, as is matching a typed code whatever its case or dashes.
11. **Room.** Only a coordinator takes a household past 200 requests.
12. **New occupants.** Recording them puts out every account at that door, and marks all of its requests, and no other door's, as earlier occupants'. The mark is never taken off. No resident can read or change a marked request, and it's hidden just as a neighbour's is in 6.
13. **Households to tell.** Every withdrawal is listed, and she's sent each with its door, time and reason. It leaves the list only when she ticks it off or promises it again, or by its own household's act. Her tick, or an "I've seen this", changes just one request, and has to be for its latest withdrawal. That a household's only other way is to cancel is only tested.
14. **Earlier times.** When a door's times change, its "earlier times" become the ones that it had just before. But if it's still to knock on, it keeps the earlier times that it already had. That's proved of each change, and tested over whole histories.
15. **Paving.** No plan changes a paved door's times or its place on the list to knock on, or makes it unpaved, though correcting its position can. Publishing keeps every stop as it was recorded. Recording or undoing a stop changes no times, no knock and no other stop, and is refused from a screen with an out-of-date plan or stops. A stop in metres is saved where it was given. A household is sent that it's paved just when its door counts as paved. Which doors those are after a stop, which stops are accepted, and where a door or "Finished" puts one, are only tested.
16. **Asking for several days.** If that's accepted, the household then has a request for those hours on every day that it chose. Each new one is for one of those days, is waiting, and has the reasons that were sent. None repeats a request of the household's that isn't canceled or closed, and no other request changes. Which ranges are accepted, the number that's reported, and that a refusal saves nothing, are only tested.
17. **Promising several days.** Only the requests that her screen sends can change, and only if each still has the time, status, reasons and answers that it sends. All that can happen to one is a promise, with her words as one more answer. That they're just the ones that the dialog listed, that every day that can be promised is, and what she's told, are only tested.
18. **Open forms.** This rule is only tested.
19. **Find a fit.** It never breaks a promise that the draft was keeping, and never moves work to a time that has passed. On a side that's under way, it changes nothing but a pause that's still ahead of the crew, and every driveway that the draft's tack coat had reached by the start of this minute keeps its times. That it finds any fit, and that the page gives it every promise, the published plan, the stops and the time, are only tested.
20. **The street's clock.** This rule is only tested.

Days are printed without a year, so "2 March" has to mean the next 2 March. It's also proved that the checks on a new request and on a changed side accept no other.

### Where the proofs stop
- They take Stet's store and sign-in on trust, including that a call which takes `Staff` refuses anyone but a coordinator.
- They know the published plan and what the crew have recorded, and not what has really been paved or who has really been told.
- They take a request to belong to whoever has the door when it's saved.
- They say nothing of email, of how long a reply takes, or of a call that panics.
- The secrets in 5, 6, 7 and 12 are followed from where they're saved, through the 18 calls that src/privacy.stet lists by hand. Today those are all that a resident or the foreman can make, apart from the ones for signing in, passwords and asking one's own role. That a secret isn't also copied somewhere public, as it's first saved or by a coordinator's call, is only tested.
- Three checks are proved of today's calls, and new code could go round them: the code that a resident gives and the times that a door is ticked off for, in src/edits.stet, and which withdrawal was seen, in src/withdrawals.stet.

## What's checked as it runs
- Every rule in src/rules.stet is also checked at each change. That only a coordinator sets someone else's name is checked there, and not proved.
- Rows that another release saved are checked against the invariants, and the server doesn't start if they break one.

## What's only tested
Tests cover whatever the list above calls only tested, and also these things.

**What's accepted**
- Good requests, answers and plans are accepted, and bad ones are refused in plain words. src/model.tests compares random histories with a plain model of which are which.
- A rest starts after its stop, and the crew aren't on both sides at once. src/paving_model.tests compares stops, undoing them and planning the rest with a model, while the clock runs.
- Asking for several days skips the right ones and keeps to the limit of 20, and promising several leaves the right ones waiting. src/daily_model.tests compares both with a model.
- New occupants is refused while a request is still to come. Otherwise it gives the door a different code and a fresh 200 requests.
- A request form and Rain day act on the days that they showed, or refuse and say why (rule 18). src/open_forms.tests tries both against random drafts, plans and stops, and against midnight.
- A rain day shifts just the work that's left, and Find a fit chooses the smallest change that helps.
- The data stays right when people act at once, a screen is out of date, a reply is lost or the server crashes.

**Who can see what**
- A neighbour or a new occupant can't tell that a request exists by asking for access, or from the order of their own list. src/secrets.tests compares the outsiders' replies with each secret and without it, and finds new exports by itself.
- The foreman and the residents are refused the routes that aren't for them, and can't tell which households she has told.
- A resident who joins the crew leaves their household.

**Who is told**
- A household is emailed about its own times and answers, and each account gets one email when several days are promised. A stop emails nobody, and nor does an answer to an earlier occupant's request.
- The right households read that work has stopped. A coordinator is warned about paving that isn't recorded, and when nobody at a door can read her answer.
- A household is offered "I've seen this", and a withdrawal leaves the list when it's canceled or promised again. Promises that were withdrawn before that list existed are on it.
- The counts of households to tell and of doors that need a letter are right, and she can print just those letters.

**What the page shows**
- Search finds just the rows that show a word, in three time zones (rule 20), and the chart draws strokes apart. src/search.tests and src/strokes.tests try random requests.
- The lists are in the right order. The doors to knock on show the requests that their new times block, and the sheet shows the right requests besides its promises.
- Nearly everything else on the page is only tested too, including the chart, where it opens, and that a resident is shown their times and answers. src/sample.tests follows the example above.

## Working on it
These two commands check all of the above, and take about ten minutes together. A few of the tests need Chromium.

    stet prove --thorough
    stet test --thorough --scripts

Start reading at share/schedule.stet and share/stretch.stet, which work out the closures, and then src/state.stet, src/guarantees.stet, src/rules.stet and src/access.stet. The page is in site/, and the tests' helpers are in src/scenes/. AGENTS.md has more for a programmer.

### Parts
The tables, dialogs, tabs, menus, toasts, tooltips and the door picker are Stet's own. There's no part for charts, so that's plain SVG. It isn't in extra/zoomable, where a drag pans the picture, because here a drag moves a band. The other days in the answer dialog are a plain list, since there are at most 20 and one tick covers them all. The doors to knock on are a checklist and not an extra/data_table, since sorting or paging would lose the order of the walk. The households to tell are the same checklist, always earliest first. The last door paved is a plain select, since a combobox's list covers the two doors that the foreman has to check.

## Putting it online
Stet's pages are experimental.

Stops and what's paved are saved, so going back to a release without them needs a backup from before they were added. Existing streets open with no stops. Of the requests that were saved before there was a list of households to tell, those whose status was "Promise withdrawn" go on it. Asking for several days saves nothing of a new kind.

For a hosting service, run `stet release --verify --target x86_64-linux-gnu` and then `stet deploy docker`, which adds a Dockerfile and out/backup. Ship everything in out/, and give it these settings. `stet doc DEPLOY BACKUPS` has the rest.
- HOST=0.0.0.0 serves other machines, and PORT is 8080 by default. HOSTS lists the names that people call it by, separated by commas, such as notes.example.com or a router's nas.lan or nas.fritz.box. The server refuses any other, apart from an address or a local name such as localhost.
- STET_BEHIND_PROXY=https says that a proxy in front of it handles TLS. With no proxy, as on a local network, set it to `none`. Passwords and cookies then travel unencrypted.
- DATA is the folder that it saves in, which has to be on a disk that lasts. After the first start, set DATA_THERE=1, so that it won't start empty if that disk is missing. Back it up with `out/backup --from FOLDER --to NEW_FOLDER`, and never with cp.
- ADMIN_EMAIL and ADMIN_PASSWORD add an admin. Use an address that's yours, since its mail can reset the password. If no admin can sign in, a new address adds another.
- SMTP is the mail relay's HOST:PORT, and SMTP_LOGIN is user:password@HOST if it needs a login. MAIL_FROM is the sender's address, and SITE_URL is where a mail's links lead.
