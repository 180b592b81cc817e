# Driveway Access

When a street is resurfaced, each driveway is closed from when the tack coat reaches it until the asphalt has cooled. This web app lets a paving coordinator fit that moving closure around the promises that she has made.

- **A resident** enters the code on their letter, sees their own closure, and asks for access.
- **A coordinator** tries plans in private on a chart of distance against time, promises access or offers parking, and publishes. After rain she shifts the plan, and gets the doors to knock on.
- **The foreman** gets a sheet of addresses and times, with no reasons, and ticks off the doors.

NOTES.md has the rules, and the questions that the brief left open.

## Trying it
It's written in Stet, and needs Node 22.15 or later for these commands.

    ADMIN_EMAIL=you@example.com ADMIN_PASSWORD=choose-a-long-one stet run --watch

Sign in at http://127.0.0.1:8081, and press **Load a sample street**. Drag a band, press **Find a fit**, and try a **Rain day**, which breaks a promise to door 13. To be a resident, copy a code from **Addresses**, and create an account in a private window. Mail is printed in the terminal. An admin makes foremen and coordinators under **People**, and can demote or disable any other admin.

    stet prove --thorough
    stet test --thorough --scripts    # A few of these need Chromium.

Start reading at share/plan.stet, which works out the closures, and then src/state.stet, src/rules.stet and src/access.stet. The page is in site/.

## What's proved
These hold for every mutation, taking Stet's store on trust:
- The published plan never closes a driveway at a time that's promised.
- A promise ends only when its household cancels, or a coordinator withdraws it with a reason. No answer is ever changed or removed, and a request keeps its door and its time.
- A door goes on the list to knock on when its published times change, and no other door is added.
- Only a coordinator changes streets, doors and plans, or answers a request. Anyone else can make or cancel a request only for their own household.

These hold of single functions:
- The closure that's worked out for a driveway on the street runs from the tack coat until the asphalt has cooled, with under five minutes to spare at each end.
- Reasons, answers and door codes can be read out of the store through one function, which opens a row just for a coordinator or a resident of the door that owns it, and never for the foreman.
- The search behind Find a fit never breaks a promise that it was given and that the draft was keeping.

## What's only tested
- A draft changes nothing that a resident or the foreman is sent, and a neighbour can't tell that a request exists. src/secrets.tests compares their replies with the secret and without it.
- It takes a door's code to join its household.
- Good requests, answers and plans are accepted, and bad ones are refused in plain words.
- Races, stale screens, lost replies, crashes, email, shifting for rain, and how good a fit is found.
- Everything on the page, including the chart, and that a resident is shown their times and answers.

## Parts
The tables, dialogs, tabs, menus, toasts, tooltips and the door picker are Stet's own. There's no part for charts, so that's plain SVG. It isn't in extra/zoomable, where a drag pans the picture, because here a drag moves a band. The doors to knock on are a checklist and not an extra/data_table, since sorting or paging would lose the order of the walk.

## Putting it online
Stet's pages are experimental, and `stet doc KNOWN.pages` lists their known bugs.

For a hosting service, run `stet release --verify --target x86_64-linux-gnu` and then `stet deploy docker`, which adds a Dockerfile and out/backup. Ship everything in out/, and give it these settings. `stet doc DEPLOY BACKUPS` has the rest.
- HOST=0.0.0.0 serves other machines, and PORT is 8080 by default. HOSTS lists the names that people call it by, separated by commas, such as notes.example.com or a router's nas.lan or nas.fritz.box. The server refuses any other, apart from an address or a local name such as localhost.
- STET_BEHIND_PROXY=https says that a proxy in front of it handles TLS. With no proxy, as on a local network, set it to `none`. Passwords and cookies then travel unencrypted.
- DATA is the folder that it saves in, which has to be on a disk that lasts. After the first start, set DATA_THERE=1, so that it won't start empty if that disk is missing. Back it up with `out/backup --from FOLDER --to NEW_FOLDER`, and never with cp.
- ADMIN_EMAIL and ADMIN_PASSWORD add an admin. Use an address that's yours, since its mail can reset the password. If no admin can sign in, a new address adds another.
- SMTP is the mail relay's HOST:PORT, and SMTP_LOGIN is user:password@HOST if it needs a login. MAIL_FROM is the sender's address, and SITE_URL is where a mail's links lead.
