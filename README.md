# The Grower's Share of Timber

A web app for a eucalyptus grower and a mill, in English and Brazilian Portuguese. They agree on points for the land and for each job. Either side records a job that it did, and the other confirms or disputes it. The app shows how ownership of the standing crop has shifted, and divides each measured cutting in cubic meters, with a statement to print. Terms, jobs and cuttings are all entries in one logbook that both sides sign. NOTES.md has the rules, and the questions that are still open.

    stet run --watch       # serves it at http://127.0.0.1:8081, and prints each mail
    stet test --scripts    # runs the tests, which need Node 22.15 or later, and Python 3
    stet prove             # proves the claims

To try it, create an account with the code that's printed, start a partnership, and invite a second address to the other side. Then join with that one in a private window.

## What's proved
These hold for every mutation, including any that's added later. `State.rules` in src/state.stet also checks them on every save.
- An entry is confirmed or disputed only from another account, on the other side.
- A job's points are awarded only once.
- Confirmed work is for a job in the agreement, at its agreed points. An amendment can't change that job, the land's points or the minimum.
- No entry is edited or removed, and an answer is final. Each is signed with the caller's own account and side, and the server's date. No job or cutting is dated later than that.
- Nobody changes sides. People join only by founding or by invitation, and a side that has someone chooses its own people.

And these hold for the division of each cutting:
- It goes by the land's points and the work that was confirmed by its date, to the nearest hundredth of a cubic meter, unless the minimum gives the grower more. Nothing that's confirmed on a later day changes those points.
- The grower gets at least the agreed minimum, neither part is negative, and the two add up to what was measured.
- Being awarded a job never gives a side less timber.

The compiler also checks that a logbook is read only through a seat in its partnership, or by `State.rules`.

## What's only tested
- That what should be allowed works, and that a refusal says why. Generated histories are compared with a plain model.
- Finding the terms that are in force, the jobs that an amendment would disturb, and today's date in Brasília. The proofs rely on those, and on the server's clock being right.
- That each query asks for the right person, so that strangers, admins and invitees learn nothing of a logbook.
- Totals, the history of shares, who may be removed, mail, and the page's figures, lists and drawings.
- Races, stale screens, lost replies, crashes, and a logbook that's filled to its limits.

The app tells accounts apart, and not people, so each side should check who is listed for it. No native speaker has read the Portuguese.

## Finding your way
Start at share/standing.stet for the arithmetic, src/entry.stet and src/logbook.stet for the data, and src/access.stet for who may do what. The screens are in site/src/. After changing their words, run `stet build`, which lists what's missing from site/catalogs/pt-BR.json. After changing a saved type, run `stet accept`.

The page uses Stet's look, data tables, dialogs, toasts, avatars and icons. It leaves out widgets/tabs, since each section has an address of its own, and the data table's grid, since a proposal's rows are one form that's sent as a whole. Stet has no part for charts, so that's drawn here.

Anyone can join, with a code that's mailed to them, unless share/joining.stet says otherwise. The app needs no admin. If you add some, they can invite and disable accounts, and demote or disable each other.

## Putting it online
Stet's pages are experimental, and `stet doc KNOWN.pages` lists their known bugs.

For a hosting service, run `stet release --verify --target x86_64-linux-gnu` and then `stet deploy docker`, which adds a Dockerfile and out/backup. Ship everything in out/, and give it these settings. `stet doc DEPLOY BACKUPS` has the rest.
- HOST=0.0.0.0 serves other machines, and PORT is 8080 by default. HOSTS lists the names that people call it by, separated by commas, such as notes.example.com or a router's nas.lan or nas.fritz.box. The server refuses any other, apart from an address or a local name such as localhost.
- STET_BEHIND_PROXY=https says that a proxy in front of it handles TLS. With no proxy, as on a local network, set it to `none`. Passwords and cookies then travel unencrypted.
- DATA is the folder that it saves in, which has to be on a disk that lasts. After the first start, set DATA_THERE=1, so that it won't start empty if that disk is missing. Back it up with `out/backup --from FOLDER --to NEW_FOLDER`, and never with cp.
- ADMIN_EMAIL and ADMIN_PASSWORD add an admin. Use an address that's yours, since its mail can reset the password. If no admin can sign in, a new address adds another.
- SMTP is the mail relay's HOST:PORT, and SMTP_LOGIN is user:password@HOST if it needs a login. MAIL_FROM is the sender's address, and SITE_URL is where a mail's links lead.
