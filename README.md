# The Grower's Share of Timber

A web app for a eucalyptus grower and a mill, in English and Brazilian Portuguese. They agree on points for the land and for each job. Either side records a job that it did, and the other confirms or disputes it. The app shows how ownership of the standing crop has shifted, and divides each measured cutting in cubic meters, with a statement to print. A day's loads can be confirmed together. A wrong load can be corrected or struck out, and the grower's timber is settled in reais or in kind as the harvest goes, so the app shows what's still owed. Terms, jobs, cuttings, corrections and settlements are all entries in one logbook that both sides sign. NOTES.md has the rules.

    stet run --watch       # serves it at http://127.0.0.1:8081, and prints each mail
    stet test --scripts    # runs the tests, which need Node 22.15 or later, Python 3 and Chromium
    stet prove             # proves the claims

To try it, create an account with the code that's printed, start a partnership, and invite a second address to the other side. Then join with that one in a private window.

## Limits to know before you rely on it
- **The app can't know who owns an address, so nobody vouches for anyone.** A founder with two addresses can sign for both sides, under any names. So each person's email address is in the list of people, and with each signature on a statement, in the logbook and in its download, even after they have left. Check those against addresses that you know. Only that partnership's own people see them there. Staff see every account's address, but not which partnerships it's in.
- **If you're a farmer, and find a stranger on the grower's side ahead of you, leave and start the partnership yourself.** You can't remove someone who was there before you, and they can remove you. If they've gone or been disabled, and you can't leave, sign nothing more there, and start your own all the same.
- **Silence is never a yes.** Work counts from the day that the other side confirms it, so work that's left waiting misses a cutting.
- **There's no arbiter.** If both sides claim a job, it earns nothing until one confirms the other's claim, or both claims are ended and they amend the agreement to split it in two.
- **A job that nobody has done earns nothing.** Shares go by the points earned so far, so the grower starts with the whole crop, by the land's points.
- **Only a cutting can be corrected.** Confirmed jobs, terms and settlements can't be, even if both sides want to, so a settlement that's confirmed at a wrong price stays. The page asks before each confirmation, and says what's being signed.
- **Names are compared by their characters, and not by how they look.** Capitals, spaces and characters that don't show make no difference to a job's name or a cutting's note. But a look-alike letter from another alphabet, such as a Cyrillic "а", a full-width letter, or text that's made to run backward, still makes another name. So check each job that an amendment marks "New".
- **The app moves no money.** A confirmed settlement is the two sides' word that it was paid or handed over.
- **Give each side two people.** Once both sides have come, a side's last person can't leave, and a disabled account doesn't count as another. If they're lost or disabled, nobody can let someone in for that side, not even an admin.
- **Each side can write 2,000 entries,** of which 100 can be proposals. Corrections and settlements count, and so does whatever was disputed or withdrawn. With an entry for each truckload of 54 m³, that's about 100,000 m³. Once both sides have used theirs up, nothing more can be corrected or settled.

## What's proved
The proofs are about what the server saves and replies. Nothing on the page is proved, so read "Where the proofs stop" too.

These hold for every change that's saved, including by code that's added later. `State.rules` in src/state.stet also checks them on every save.
- An entry is confirmed or disputed only from another account, on the other side. Only the side that recorded a job, a cutting, a correction or a settlement can take it back.
- A job's points are awarded only once, and no new proposal lists a job twice: under one id, or under the same name in one year. The exception is two names that are both in force already, and left as they are. Which spellings count as the same name is only tested.
- Confirmed work is for a job in the terms that are in force, at its agreed points. An amendment can't change a job that's claimed or awarded, the land's points or the minimum.
- The terms in force are the latest proposal that was confirmed, and only one proposal waits at a time.
- No entry is edited or removed, so a settlement's lines and amount never change, and an answer is final.
- Each entry and each answer is signed with the caller's own account and side, and dated by the server's clock, in Brasília. It says which edition of the farm's name, its place and the sides' names was then the latest, and no edition ever changes.
- No job or cutting is dated after the day that it's recorded, and no cutting is dated before terms were agreed.
- A correction is recorded only for a confirmed cutting that isn't struck out and has no other waiting, and it changes the volume.
- Only one settlement waits at a time. Its last day is before the day that it's recorded, and it has at least one line.
- When it's recorded, a settlement has a line for each confirmed cutting up to its last day that isn't exactly settled. The line is the grower's part, less what's been settled already.
- A settlement's amount is its lines' total times its price, to the nearest centavo, with a tie in the grower's favor.
- No cutting is settled twice. Each confirmation of a settlement is checked, and refused unless it leaves each of its cuttings settled for exactly the grower's part. That only a correction brings about this refusal is only tested.
- Nobody changes sides. People join only by founding or by invitation, a side that has someone chooses its own people, and neither side is emptied once both have come.
- Nobody gets in by a disabled account's invitation. Once both sides have come, nobody leaves or is removed unless their side keeps someone whose account isn't disabled.
- Whoever joins comes after those who are there, whatever the clock does, and nobody removes someone who was on the grower's side before them.
- A partnership is never removed, and only its own people change its details or invite to it.

These hold for each division in the list of cuttings, and on a statement:
- It divides a saved cutting's volume, or the one in its latest confirmed correction.
- It goes by the land's points and the work that was confirmed by the cutting's date, to the nearest hundredth of a cubic meter, unless the minimum gives the grower more.
- The grower gets at least the agreed minimum, neither part is negative, and the two add up to that volume.
- Once the cutting's day is over, only a correction changes its division. Until then, newly confirmed work changes it too, even if the cutting is already confirmed.
- Setting the server's clock back doesn't reopen the division of a waiting or confirmed cutting, as long as something in its logbook was signed on a later day (src/finality.stet).
- A statement lists all work that was waiting when the cutting's day ended, and nothing that's done on a later day takes it off. If there was any, the count of left-out jobs is above 0. The exact count is only tested.
- More points never give a side less timber.
- Each side's total is the sum of its parts of the confirmed cuttings that are listed.

These hold for the names on a cutting's or a settlement's statement (src/editions.stet):
- A confirmed one has those that it was confirmed under, whatever is saved later, and any other has today's.
- It's marked as changed just when they differ from today's.
- Those are about what the server sends. That each name is taken from the right detail, and that the page shows these and not today's, is only tested.

These hold for what's owed (src/settled.stet and src/settlements.stet):
- A confirmed cutting's volume changes only when a correction of it is confirmed, with a signature from each side.
- What's outstanding changes only when some entry is confirmed, with a signature from each side.
- The outstanding volume in the list of settlements is the grower's parts of the confirmed cuttings, less their lines in confirmed settlements.
- A settlement's statement has the lines, the total and the amount that were saved.

These hold for a day's confirmation (src/answers.stet):
- It's accepted just when the caller is in the partnership, and each entry that it names is a waiting cutting of that date, which the other side recorded.
- It confirms every cutting that it names, or changes no entry at all. It never changes one that it doesn't name.
- It leaves the same logbook as confirming those cuttings one by one at that moment would, and so the same divisions and totals.
- Those are about the cuttings that the page sends. That they're the ones that its question covered is only tested, and so are the question's totals.

These hold for anyone outside a partnership, including an admin, an invitee and someone who was removed:
- Whatever they ask of it or try to change in it, they get the same refusal as if it didn't exist. That's proved of the calls that src/privacy.stet lists, which today are all that take a partnership's id, apart from accepting and declining an invitation.
- The app's code opens a partnership's details and logbook only for its own people, with two exceptions. An invitee is shown its details, and `State.rules` reads them to check each save.

### Where the proofs stop
- **They show who signed, and not what that person had seen.** The page's warnings that terms have changed are only tested. If a change is made and undone before the page has heard of it, a proposal that's sent in that moment goes through, with just the terms that were on the screen.
- **"Once" and "twice" are about entries, and not about the real work or timber.** A job that's listed under two names can earn twice. A load that's recorded again, with a slightly different note or volume, is divided and settled again if it's confirmed.
- They trust Stet's store, its sign-in and its `unicode` library, and that the server's clock is right, apart from the cases above.
- They're about changes, so rows from a backup or from another build aren't tested again at a start.
- They say nothing of a call that panics, which saves nothing. Three things are checked on every call in that way: a logbook's entries have no gaps in their numbers, there's at most one entry to supersede, and a statement's edition of the names is there.
- They don't cover how long a reply takes.

## What's only checked at run time
- That only staff can set someone else's name.
- That all that someone adds to the partnerships and logbooks is counted, and stays within a day's allowance.

## What's only tested
- That what should be allowed works, and that a refusal says why. Generated histories of proposals, jobs, cuttings, corrections, settlements and answers, singly and by the day, with two people on each side, are compared with the plain model in src/model.tests.
- That the lists have each entry once, the history of shares has the right days and awards, and a statement lists just the right work and counts each job once.
- That a cutting isn't recorded again with the same date, volume and note, and that a job's name isn't blank. Notes and names are tried in generated spellings, in src/names.tests.
- That terms which change under a reader or a writer have to be read again, and that a half-written proposal stays as it was left. Generated histories in src/rereading.tests leave, reload and keep open the form.
- That a settlement is refused if its lines have changed since they were shown, and can't be confirmed after a correction that leaves the grower's part as it was.
- The grower's total, the settled volume and the net reais beside what's outstanding, the marks in the list of cuttings, and the download.
- The groups of waiting cuttings, with their totals, cautions and question, up to 207 loads on the page and 1,900 on the server. That their lines fit a phone, and that dialogs are centered.
- That a side can't cancel the other's invitations or change its name.
- That an invitation goes by the caller's own address, that an invitee sees only the details, and that one partnership's people and invitations don't show in another's replies.
- That each signature is shown with its signer's address, and that no other reply tells an outsider which addresses are in a partnership.
- That each check in `State.rules` refuses a change that breaks it.
- Accounts and their roles, mail and its daily limit, the page's figures, lists and drawings.
- Races, stale screens, lost replies, crashes, and a logbook that's filled to its limits. That one has no saved settlement, since its script can't move the clock, so the largest in the tests has 208 lines. Only some orders of each race and some of the possible faults are tried.

No native speaker has read the Portuguese.

## Finding your way
Start at share/standing.stet and share/money.stet for the arithmetic, src/entry.stet and src/logbook.stet for the data, src/timber.stet for corrected volumes and what's owed, src/access.stet for who may do what, and src/lawful.stet for all that a change may do to a logbook. The screens are in site/src/. After changing their words, run `stet build`, which lists what's missing from site/catalogs/pt-BR.json. After changing a saved type, run `stet accept`.

The page uses Stet's look, data tables, dialogs, toasts, avatars and icons. It leaves out widgets/tabs, since each section has an address of its own, and the data table's grid, since a proposal's rows are one form that's sent as a whole. Each day of waiting cuttings is a data table of its own, and not a group in one, since it has a button and cautions above its lines. On a phone those lines are restyled, since the table's cards are too tall for a day of truckloads. A day's question is a dialog of its own, since `dialog.confirm` shows only text. The form for a proposal doesn't use `Draft` or `drafts.Autosave`, since those forget an edit once the terms come to match it, so site/src/unsent_proposal.stet keeps what's typed. Stet has no part for charts, so that's drawn here.

The app needs no admin. If you add some, they can invite and disable accounts, and demote or disable each other.

## Putting it online
Stet's pages are experimental, and `stet doc KNOWN.pages` lists their known bugs.

**Keep the server's clock right.** Work that's confirmed while it runs fast counts only from that wrong day. If it goes back to a cutting's day, and nothing in that logbook was signed on a later one, work can be confirmed into a division that was final. While it's back on that day, work can also be disputed or withdrawn off the cutting's list.

**Anyone can join,** with a code that's mailed to them, and nothing that they save can be removed. Each account has a daily allowance, but about 60 accounts could fill a server of 512 MB in a day, and then nobody could record work. If you fear that, set `anyone_may_join` to false in share/joining.stet, and have an admin invite each account.

For a hosting service, run `stet release --verify --target x86_64-linux-gnu` and then `stet deploy docker`, which adds a Dockerfile and out/backup. Ship everything in out/, and give it these settings. `stet doc DEPLOY BACKUPS` has the rest.
- HOST=0.0.0.0 serves other machines, and PORT is 8080 by default. HOSTS lists the names that people call it by, separated by commas, such as notes.example.com or a router's nas.lan or nas.fritz.box. The server refuses any other, apart from an address or a local name such as localhost.
- STET_BEHIND_PROXY=https says that a proxy in front of it handles TLS. With no proxy, as on a local network, set it to `none`. Passwords and cookies then travel unencrypted.
- DATA is the folder that it saves in, which has to be on a disk that lasts. After the first start, set DATA_THERE=1, so that it won't start empty if that disk is missing. Back it up with `out/backup --from FOLDER --to NEW_FOLDER`, and never with cp.
- ADMIN_EMAIL and ADMIN_PASSWORD add an admin. Use an address that's yours, since its mail can reset the password. If no admin can sign in, a new address adds another.
- SMTP is the mail relay's HOST:PORT, and SMTP_LOGIN is user:password@HOST if it needs a login. MAIL_FROM is the sender's address, and SITE_URL is where a mail's links lead.
