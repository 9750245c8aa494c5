# The Grower's Share of Timber

This web app divides a eucalyptus harvest between the farmer who grew it and the mill that's their partner, according to who did the work. It's in English and Brazilian Portuguese.

The two sides agree on points for the land and for each job, and on a minimum share for the grower. Either side records a job or a measured cutting in their shared logbook, and it counts once the other confirms it. The app divides each cutting by the points that were earned by its date. The two sides can also correct a wrong load, and settle the grower's part in reais or in timber. NOTES.md has the rules.

## Divide your first cutting
Start the server from this folder. It prints each mail instead of sending it, and saves in data/.

    stet run --watch

Open http://127.0.0.1:8081 in one window for Ana, the grower, and in a private window for Bruno, at the mill.

1. In each window, press **Create an account**, and join as ana@example.com or bruno@example.com. Enter the code that the server prints, and press **Join** again.
2. As Ana, press **Start a partnership**, fill in any details, choose **Grower** and press **Start**. Under **People**, invite bruno@example.com to the mill's side.
3. As Bruno, press **Accept**, and open the partnership.
4. As Ana, go to **Agreement**, press **Propose terms**, and send them as they are. They give the land 25 points, and the grower at least 30%.
5. As Bruno, go to **Agreement**, and press **Confirm** and then **Yes, confirm**.
6. Under **Jobs**, Bruno presses **We did this** beside Planting, for 9 points, and records it. Ana does the same for the first Weeding, for 6 points. Each confirms the other's job there.
7. As Bruno, go to **Cuttings**, press **Record a cutting**, and record 54 m³ for today.
8. As Ana, go to **Cuttings**, and press **Confirm the day** and then **Yes, confirm**.

Ana holds 31 of the 40 points that have been earned: 25 for the land and 6 for weeding. So the list of cuttings shows this, and its date leads to a statement to print.

| Measured | Grower | Mill | Status |
|-|-|-|-|
| 54.00 m³ | 41.85 m³ | 12.15 m³ | Confirmed |

## Limits to know before you rely on it
### Who signs
- The app can't know who owns an address, so a founder with two can sign for both sides. Each signature shows its signer's address, so check those against ones that you know.
- An invitation shows its sender's name but no address, and whoever accepts it as a side's only person can't leave.
- A person's name can have line breaks, and so put a link in the app's mail.
- One side's open invitation keeps the other from inviting that address.
- A farmer who finds a stranger ahead of them on the grower's side can be removed by that person. They should sign nothing there, and start the partnership themselves.
- Give each side two people. Once both sides have come, a side's last person can't leave, and a disabled account doesn't count as another. If they're lost or disabled, not even an admin can let someone in for that side.

### What's signed
- Silence is never a yes. Work counts from the day that it's confirmed, so work that's left waiting misses a cutting.
- There's no arbiter. A job earns nothing until one side's claim to it is confirmed, so the grower starts with the whole crop.
- A counterproposal marks no changes until terms are agreed, and an amendment's marks may be on a later page.
- A look-alike letter, such as a Cyrillic "а", makes another name, so check each job that's marked "New". A job that's listed under two names can earn twice, and a load that's recorded again with another note or volume can be divided and settled twice.
- Work that's confirmed later on a cutting's own day still counts. So today's loads can be signed at other parts than an open question shows.
- A dispute's form doesn't give the load's number or note.
- Only a cutting can be corrected. Confirmed jobs, terms and settlements can't be, even if both sides want to.
- The app moves no money. A confirmed settlement is the two sides' word that it was paid or handed over. Overpaid timber is given back at the later settlement's price.
- Each side can write 2,000 entries, of which 100 can be proposals, whatever becomes of them. That's about 100,000 m³ in truckloads. After that it can't correct or settle either.

## What's proved
`stet prove` proves these of what the server saves and replies, for every input. Nothing on the page is proved.

**Every change that's saved keeps to these rules,** even in code that's added later.
- Only another account, on the other side, confirms or disputes an entry. Nothing is edited or removed, and an answer is final. Each signature has the caller's account and side, and the server's date.
- A job's points are awarded only once, at what the terms in force give it. An amendment can't change a claimed job, the land's points or the minimum. Only one proposal waits, and no new one lists a job twice, apart from two names that are already in force.
- No job or cutting is dated in the future, and no cutting before terms were agreed.
- A correction changes the volume of a confirmed cutting that isn't struck out, and only one waits for each.
- Only one settlement waits. It's recorded with a line for just what's owed on each cutting up to a day that's over, and its amount is their total times its price, to the nearest centavo. Each confirmation is checked, and refused if it would settle any timber twice.
- People join only by founding or by an invitation from an account that isn't disabled, and never change sides. A side that has someone chooses its own people. Once both sides have come, nobody leaves or is removed unless their side keeps someone who isn't disabled. Nobody removes someone who was on the grower's side before them.
- A partnership is never removed, and only its own people change its details or invite to it.

**Each division in the list of cuttings, or on a statement, follows the agreement.**
- It divides the saved or corrected volume by the land's points and the work that was confirmed by its date, to the nearest hundredth, unless the minimum gives the grower more. The two parts add up to that volume, and neither is negative. More points never give a side less, and each side's total is the sum of its confirmed parts that are listed.
- Once its day is over, only a correction changes it. That holds even if the clock is set back, as long as something in its logbook was signed on a later day.
- Its statement lists all the work that was waiting when its day ended, and nothing that's done on a later day takes that off.

**What was signed stays as it was.**
- A confirmed statement is sent the names that it was confirmed under, and is marked just when today's differ. A settlement's is sent the lines, the total and the amount that were saved.
- What's outstanding is the grower's parts of the confirmed cuttings, less what confirmed settlements have covered. Neither that nor a confirmed cutting's volume changes without a signature from each side.
- A day's confirmation is accepted just when each entry that it names is a waiting cutting of that day from the other side. It signs all of those or none, as single confirmations would, and no others.

**An outsider learns nothing from a partnership's calls.** An admin, an invitee and someone who was removed get the same refusal as if it didn't exist. That covers the calls in src/privacy.stet, which are all that take its id, apart from answering an invitation. The code opens its logbook and details only for its own people and for checking a save, except that an invitee is shown the details.

The proofs show who signed, and not what that person had seen. They trust Stet's store, sign-in and `unicode` library, and otherwise that the clock is right. They don't cover rows from a backup or another build, how long a reply takes, or a call that panics, which saves nothing. Gaps in a logbook's numbers, two entries to supersede and a missing edition of the names are each checked on every call in that way.

## What's only tested
`stet test --scripts` runs the tests, which need Node 22.15 or later, Python 3 and Chromium. None of this is proved.
- What should be allowed works, and a refusal says why. Generated histories are compared with the plain model in src/model.tests.
- The page shows the right figures, names, lists, drawings and download, and a day's question covers just the loads that it signs. The example above is a test too.
- Terms that change under a reader or a writer have to be read again, and a half-written proposal stays as it was left. If a change is made and undone before the page hears of it, a proposal that's sent in that moment goes through, with the terms that were on the screen.
- Spellings that look alike count as one name or note, a job's name isn't blank, and a cutting isn't recorded twice.
- The lists and the history of shares are complete, and a statement lists just the right work, counts it rightly and takes each name from the right detail.
- A settlement is refused if its lines have changed since they were shown, and is held up just when one of its cuttings has been corrected. The totals beside what's outstanding are right.
- A side can't cancel the other's invitations or change its name. An invitation goes by the caller's own address, and no other reply shows an outsider a partnership's people.
- Accounts, roles and mail work. Two rules are also checked on every save, but not proved: that only staff set someone else's name, and that each person stays within a day's allowance.
- Each rule refuses a change that breaks it, and the app survives races, lost replies, crashes and a full logbook. Only some orders and faults are tried, and the largest settlement that's saved has 208 lines.

No native speaker has read the Portuguese.

## Finding your way
The arithmetic is in share/standing.stet and share/money.stet. In src/, entry.stet and logbook.stet have the data, timber.stet has what's owed, and access.stet says who may do what. state.stet has the tables, seat_rules.stet and entry_rules.stet have the rules for every save, and the proofs start at lawful.stet. The screens are in site/src/. AGENTS.md says how to change them all.

The page uses Stet's look, data tables, dialogs, toasts, avatars and icons, and leaves out these parts.
- It has no widgets/tabs, since each section has an address of its own.
- A proposal isn't a data table's grid, since it's sent as a whole. Nor does it use `Draft` or `drafts.Autosave`, which forget an edit once the terms come to match it.
- Each day of waiting cuttings is its own table, and not a group in one, since it has a button and cautions. Its lines are restyled on a phone, where the table's cards are too tall, and its question isn't `dialog.confirm`, which shows only text.

## Putting it online
Stet's pages are experimental, and `stet doc KNOWN.pages` lists their known bugs.

The app needs no admin. If you add some, they can invite and disable accounts, and see every account's address, but not which partnerships it's in.

**Keep the server's clock right.** Work that's confirmed while it runs fast counts only from that wrong day. If it goes back to a cutting's day, and nothing in that logbook was signed on a later one, work can be confirmed into a division that was final. While it's back on that day, work can also be disputed or withdrawn off the cutting's list.

**Anyone can join,** with a code that's mailed to them, and nothing that they save can be removed. Each account has a daily allowance, but about 60 accounts could fill a server of 512 MB in a day, and then nobody could record work. If you fear that, set `anyone_may_join` to false in share/joining.stet, and have an admin invite each account.

For a hosting service, run `stet release --verify --target x86_64-linux-gnu` and then `stet deploy docker`, which adds a Dockerfile and out/backup. Ship everything in out/, and give it these settings. `stet doc DEPLOY BACKUPS` has the rest.
- HOST=0.0.0.0 serves other machines, and PORT is 8080 by default. HOSTS lists the names that people call it by, separated by commas, such as notes.example.com or a router's nas.lan or nas.fritz.box. The server refuses any other, apart from an address or a local name such as localhost.
- STET_BEHIND_PROXY=https says that a proxy in front of it handles TLS. With no proxy, as on a local network, set it to `none`. Passwords and cookies then travel unencrypted.
- DATA is the folder that it saves in, which has to be on a disk that lasts. After the first start, set DATA_THERE=1, so that it won't start empty if that disk is missing. Back it up with `out/backup --from FOLDER --to NEW_FOLDER`, and never with cp.
- ADMIN_EMAIL and ADMIN_PASSWORD add an admin. Use an address that's yours, since its mail can reset the password. If no admin can sign in, a new address adds another.
- SMTP is the mail relay's HOST:PORT, and SMTP_LOGIN is user:password@HOST if it needs a login. MAIL_FROM is the sender's address, and SITE_URL is where a mail's links lead.
