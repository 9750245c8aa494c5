# Notes

## Rules that must always hold
A partnership has two sides, the grower and the mill, and each has one or more people. Either side writes *entries* in their shared logbook: proposed terms, a job that it did, a cutting, a correction of a cutting, or a settlement of the grower's timber. The other side confirms or disputes each.

| Who | May see | May do |
|-|-|-|
| A visitor | The welcome screen | Join, sign in, reset a password |
| Anyone signed in | Their partnerships, and invitations to their address | Start a partnership, accept or decline an invitation |
| Someone on either side | All of that partnership, with its people's email addresses | Write entries, withdraw their side's, answer the other side's, invite and remove their own side's people |
| Staff and admins | The list of accounts, but nobody else's partnership | Invite and disable accounts |

1. Nobody confirms their own work, or anything else that their side recorded.
2. A job's points are awarded only once, even when both sides claim it.
3. Each cutting is divided using the work that was confirmed by its date, so after midnight only a confirmed correction changes its division.
4. The grower never gets less than the agreed minimum share, even by rounding.
5. The two parts of a cutting add up to exactly what was measured, or what that was corrected to.
6. Nothing counts until both sides have agreed to it, and a job earns just its agreed points. Only one proposal waits at a time, and it lists no job twice.
7. The land's points and the minimum share never change once they're agreed.
8. The logbook is never rewritten. No entry is edited or removed, an answer is final, and nobody signs in another's name or on another date.
9. No job or cutting is dated in the future, and no cutting before the terms were agreed.
10. Nobody ever changes sides, and one side can't put someone on the other once that has a person of its own. Neither side is emptied once both have come.
11. On the grower's side, nobody can remove someone who was there before them.
12. Only a partnership's own people can see or change it.
13. Nothing that either side does later takes work off the list of a cutting at the end of whose day it was waiting.
14. Nobody outside a partnership learns its people's addresses from it.
15. Nobody gets in by a disabled account's invitation.
16. No timber is settled twice: as a settlement is confirmed, each cutting on its lines has been settled for exactly the grower's part.
17. A settlement's lines and amount never change once it's recorded.
18. Neither side alone can change a confirmed cutting's volume, or what's outstanding.
19. A day's confirmation is saved whole or not at all.
20. A day's confirmation never signs a cutting that its question didn't cover.
21. Confirming by the day gives the same divisions and totals as confirming load by load.
22. Nobody sends or confirms terms that changed while they were reading or writing them, until they say that they've read them again.
23. A job can't be listed again in its year by changing only capitals, spaces or invisible characters.
24. Correcting the details never changes whom or what a confirmed statement names.

## Other rules
- An invitation lapses when its sender is removed. One to the other side also lapses as soon as anyone joins that side.
- An address has one invitation to a partnership at a time. If the other side has invited it, that has to be canceled or declined first.
- At the mill anyone can remove a colleague.
- While an account is disabled, its invitations aren't offered, mailed or accepted. They stay listed, can be canceled or declined, and work again once it's enabled.
- A disabled account is marked in the list of people, and doesn't count as the person whom a side must keep. It keeps its seat, so the other side still can't invite anyone to that side.
- Every date is Brasília's (UTC−3), wherever the reader is.
- A new proposal replaces the one that's waiting, whichever side made it. Terms list up to 200 jobs, and no two in one year have the same name.
- Jobs' names, and cuttings' notes, are compared without regard to capitals, spaces of any kind in any place, or characters that don't show. One with nothing else in it is blank. Accents, digits and punctuation count.
- Two such names that are already in force, or a blank one, can stay in an amendment as long as their names and years are untouched. A proposal that was saved with them can still be confirmed.
- A proposal from the other side that arrives while "Agreement" is open can't be answered until the reader says that they've read it, whatever was there before. One that was there when the screen opened can be answered at once. If Back shows older terms for over a second, as on a bad connection, the latest count as arriving after that.
- The form for a proposal shows the latest terms, with what the writer has typed, added or removed laid over them. A job that they've typed in stays even if the terms drop it. Only the land's points and the minimum go back to the terms', once those are agreed.
- The form warns, and can't be sent, from the moment that the terms change or are first agreed until the writer says that they've read them again. That's so even if the change is undone, or came while they were away from a half-written form.
- A half-written proposal and its warning stay on the device, through a reload or a sign-out, until it's sent or canceled. An account's tabs share one for each partnership.
- A job is done once, and goes wholly to one side. Its year is only a plan, so it can be recorded early or late.
- A dispute needs a reason. What was disputed or withdrawn can be recorded again.
- Confirming the other side's claim to a job gives up your own side's claim to it.
- An amendment can add jobs, and change or drop any that isn't claimed or awarded. That's tested again when it's confirmed.
- Work from before the agreement can be recorded, back to the year 2000. It counts from the day that it's confirmed.
- A cutting is dated from the day that terms were first agreed, up to today. Work that's confirmed later on its own day still counts. Only confirmed cuttings are in the totals.
- A statement lists as left out, and calls "claimed", all work that was waiting when its day ended, with its side, what became of it and any reason. Other work that's said to have been done by that day and didn't count is listed only while it's waiting or confirmed. A job is counted once, however many of its entries are listed.
- If the server's clock is set back, work can't be confirmed while it would count toward a waiting or confirmed cutting whose day the logbook shows to be over.
- Volumes are in hundredths of a cubic meter. A part by points is rounded to the nearest, with a tie going to the grower, and the minimum is rounded up. The minimum applies to each cutting.
- A second cutting with the same date and volume needs a note that tells it from the first. A corrected one counts at its new volume, and one that was disputed, withdrawn or struck out doesn't count.
- A volume or a price is typed with a comma or a point before its decimals, and with no mark between thousands.
- An invitee gets a mail, and so do the other side's people at a dispute or a new entry, unless one from the same day is still waiting. A mail names the person and gives a link, but no figures. Each person can send 50 invitations a day.
- One partnership sends each person at most five mails about entries and disputes in a day, and the fifth says that no more will come that day. A mail counts toward the day of its entry or dispute, even if the relay holds it up until a later one.
- Each person can add about 4 MB to partnerships and logbooks in a day, which is some 12,000 truckloads, or 250,000 lines of settlements. Past that they can still confirm and withdraw, but have to wait until tomorrow to write, dispute or correct a name.
- Either side can correct a partnership's details, but not the other side's name once that side has come. An invitee sees those details, and nothing else.
- A confirmed cutting's or settlement's statement has the farm's name, its place and both sides' names from when it was confirmed, even after the cutting is corrected. One line says so while any of those four is different today. Other statements and screens have today's. One that was confirmed before the app kept names has those from when it began to.

### Confirming a day
- Waiting cuttings are grouped by their date, whichever side recorded them, latest first, and a group's lines are in the order that they were recorded. Each leads to its statement, and can be answered or withdrawn alone.
- A group's totals are the sums of its lines, each of which is rounded by itself. Its cautions, and what the minimum adds, are given once.
- A group's button confirms all of its cuttings that the other side recorded, however many. Each stays an entry of its own, with the usual signature. If the reader's side recorded them all, there's no button.
- It asks once, with the date, the count, the three totals and the cautions of the cuttings that it covers, and says how many of the reader's own side's it leaves out.
- The question stays as it appeared, so a cutting that's recorded after that stays waiting. If one that it covered is no longer waiting, none is confirmed, and the page names the first such cutting and what became of it.
- Work that's confirmed while the question is open doesn't stop it, though that changes the parts of today's cuttings, as the question warns.

### Corrections
- A correction gives a confirmed cutting a volume other than the one that it has now, or strikes it out, and needs a reason. Only one waits for each cutting.
- Once it's confirmed, the cutting counts at the new volume everywhere, and is still divided by the work that was confirmed by its own date, with the minimum. It may be corrected again.
- A correction isn't tested as a repeat, so it may leave two cuttings with the same date, volume and note.
- A struck-out cutting counts for nothing, can't be corrected, and may be recorded again. That's how a wrong date is mended.
- A cutting's statement shows its number, its first volume and each correction, whatever became of that. It keeps its list of left-out work, even when it's struck out.

### Settlements
- A settlement has a last day, which is before today, and an optional note. It has a price from R$ 0.01 to R$ 10,000.00 per m³, or is taken as timber, with no money. Confirming it says that it was paid or handed over.
- It has a line for each confirmed cutting up to its last day whose grower's part differs from what confirmed settlements have covered, and the line is that difference. With no lines it's refused, but lines that add up to zero are allowed.
- Its amount is the lines' total times its own price, rounded once to the centavo, with a tie in the grower's favor. A negative total is worded as what the grower gives back.
- If the lines have changed since the form showed them, it's refused, and the form shows the new ones.
- Only one waits at a time, and another is refused. What's confirmed after it was recorded falls to a later one.
- Once a correction to a cutting on its lines is confirmed, a waiting settlement can only be disputed or withdrawn, and says why. That's so even if the grower's part comes out the same.
- The grower's total, what's settled, what's outstanding and the net reais paid count only confirmed entries.
- A withdrawn settlement is left out of the list of settlements, as a withdrawn cutting is from its list. Both stay in the logbook.
- The list of cuttings gives each one's number, and marks those that are corrected, struck out or fully settled. One that gives the grower nothing isn't marked as settled.
- The logbook and its download give a settlement's last day, total, price and amount, and its lines are on its statement. The download also gives each confirmed cutting's two parts as they now stand.
