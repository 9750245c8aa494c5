# Notes

## Rules that must always hold
An *entry* is proposed terms, a job that was done, a cutting, a correction or a settlement. One side records it, and the other answers it, by confirming or disputing.

| Who | May see | May do |
|-|-|-|
| A visitor | The welcome screen | Join, sign in, reset a password |
| Anyone signed in | Their partnerships, and the details of any that has invited their address | Start a partnership, accept or decline an invitation |
| Someone on either side | All of that partnership, with its people's email addresses | Write entries, withdraw their side's, answer the other side's, invite and remove their own side's people |
| Staff and admins | The list of accounts, but nobody else's partnership | Invite and disable accounts |

1. Nobody confirms their own work, or anything else that their side recorded.
2. Nothing counts until both sides have agreed to it. So neither side alone can change a confirmed cutting's volume, or what's outstanding.
3. A job earns just its agreed points, and only once, even when both sides claim it.
4. Each cutting is divided using the work that was confirmed by its date, so after midnight only a confirmed correction changes its division. If the clock is set back, work can't be confirmed into a waiting or confirmed cutting whose day the logbook shows to be over.
5. The grower never gets less than the agreed minimum share of a cutting, even by rounding.
6. The two parts of a cutting add up to exactly what was measured, or what that was corrected to.
7. The land's points and the minimum share never change once they're agreed.
8. Only one proposal waits at a time. A new one replaces it, whichever side made it.
9. No proposal lists a job twice in its year, or with a blank name. Capitals, spaces and characters that don't show make no difference to a name, while accents, digits and punctuation do. Names that were saved before this rule can still be confirmed, and once in force can stay while they and their years are untouched.
10. Nobody sends or confirms terms that changed while they were reading or writing them, until they say that they've read them again. On "Agreement", that covers any proposal from the other side that arrives after the screen opened, or after Back has shown older terms for a second. In the form, it covers any change to the terms and their first being agreed, even if the change is undone, or came while the writer was away from a half-written form.
11. The logbook is never rewritten. No entry is edited or removed, so a settlement's lines and amount never change. An answer is final, and nobody signs in another's name or on another date.
12. No job or cutting is dated in the future, and no cutting before the terms were first agreed.
13. Work that was waiting when a cutting's day ended stays on that cutting's statement, whatever either side does later, even if the cutting is struck out.
14. A confirmed cutting's or settlement's statement keeps the farm's name, its place and both sides' names from when it was confirmed, however they or the cutting are corrected. One line says so while any of those four is different today. One that was confirmed before the app kept names has those from when it began to.
15. No timber is settled twice: as a settlement is confirmed, each cutting on its lines has been settled for exactly the grower's part.
16. A day's confirmation is saved whole or not at all, never signs a cutting that its question didn't cover, and gives the same divisions and totals as confirming load by load.
17. Only a partnership's own people can see it, change it or learn its people's addresses from it.
18. Nobody ever changes sides, and one side can't put someone on the other once that has a person of its own. Neither side is emptied once both have come.
19. On the grower's side, nobody can remove someone who was there before them. At the mill, anyone can remove a colleague.
20. Nobody gets in by a disabled account's invitation. Until the account is enabled, its invitations aren't offered or mailed, but stay listed and can be canceled or declined.

## Other rules
Every date is Brasília's (UTC−3), wherever the reader is. A volume or a price is typed with a comma or a point before its decimals, and with no mark between thousands.

### People and mail
- An address has one invitation to a partnership at a time. It lapses when its sender is removed, and one to the other side also lapses as soon as anyone joins that side.
- A disabled account is marked in the list of people.
- Either side can correct a partnership's details, but not the other side's name once that side has come.
- An invitee gets a mail, and so do the other side's people at a dispute or a new entry, unless one from the same day is still waiting. A mail names the person and gives a link, but no figures. Each person can send 50 invitations a day.
- One partnership sends each person at most five mails about entries and disputes in a day, and the fifth says so. A mail counts toward the day of its entry or dispute, even if the relay holds it up.
- Each person can add about 4 MB to partnerships and logbooks in a day. Past that they can still confirm and withdraw, but have to wait until tomorrow to write, dispute or correct a name.

### Terms and jobs
- Terms list up to 200 jobs. An amendment can add jobs, and change or drop any that isn't claimed or awarded. That's tested again when it's confirmed.
- The form for a proposal shows the latest terms, with what the writer has typed, added or removed laid over them. A job that they've typed in stays even if the terms drop it. Only the land's points and the minimum go back to the terms', once those are agreed.
- A half-written proposal and its warning stay on the device, through a reload or a sign-out, until it's sent or canceled. An account's tabs share one for each partnership.
- A job is done once, and goes wholly to one side. Its year is only a plan, so it can be recorded early or late, and work from before the agreement can be dated back to the year 2000.
- Confirming the other side's claim to a job gives up your own side's claim to it.
- A dispute needs a reason. What was disputed or withdrawn can be recorded again.

### Cuttings
- Volumes are in hundredths of a cubic meter. A part by points is rounded to the nearest, with a tie going to the grower, and the minimum is rounded up.
- A cutting can't be recorded with the date and present volume of one that's waiting or confirmed, unless its note tells them apart. Notes are compared as jobs' names are. A correction may still leave two cuttings alike.
- A statement lists the work that was left out as "claimed", with its side, what became of it and any reason. Beside the work in rule 13, that's any that's said to have been done by that day and didn't count, while it's waiting or confirmed. A job is counted once, however many of its entries are listed.
- The list of cuttings gives each one's number, and marks those that are corrected, struck out or fully settled. One that gives the grower nothing isn't marked as settled.
- A withdrawn cutting or settlement is left out of its list.

### Confirming a day
- Waiting cuttings are grouped by their date, latest first, with their lines in the order that they were recorded. A group's totals are the sums of its rounded lines, and its cautions and what the minimum adds are given once.
- A group's button confirms all of its cuttings that the other side recorded. If there are none, there's no button.
- It asks once, with the date, the count, the three totals and the cautions of the cuttings that it covers, and says how many of the reader's own side's it leaves out.
- The question stays as it appeared, so a cutting that's recorded after that stays waiting. If one that it covered is no longer waiting, none is confirmed, and the page names the first such cutting and what became of it.

### Corrections
- A correction gives a confirmed cutting a volume other than the one that it has now, or strikes it out, and needs a reason. Only one waits for each cutting.
- Once it's confirmed, the cutting counts at the new volume everywhere, and may be corrected again. Its statement shows its number, its first volume and each correction, whatever became of that.
- A struck-out cutting counts for nothing, can't be corrected, and may be recorded again. That's how a wrong date is mended.

### Settlements
- A settlement has a last day, which is before today, and an optional note. It has a price from R$ 0.01 to R$ 10,000.00 per m³, or is taken as timber, with no money.
- It has a line for each confirmed cutting up to its last day whose grower's part differs from what confirmed settlements have covered, and the line is that difference. With no lines it's refused, but lines that add up to zero are allowed.
- Its amount is rounded once to the centavo, with a tie in the grower's favor. A negative total is worded as what the grower gives back.
- If the lines have changed since the form showed them, it's refused, and the form shows the new ones.
- Only one waits at a time, and another is refused. What's confirmed after it was recorded falls to a later one.
- Once a correction to a cutting on its lines is confirmed, a waiting settlement can only be disputed or withdrawn, and says why. That's so even if the grower's part comes out the same.
- The logbook and its download give a settlement's last day, total, price and amount, and its lines are on its statement. The download also gives each confirmed cutting's two parts as they now stand.
