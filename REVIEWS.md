# Reviews
The three bugs below have been fixed, and so have the second review's items 3 and 5 for the owner.

## 8 January 2027, of ee5e131
I found one bug. I found no wrong division, total or amount, and nothing wrong with a day's confirmation.

### Bug: a half-written proposal comes back with the other side's changes in it, and no warning
**Input,** in Chromium on the built server, with no terms agreed yet:
1. Bruno, at the mill, proposes 20 points for the land, a minimum of 30%, and planting 40, weeding 15 and felling 35.
2. Ana, the grower, opens "Propose changes", and changes weeding to 18. Before she sends it, she clicks "Jobs".
3. Bruno replaces his proposal with one whose minimum is 3%.
4. Ana presses Back, and then "Send the proposal".

**The right answer:** she's told that the terms have changed, and can't send until she says that she has read them again. NOTES.md promises that "if the terms change while someone is reading a proposal or writing one", and it's what happens if she stays on the form.

**What it did:** the form came back with her 18 and Bruno's 3%, and said only "You typed this earlier, and it hasn't been saved." She never typed the 3%, and nothing marked it as new. One press saved it as her own proposal. Bruno confirmed it, and her attempt to restore 30% was refused, since a minimum can never change.

It's the same if she leaves the site and returns. If she stays and gets the warning, a reload clears it and keeps her draft. It happens with an amendment too: in a scene, Bruno raised felling from 35 points to 350 while she was on "Jobs", and that was sent in her name.

### For the owner to decide
I saw each of these. None breaks a written rule, but each could cost someone.
1. **One load can be counted and paid for twice.** Beside 54.00 m³ with the note "T0", I could record 54.01 m³ with the same note, and 54.00 m³ with "T 0". The day's question gave no caution, and each copy was then due in the next settlement. With 207 loads signed at once, that's easy to miss. Should a day warn when two of its loads have the same note?
2. **Today's loads can be signed at other parts than the question shows.** Ana's question gave the grower 71.75 m³ of 153.75. The mill's felling was confirmed while it was open. It still said 71.75, and her yes was accepted, for 48.92 m³. The question does say that today's work still counts. Should it be asked again?
3. **The mill gains by answering late.** Bruno left Ana's weeding waiting until the day after a cutting of 150 m³, so she got 50 m³ and not 70, for good. README.md lists this as a limit.
4. **Timber that's given back goes at the later settlement's price.** 18 m³ were paid for at R$ 120.50, struck out, and given back at R$ 1.00. That left R$ 2,151.00 paid for no timber, with nothing outstanding. Both sides signed, but the question doesn't give the first price.
5. **An amendment's changes can all be out of sight.** With 35 jobs, the table shows the first 25. Bruno moved 4 points from the 31st job to the 32nd. No change was marked on the first page, the total was the same, and the question named only the land's points and the minimum.
6. **One side can keep someone off the other.** While Bruno's invitation of Davi to the mill was open, Ana could neither invite him nor cancel it. Once Davi had accepted and left, his account could never join the grower's side.
7. **A dispute's form doesn't say which load it's for.** It says "Dispute: Cutting of 54.00 m³" for each of 207 such loads, with no number or note, and a dispute is final.

### What else I tried
- **The server:** a stranger, a repeat, and three confirmations of a day racing a withdrawal. Days of 1,900 and 1,999 loads with notes of about 450 to 500 characters, each followed by a kill and a restart. 32 callers sending slow calls at once, which held up another's saves by a quarter of a second at most.
- **The largest harvest, in Chromium:** 3,800 waiting lines drew in 8 s, a day of 1,899 was confirmed in about 1 s, and a settlement of 3,799 lines was recorded, confirmed and shown. For past days, a scratch build with an earlier date saved just the terms and the jobs, and the committed build did the rest.
- **An open question:** going offline, a restart, a double click, Back into another partnership, the signer being removed, and entries arriving, going or being swapped under it.
- **The page:** midnight passing, a phone in Portuguese, odd notes, a settlement's form going offline, the download, and printing a settlement of 206 lines.

## 8 January 2027, a second review, of ad7a253
I found two more bugs. Like the one above, which is still open, each breaks this rule in NOTES.md: "If the terms change while someone is reading a proposal or writing one, they have to say that they've read them again before they can confirm or send." Neither needs a reload, or the person to leave the screen. I saw both in Chromium on the built server. I found no wrong division, total or amount.

### Bug 1: terms that change and change back undo what was typed in a proposal, and the warning goes
**Input,** with no terms agreed yet:
1. Bruno, at the mill, proposes 20 points for the land, a minimum of 10%, and planting 40, weeding 15 and felling 35.
2. Ana, the grower, opens "Propose changes", types a minimum of 30% and weeding 18, and stays on the form.
3. Bruno replaces his proposal with one whose minimum is 30%. Her form warns that the terms have changed, and she presses nothing.
4. Two seconds later, Bruno replaces that with his first terms again, at 10%.
5. Ana presses "Send the proposal".

**The right answer:** the terms changed twice while she was writing, so she can't send until she says that she has read them again. The 30% that she typed shouldn't be lost without a word.

**What it did:** at step 4 her 30 turned into 10, the warning went away by itself, and the button worked again. Her 18 was still there. One press, with no question, saved a minimum of 10% as her own proposal. Bruno confirmed it, and 30% was then refused, since a minimum can never change.

It needs no bad faith. With those jobs in force, Ana typed weeding 25 and felling 30. Bruno proposed weeding 25 too, and then withdrew his proposal. Her amendment was sent with weeding back at 15. A job that she had removed came back in the same way.

### Bug 2: a new proposal can be confirmed unread, if a colleague confirmed the one that was being read
**Input,** with Ana and Davi on the grower's side:
1. Bruno proposes 20 points for the land, a minimum of 30%, and planting 40, weeding 15 and felling 35. Ana opens "Agreement" to read it, and stays there.
2. Davi confirms it.
3. A second later, Bruno proposes weeding 5 and felling 45.
4. Ana presses "Confirm", and then "Yes, confirm".

**The right answer:** she's told "This is a new proposal, which arrived while you were reading", and has to press "I've read the new one" first. That's what the page is meant to do when Bruno swaps a proposal that's still waiting.

**What it did:** the card "Latest proposal" went, and came back with the new terms and a working "Confirm". The two rows were marked with their old points, but there was no warning. The question was word for word the one for the first proposal: "20 points for the land, and a minimum of 30%". The amendment came into force, and she can't undo it without the mill.

### For the owner to decide
I saw each of these. None breaks a written rule, but each could cost someone.
1. **An invitation doesn't show who really sent it, and accepting can't be undone.** A stranger took the name Bruno and copied a partnership's details. Ana saw only "Bruno has invited you to act for the grower, Ana", with no address. One press joined her, with no question, and she was then refused when she tried to leave. README.md says to check addresses, but she can't until she's in. Should the invitation show its sender's?
2. **Anyone can put a link in the app's mail.** A name may have line breaks. One with a web address on a line of its own was mailed as it was, twice, above the real link. Each account can send such an invitation to 50 addresses a day.
3. **One side alone can change the names on a signed statement.** After Ana had confirmed a cutting, Bruno changed the farm's name, its place, its hectares and the mill's name. The old statement then gave the new farm, place and mill over her signature, and the logbook had no entry for the change. NOTES.md lets either side correct the details. Should a statement keep those that it was signed under?
4. **A counterproposal marks nothing until terms have been agreed.** Bruno answered Ana's first proposal by moving 10 points from weeding to felling. No row was marked, the total was the same, her own version was no longer on that screen, and the question named only the land's points and the minimum.
5. **An awarded job can be listed again under a name that looks the same.** With planting awarded, an amendment that added "Planting" and an invisible character (U+200B), in the same year, was accepted as a proposal. It's marked "New", and README.md names the gap of a job under two names.

### What else I tried
- **Mail, through a relay on this machine:** addresses with capitals, apostrophes and accents, odd names, the links, and 30 refused or deferred addresses, which didn't hold up good ones.
- **Accounts:** joining or being invited twice under other capitals, an admin inviting an address that has an account, and a session ending under a half-written proposal before someone else signs in.
- **Saved data:** starting on data that was written by 3fd443d, from before corrections and settlements. A second server on the same folder and a journal that was cut short were both refused.
- **The page, in Chromium:** double clicks on Withdraw, Accept and Remove, Back between two statements with a dialog open, Brazilian numbers in the terms and the hectares, a browser in another time zone, one person's drafts in two partnerships, and both sides editing the details at once.
- **The largest terms:** 190 proposals of 200 long jobs, with every job awarded, where each screen drew in under a second. Also job ids at the ends of their range.
- **Seven years later, in a scene:** a new award and cutting, and a correction of a load that was settled in the first year. The shares, totals and what's outstanding were right.
