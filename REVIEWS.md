# Reviews

## 8 January 2027, of ee5e131
I found one bug. I found no wrong division, total or amount, and nothing wrong with a day's confirmation.

### Bug: a half-written proposal comes back with the other side's changes in it, and no warning
**Input,** in Chromium on the built server, with no terms agreed yet:
1. Bruno, at the mill, proposes 20 points for the land, a minimum of 30%, and planting 40, weeding 15 and felling 35.
2. Ana, the grower, opens "Propose changes", and changes weeding to 18. Before she sends it, she clicks "Jobs".
3. Bruno replaces his proposal with one whose minimum is 3%.
4. Ana presses Back, and then "Send the proposal".

**The right answer:** she's told that the terms have changed, and can't send until she says that she has read them again. NOTES.md promises that "if the terms change while someone is reading a proposal or writing one", and it's what happens if she stays on the form.

**What it did:** the form came back with her 18 and Bruno's 3%, and said only "You typed this earlier, and it hasn't been saved." She never typed the 3%, and nothing marked it as new. One press saved it as her own proposal. Bruno confirmed it, and her attempt to restore 30% was refused, since a minimum can never change.

It's the same if she leaves the site and returns. If she stays and gets the warning, a reload clears it and keeps her draft. It happens with an amendment too: in a scene, Bruno raised felling from 35 points to 350 while she was on "Jobs", and that was sent in her name.

### For the owner to decide
I saw each of these. None breaks a written rule, but each could cost someone.
1. **One load can be counted and paid for twice.** Beside 54.00 m³ with the note "T0", I could record 54.01 m³ with the same note, and 54.00 m³ with "T 0". The day's question gave no caution, and each copy was then due in the next settlement. With 207 loads signed at once, that's easy to miss. Should a day warn when two of its loads have the same note?
2. **Today's loads can be signed at other parts than the question shows.** Ana's question gave the grower 71.75 m³ of 153.75. The mill's felling was confirmed while it was open. It still said 71.75, and her yes was accepted, for 48.92 m³. The question does say that today's work still counts. Should it be asked again?
3. **The mill gains by answering late.** Bruno left Ana's weeding waiting until the day after a cutting of 150 m³, so she got 50 m³ and not 70, for good. README.md lists this as a limit.
4. **Timber that's given back goes at the later settlement's price.** 18 m³ were paid for at R$ 120.50, struck out, and given back at R$ 1.00. That left R$ 2,151.00 paid for no timber, with nothing outstanding. Both sides signed, but the question doesn't give the first price.
5. **An amendment's changes can all be out of sight.** With 35 jobs, the table shows the first 25. Bruno moved 4 points from the 31st job to the 32nd. No change was marked on the first page, the total was the same, and the question named only the land's points and the minimum.
6. **One side can keep someone off the other.** While Bruno's invitation of Davi to the mill was open, Ana could neither invite him nor cancel it. Once Davi had accepted and left, his account could never join the grower's side.
7. **A dispute's form doesn't say which load it's for.** It says "Dispute: Cutting of 54.00 m³" for each of 207 such loads, with no number or note, and a dispute is final.

### What else I tried
- **The server:** a stranger, a repeat, and three confirmations of a day racing a withdrawal. Days of 1,900 and 1,999 loads with notes of about 450 to 500 characters, each followed by a kill and a restart. 32 callers sending slow calls at once, which held up another's saves by a quarter of a second at most.
- **The largest harvest, in Chromium:** 3,800 waiting lines drew in 8 s, a day of 1,899 was confirmed in about 1 s, and a settlement of 3,799 lines was recorded, confirmed and shown. For past days, a scratch build with an earlier date saved just the terms and the jobs, and the committed build did the rest.
- **An open question:** going offline, a restart, a double click, Back into another partnership, the signer being removed, and entries arriving, going or being swapped under it.
- **The page:** midnight passing, a phone in Portuguese, odd notes, a settlement's form going offline, the download, and printing a settlement of 206 lines.
