# Reviews

Bugs 1, 2, 4, 5, 7, 8 and 9 have since been fixed, and a steward can no longer add support. README.md gives what remains as limits.

## 2027-01-09, of 3d3c876

I ran the built server, and the page in scenes and in Chromium. These all held up:
- Calls by a visitor, a newcomer, a tenant who has left, and a tenant in a steward's place. Odd text and extreme numbers.
- 24 complaints at once from one account, one letter recorded three times at once, a reply sent again after a kill, and a journal cut short. The log named no writer.
- Drafts through an outage or a change to the register, marks after following a link to another thread, a printout, the 101st reply, a letter about No. 1,200, and random steps.
- 1,000 households with 10,000 complaints, where the slowest query that I timed was a search, at 0.17 s.

I found six bugs. Each uses the ticket's tower: floors 1 to 3, an agreed number of 3, and tenants in 101, 102, 103, 201, 202, 203 and 301.

### Bugs, worst first
In the first three, a steward finds out whether an apartment supports a complaint, with only their own account and no willing helper. **The right answer** is that what they see doesn't depend on which apartment it is. README.md says that a steward can't do this, unless they entered the household before the complaint was posted. In each case they enter it afterward.

**1. A steward finds an old complaint's supporters if another steward marks the duplicates.**
- Input: 101 and 102 support No. 1. Steward S moves their own account into 102, posts a complaint and supports it. Marking it is refused with "Take back your support first, or ask another steward." The other steward marks it as the same as No. 1, and is told nothing. S reads the total, takes back their support, and does the same in 103 and 203.
- What happened: the total stayed at 2 for 102, and rose to 3 for 103 and 203. With 203 as the supporter in place of 102, it stayed at 2 only for 203.

**2. One steward can do it alone, with support that was given before there were duplicates.**
- Input: on a build of 7e1a657, S lives in 302. S and 101 support No. 1, and 201 and 102 support No. 2. Open that data with today's build. S moves their own account into 102, marks No. 2 as the same as No. 1, and takes back their support.
- What happened: No. 1's total was 3, and stayed at 3. With 203 as the supporter in place of 102, it was 4 and then 3. NOTES.md gives this way of counting old support, but not that it shows who gave it.

**3. A steward can move in after supporting a complaint, and later take that back as a test.**
- Input: S lives in 302. S and 101 support No. 1. S moves their own account into 102. One more tenant then supports No. 1, and S takes back their support.
- What happened: if that tenant was 102, the total stayed at 2. If it was 203, it fell from 3 to 2. This only shows presses that are made while S is there.

**4. A steward who has moved out keeps the board, though the dialog says that they won't.**
- Input: make 201's tenant a steward. Under People, choose "They've moved out" for them. The dialog says "They'll no longer be able to read the board or write on it." Confirm.
- Right answer: they lose the board, as the dialog and rule 9 in NOTES.md say. Or, since NOTES.md also lets a steward have no household, the dialog says that they'll still be a steward.
- What happened: they still read No. 1, took down its first post, and listed everyone's name, email address and apartment.

**5. Marking counts one household twice, depending on which complaint is the main one.**
- Input: Ann in 101 supports No. 1, and Gus in 102 supports No. 2. Ann moves in with Gus, and supports No. 2 too. Each total is 1. Mark No. 2 as the same as No. 1.
- Right answer: 1. Ann and Gus already count as one household on No. 2, and No. 1's only supporter is Ann, who supported both. SPEC.md counts a household once, and NOTES.md a person who supported both.
- What happened: 2. Marking No. 1 as the same as No. 2 instead gives 1.

**6. A writer whose name is in one-character parts gets no warning when they sign with it.**
- Input: join as "林 誠", and type the complaint "暖房が壊れています。林 誠".
- Right answer: a warning. NOTES.md promises one for a part of the name that's written as whole words, and this is the whole name.
- What happened: none. "佐々木 誠" is warned of "佐々木".

### For the owner to decide
README.md or NOTES.md names each of these gaps. I tried them, and each could hurt a tenant.
- **A steward with a second email address can list any complaint's supporters.** I moved one spare account through all seven apartments, pressing in each, and picked out the one supporter. Should the bar on a steward's press apply to every account that moves?
- **A reader who knows who has an account can name a writer.** With accounts only in 101, 201, 202 and 203, three aliases signed "floor 2". The fourth, "one of 4 households" on floors 1–3, could only be 101, who got no warning. Should they be warned?
- **One writer can close everyone's complaint.** Seven households supported No. 2, which was marked as the same as No. 1. No. 1's writer withdrew it, which left nothing unresolved and no way to put that support in a letter. Should a duplicate reopen then?
- **A letter can count tenants who have all left.** It gave 3 households after all three had moved out.
- **Moves can leave a total too high or too low.** Ann supports from 101, moves to 302 with Gus, and leaves. His press then makes their one household count as 2. Or Ann supports from 101, is put in 102 by mistake while its tenant presses, and is put back. The two households then count as 1.
- **A marking can connect two threads.** If two complaints have one supporter each and the total stays at 1, readers may guess that one household wrote both.
- **The warning about a writer's own words misses some ordinary Chinese and Korean.** It finds no 7B in "我住在7B室", no Ann in "我是Ann。", and no 김민수 in "저는 김민수입니다", since none is a whole word.

## 2027-01-09, a second review, of 1130c4e

The code is the same as above, so those six bugs still stand. I looked elsewhere, with the built server and the page in Chromium. These all held up:
- The first release's data opened with its aliases, bylines and totals, and then took replies, a marking and a letter. The first release refused the newer data and left it whole.
- Being demoted, moved out or blocked with a screen open. A session that ends over a draft, and then its owner or a housemate signing in. A complaint that's reopened while the steward writes an update.
- A mailed reset, joining with an address that's taken, ADMIN_EMAIL set to a tenant's address, another person's repeat key, and a form sent from another site. No refusal put a writer in the log, and no draft was in the browser's storage.
- Typing before the page's script has come, odd addresses and apartment names, a phone's width, a browser in another time zone, and a five-page letter printed from a dark screen.
- The warning about a writer's own name in Turkish, Greek, Polish, Vietnamese, Hindi and Arabic.
- 1,100 accounts on 125 floors and 8 stairwells, with 1,000 households behind both complaints of a marking. The slowest screen took under 2 s.
- The release build, with seven writers at once, a restart, a second server on the same data, and DATA_THERE with no data.

I couldn't try `stet deploy docker`, out/backup or the last step of `stet release --verify`, since this toolchain lacks their tools.

I found five more bugs. Unless one says otherwise, it uses the ticket's tower.

### Bugs, worst first

**7. A steward can find an old complaint's supporters alone, without leaving their own apartment.**
- Input: steward S has lived in 302 from the start. No. 1 is any unresolved complaint. No. 2 is supported by 101 and 102. To test 102:
  1. S moves 102's tenant into 302, posts No. 3, supports it, and moves the tenant back.
  2. S marks No. 3 as the same as No. 1.
  3. S moves the tenant into 302 again, and marks No. 1 as the same as No. 2. That's accepted, though S is barred from supporting No. 2 at that moment.
  4. S reads No. 2's total, moves the tenant back, and takes back their support.
- Right answer: what S sees doesn't depend on which apartment supports No. 2. S has no second account or helper, all the data is from today's build, the tenant does nothing, and every move comes after No. 2 was posted and supported. So it's none of README.md's exceptions, and none of bugs 1 to 3.
- What happened: the total stayed at 2 for 102, and rose to 3 for 203. With 203 as the supporter in place of 102, it was the other way round. Each test uses up one older complaint. With seven of those, I tested all seven apartments and got exactly the supporters.

**8. A writer whose byline is telling is told that showing less is safer, when it changes nothing.**
- Input: floors 1 to 6, bands of 3, an agreed number of 3, and tenants in 101, 102, 103, 201, 202, 203 and 401. The first six each post from an untouched form, and are signed "on floors 1–3". 401 opens the form, gets "in the building", and is warned: "…a sharp reader might rule them out. Showing less is safer." They follow that advice, choose "No floor", and post.
- Right answer: they aren't led to think that the danger has gone. No choice gives them any other byline, and readers only see the byline.
- What happened: the warning went away, and the byline was still "in the building". The thread was identical to the one that they get by ignoring the warning, and theirs was the only such byline on the board.

**9. A withdrawal that points to its writer gets no warning if the register changes while its dialog is open.**
- Input: the same six floors, with tenants in 401, 402 and 403. 401 posts as "on floor 4", and later presses "Withdraw". While the dialog is open, the steward moves out 402 and 403. Two seconds later, 401 confirms.
- Right answer: they're warned before anything is withdrawn, as NOTES.md promises when an alias no longer fits the agreed number. Posting does stop for a change like this.
- What happened: the dialog didn't change, and the post became "Withdrawn by its writer", which only 401 could have done.

**10. A writer who showed a band, and then moves to another band, starts on "No floor".**
- Input: floors 1 to 6 again. 101 posts as "on floors 1–3", is moved to 501, and presses "Write a reply" in that thread.
- Right answer: the form starts on "A band". NOTES.md says that a new alias starts on the kinds of fact that the last one showed. A writer who is moved from 102 to 302 does get that.
- What happened: it started on "No floor" and "A neighbor in the building", though floors 4–6 had four households. Everyone else's untouched form gives a band, so that byline stands out.

**11. Correcting a stairwell's capitals is dropped without a word.**
- Input: add apartment 4x on floor 4, in stairwell "east", which no other household has. Choose "Correct its floor or stairwell", type "East", and save.
- Right answer: the stairwell becomes "East", or the steward is told why not.
- What happened: the dialog closed as if it had saved. The register still said "east", and the history had no new line.

### For the owner to decide
I tried each of these, and none is in the list above. README.md or NOTES.md names or allows them all.
- **A steward can prepare to list the supporters of a complaint that hasn't been posted yet.** README.md excepts a household that they entered beforehand, but they needn't stay, so that can be every household. S passed through all seven apartments, posting and supporting a complaint in each, and left. When a new complaint had its support, S marked those seven as the same as it, newest first, taking back their support each time. The totals gave exactly its supporters.
- **A steward can make a byline name one household.** S put their own account and a spare one in 302 and 303. 301 was then offered "floor 3" as one of 3 households, with no warning. Correcting 102 and 103 to floor 3 did the same, with no spare account. Should a writer be told when their cover has only just arrived?
- **A steward can give an outsider the whole board, and no neighbor sees it.** I made an account with no household a steward. It read the board and everyone's name, email address and apartment, and the history didn't change. Should an appointment be listed there?
- **An apartment's next tenant can list what the last one supported.** After 101 left, the newcomer pressed on three complaints, and the one total that didn't rise was the one that 101 had supported.
- **A reason that names someone can never be removed.** A take-down's reason "Ann in 101 asked me to" couldn't be taken down, and a cancelled letter's reason couldn't be changed.
- **Marking a complaint fixed by mistake ends its deadline for good.** A neighbor reopened it the same day, and it had none.
- **Withdrawn words stay on the server's disk for a time.** They were in the running server's journal as plain text, though the dialog says that they "will go for good".
