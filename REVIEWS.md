# Reviews

## 2027-01-09, of 3d3c876

I ran the built server, and the page in scenes and in Chromium. These all held up:
- Calls by a visitor, a newcomer, a tenant who has left, and a tenant in a steward's place. Odd text and extreme numbers.
- 24 complaints at once from one account, one letter recorded three times at once, a reply sent again after a kill, and a journal cut short. The log named no writer.
- Drafts through an outage or a change to the register, marks after following a link to another thread, a printout, the 101st reply, a letter about No. 1,200, and random steps.
- 1,000 households with 10,000 complaints, where the slowest query that I timed was a search, at 0.17 s.

I found six bugs. Each uses the ticket's tower: floors 1 to 3, an agreed number of 3, and tenants in 101, 102, 103, 201, 202, 203 and 301.

### Bugs, worst first
In the first three, a steward finds out whether an apartment supports a complaint, with only their own account and no willing helper. **The right answer** is that what they see doesn't depend on which apartment it is. README.md says that a steward can't do this, unless they entered the household before the complaint was posted. In each case they enter it afterward.

**1. A steward finds an old complaint's supporters if another steward marks the duplicates.**
- Input: 101 and 102 support No. 1. Steward S moves their own account into 102, posts a complaint and supports it. Marking it is refused with "Take back your support first, or ask another steward." The other steward marks it as the same as No. 1, and is told nothing. S reads the total, takes back their support, and does the same in 103 and 203.
- What happened: the total stayed at 2 for 102, and rose to 3 for 103 and 203. With 203 as the supporter in place of 102, it stayed at 2 only for 203.

**2. One steward can do it alone, with support that was given before there were duplicates.**
- Input: on a build of 7e1a657, S lives in 302. S and 101 support No. 1, and 201 and 102 support No. 2. Open that data with today's build. S moves their own account into 102, marks No. 2 as the same as No. 1, and takes back their support.
- What happened: No. 1's total was 3, and stayed at 3. With 203 as the supporter in place of 102, it was 4 and then 3. NOTES.md gives this way of counting old support, but not that it shows who gave it.

**3. A steward can move in after supporting a complaint, and later take that back as a test.**
- Input: S lives in 302. S and 101 support No. 1. S moves their own account into 102. One more tenant then supports No. 1, and S takes back their support.
- What happened: if that tenant was 102, the total stayed at 2. If it was 203, it fell from 3 to 2. This only shows presses that are made while S is there.

**4. A steward who has moved out keeps the board, though the dialog says that they won't.**
- Input: make 201's tenant a steward. Under People, choose "They've moved out" for them. The dialog says "They'll no longer be able to read the board or write on it." Confirm.
- Right answer: they lose the board, as the dialog and rule 9 in NOTES.md say. Or, since NOTES.md also lets a steward have no household, the dialog says that they'll still be a steward.
- What happened: they still read No. 1, took down its first post, and listed everyone's name, email address and apartment.

**5. Marking counts one household twice, depending on which complaint is the main one.**
- Input: Ann in 101 supports No. 1, and Gus in 102 supports No. 2. Ann moves in with Gus, and supports No. 2 too. Each total is 1. Mark No. 2 as the same as No. 1.
- Right answer: 1. Ann and Gus already count as one household on No. 2, and No. 1's only supporter is Ann, who supported both. SPEC.md counts a household once, and NOTES.md a person who supported both.
- What happened: 2. Marking No. 1 as the same as No. 2 instead gives 1.

**6. A writer whose name is in one-character parts gets no warning when they sign with it.**
- Input: join as "林 誠", and type the complaint "暖房が壊れています。林 誠".
- Right answer: a warning. NOTES.md promises one for a part of the name that's written as whole words, and this is the whole name.
- What happened: none. "佐々木 誠" is warned of "佐々木".

### For the owner to decide
README.md or NOTES.md names each of these gaps. I tried them, and each could hurt a tenant.
- **A steward with a second email address can list any complaint's supporters.** I moved one spare account through all seven apartments, pressing in each, and picked out the one supporter. Should the bar on a steward's press apply to every account that moves?
- **A reader who knows who has an account can name a writer.** With accounts only in 101, 201, 202 and 203, three aliases signed "floor 2". The fourth, "one of 4 households" on floors 1–3, could only be 101, who got no warning. Should they be warned?
- **One writer can close everyone's complaint.** Seven households supported No. 2, which was marked as the same as No. 1. No. 1's writer withdrew it, which left nothing unresolved and no way to put that support in a letter. Should a duplicate reopen then?
- **A letter can count tenants who have all left.** It gave 3 households after all three had moved out.
- **Moves can leave a total too high or too low.** Ann supports from 101, moves to 302 with Gus, and leaves. His press then makes their one household count as 2. Or Ann supports from 101, is put in 102 by mistake while its tenant presses, and is put back. The two households then count as 1.
- **A marking can connect two threads.** If two complaints have one supporter each and the total stays at 1, readers may guess that one household wrote both.
- **The warning about a writer's own words misses some ordinary Chinese and Korean.** It finds no 7B in "我住在7B室", no Ann in "我是Ann。", and no 김민수 in "저는 김민수입니다", since none is a whole word.
