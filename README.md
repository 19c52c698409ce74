# A Neighbor Upstairs Writes

A tenants' board for an apartment tower. Each post is signed with roughly where its writer lives, as in "A neighbor on floors 7–9, stairwell B". The writer chooses which facts to offer, and the app broadens them until enough households fit. Neighbors reply under a new alias in each thread, and add their household's support. An account may post 10 complaints and 100 replies a day. A steward keeps the register, adds no support, and writes letters to the landlord that leave out every byline and alias. Each letter sets a deadline, and the board shows what's overdue. When several complaints are about the same thing, a steward marks the rest as duplicates of one, which then has all their support. NOTES.md has the rules.

## Starting it

    ADMIN_EMAIL=you@example.com ADMIN_PASSWORD=… stet run --watch    # needs Node 22.15 or later

Open http://127.0.0.1:8081 and sign in with those, as the steward. Under Register, add the tower's floors. Tenants then create accounts (`stet run` prints the codes that it would mail), and you let them in under People. Writing opens once five households have joined. To try it with three, change the agreed number under Tower. Once there's a complaint, write to the landlord under Letters.

The checks are `stet prove --thorough` and `stet test --thorough --scripts`.

## What's proved
These rules are proved of the server. **The page is only tested,** including that it draws what the server sent, and sends back what it drew. Most of the rules say what can't happen, so **that a valid request is accepted is only tested,** unless a rule says otherwise.

### For every change, including any kind that's added later
These are in src/state.stet and src/rules.stet.

**Bylines and aliases**
- When someone posts, all the bylines under their alias, taken together, fit at least the agreed number of households. Only households that are on the board count, once each, and only if they've been in the same place since the alias was first used.
- A byline is true of its writer's home.
- An alias belongs to one person and one thread. Only they can post under it, and not once they've moved.
- An alias is named after its thread and its first post, which never change. That no two aliases get the same name is only tested.

**Posts**
- Only a neighbor or a steward changes anything on the board. Doing so leaves no mark on anyone's name, their request to be let in, the register or its history.
- No account posts more than 10 complaints or 100 replies as a neighbor that show the same day. Only its own posts change its count, which never goes down.
- Nobody rewrites a post. Only its writer can withdraw its words, and only a steward can take them down or post an update.
- A complaint keeps its topic, and only a new post changes its status. All that a neighbor's post can do is reopen one that's fixed.
- A complaint that has been removed loses its title, and takes no more posts or support.

**Support**
- Nobody gives or takes back another's support. It only ever moves from a duplicate to its main complaint.
- A household counts once in support of a complaint. What's proved is that no apartment is counted twice, that one only counts while someone's support is saved under it, and that a press adds nothing if a present housemate supports already. After a move, one household can still count as two, or two as one (see "Other limits"). That any other press raises the total, and that the board and the thread give that total, are only tested.
- A steward never adds support. That their housemates can is only tested.
- No change to the register, such as a move, changes a total.

**Duplicates**
- Only a steward marks a duplicate, and it's for good. The two complaints are different and unresolved, and the duplicate has no deadline.
- Each of the two gets a post that links to the other. The duplicate then takes no more posts or support.
- Marking never lowers the main complaint's total, or changes its title, topic, status or deadline. Nor does it change an earlier post or a letter.
- The duplicate's supporters then support the main complaint, each under the same apartment as before, or one that it already had for their housemate, for someone who counted as one with them on the duplicate, or for that person's housemate. That none is left behind is checked on every call.
- A household that supported both counts once. What's proved is that no person or apartment is counted twice. For people who have moved it's only tested, including that housemates who count as one on the duplicate add nothing if either supports the main complaint.

**Letters and deadlines**
- Only a steward records a letter. It never changes, unless a steward cancels it, which leaves only its number, its date and a reason.
- When a letter is cancelled, each of its complaints gets a post that links to it, unless the complaint has been removed or is a duplicate. What that post says is only tested.
- A total of support in a letter is what the complaint had when the letter was recorded, and at least the agreed number. That a large enough total is always given is only tested.
- A complaint only gains a deadline from a new letter. It keeps it until that letter is cancelled, or the complaint is fixed or removed. Reopening it brings no deadline back. That each new letter gives one, and that cancelling ends it, are only tested.

**The register and accounts**
- Only a steward changes the register or the agreed number, and each change adds a line to a history that's never edited. What the line says is only tested.
- Nobody sets another's name, or asks to be let in for them.

### For today's ways of writing and reading
New code would need its own proofs of these.

**Posting a complaint or a reply** (src/writing.stet, src/fair_signing.stet and src/desk.stet)
- A byline shows only facts that its writer chose, and no other safe byline of those facts fits fewer households. If the bands have been redrawn, it may say more when it's read along with the alias's earlier bylines. Which of two equal bylines is given is only tested.
- Bands are counted from the register's lowest floor.
- A post is saved under the byline and the alias that its writer was shown, or under a new alias if they were told to expect one. That they keep an alias for as long as it's safe is only tested.
- A writer who goes on under an alias is first offered a byline that adds nothing to what it has shown.
- A neighbor's complaint is accepted if enough households have joined, they've posted fewer than 10 that day, and how it would be signed hasn't changed since they looked.

**Reading a thread** (src/threads.stet)
- Posts are sent with the words, bylines and counts of households that were saved, and no more than 101 at once. Which posts are on a page, what an alias's bylines are said to add up to, and the board's excerpts are only tested.

**Taking back support** (src/support.stet)
- A neighbor or a steward can always take back their support, even from a complaint that has been removed. That doing so in a duplicate's thread finds the right main complaint is only tested.

**Giving someone a role** (src/people.stet)
- Appointing or removing a steward changes nothing on the board, and so no total.

**Withdrawing a post** (src/removal.stet)
- If fewer than the agreed number of households still fit an alias, its post is only withdrawn by a call that says that the writer was warned. That the page only says so once it has shown the warning is only tested.

**Previewing and recording a letter** (src/letter_writing.stet, src/drafting.stet and src/rows.stet)
- A letter's only text is the From, the To and the requests that the steward sent. The rest is numbers, dates and topics. That the form starts with nothing but text from earlier letters is only tested.
- The letter that's recorded is the one that was previewed. That it can't include a complaint that's fixed, removed or a duplicate is only tested.
- A complaint's deadline is the earliest that it has, and recording a letter never makes that later or ends it. Counting the days overdue, the "Overdue" tab, and what an update says of an earlier deadline are only tested.

**Keeping secrets** (src/secrecy.stet)
- Nothing that a person looks up, even a steward, depends on the record of which aliases are anyone else's, who else supports a complaint, or how much anyone has posted that day. Only the totals of support show. That holds for refusals too, and for each row of the stewards' list of people.
- Someone who is neither a steward nor in a household is refused the board, the letters and the tower.

### Where the proofs stop
- **They don't stop anyone from working out a secret from what's public.** In particular, a steward can still learn something of who supports a complaint, from their earlier support or through another account. See "What it doesn't hide" below.
- The proofs of secrecy are about looking things up. They don't cover the reply to a change, or a secret that a change copies into a post or an account.
- The rules are about changes, and not about what an earlier release saved.
- No rule says that a post's day is the true one.
- The proofs trust Stet's store and accounts. They say nothing of a call that panics, or of how long one takes.

## What's checked
That every neighbor's household is in the register is checked on each change as the server runs, and isn't proved. A new release also checks that on the rows that it starts with, along with the totals of support and the numbering of aliases.

Each change is also checked for leaving someone a steward when another has moved them out, unless their account is blocked. That isn't proved either.

The compiler also refuses any code that sets someone's password or address for them (package.stet), since whoever could do that could sign in as a writer.

## What's only tested
Everything else, including the whole page, and that only a steward can list people, change their accounts, or preview a letter or a marking.
- src/histories.tests draws histories of 230 steps, which mix posts, support, withdrawals, duplicates, letters and cancellations with moves, changes of role, corrections, restarts, passing days and changes to the agreed number and the band. After each step it compares the server with a plain model, and it checks the page's warning before each withdrawal and its button before each press of support. Before each complaint, it checks that the agreed number of households would get the same byline from an untouched form, unless their band is too empty.
- src/secrecy.tests plays each scene twice, with different writers or supporters or in a different order, and compares every reply that an outsider gets. That's the check that nothing shows in what order replies were written across threads, and that nobody else's mutation shows who has reached a limit. Another test there reads the server's log.
- src/daily_limits.tests checks that the limits start again at the tower's midnight, that a refused or repeated post adds nothing to a count, and that a refusal keeps the writer's text.
- src/letter_form.tests and src/letters.tests read back the steward's form, the list of letters and the printout. src/deadlines.tests checks what's overdue from day to day, and at the tower's midnight.
- src/duplicates.tests checks the totals after a marking, including for households that have moved, and each refusal. src/duplicate_screens.tests reads back the steward's dialog, the board and both threads.
- src/secrets.tests draws moves, presses and markings, including support from before there were duplicates, and checks which apartment each giver ends up under.
- src/desk.tests draws 24 towers, and checks the warning and "Showing less is safer" for each choice on each neighbor's form for a complaint.
- src/removal.tests changes the register in eight ways while a withdrawal's dialog is open, or its request is on its way. src/residents.tests checks who stays a steward after a move, and what the dialog says.
- src/top_bar.tests measures the top bar in Chromium, at widths from 320 to 1,280 pixels.
- src/state.tests breaks the rules on purpose, and expects the right one to object.
- Other scenes cover screens that are out of date, people acting at once, lost replies and crashes. test/full_tower.py runs the built server with 1,000 households in the register, floods one thread, records 200 letters of the largest size, marks a chain of 280 duplicates, and moves out a steward.

## What it doesn't hide
- **Whoever can read the server's disk or its backups can tell who wrote what,** and may find words that have been withdrawn, though the dialog says that they go for good. A proxy's access log would show who posted when. So don't let the landlord host it, or a steward whom tenants wouldn't trust with that.
- A writer's own words can give them away, and so can the moment that a post appears to someone who is watching.
- A steward's own words in a letter can give a writer away, and so can a topic that only fits one home. A letter that gives no total for a complaint shows that fewer than the agreed number support it.
- Cancelling a letter can't recall a printout, and leaves the update that gave its deadline. Whoever can read the disk or its backups may still find its text.
- Anyone can count an alias's replies. One that has 100 in a day has reached its limit, so that day's other replies aren't its writer's.
- Complaints are numbered in order, and so are a thread's posts. A post's count of households can also show whether it came before or after a change to the register, whose time is listed.
- Aliases from the first release, whose names have two words, still show in what order they first wrote.
- A byline is counted when it's posted. Its crowd can shrink afterward, as people move out. Withdrawing the post then shows that its writer is one of those who stayed, so they're warned first.
- A broad byline can hint that a narrow one was too small. A first form starts on a band, which gives everyone in it the same byline, but a very empty band can still be telling: its few households are broadened to "in the building" while the others aren't. The writer is warned on every choice that gives that byline, and may still post. A rare byline that names only a stairwell can be telling in the same way, and isn't warned about under "No floor".
- Each alias is counted by itself. In a thread where nearly everyone on a floor has written, a reader who knows who has an account can rule people out, and even name a writer. If all three accounts on floor 2 have signed "floor 2", a fourth alias that's one of 4 households on floors 1–2 is the account on floor 1, who gets no warning.
- A steward is trusted to record the agreed number and keep a true register. One who lets in made-up neighbors makes every crowd smaller than it looks, and so does one who moves their own account onto a floor, or corrects other apartments onto it. A byline can then name one household, and its writer isn't told that their cover has only just arrived.
- A steward can appoint any account, even an outsider's with no household. It can then read the board and everyone's name, address and apartment, and the register's history doesn't list the appointment.
- Whoever is in a household can tell whether it supports a complaint, by pressing support and watching the total. So an apartment's next tenant can list what the last one supported.
- **A steward can still learn something from their earlier support.** They can't add any, but what they gave before they were a steward, or under an earlier release, still counts. If a marking doesn't raise the total, or taking it back doesn't lower it, then someone who is counted with them supports too. They can move into an apartment to learn that of presses made while they're there. One who left support on complaints from several apartments can later mark those as duplicates, to test each apartment.
- **A steward can also learn it through another account,** whether a second of their own or a willing tenant's. By moving that through the apartments and pressing in each, they can list any complaint's supporters. Each such move is listed in the register's history.
- A household counts once, so a marking shows how many supported both complaints. If each had one supporter and the total stays at one, readers may guess that the same household wrote both.

## Other limits
These are the rest of what REVIEWS.md found, and has the details of.
- So that a steward can't uncover supporters by moving people, a total can be stale. Someone who has left or been blocked still counts, and the next household in that apartment adds nothing. So a letter can count tenants who have all left.
- Moves can leave a total too high or too low. If Ann supports from 101, moves in with Gus and then leaves, his press makes their household count as two. If she's put in 102 by mistake while its tenant presses, and then put back, the two households count as one.
- The warning about a writer's own words misses a name whose parts are one character each, such as "林 誠". It also misses a name or an apartment that's run together with Chinese or Korean text, as in "我住在7B室", "我是Ann。" or "저는 김민수입니다".
- A writer who showed a band in a thread, and then moves to another band, starts their next reply there on "No floor" and not on "A band". That byline can stand out.
- Correcting only the capitals of a stairwell's name changes nothing, and the steward isn't told.
- The reason for taking down a post or cancelling a letter can never be changed or removed, even if it names someone.
- Marking a complaint fixed by mistake ends its deadline for good, even if it's reopened the same day.

## A duplicate is for good
A duplicate stays closed whatever happens to the main complaint, even its removal, and its support stays there too. So if the main complaint's writer withdraws it, or it's taken down, someone has to post the problem again, and neighbors have to support it again. A marking that was a mistake can't be undone either.

## Reading the code
Start with share/bylines.stet and src/broadening.stet, then src/rows.stet and src/state.stet. src/access.stet says who may do what, and src/secrets.stet is the only way to the tables that tie people to aliases, or count their posts. The screens are in site/src/.

The page uses Stet's look, data_table, pagination, dialog, menus, tabs, combobox and icons. It leaves out these parts:
- data_table for the board and the list of letters, whose rows are excerpts to read and not columns to compare.
- avatar, since a post has a thumbnail of the tower in its place.
- relative_time, since posts deliberately have no time.
- toasts, since each change shows where it was made.

## Putting it online
Stet's pages are experimental, and `stet doc KNOWN.pages` lists their known bugs.

For a hosting service, run `stet release --verify --target x86_64-linux-gnu` and then `stet deploy docker`, which adds a Dockerfile and out/backup. Ship everything in out/, and give it these settings. `stet doc DEPLOY BACKUPS` has the rest.
- HOST=0.0.0.0 serves other machines, and PORT is 8080 by default. HOSTS lists the names that people call it by, separated by commas, such as notes.example.com or a router's nas.lan or nas.fritz.box. The server refuses any other, apart from an address or a local name such as localhost.
- STET_BEHIND_PROXY=https says that a proxy in front of it handles TLS. With no proxy, as on a local network, set it to `none`. Passwords and cookies then travel unencrypted.
- DATA is the folder that it saves in, which has to be on a disk that lasts. After the first start, set DATA_THERE=1, so that it won't start empty if that disk is missing. Back it up with `out/backup --from FOLDER --to NEW_FOLDER`, and never with cp.
- ADMIN_EMAIL and ADMIN_PASSWORD add a steward. Use an address that's yours, since its mail can reset the password. If no steward can sign in, a new address adds another.
- SMTP is the mail relay's HOST:PORT, and SMTP_LOGIN is user:password@HOST if it needs a login. MAIL_FROM is the sender's address, and SITE_URL is where a mail's links lead.
- TZ is the tower's time zone, such as Europe/Berlin, which decides the day that a post or a letter shows, when the daily limits start again, and when a complaint becomes overdue.
