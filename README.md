# A Neighbor Upstairs Writes

This is a board where the tenants of an apartment tower can report problems without being singled out.

A complaint means more when readers know roughly where it comes from, so each post has a byline, such as "A neighbor on floors 7–9, stairwell B". The writer chooses which facts to offer, and the app broadens them until enough households fit. The tenants agree among themselves how many is enough.

Neighbors reply under a new alias in each thread, and add their household's support. A steward keeps the register of households, marks duplicates, and says whether each complaint is open, with the landlord or fixed. The steward also records letters to the landlord, which set deadlines, and prints them to send. Not even the steward is shown who wrote what.

## Try it
You need Stet, and Node 22.15 or later. Start the app from this folder:

    ADMIN_EMAIL=admin@example.com ADMIN_PASSWORD=a-password stet run --watch

1. Open http://127.0.0.1:8081, and sign in as `admin@example.com` with the password `a-password`. You're the steward of an empty tower.
2. Under **Register**, press **Add whole floors**. Enter `3` as the highest floor, `A` as the stairwells and `3` homes on each landing, and press **Add**.
3. A byline has to fit five households at first. Under **Tower**, press **Change what's agreed**, make that `3`, and save. Then sign out.
4. Press **Create an account**, and join as `ann@example.com`, with any name and the password `a-password`. The terminal prints the code that would have been mailed. Ask to be let into apartment `101`, and sign out. Do the same for `bo@example.com` in `102`, and `cy@example.com` in `201`.
5. Sign in as the steward. Under **People**, press **Let in** and then **Confirm** for each of the three, and sign out.
6. Sign in as Ann, press **Write a complaint**, and fill in the form. Choose **My floor**, and the form shows that floor 1 has only two households on the board, which is too few. Press **Post the complaint**.

The post is headed "A neighbor on floors 1–3 writes". Under that are Ann's alias for this thread, "Quiet Amber Wren", and "One of 3 households".

The app saves everything in the folder data/. To start again, stop it and delete that.

## What's proved
`stet prove --thorough` proves these rules of the server, for every input. NOTES.md has all of the rules, proved or not.

### For every change, including any kind that's added later
**Bylines and aliases**
- When someone posts, all the bylines under their alias, taken together, fit at least the agreed number of households. Only households that are on the board count, once each, and only if they've been in the same place since the alias was first used.
- A byline is true of its writer's home.
- An alias belongs to one person and one thread. Only they can post under it, and not once they've moved. It's named after its thread and its first post, which never change.

**Posts**
- Only a neighbor or a steward changes anything on the board. Doing so leaves no mark on anyone's name, their request to be let in, the register or its history.
- No account posts more than 10 complaints or 100 replies as a neighbor that show the same day. Only its own posts change its count, which never goes down.
- Nobody rewrites a post. Only its writer can withdraw its words, and only a steward can take them down or post an update.
- A complaint keeps its topic, and only a new post changes its status. A neighbor's post can only reopen one that's fixed.
- A complaint whose first post has been removed loses its title, and takes no more posts or support.

**Support**
- Nobody gives or takes back another's support, and a steward never adds any. It only ever moves from a duplicate to its main complaint.
- No apartment counts twice in a total, and one only counts while someone's support is saved under it. A press adds nothing if a present housemate supports already.
- No change to the register, such as a move, changes a total.

**Duplicates**
- Only a steward marks a duplicate, and it's for good. The two complaints are different and unresolved, and the duplicate has no deadline.
- Each of the two gets a post that links to the other. The duplicate then takes no more posts or support.
- Marking never lowers the main complaint's total, or changes its title, topic, status or deadline. Nor does it change an earlier post or a letter.
- The duplicate's supporters then support the main complaint, once each. Each stays under the same apartment, or joins support that's there already. They can only join that of a housemate, of someone who was counted with them on the duplicate, or of that person's housemate.

**Letters and deadlines**
- Only a steward records a letter. It never changes, unless a steward cancels it, which leaves only its number, its date and a reason. Each of its complaints then gets a post that links to it, unless the complaint has been removed or is a duplicate.
- A total of support in a letter is what the complaint had when the letter was recorded, and at least the agreed number.
- A complaint only gains a deadline from a new letter. It keeps it until that letter is cancelled, or the complaint is fixed or removed. Reopening it brings no deadline back.

**The register and accounts**
- Only a steward changes the register or the agreed number, and each change adds a line to a history that's never edited.
- Nobody sets another's name, or asks to be let in for them.

### For today's ways of writing and reading
New code would need its own proofs of these.

**Posting**
- A byline shows only facts that its writer chose, and no other safe byline of those facts fits fewer households. Bands are counted from the register's lowest floor.
- A post is saved under the byline and the alias that its writer was shown, or under a new alias if they were told to expect one.
- A writer who goes on under an alias is first offered a byline that adds nothing to what it has shown.
- A neighbor's complaint is accepted if enough households have joined, they've posted fewer than 10 that day, and how it would be signed hasn't changed since they looked.

**Reading, withdrawing and supporting**
- A thread's posts are sent with the words, bylines and counts of households that were saved, and no more than 101 at once.
- If fewer than the agreed number of households still fit an alias, its post is only withdrawn by a call that says that the writer was warned.
- A neighbor or a steward can always take back their support, even from a complaint that has been removed.
- Appointing or removing a steward changes nothing on the board, and so no total.

**Letters**
- A letter's only text is the From, the To and the requests that the steward sent. The rest is numbers, dates and topics.
- The letter that's recorded is the one that was previewed.
- A complaint's deadline is the earliest that it has, and recording a letter never makes that later or ends it.

**Secrets**
- Nothing that a person looks up, even a steward, depends on the record of which aliases are anyone else's, who else supports a complaint, or how much anyone has posted that day. Only the totals of support show. That holds for refusals too, and for each row of the stewards' list of people.
- Someone who is neither a steward nor in a household is refused the board, the letters and the tower.

### Where the proofs stop
- **They don't stop anyone from working out a secret from what's public.** See "What it doesn't hide" below.
- The proofs of secrecy are about looking things up. They don't cover the reply to a change, or a secret that a change copies into a post or an account.
- The rules are about changes, and not about what an earlier release saved. None says that a post's day is the true one.
- The proofs trust Stet's store and accounts. They say nothing of a call that panics, or of how long one takes.

## What's checked as it runs
Three rules aren't proved, but the server refuses any change that would break one.
- Every neighbor's household is in the register.
- A steward whom another moves out stops being one, unless their account is blocked.
- Marking a duplicate leaves none of its support behind.

A new release also checks the first of those on the data that it starts with, along with the totals of support and the numbering of aliases. And the compiler refuses any code that sets someone's password or address for them, since whoever could do that could sign in as a writer.

## What's only tested
`stet test --thorough --scripts` tests everything else. That includes **the whole page,** even that it draws what the server sent, sends back what it drew, and shows a warning before it says that it has. It also includes **that a valid request is accepted,** unless a rule above says so. These are the main things that the proofs leave to the tests.
- **Bylines and aliases.** The tests check which of two equal bylines is given, when a writer is warned, that they keep an alias for as long as it's safe, and that no two aliases get the same name.
- **Posts.** They check which posts are on a page, what an alias's bylines are said to add up to, the board's order and excerpts, and that a refused or repeated post adds nothing to a day's count.
- **Support.** They check when a press raises the total, that the board and the thread give that total, and that a steward's housemates can add theirs.
- **Duplicates.** They check a marking's total when people have moved, and that taking back support in a duplicate's thread finds the right main complaint.
- **Letters.** They check that one gives every total that's large enough, that it can't include a complaint that's fixed, removed or a duplicate, that the form starts with only earlier letters' text, and what each update says.
- **Deadlines.** They check that each letter gives one, that cancelling ends it, and what's overdue.
- **Stewards.** They check what the register's history says, and that only a steward can list people, change their accounts, or preview a letter or a marking.
- **Secrets.** They play a scene twice with different writers or supporters, or in a different order, and compare every reply that an outsider gets. They also read the server's log.

src/histories.tests compares the server with a plain model through long, random histories. Other tests cover people acting at once, lost replies and crashes, and test/full_tower.py runs the built server with 1,000 households in the register.

## What it doesn't hide
- **Whoever can read the server's disk or its backups can tell who wrote what,** and may find words that have been withdrawn, though the dialog says that they go for good. A proxy's access log would show who posted when. So don't let the landlord host it, or a steward whom tenants wouldn't trust with that.
- A writer's own words can give them away, and so can the moment that a post appears to someone who is watching.
- A steward's own words in a letter can give a writer away, and so can a topic that only fits one home. A letter that gives no total for a complaint shows that fewer than the agreed number support it.
- Cancelling a letter can't recall a printout, and leaves the update that gave its deadline. Whoever can read the disk or its backups may still find its text.
- Anyone can count an alias's replies. One that has 100 in a day has reached its limit, so that day's other replies aren't its writer's.
- Complaints are numbered in order, and so are a thread's posts. A post's count of households can also show whether it came before or after a change to the register, whose time is listed.
- Aliases from the first release, whose names have two words, still show in what order they first wrote.
- If the bands have been redrawn, offering the new one can narrow what an alias has shown, even to one floor. The writer sees that before they post, and enough households still have to fit.
- A byline is counted when it's posted. Its crowd can shrink afterward, as people move out. Withdrawing the post then shows that its writer is one of those who stayed, so they're warned first.
- A broad byline can hint that a narrow one was too small. A first form starts on a band, which gives everyone in it the same byline, but a very empty band can still be telling: its few households are broadened to "in the building" while the others aren't. The writer is warned on every choice that gives that byline, and may still post. A rare byline that names only a stairwell can be telling in the same way, and isn't warned about under "No floor".
- Each alias is counted by itself. In a thread where nearly everyone on a floor has written, a reader who knows who has an account can rule people out, and even name a writer. If all three accounts on floor 2 have signed "floor 2", a fourth alias that's one of 4 households on floors 1–2 is the account on floor 1, who gets no warning.
- A steward is trusted to record the agreed number and keep a true register. One who lets in made-up neighbors makes every crowd smaller than it looks, and so does one who moves their own account onto a floor, or corrects other apartments onto it. A byline can then name one household, and its writer isn't told that their cover has only just arrived.
- A steward can appoint any account, even an outsider's with no household. It can then read the board and everyone's name, address and apartment, and the register's history doesn't list the appointment.
- Whoever is in a household can tell whether it supports a complaint, by pressing support and watching the total. So an apartment's next tenant can list what the last one supported.
- **A steward can still learn something from their earlier support.** They can't add any, but what they gave before they were a steward, or under an earlier release, still counts. If a marking doesn't raise the total, or taking it back doesn't lower it, then someone who is counted with them supports too. They can move into an apartment to learn that of presses made while they're there. One who left support on complaints from several apartments can later mark those as duplicates, to test each apartment.
- **A steward can also learn it through another account,** whether a second of their own or a willing tenant's. By moving that through the apartments and pressing in each, they can list any complaint's supporters. Each such move is listed in the register's history.
- A household counts once, so a marking shows how many supported both complaints. If each had one supporter and the total stays at one, readers may guess that the same household wrote both.

## Other limits
- So that a steward can't uncover supporters by moving people, a total can be stale. Someone who has left or been blocked still counts, and the next household in that apartment adds nothing. So a letter can count tenants who have all left.
- Moves can leave a total too high or too low. If Ann supports from 101, moves in with Gus and then leaves, his press makes their household count as two. If she's put in 102 by mistake while its tenant presses, and then put back, the two households count as one.
- The warning about a writer's own words misses a name whose parts are one character each, such as "林 誠". It also misses a name or an apartment that's run together with Chinese or Korean text, as in "我住在7B室", "我是Ann。" or "저는 김민수입니다".
- A writer who showed a band in a thread, and then moves to another band, starts their next reply there on "No floor" and not on "A band". That byline can stand out.
- Correcting only the capitals of a stairwell's name changes nothing, and the steward isn't told.
- The reason for taking down a post or cancelling a letter can never be changed or removed, even if it names someone.
- Marking a complaint fixed by mistake ends its deadline for good, even if it's reopened the same day.
- A duplicate is for good, even if it was marked by mistake. It stays closed whatever happens to the main complaint, and its support stays there too. So if the main complaint is withdrawn or taken down, someone has to post the problem again, and neighbors have to support it again.

## Reading the code
Start with share/bylines.stet and src/broadening.stet, and then read src/rows.stet and src/state.stet. src/rules.stet has the rules for every change, and src/access.stet says who may do what. src/secrets.stet and src/support_counting.stet are the only ways to the tables that tie people to their aliases, their posts and their support. The screens are in site/src/, and AGENTS.md says what to keep to when you change anything.

The page uses Stet's look, data_table, pagination, dialog, menus, tabs, combobox and icons. It leaves out these parts:
- data_table for the board and the list of letters, whose rows are excerpts to read and not columns to compare.
- avatar, since a post has a thumbnail of the tower in its place.
- relative_time, since posts deliberately have no time.
- toasts, since each change shows where it was made.

## Putting it online
Stet's pages are experimental, and `stet doc KNOWN.pages` lists their known bugs.

For a hosting service, run `stet release --verify --target x86_64-linux-gnu` and then `stet deploy docker`, which adds a Dockerfile and out/backup. Ship everything in out/, and give it these settings. `stet doc DEPLOY BACKUPS` has the rest.
- HOST=0.0.0.0 serves other machines, and PORT is 8080 by default. HOSTS lists the names that people call it by, separated by commas, such as notes.example.com or a router's nas.lan or nas.fritz.box. The server refuses any other, apart from an address or a local name such as localhost.
- STET_BEHIND_PROXY=https says that a proxy in front of it handles TLS. With no proxy, as on a local network, set it to `none`. Passwords and cookies then travel unencrypted.
- DATA is the folder that it saves in, which has to be on a disk that lasts. After the first start, set DATA_THERE=1, so that it won't start empty if that disk is missing. Back it up with `out/backup --from FOLDER --to NEW_FOLDER`, and never with cp.
- ADMIN_EMAIL and ADMIN_PASSWORD add a steward. Use an address that's yours, since its mail can reset the password. If no steward can sign in, a new address adds another.
- SMTP is the mail relay's HOST:PORT, and SMTP_LOGIN is user:password@HOST if it needs a login. MAIL_FROM is the sender's address, and SITE_URL is where a mail's links lead.
- TZ is the tower's time zone, such as Europe/Berlin, which decides the day that a post or a letter shows, when the daily limits start again, and when a complaint becomes overdue.
