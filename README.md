# A Neighbor Upstairs Writes

A tenants' board for an apartment tower. Each post is signed with roughly where its writer lives, as in "A neighbor on floors 7–9, stairwell B". The writer chooses which facts to offer, and the app broadens them until enough households fit. Neighbors reply under a new alias in each thread, and add their household's support. A steward keeps the register. NOTES.md has the rules, and the open questions.

## Starting it

    ADMIN_EMAIL=you@example.com ADMIN_PASSWORD=… stet run --watch    # needs Node 22.15 or later

Open http://127.0.0.1:8081 and sign in with those, as the steward. Under Register, add the tower's floors. Tenants then create accounts (`stet run` prints the codes that it would mail), and you let them in under People. Writing opens once five households have joined. To try it with three, change the agreed number under Tower.

The checks are `stet prove --thorough` and `stet test --thorough --scripts`.

## What's proved
For every mutation, including any that's added later (src/state.stet and src/rules.stet):
- When someone posts, all the bylines under their alias, taken together, fit at least the agreed number of households. An empty apartment isn't counted, and none is counted twice. Leaving out households that arrived after the alias did is only tested.
- A byline is true of its writer's home. An alias belongs to one person and one thread, and only they can post under it.
- A household counts once in support of a complaint, and only while someone who gave support from it hasn't taken that back. Nobody gives or takes back another's support.
- Nobody rewrites a post. Only its writer can withdraw its words, and only a steward can take them down, post an update, or give a complaint any status but open.
- Only a steward changes the register or the agreed number, and each change adds a line to a history that's never edited. What the line says is only tested.

For the function that chooses a byline (src/broadening.stet):
- It shows only facts that the writer offered, and no other safe choice fits fewer households. It only gives up if even the whole building is too few. That it's passed the writer's own choice, and that they're posted under the byline that they saw, are only tested.

For the queries behind the board, a thread and the writing form (src/secrecy.stet):
- What one person is sent, even a steward, doesn't depend on the record of which aliases are anyone else's. That no other route gives a writer away, and that posting leaves no other trace of them, are only tested.

The proofs take the word of Stet's store and accounts.

## What's only tested
Everything else, including the whole page, which routes a newcomer or a stranger is refused, and that no two aliases have the same name. The scenes cover screens that are out of date, people acting at once, lost replies and crashes. For secrecy, src/secrecy.tests plays each scene with two different writers or supporters, and compares every reply that an outsider gets. test/full_tower.py runs the built server with 1,000 households in the register.

## What it doesn't hide
- **Whoever can read the server's disk or its backups can tell who wrote what,** and may find words that have been withdrawn. A proxy's access log would show who posted when. So don't let the landlord host it, or a steward whom tenants wouldn't trust with that.
- A writer's own words can give them away, and so can the moment that a post appears to someone who is watching.
- A byline is counted when it's posted. Its crowd can shrink afterward, as people move out.
- A steward who falsifies the register weakens everyone's cover (NOTES.md, question 4).
- Whoever is in a household can tell whether it supports a complaint, by pressing support and watching the total. A steward can't try that from apartment to apartment with their own account. They still can with a second account or a willing tenant's, or in one apartment that they entered before the complaint was posted. Each such move is listed in the register's history.

## Reading the code
Start with share/bylines.stet and src/broadening.stet, then src/rows.stet and src/state.stet. src/access.stet says who may do what, and src/secrets.stet is the only way to the tables that tie people to aliases. The screens are in site/src/.

The page uses Stet's look, data_table, pagination, dialog, menus, tabs, combobox and icons. It leaves out these parts:
- data_table for the board, whose rows are excerpts to read and not columns to compare.
- avatar, since a post has a thumbnail of the tower in its place.
- relative_time, since posts deliberately have no time.
- toasts, since each change shows where it was made.

## Putting it online
Stet's pages are experimental, and `stet doc KNOWN.pages` lists their known bugs.

For a hosting service, run `stet release --verify --target x86_64-linux-gnu` and then `stet deploy docker`, which adds a Dockerfile and out/backup. Ship everything in out/, and give it these settings. `stet doc DEPLOY BACKUPS` has the rest.
- HOST=0.0.0.0 serves other machines, and PORT is 8080 by default. HOSTS lists the names that people call it by, separated by commas, such as notes.example.com or a router's nas.lan or nas.fritz.box. The server refuses any other, apart from an address or a local name such as localhost.
- STET_BEHIND_PROXY=https says that a proxy in front of it handles TLS. With no proxy, as on a local network, set it to `none`. Passwords and cookies then travel unencrypted.
- DATA is the folder that it saves in, which has to be on a disk that lasts. After the first start, set DATA_THERE=1, so that it won't start empty if that disk is missing. Back it up with `out/backup --from FOLDER --to NEW_FOLDER`, and never with cp.
- ADMIN_EMAIL and ADMIN_PASSWORD add a steward. Use an address that's yours, since its mail can reset the password. If no steward can sign in, a new address adds another.
- SMTP is the mail relay's HOST:PORT, and SMTP_LOGIN is user:password@HOST if it needs a login. MAIL_FROM is the sender's address, and SITE_URL is where a mail's links lead.
- TZ is the tower's time zone, such as Europe/Berlin, which decides the day that a post shows.
