# Notes

## Open questions
1. **Does a household that hasn't joined count toward the agreed number?** Here it doesn't. The steward knows who has joined, so "one of six households" would name a writer whose five neighbors have no accounts. The price is that nobody can write until the agreed number of households have joined.
2. **May a broad byline hint that a narrow one was too small?** If "floors 4–6" is only ever given to the two households on floor 6, a sharp reader can guess. The brief asks for the most specific byline that fits, so that's what is given. But anyone may ask for a band outright, so a guess is never certain, and a writer is warned when too few households would be given the same byline.
3. **How is the number agreed?** Here the tenants settle it among themselves, and a steward records it, in public.
4. **How far is the steward trusted?** Not with who wrote what, but with keeping a true register. A steward who lets in made-up neighbors makes every crowd smaller than it looks. And whoever is in a household can find out whether it supports a complaint, by pressing support and watching the total. A steward could do that by moving their own account into every apartment, or every neighbor into theirs, so a steward can't support a complaint that's older than anyone's place in their household. They can still do it by moving a second account or a willing tenant's, or in one apartment by putting themselves there before the complaint is posted. So neighbors can see every change to the register, and who is in their own household.
5. **Should aliases from the first release be renamed?** Their names came in one order across the board, so a reader who knows it can tell in what order they first wrote. Here they keep those names, since replies may quote them.
6. **Should other people's aliases count against a byline?** Each alias is counted by itself, as the brief says. But a person has one alias in a thread, so if floor 2 has three accounts and three aliases there sign "floor 2", all three have written. A fourth that signs "floors 1–2, one of 4 households" is then the one account on floor 1. A steward knows how many accounts each household has. The alternative is to leave out of a crowd whoever must be behind another alias, which gives vaguer bylines, and refuses the last few writers in a busy thread.
7. **Should support follow people when the register changes?** Here no move changes a total, or a steward could find the supporters by moving people and watching it. So two people who both pressed and were then put in one household count as two. A tenant who has left, or an impostor who has been blocked, still counts, and the next household in that apartment adds nothing. The alternative is exact totals, and support that a steward can uncover.

## Who may do what
- **A visitor** can create an account and sign in.
- **A newcomer** can say which apartment they live in. They see nothing else until a steward lets them in.
- **A neighbor** has been let into a household. They read the board and the register, post complaints, reply, reopen a complaint that isn't fixed, give and take back support, and withdraw their own words.
- **A steward** keeps the register, lets people in and moves them out, records the agreed number, says how a complaint stands, takes down a post, blocks an account, and appoints other stewards. They read the board, but only write or support as a neighbor if they're in a household too.

## Rules that always hold
1. When I post, all the bylines under my alias, taken together, fit at least the agreed number of households.
2. My byline is true of my home, and shows nothing that I didn't choose to show. Of the bylines that are safe, it's the one that fits the fewest households.
3. I'm never posted under a byline or an alias other than the one that I was shown.
4. An alias belongs to one person and one thread. Nobody else can write under mine.
5. No screen, even the steward's, names a writer or connects their aliases across threads.
6. A household counts once in support of a complaint, and only I can give or take back my support.
7. Nobody rewrites a post. Its writer can withdraw its words, or a steward can take them down, and everyone sees that it happened.
8. Only a steward changes the register or the agreed number, and every change is listed for all neighbors to see.
9. Someone who hasn't been let in, or has moved out, can't read or write anything on the board.
10. No account posts more than 10 complaints or 100 replies as a neighbor in a day.
11. Nobody else, even a steward, is shown my count, or that I've reached a limit.
12. For as long as I'm on the board, I can take back any support that I've given.

## Other rules
- The agreed number is from 3 to 50, and starts at 5. A band has from 2 to 10 floors, and starts at 3.
- Bands are counted from the register's lowest floor. Floors that are left over at the top join the band below.
- Several floors from the ground up are written as the drawing labels them, as in "floors G–2", in bylines and in new lines of the register's history. Floor 0 alone is "the ground floor".
- Only households that were on the board, at their present floor and stairwell, when an alias was first used count toward it. A later arrival can't have been its writer.
- An alias's name has three words, and comes only from its thread and the position of its first post there. No two aliases have the same name.
- If an alias no longer fits enough households, or its writer's home has changed in the register, their next reply in that thread gets a new alias. They're told first.
- A writer offers their floor, its band or no floor, and their stairwell or not. The form starts on a band with no stairwell, or in a thread where they've written, on no more than they've shown there, even if the bands have been redrawn since. Of two bylines that fit equally many households, the more detailed is given.
- If the bands have been redrawn, offering the new one can narrow what an alias has shown, even to one floor. The writer sees that before they post, and enough households still have to fit.
- A writer is warned if their text has their apartment or a part of their name in it, as whole words, but may still post it. A part that has two or more Chinese, Japanese or Thai characters is found anywhere in the text. Drafts aren't stored on the device, so a writer is asked before they leave one.
- A complaint keeps the topic that it was posted with. It is open, with the landlord, or fixed. A steward's updates are signed "the steward", and never with a name.
- A writer who is about to withdraw a post is warned if its alias no longer fits the agreed number of households, since only those who are still on the board could withdraw it. They may still do so.
- The byline of a post that has been withdrawn or taken down still shows, and still counts.
- A complaint whose first post has gone loses its title too, and takes no more replies or support. Support can still be taken back, and its total follows.
- A thread shows its first post and 100 replies at a time, and a printout has the page that's showing. Someone who replies is taken to the last page.
- Posts show a day, and never a time. The day is the server's.
- A post counts against its account's limit for the day that it shows, even once it's withdrawn or taken down. A refused one doesn't, and one that's sent again after a lost answer counts once. A restart or a move doesn't reset the count, and housemates each have their own. Posts from before there were limits don't count.
- Someone who is over a limit is told which when they post, and that they can post again tomorrow. Their text stays in the form. Support, withdrawals and a steward's updates aren't limited.
- Each member of a household has their own aliases, and is shown only their own support. Someone whose press doesn't raise the total can still work out that a housemate has pressed, or someone who lived there before.
- Nothing lists a person's own posts, even for them, since that screen would connect their aliases. Within one thread they can ask to have theirs marked, and a printout never has the marks.
- Support stays with the apartment that it was given from, even if its giver moves. A housemate who presses later is counted along with them, and doesn't raise the total.
- A steward can only support complaints that were posted since anyone, including themselves, last joined their household. On any other they see why, in place of the button. They can take back support that they gave before, even if they're no longer in a household.
- Neighbors see which apartments are on the board, but only stewards and housemates see names.
- Blocking an account also takes it out of its household. A steward can't block or demote themselves.
- An apartment is known by its name, whatever its capitals. It can't be removed while someone in it is on the board.
- The register holds up to 1,000 households, on floors 0 (the ground floor) to 200.
