# Notes

## Open questions
There are none.

## Who may do what
- **A visitor** can create an account and sign in.
- **A newcomer** can say which apartment they live in. They see nothing else until a steward lets them in.
- **A neighbor** has been let into a household. They read the board and the register, post complaints, reply, reopen a complaint that isn't fixed, give and take back support, and withdraw their own words.
- **A steward** keeps the register, lets people in and moves them out, records the agreed number, says how a complaint stands, takes down a post, blocks an account, and appoints other stewards. They read the board, but only write or support as a neighbor if they're in a household too.

## Rules that always hold
1. When I post, all the bylines under my alias, taken together, fit at least the agreed number of households.
2. My byline is true of my home, and shows nothing that I didn't choose to show. Of the bylines that are safe, it's the one that fits the fewest households.
3. I'm never posted under a byline or an alias other than the one that I was shown.
4. An alias belongs to one person and one thread. Nobody else can write under mine.
5. No screen, even the steward's, names a writer or connects their aliases across threads.
6. A household counts once in support of a complaint, and only I can give or take back my support.
7. Nobody rewrites a post. Its writer can withdraw its words, or a steward can take them down, and everyone sees that it happened.
8. Only a steward changes the register or the agreed number, and every change is listed for all neighbors to see.
9. Someone who hasn't been let in, or has moved out, can't read or write anything on the board.
10. No account posts more than 10 complaints or 100 replies as a neighbor in a day.
11. Nobody else, even a steward, is shown my count, or that I've reached a limit.
12. For as long as I'm on the board, I can take back any support that I've given.

## Other rules
- The tenants settle the agreed number among themselves, and a steward records it, in public.
- A steward is trusted to keep a true register, but not with who wrote what.
- The agreed number is from 3 to 50, and starts at 5. A band has from 2 to 10 floors, and starts at 3.
- Bands are counted from the register's lowest floor. Floors that are left over at the top join the band below.
- Several floors from the ground up are written as the drawing labels them, as in "floors G–2", in bylines and in new lines of the register's history. Floor 0 alone is "the ground floor".
- Only households that have joined give cover, so nobody can write until the agreed number have.
- Each alias is counted by itself, whatever other aliases in its thread have shown.
- Only households that were on the board, at their present floor and stairwell, when an alias was first used count toward it. A later arrival can't have been its writer.
- An alias's name has three words, and comes only from its thread and the position of its first post there. No two aliases have the same name. Those from the first release keep their two-word names, since replies may quote them.
- If an alias no longer fits enough households, or its writer's home has changed in the register, their next reply in that thread gets a new alias. They're told first.
- A writer offers their floor, its band or no floor, and their stairwell or not. The form starts on a band with no stairwell, or in a thread where they've written, on no more than they've shown there, even if the bands have been redrawn since. If they're getting a new alias there, it starts on the kinds of fact that their last one showed. Of two bylines that fit equally many households, the more detailed is given.
- A writer is warned when too few households would be given the same byline for the same choice. They may still post.
- If the bands have been redrawn, offering the new one can narrow what an alias has shown, even to one floor. The writer sees that before they post, and enough households still have to fit.
- A writer is warned if their text has their apartment or a part of their name in it, as whole words, but may still post it. A part that has two or more Chinese, Japanese or Thai characters is found anywhere in the text. Drafts aren't stored on the device, so a writer is asked before they leave one.
- A complaint keeps the topic that it was posted with. It is open, with the landlord, or fixed. A steward's updates are signed "the steward", and never with a name.
- A writer who is about to withdraw a post is warned if its alias no longer fits the agreed number of households, since only those who are still on the board could withdraw it. They may still do so.
- The byline of a post that has been withdrawn or taken down still shows, and still counts.
- A complaint whose first post has gone loses its title too, and takes no more replies or support. Support can still be taken back, and its total follows.
- A thread shows its first post and 100 replies at a time, and a printout has the page that's showing. Someone who replies is taken to the last page.
- Posts show a day, and never a time. The day is the server's.
- A post counts against its account's limit for the day that it shows, even once it's withdrawn or taken down. A refused one doesn't, and one that's sent again after a lost answer counts once. A restart or a move doesn't reset the count, and housemates each have their own. Posts from before there were limits don't count.
- Someone who is over a limit is told which when they post, and that they can post again tomorrow. Their text stays in the form. Support, withdrawals and a steward's updates aren't limited.
- Each member of a household has their own aliases, and is shown only their own support. Someone whose press doesn't raise the total can still work out that a housemate has pressed, or someone who lived there before.
- Nothing lists a person's own posts, even for them, since that screen would connect their aliases. Within one thread they can ask to have theirs marked, and a printout never has the marks.
- No move changes a total, or a steward could find the supporters by moving people. Support stays with the apartment that it was given from, even if its giver moves, leaves or is blocked. A housemate who presses later is counted along with them, and doesn't raise the total.
- A steward can only support complaints that were posted since anyone, including themselves, last joined their household. On any other they see why, in place of the button. They can take back support that they gave before, even if they're no longer in a household.
- Neighbors see which apartments are on the board, but only stewards and housemates see names.
- Blocking an account also takes it out of its household. A steward can't block or demote themselves.
- An apartment is known by its name, whatever its capitals. It can't be removed while someone in it is on the board.
- The register holds up to 1,000 households, on floors 0 (the ground floor) to 200.
