# Notes

## Open questions
- **Should blocking a steward end their stewardship too?** The ticket only asks that of moving out. So for now a steward who is blocked and then unblocked has lost their household, but is still a steward, and can read the board. To prevent that, choose "Remove as steward" before "Unblock".

## Who may do what
- **A visitor** can create an account and sign in.
- **A newcomer** can say which apartment they live in. They see nothing else until a steward lets them in.
- **A neighbor** has been let into a household. They read the board, the register and the letters to the landlord, post complaints, reply, reopen a complaint that isn't fixed, give and take back support, and withdraw their own words.
- **A steward** keeps the register, lets people in and moves them out, records the agreed number, says how a complaint stands, marks duplicates, records and cancels letters to the landlord, takes down a post, blocks an account, and appoints other stewards. They read the board and the letters, but only write as a neighbor if they're in a household too, and never add support.

## Rules that always hold
1. When I post, all the bylines under my alias, taken together, fit at least the agreed number of households.
2. My byline is true of my home, and shows nothing that I didn't choose to show. Of the bylines that are safe, it's the one that fits the fewest households.
3. I'm never posted under a byline or an alias other than the one that I was shown.
4. An alias belongs to one person and one thread. Nobody else can write under mine.
5. No screen, even the steward's, names a writer or connects their aliases across threads.
6. A household counts once in support of a complaint, and only I can give or take back my support.
7. Nobody rewrites a post. Its writer can withdraw its words, or a steward can take them down, and everyone sees that it happened.
8. Only a steward changes the register or the agreed number, and every change is listed for all neighbors to see.
9. Someone who hasn't been let in, or has moved out, can't read or write anything on the board, or read a letter or the list of them, unless they're a steward. Once another steward has moved me out, I can't either until I'm let in or appointed again.
10. No account posts more than 10 complaints or 100 replies as a neighbor in a day.
11. Nobody else, even a steward, is shown my count, or that I've reached a limit.
12. For as long as I'm on the board, I can take back any support that I've given.
13. A letter never takes a byline, an alias, a neighbor's title or words, or anyone's name from the board. Nor does it show a total of support that's under the agreed number when it's recorded.
14. A recorded letter is the one that was previewed. It never changes, unless a steward cancels it for all to see.
15. Recording a letter never makes a complaint's deadline later.
16. Only a steward marks a duplicate, and both threads show that it happened.
17. Marking a duplicate never lowers the main complaint's total, and never changes an earlier post or a recorded letter.
18. A steward never adds support, and no move or change of role changes a total.
19. A withdrawal that would leave me among fewer than the agreed number never goes through without a warning.

## Other rules
- The tenants settle the agreed number among themselves, and a steward records it, in public.
- A steward is trusted to keep a true register, but not with who wrote what.
- The agreed number is from 3 to 50, and starts at 5. A band has from 2 to 10 floors, and starts at 3.
- Bands are counted from the register's lowest floor. Floors that are left over at the top join the band below.
- Several floors from the ground up are written as the drawing labels them, as in "floors G–2", in bylines and in new lines of the register's history. Floor 0 alone is "the ground floor".
- Only households that have joined give cover, so nobody can write until the agreed number have.
- Each alias is counted by itself, whatever other aliases in its thread have shown.
- Only households that were on the board, at their present floor and stairwell, when an alias was first used count toward it. A later arrival can't have been its writer.
- An alias's name has three words, and comes only from its thread and the position of its first post there. No two aliases have the same name. Those from the first release keep their two-word names, since replies may quote them.
- If an alias no longer fits enough households, or its writer's home has changed in the register, their next reply in that thread gets a new alias. They're told first.
- A writer offers their floor, its band or no floor, and their stairwell or not. The form starts on a band with no stairwell, or in a thread where they've written, on no more than they've shown there, even if the bands have been redrawn since. If they're getting a new alias there, it starts on the kinds of fact that their last one showed. Of two bylines that fit equally many households, the more detailed is given.
- A writer is warned when too few households would be given the same byline for the same choice. If a band with no stairwell is warned about, so is every choice that gives the same byline. They may still post. They're only told that showing less is safer if a choice that shows less gives a different byline, with no warning.
- If the bands have been redrawn, offering the new one can narrow what an alias has shown, even to one floor. The writer sees that before they post, and enough households still have to fit.
- A writer is warned if their text has their apartment or a part of their name in it, as whole words, but may still post it. A part that has two or more Chinese, Japanese or Thai characters is found anywhere in the text. Drafts aren't stored on the device, so a writer is asked before they leave one.
- A complaint keeps the topic that it was posted with. It is open, with the landlord, or fixed. A steward's updates are signed "the steward", and never with a name.
- A writer who is about to withdraw a post is warned if its alias no longer fits the agreed number of households, since only those who are still on the board could withdraw it. They may still do so. If that comes about while their dialog is open, nothing is withdrawn until they've seen the warning and confirmed again.
- The byline of a post that has been withdrawn or taken down still shows, and still counts.
- A complaint whose first post has gone loses its title too, and takes no more replies or support. Support can still be taken back, and its total follows.
- A thread shows its first post and 100 replies at a time, and a printout has the page that's showing. Someone who replies is taken to the last page.
- Posts show a day, and never a time. The day is the server's.
- A post counts against its account's limit for the day that it shows, even once it's withdrawn or taken down. A refused one doesn't, and one that's sent again after a lost answer counts once. A restart or a move doesn't reset the count, and housemates each have their own. Posts from before there were limits don't count.
- Someone who is over a limit is told which when they post, and that they can post again tomorrow. Their text stays in the form. Support, withdrawals and a steward's updates aren't limited.
- Each member of a household has their own aliases, and is shown only their own support. Someone whose press doesn't raise the total can still work out that a housemate has pressed, or someone who lived there before.
- Nothing lists a person's own posts, even for them, since that screen would connect their aliases. Within one thread they can ask to have theirs marked, and a printout never has the marks.
- No move changes a total, or a steward could find the supporters by moving people. Support stays with the apartment that it was given from, even if its giver moves, leaves or is blocked. A housemate who presses later is counted along with them, and doesn't raise the total.
- A steward sees why they can't add support, in place of the button, whether or not they're in a household. Their housemates can add theirs. Support that they gave earlier still counts, and they can take it back.
- Neighbors see which apartments are on the board, but only stewards and housemates see names.
- A steward who is moved out by another stops being a steward, and one who moves themselves out stays one. The dialog says which. If the person's role has changed since they were shown, nothing is saved. Changing apartments changes no role, and nor does turning away a steward who has no household.
- Blocking an account also takes it out of its household. A steward can't block or demote themselves.
- An apartment is known by its name, whatever its capitals. It can't be removed while someone in it is on the board.
- The register holds up to 1,000 households, on floors 0 (the ground floor) to 200.

### Letters to the landlord
- A steward picks 1 to 20 different unresolved complaints, and with each in view writes what the tenants ask, in 1 to 500 characters. "From" and "To" have 1 to 300 each. None may be blank, and line breaks are kept. They allow 1 to 90 days, starting at 14.
- "From" and "To" start as in the latest letter, and a request as in that complaint's latest, even from before it was fixed. Otherwise they start blank.
- A letter has its number, the day that it's recorded, From, To and the deadline, and is signed "The steward, for the tenants". It lists its complaints by number. Each has its topic, the request, its total of support if that's at least the agreed number, and the date of each earlier letter about it, even if two share a date.
- A letter is previewed, and then recorded as sent. If it would now differ, even in its number or its date, or one of its complaints is now fixed, removed or a duplicate, nothing is recorded. The steward is told why, and keeps their text. A change that the letter wouldn't show doesn't stop it.
- A steward who has picked a complaint is asked before they leave the form.
- A letter that's sent again, just as it was recorded, is recorded once.
- Recording sets each complaint to "With the landlord", and adds a steward's update that gives the letter's deadline and links to it. If the complaint keeps an earlier deadline, the update ends by saying that it still stands. Taking that update down removes its words and its link, and changes neither the letter nor the deadline.
- The app mails no letter. One prints with none of the app around it. Letters are listed newest first.
- A steward can cancel a letter for good, with a reason of 1 to 200 characters. Only its number, its date and the reason remain, and its number isn't used again. It no longer counts for deadlines, for a new letter's earlier dates, or for what the form starts with.
- Each of a cancelled letter's complaints that hasn't been removed or marked as a duplicate gets an update with the reason, and keeps its status. Earlier updates and other letters stay as they were.

### Deadlines
- A complaint's deadline is the earliest among its letters since it was last marked fixed. A fixed or removed complaint has none, and a reopened one has none until its next letter. Setting "Open" or "With the landlord" by hand neither gives one nor ends one.
- The board and the thread show the deadline. From the day after it, by the day that posts show, they say how many days overdue the complaint is.
- The board's "Overdue" tab is always longest overdue first, and then lowest number, so it offers no other order. Search and topic apply to it and to its count. Its complaints are under "Unresolved" too.

### Duplicates
- In a thread, a steward gives the main complaint's number, is shown its title, and confirms. It's for good. The two must be different and unresolved, and the duplicate must have no deadline. Otherwise nothing changes, and they're told why.
- A duplicate is under "Closed", whatever happens to the main complaint. It shows "Same as No. 1" in place of its status and total, even once it's removed, or No. 1 is a duplicate too.
- A duplicate takes no more replies, updates or support, and can't go in a new letter. Its posts can still be withdrawn or taken down.
- Each of the two gets one steward's update that links to the other. Taking it down removes its words, but not its link. The main complaint keeps its title, topic, status and deadline.
- The duplicate's support moves to the main complaint, and moves on if that becomes a duplicate. Its giver sees it as theirs there. It's then one support, even if they gave it to both, and they can take it back in either thread. Removing the duplicate doesn't change it.
- A person or an apartment that supported both counts once. So do housemates who supported one each from different apartments, if they lived together at either press and still do. Support from before there were duplicates doesn't say who lived with its giver, so it only joins a housemate's if that was given since, while they lived together.
- Housemates who count as one on the duplicate stay one, and add nothing if either supports the main complaint. For this they're housemates if they live together, or did when either pressed. Someone who only had the apartment before or after them isn't one.
- Marking is never refused because of anyone's support.
