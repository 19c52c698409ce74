# Notes

## Rules that always hold
1. When I post, all the bylines under my alias, taken together, fit at least the agreed number of households. Only those count that have been on the board, in the same place, since the alias was first used.
2. My byline is true of my home, and shows nothing that I didn't choose to show. Of the bylines that are safe, it's the one that fits the fewest households, and of two that fit equally many, the more detailed.
3. I'm never posted under a byline or an alias other than the one that I was shown.
4. An alias belongs to one person and one thread. Nobody else can write under mine, even a housemate.
5. No screen, even the steward's, names a writer or connects their aliases across threads. So nothing lists my own posts, even for me.
6. A household counts once in support of a complaint. Only I can give or take back my support, and only I am shown it.
7. Nobody rewrites a post. Its writer can withdraw its words, or a steward can take them down, and everyone sees that it happened. Its byline still shows, and still counts.
8. Only a steward changes the register or the agreed number, and every change is listed for all neighbors to see.
9. Someone who hasn't been let in, or has moved out, can't read or write anything on the board, or read a letter or the list of them, unless they're a steward. Once another steward has moved me out, I can't either until I'm let in or appointed again.
10. No account posts more than 10 complaints or 100 replies as a neighbor in a day.
11. Nobody else, even a steward, is shown my count, or that I've reached a limit.
12. For as long as I'm on the board, I can take back any support that I've given, even once I'm a steward or the complaint has been removed.
13. A letter never takes a byline, an alias, a neighbor's title or words, or anyone's name from the board. Nor does it show a total of support that's under the agreed number when it's recorded.
14. A recorded letter is the one that was previewed. It never changes, unless a steward cancels it for all to see.
15. Recording a letter never makes a complaint's deadline later.
16. Only a steward marks a duplicate, and both threads show that it happened, even once its updates have been taken down.
17. Marking a duplicate never lowers the main complaint's total, and never changes an earlier post or a recorded letter.
18. A steward never adds support, and sees why in place of the button. No move or change of role changes a total, so support stays with the apartment that it was given from, even if its giver moves, leaves or is blocked.
19. A withdrawal that would leave me among fewer than the agreed number never goes through without a warning. If that comes about while my dialog is open, I'm warned and have to confirm again.

## Other rules
These are the ones that neither SPEC.md nor README.md gives.

### Accounts and the register
- A newcomer can only say which apartment they live in, until a steward lets them in.
- Neighbors see which apartments are on the board, but only stewards and housemates see names.
- A steward reads the board and the letters, but only writes as a neighbor if they're in a household too.
- A steward who moves themselves out stays a steward, unlike one whom another moves out, and the dialog says which it will be. Nothing else that a steward does to someone's household changes their role. If the person's role has changed since they were shown, moving them saves nothing.
- Blocking an account signs it out and takes it out of its household. Blocking and unblocking change no role. A steward can't block or demote themselves.
- The register holds up to 1,000 households, on floors 0 (the ground floor) to 200.
- An apartment is known by its name, whatever its capitals. It can't be removed while someone in it is on the board.

### Bylines and aliases
- The agreed number is from 3 to 50, and nobody can write until that many households have joined. A band has from 2 to 10 floors, and starts at 3. Floors that are left over at the top join the band below.
- Floor 0 is "the ground floor" by itself, and "G" in a range, as in "floors G–2".
- An alias's name has three words, unless it's from the first release.
- If an alias no longer fits enough households, or its writer's home has changed in the register, their next reply in that thread gets a new alias. They're told first.
- The form starts on a band with no stairwell. In a thread where its writer has written, it starts on the kinds of fact that their latest alias has shown. But if that showed a band that their present one doesn't contain, as after a move or when the bands are redrawn, it starts on "No floor".
- A writer is warned when too few households would be given the same byline for the same choice. They're only told that showing less is safer if a choice that shows less gives a different byline, with no warning.

### Posts
- A writer is warned if their text has their apartment, or a part of their name that's longer than one character, with no other letter or digit touching it. A part that has two or more Chinese, Japanese or Thai characters is found anywhere. They may still post, and README.md says what the warning misses.
- Drafts aren't stored on the device, so a writer is asked before they leave one.
- Posts show a day, and never a time. A steward's updates are signed "the steward", and never with a name.
- A thread shows its first post and 100 replies at a time, and a printout has the page that's showing. Someone who replies is taken to the last page.
- Within one thread, a writer can ask to have their own posts marked. A printout never has the marks.
- A post counts against its account's limit for the day that it shows, even once it's withdrawn or taken down. Support, withdrawals and a steward's updates aren't limited.
- Someone who is over a limit is told which when they post, and that they can post again tomorrow. Their text stays in the form.

### Letters to the landlord
- A steward picks 1 to 20 different unresolved complaints, and with each in view writes what the tenants ask, in 1 to 500 characters. "From" and "To" have 1 to 300 each. None may be blank, and line breaks are kept. They allow 1 to 90 days, starting at 14.
- "From" and "To" start as in the latest letter, and a request as in that complaint's latest, even from before it was fixed. Otherwise they start blank. A steward who has picked a complaint is asked before they leave the form.
- A letter has its number, the day that it's recorded, From, To and the deadline, and is signed "The steward, for the tenants". It lists its complaints by number. Each has its topic, the request, any total of support that may be shown, and the date of each earlier letter about it, even if two share a date.
- If a letter would now differ from its preview, even in its number or its date, or one of its complaints is no longer unresolved, nothing is recorded. The steward is told why, and keeps their text. One that's sent again, just as it was recorded, is recorded once.
- Recording sets each complaint to "With the landlord", and adds a steward's update that gives the letter's deadline and links to it. If the complaint keeps an earlier deadline, the update ends by saying that it still stands. Taking that update down removes only its words and its link.
- The app mails no letter, and one prints with none of the app around it. Letters are listed newest first.
- Cancelling a letter takes a reason of 1 to 200 characters, which each complaint's update gives, and changes no status. The letter's number isn't used again, and it no longer counts for a new letter's earlier dates, or for what the form starts with.

### Deadlines
- The board and the thread show a complaint's deadline. From the day after it, they say how many days overdue the complaint is.
- The board's "Overdue" tab is always longest overdue first, and then lowest number, so it offers no other order. Search and topic apply to it and to its count. Its complaints are under "Unresolved" too.

### Duplicates
- In a thread, a steward gives the main complaint's number, is shown its title, and confirms. If the two can't be marked, they're told why, and nobody's support is ever the reason.
- A duplicate shows "Same as No. 1" in place of its status and total, even once it's removed, or No. 1 is a duplicate too. Its posts can still be withdrawn or taken down.
- The duplicate's support moves on if its main complaint becomes a duplicate. A supporter sees it as theirs, and can take it back, in either thread. It's one support, even if they gave it to both.
- Housemates who supported one each from different apartments count once if they live together now, and also did at either press. Support from before there were duplicates doesn't say who lived with its giver, so only the other press can show that.
- Housemates who count as one on the duplicate stay one, and add nothing if either supports the main complaint. For this it's enough that they live together now, or did at either press. Someone who only had the apartment before or after them isn't a housemate.
