# Reviews

## 2027-01-08, at c73a16e
I found two bugs. Both stop organizers from cleaning up, and both take a flood from many accounts, which anyone can make. I found none in ranking, stars, rejoining or who sees an address.

### What I tried
- **In scenes, through the page:** leaving and rejoining with and without a star, double clicks, lost and late calls, a dialog or a draft left open while the offer, the line or the post changed, and closing times in other zones and in a skipped hour.
- **In scenes, through the server:** the clock set back, a power loss, a full disk, a day without mail, and control characters in a mailed title.
- **On the built server:** visitors and strangers, bad ids, pages and closing times, searches in several scripts, joining with an invited or a taken address, restarts, 36,000 of the longest posts, and 30,000 reports on one giver's posts.
- **Not tried:** data that an older build saved, the 64 MiB limit on one change, and slow/largest_clear_out.py.

Below, a "longest post" has a title of 80 🪔, a description of 2,000 and an area of 60.

### Bugs
1. **A flood of posts breaks the Organize screen for good, even once its accounts are disabled.**
   - **Input:** Bo reports Ann's lamp. Then 100 accounts each make 300 longest posts. The admin disables all 100, restarts the server and opens /organize.
   - **Right answer:** Bo's report, with Keep and Remove. NOTES.md says that organizers read and dismiss reports, and README.md gives disabling as the remedy for a flood.
   - **What it did:** The board came back, with the lamp alone. But in Chromium, /organize showed only "Something went wrong.", under a tab that counted 1 report. `moderation/all_posts` answered 507, "this needs more than a request's memory limit". It had worked at 90 accounts and failed at 95. No other screen shows reports, and nothing that an organizer can do deletes a post.
2. **An account can't be disabled if its posts have many reports.**
   - **Input:** One account makes 300 longest posts, and 70 others each report all of them as "spam". Those could be the spammer's own accounts. The admin disables the first.
   - **Right answer:** It's disabled and its posts are removed, as takes 0.04 s with no reports. The only limit that README.md gives is some 7,000 posts.
   - **What it did:** After 10 s, `people/set_disabled` answered 422, "this needs more CPU time than a request's limit", and it did so again on a second try. The account stayed signed in, and its posts stayed on the board. It succeeded with 20 reporters in 3.6 s and with 50 in 8.4 s, and for one-line posts with 100 in 3.5 s. While the longest posts were being removed, another neighbor's new post waited, for up to 9.6 s.

### For the owner to decide
I saw each of these, and the rules permit it. The first three aren't among README.md's risks.
- **Should photos of finished posts count for ever?** Ann filled her 300 MB and withdrew every post. Her next photo was refused, and she couldn't remove an old one, since its post had closed. So she can never add another of that size.
- **Should a giver be able to send unlimited mail?** 200 edits of the address sent 200 emails to the offer's holder.
- **Should an offer go to a disabled account?** Di was disabled, and was still first. Ann could offer the lamp only to her, and couldn't move on before 24 hours.
- **Should a star come back after it has won something else?** Di left the lamp's line, won a desk with her star, and rejoined the lamp's first, ahead of two people with no gifts. While the desk was undecided she couldn't rejoin, which is NOTES.md's open question.
- **Should a giver hear when an item is wanted again?** Everyone left, Bo rejoined, and Ann got no email.
- **Should a removal follow an item that's posted again?** Ann posted a reported lamp again while an organizer was typing a reason to remove it. They were told "The post has been removed", and the lamp stayed on the board. Likewise, she could withdraw after seeing the line, and post it afresh.
- **Should a recipient be able to dispute a pickup on a removed post?** Di's report was refused, and the gift still counted.
- **Should 24 hours run while mail is down?** Di lost her place, and her only email said that the offer had ended.
- **Should an offer ever lapse?** After 25 days, its holder still saw the address, and her star was still held.
- **Should askers hear of an edit?** Bo's starred "Crib" became "Brick", with no email.
- **Should an organizer judge reports of their own post?** Olga read who had reported hers, and dismissed it.
- **Should the server drop a photo's location too?** A file that was sent without the page was served with its location in it.
- **Is the hint in a total acceptable?** Cy saw a neighbor's count go from 0 to 1 just as Ed's desk was offered.
- **Should anyone be able to join?** 60 accounts with 300 longest posts each stopped the board from loading. Both bugs start this way too.

One small thing: on a phone, a name of 40 characters pushes the "Offer it to …" button off the side of the screen.

## 2027-01-08, second review, at 4cc70b7
I looked where the first review didn't, and found three more bugs, all on the page. Every neighbor will meet the first. The code hasn't changed since that review, so its two bugs and its questions stand. I found none in ranking, stars, rejoining, upgrading or who sees an address.

### What I tried
- **In Chromium, on the built server:** the tabs, the board's search and pages, the tables' filters, joining, Back with a dialog open, an address edited in two tabs, a demotion or an ended session under an open screen, odd names and titles, and photos that are large, changed quickly or sent slowly.
- **In scenes:** random clicking as a giver, an offer's holder, an asker and an admin, a small phone and a dark tablet, and Back after a sign-out or after the offer has moved on.
- **Older data:** the builds at a096e4e, a61b64b and 64f2fed each saved 120 posts, which between them reached every stage. This build opened each after a kill, and kept every offer, address, message, star, photo and report. Only the lines that were waiting for an offer moved. The older builds then refused the newer data, and didn't harm it.
- **Callers at once:** on that data, 8 callers took random steps together, with kills between rounds. Each line, count, star and address agreed afterward. Two admins who demoted each other at once, 200 times, always left one.
- **Mail and accounts:** a relay that refuses one neighbor's address, the links in mail, inviting a taken or a higher-ranked address, and changing ADMIN_EMAIL.
- **Limits:** slow/largest_clear_out.py passes, and its 300 offers take 0.4 s. In a scene, disabling an account with 8,400 longest posts was refused with 413 and changed nothing, as README.md warns.
- **Not tried:** `stet release`, Docker, backups, a real phone, other browsers, and Offer everything at 64 MiB.

### Bugs
1. **The Board tab does nothing, on every screen and for everyone.**
   - **Input:** Sign in, open My requests, and click "Board" in the top bar, or in the bottom bar at a phone's width.
   - **Right answer:** The board opens, as each of the other tabs opens its screen.
   - **What it did:** It stayed on My requests and showed no message. The page panicked with "this link has data that doesn't fit in its address, such as an empty part of its path". It did the same from a post, My giveaways and How it works, and the Tab key skips it. The logo does lead to the board. A scene that calls `tab.click("Board")` fails with that panic.
2. **One account's photos can freeze the board and the Organize screen.**
   - **Input:** One neighbor makes 24 posts. For each, they send `photos/set` a black 1-bit PNG of 23,000 × 23,000 pixels, which is only 64 KB. That takes a script, since the page would shrink it. Someone else opens the board at a phone's width.
   - **Right answer:** Such a photo is refused or shrunk, and the board is drawn in about a second, as it is without them. README.md accepts that a file sent this way keeps its location, but not that it stops other people's screens.
   - **What it did:** The server took all 24, and served them at that size. In two of four tries, headless Chromium took 9 to 10 s to draw the board, and as long again after a scroll. In the other two it hadn't finished when I stopped it, after a minute or more. It took up to 12 GB of memory, and 10 GB with only four such posts. Once they were reported, /organize took 8 s and 11 GB.
3. **A photo that's still being shrunk overrides what its giver does next.**
   - **Input:** On the Edit screen of a post that has a photo, choose a 48-megapixel JPEG, and click "Remove the photo" 0.3 s later. Or choose that JPEG, and then a small one 0.4 s later.
   - **Right answer:** The post has no photo, or has the small one, since that was the giver's last choice. The screen says "A change to the photo is saved at once."
   - **What it did:** Both times, the large photo was saved and served to neighbors. The Give screen likewise kept the first of two photos, and posted it. The preview does show the wrong photo, and the time for this is short: shrinking took 0.2 s for 12 megapixels and 0.5 s for 48, or 0.6 s and 0.9 s with the processor slowed six times.

### For the owner to decide
I saw each of these, and the rules permit it. None is among README.md's risks.
- **Should organizers be able to tell whose account made a post?** A second account joined as "ann" and posted spam. The report, the list of all posts and the post itself gave only that name, and People listed two of them. Disabling the wrong one would end the real Ann's posts for good.
- **Should a disabled account's reports stay?** One account reported all 110 of Ann's posts, and was disabled. All 110 reports were still waiting, and each needs its own Keep.
- **Should a long run of messages send only one email?** Ann sent Bo ten, 14 minutes apart, over two hours. He was emailed about the first alone.

One small thing: "Next page" on the board leaves the screen scrolled to the bottom of the new page.
