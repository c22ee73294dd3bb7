# Notes

## Rules that always hold

### Who may see and do what
- A **visitor** can sign in, or join by confirming an email address, and sees no posts.
- A **neighbor** sees the board, posts things, asks for other people's, places their star and reports a post, and does none of that in someone else's name.
- An **asker** sees their own request and, after closing, the whole line without the other people's names or notes. Of anyone else's gifts they see only the total, never which posts it comes from or how much of it is offers.
- A **giver** sees who has asked and what they wrote. They see stars and those totals only after closing. Only they can edit or withdraw their post, offer the item and record its pickup.
- An **organizer** is a neighbor who can also read and dismiss reports, even of their own post, remove posts, strike out pickups, and invite or disable neighbors.
- An **admin** is an organizer who also gives out roles.
- Only the giver and the neighbor who has the offer right now see a post's address and that offer's messages. Being an organizer doesn't show them.

### Posts and requests
- A post closes between an hour and 30 days after it's posted, and that time never changes. Its words and photo can be edited only until then.
- Nobody asks for their own item, or twice for the same one.
- Once the closing time has come, no request is added or changed. Setting the clock back doesn't reopen a post that's been ranked.
- A post that's been picked up, withdrawn or removed is finished, and never takes a request or holds a star again. Until then it has an address, and nobody edits or erases a message. Its address and messages are erased when it's finished.

### Stars
- My star is on at most one open request at a time. A request is open until it's decided, so my star stays on it while I wait in line. I can leave the line to get it back.
- After closing, my star goes on a request only as I rejoin a line that had it at closing, and then it has to. It comes back from wherever it has been, even from a post that's still taking requests, once I've been shown which. While it's held in another line, I can't rejoin.

### Ranking
- A line is made only once the closing time has come. It has everyone who asked, and nobody else, and its people and stars never change.
- It goes by star, then by fewest gifts, then by who asked first. Those who've left are ranked like the rest, and skipped unless they rejoin.
- My gifts are my pickups and the offers that I hold, from any giver. An offer counts until it ends, even past 24 hours. Its pickup takes its place as soon as that's recorded, and any other ending leaves nothing, so no item counts twice. A pickup counts until it's struck out, and nothing else takes it away.
- While a closed, unfinished post has no offer, its line goes by gifts as they are now. An offer fixes its own line, as it stood just before, until that offer ends. A finished post keeps the line of its last offer for good, or the line from closing if it had none.
- Every screen that says who's next, or how many are ahead, agrees with the line. An offer's holder counts as ahead of everyone who's waiting, even someone who has rejoined above them, and is the one whom the giver's screens name.

### Offers and places
- An item is offered to one person at a time, and always to whoever is first at that moment, of those still in line. Only that person can be recorded as picking it up.
- Offer everything makes exactly the offers that its giver was shown, or none.
- An offer ends only when its holder turns it down, the giver moves on after 24 hours, or the post is finished. Nothing else ends it or changes who sees its address, not even a change in someone's gifts or a rejoining.
- I lose my place in a line only if I give it up, or if the giver moves on from me.
- Only I can put myself back in a line, and only in one that I left while waiting, until its post is finished. I come back as if I'd never left, with my note and the time that I asked. I can't if I turned down the offer, if the giver moved on from me, or if I left before the app recorded whether I had the offer.

### Putting things right
- Only an organizer other than its recipient strikes out a pickup. That needs a reason, which only the giver, the recipient and the organizers see. It can be done before or after a removal, and can't be repeated or undone.
- Only an organizer removes a post. They can do so at any stage, once, and it can't be undone.
- Only an organizer's act ends a report: dismissing it, or removing its post. Posting an item again moves its reports to the new post.
- Disabling an account removes all of its unfinished posts. Either all of that happens or none.
- A flood of posts or reports never keeps an organizer from reading a report, acting on it or disabling an account, within README.md's limits.

### Photos
- No photo is accepted if it or any of its frames is more than 1,200 pixels wide or high, or if its size can't be told, however it's sent. The refusal says why, and changes nothing.
- My post ends up with the photo that I chose last, in any tab, or none if I last removed it, unless I'm told that this failed. That holds however long each takes to shrink or to arrive. A photo that's overtaken on my screen while it's being shrunk is never sent, even if my later file can't be read.

## Other rules

### Posts
- A neighbor can make 300 posts in any 30 days, counting those that are finished or posted again.
- A search of the board has up to 200 characters, and finds the posts that have all of its words.
- A giver can withdraw a post at any time before its pickup.
- An item with nobody left in line can be posted again, unless someone rejoins first, which makes it ready to offer. Posting it again withdraws the old post, and the new one starts with no requests.
- A removed or withdrawn post is seen only by its giver and the organizers. Those who asked keep a withdrawn post's title in their list, and the email that ends an offer has the title in either case. No other email gives an asker a removed post's title.
- Asking for a post, keeping it and removing it are stopped once if its words or photo have just changed. Keeping it is also stopped if it has just been withdrawn or picked up, or if its reports have changed.
- A post has at most one photo. Its form can't be sent until my last choice has been shrunk, and on the Edit screen saved, and I can remove it meanwhile. I can also change it while a new post's is still being sent, though not for the moment that its words are being saved.
- If a new post is saved but its photo isn't, I'm taken to the post, and told so until I close that message.

### Lines and offers
- Offer everything takes each of a giver's posts that has someone waiting and no offer. Those where someone still waiting has a star come first, then those with fewer people waiting, then the oldest. Each goes to whoever is first once the offers before it are counted, as an ordinary offer.
- Confirming it offers nothing if the posts or any of their recipients would now differ. The giver is told, and shown the new list. A change of order alone doesn't stop it. With nothing to offer, it's refused.
- I can leave a line and rejoin it as often as I like, and I'm shown as passed meanwhile. A refusal to rejoin says why, and changes nothing.
- The warning on leaving a line says that I can rejoin until the item is gone, and what my star needs for that if it's there. The one on turning down an offer says that I can't.
- My requests shows my pickups, as "Gifts received", apart from my offers, and names the post that my star is on.
- The giver and whoever has the offer can message each other while it lasts, up to 100 times each.

### Organizing
- A post can be reported unless it's been withdrawn or removed. A neighbor's second report of it rewords their first, which goes on waiting. Only organizers see who reported it, and their list says if it's been withdrawn or picked up.
- Reported has the oldest post first. There and on the board, a page that's out of range gives the nearest one.
- All posts is sorted, filtered and searched as a whole, whichever page is showing. Status sorts from Taking requests to Removed, and not alphabetically. Its search finds a day in the reader's time zone, written in English, as in "Mar 1, 2027".
- An organizer is shown who a pickup was recorded for before they strike it out. The giver's and the recipient's lists then say that it was struck out, and why, even if the post has been removed. To other neighbors the post looks as it did.
- Removing a finished post doesn't change how anyone's request ended.
- The People screen warns before it disables an account. Its posts are removed with the reason "The giver's account was disabled", and enabling it brings none back. Its finished posts and its requests stay.
- Withdrawing an invitation ends its link, and frees its email address.

### Email
- A giver is emailed when their post closes or is removed, and when their offer is turned down. An asker is emailed when they get an offer or lose it, each time its address or directions change, and when their pickup is recorded. Both are emailed when a pickup is struck out, and about messages, but not about one that follows the same sender's within 15 minutes, with no reply between.
- Nothing else about a post sends an email, whether that's an edit of its words or photo, or someone moving in its line, leaving it while waiting or rejoining it. A disabled account is sent none of these, even about its removed posts.
- If an email about an offer, a message or a change of address is held up until that offer has ended, it isn't sent. Nor is one that says a pickup counts, once that's been struck out.
