# Notes

## Rules that always hold

### Who may see and do what
- A **visitor** can sign in, or join by confirming an email address, and sees no posts.
- A **neighbor** sees the board, posts things, asks for other people's, places their star and reports a post.
- An **asker** sees their own request and, after closing, the whole line without the other people's names or notes.
- A **giver** sees who has asked and what they wrote. They see stars and gift counts only after closing. Only they can edit or withdraw their post, offer the item and record its pickup.
- An **organizer** is a neighbor who can also read and dismiss reports, even of their own post, remove posts, strike out pickups, and invite or disable neighbors.
- An **admin** is an organizer who also gives out roles.

### Asking
- Nobody posts, asks or places a star in someone else's name.
- Nobody asks for their own item, or twice for the same one.
- Once the closing time has come, no request is added, changed or starred, except that rejoining brings back a star that was there at closing. Setting the clock back doesn't reopen a post that's been ranked.
- A post closes between an hour and 30 days after it's posted.
- A post's closing time never changes. Its description and photo can be edited only until then.
- My star is on at most one open request at a time. A request is open until it's decided, so my star stays on it while I wait in line. I can leave the line to get it back.

### Ranking
- A line is made only once the closing time has come. It has everyone who asked, and nobody else, and its people and stars never change.
- It goes by star, then by fewest gifts, then by who asked first. Those who've left are ranked like the rest, and skipped unless they rejoin.
- In a ranking, my gifts are all of my pickups that aren't struck out, plus each offer that I hold, from any giver. An offer counts until it ends, even past 24 hours. Its pickup takes its place, and any other ending leaves nothing, so no item counts twice.
- While a closed, unfinished post has no offer, its line goes by gifts as they are now. Every screen that says who's next, or how many are ahead, agrees with that.
- An offer fixes its own line, as it stood just before, until that offer ends. Its holder counts as ahead of everyone who's waiting, even someone who has rejoined above them, and is the one whom the giver's screens name.
- A finished post keeps the line of its last offer for good, or the line from closing if it had none.
- Others see only my total, never which posts it comes from or how much of it is offers.

### Handing over
- An item is offered to one person at a time, and always to whoever is first at that moment, of those still in line.
- No change in anyone's gifts ends a running offer, or changes who sees its address.
- Offer everything makes exactly the offers that its giver was shown, or none.
- I lose my place only if I give it up, or if I've had the offer for 24 hours and the giver moves on.
- Only the person who has the offer can be recorded as picking the item up. That counts as one gift, from the moment that the giver records it.
- Only the giver and the neighbor who has the offer right now see the pickup address. Being an organizer doesn't show it.
- A post that's been picked up, withdrawn or removed is finished. It never takes a request, holds a star or shows an address again.

### Rejoining
- Only I can put myself back in a line, and only in one that I left while waiting, until its post is finished.
- I can't if I turned down the offer, if the giver moved on from me, or if I left before rejoining was added, when it wasn't recorded whether I had the offer.
- I come back as if I'd never left: with my note, the time that I asked, and my star if it was there at closing. My gifts count as anyone's do.
- Rejoining never ends a running offer, or changes who sees its address.

### Putting things right
- A pickup counts as one gift until an organizer other than its recipient strikes it out. Nothing else takes a gift away.
- Striking out needs a reason, which only the giver, the recipient and the organizers see. It can be done before or after a removal, and can't be repeated or undone.
- Only an organizer removes a post. They can do so at any stage, once, and it can't be undone.
- Only an organizer's act ends a report: dismissing it, or removing its post. Posting an item again moves its reports to the new post.
- Disabling an account removes all of its unfinished posts. Either all of that happens or none.
- A flood of posts or reports never keeps an organizer from reading a report, acting on it or disabling an account, within README.md's limits.

### Photos
- No photo is accepted if it's more than 1,200 pixels wide or high, or if its size can't be told, however it's sent. The refusal says why, and changes nothing.
- My post ends up with the photo that I chose last, or none if I last removed it, unless I'm told that this failed. That holds however long each takes to shrink or to arrive.
- A photo that's overtaken on my screen while it's being shrunk is never sent, even if my later file can't be read.

### What's kept
- A post has a pickup address until it's finished. Its address and messages are erased then.
- Until then, nobody edits or erases a message.

## Other rules
- Offer everything takes each of a giver's posts that has someone waiting and no offer. Those where someone still waiting has a star come first, then those with fewer people waiting, then the oldest. Each goes to whoever is first once the offers before it are counted, as an ordinary offer.
- Confirming it offers nothing if the posts or any of their recipients would now differ. The giver is told, and shown the new list. A change of order alone doesn't stop it. With nothing to offer, it's refused.
- Moving up or down a line sends no email. Nor does leaving it while waiting, or rejoining it, which I can do as often as I like.
- Someone who has left a line is shown as passed until they rejoin. A refusal to rejoin says why, and changes nothing.
- If my star was on a request at closing, rejoining takes it back from a post that's still taking requests, once I've been shown which. While it's held in another line, I can't rejoin, since nobody rejoins without the star that they had. If it has been there and come free again, it comes back with me.
- The warning on leaving a line says that I can rejoin until the item is gone, and what my star needs for that if it's there. The one on turning down an offer says that I can't.
- My requests shows my gifts received and my offers separately, and names the post that my star is on.
- The giver and whoever has the offer can message each other while it lasts, up to 100 times each. Nobody else reads those messages.
- A giver can withdraw a post at any time before its pickup, even after seeing the line.
- An offer's 24 hours start when it's made, whenever its email arrives. A line doesn't expire if its giver does nothing.
- An item with nobody left in line can be posted again, unless someone rejoins first, which makes it ready to offer. Posting it again withdraws the old post, so nobody can rejoin that, and the new one starts with no requests.
- Asking for a post, keeping it and removing it are stopped once if its words or photo have just changed. Keeping it is also stopped if it has just been withdrawn or picked up.
- A post can be reported unless it's been withdrawn or removed. Only organizers see who reported it, and their list says if it's been withdrawn or picked up.
- Organizers get the reported posts ten at a time, oldest first, each with all of its reports. All posts is sorted, filtered and searched as a whole, whichever page is showing. Its search finds a day in the reader's time zone, written in English, as in "Mar 1, 2027".
- A neighbor's second report of a post rewords their first. It goes on waiting, and the organizers read only the new words.
- An organizer is shown who a pickup was recorded for before they strike it out. The giver's and the recipient's lists then say that it was struck out, and why. To other neighbors the post looks as it did. If it has been removed, it stays hidden from its recipient, who reads the reason in their list.
- A removed or withdrawn post is seen only by its giver and the organizers. Those who asked keep a withdrawn post's title in their list, and the email that ends an offer has the title in either case. No other email gives an asker a removed post's title. Removing a finished post doesn't change how anyone's request ended.
- The People screen warns before it disables an account. Its posts are removed with the reason "The giver's account was disabled", and enabling it brings none back. Its finished posts and its requests stay, and a giver can move on from those. An account that's already disabled keeps any posts that it has.
- A neighbor can make 300 posts in any 30 days, counting those that are finished or posted again.
- A search has up to 200 characters, and finds the posts that have all of its words.
- A post has at most one photo. The page shrinks it and drops its location before sending it. Its form can't be sent until my last choice has been shrunk, and on the Edit screen saved, and I can remove it meanwhile. Each neighbor has room for 300 MB of them.
- I can change the photo while a new post's is still being sent. Like any form, it takes no presses for the moment that its words are being saved. If I make a later choice in another tab, the earlier tab's photo is refused.
- Every frame of a picture counts toward its size. A larger photo that was saved before the limit stays, even if its item is posted again.
- A giver is emailed when their post closes or is removed, and when their offer is turned down. An asker is emailed when they get an offer or lose it, each time its address or directions change, and when their pickup is recorded. Both are emailed when a pickup is struck out, and about messages, but not about one that follows the same sender's within 15 minutes.
- Editing a post's words or photo sends no email. A disabled account is sent none of these, even about its removed posts.
- If an email about an offer, a message or a change of address is held up until that offer has ended, it isn't sent. Nor is one that says a pickup counts, once that's been struck out.
