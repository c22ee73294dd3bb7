# Notes

## Open questions
The brief leaves these open. Each says what the app does for now.

### To decide before a release
Each of these lets someone be harmed, within the rules.

- **Should anyone be able to join?** Today anyone who confirms an email address can. A second account brings a second star and no gifts, and about 60 accounts that each make their 300 longest posts can stop the board from loading. Organizers can disable accounts, or share/joining.stet can make the board invitation-only.
- **Should the recipient confirm a pickup?** Today a giver can record one as soon as they've made the offer. The recipient isn't emailed, nobody can undo it, and it counts against them in every later line. They could confirm it, or an organizer could strike it out.
- **May a giver withdraw once they've seen the line?** Today yes, even during an offer, and they can then post the same thing afresh until they like who's first. Withdrawing could need a reason that the organizers see.
- **May an organizer remove a post that's been picked up?** Today no, and recording the pickup erases its reports. So an unsuitable title or photo can stay in its askers' lists, and open to any neighbor with the link. A removal could hide the post and keep the gift.
- **Should reports outlast a withdrawal?** Today they don't, so a giver who withdraws and posts afresh sheds them unread. They could wait until they're dismissed.
- **May an organizer handle reports of their own post?** Today they see who made them, and can dismiss them. That could be left to another organizer, if there's always one.
- **What should happen when a giver is disabled, or goes quiet?** Today nothing. Their posts still take requests, stars stay in their lines until each asker leaves, and whoever has an offer still sees the address and isn't warned. An organizer has to remove the posts one by one. Disabling could remove them all, and a line could expire.
- **Should an asker be told of an edit?** Today they aren't. A giver can turn a starred post into a different item before closing, or change the address during an offer. Either could send an email.
- **When should an offer's 24 hours start?** Today it's at the offer, so if mail is down for a day, someone can lose their place without hearing of it. They could start when it's emailed or seen.

### Others
- **Is a request still "open" after its post has closed?** Yes, until it's decided. So a star stays on a request while its owner waits in line, and can't count in two lines at once. They can leave the line to get it back.
- **Does the line change if someone in it receives another gift?** No. It's ranked once, by the gifts that were picked up before the closing time. So someone with few gifts can be first for several items that close together.
- **May the giver see their own pickup address?** Yes, since they have to be able to correct it. Organizers may not.
- **May the giver skip someone?** Only after offering them the item and holding it for 24 hours. Otherwise a giver could click down the line to a friend.

## Rules that always hold

### Who may see and do what
- A **visitor** can join or sign in, and sees no posts.
- A **neighbor** sees the board, posts things, asks for other people's, places their star and reports a post.
- An **asker** sees their own request and, after closing, the whole line without the other people's names or notes.
- A **giver** sees who has asked and what they wrote. They see stars and gift counts only after closing. Only they can edit or withdraw their post, offer the item and record its pickup.
- An **organizer** is a neighbor who can also read reports, remove posts, and invite or disable neighbors.
- An **admin** is an organizer who also gives out roles.

### Asking
- Nobody posts, asks or places a star in someone else's name.
- Nobody asks for their own item, or twice for the same one.
- Once the closing time has come, no request is added, changed or starred. Setting the clock back doesn't reopen a post that's been ranked.
- A post closes between an hour and 30 days after it's posted.
- A post's closing time never changes. Its description and photo can be edited only until then.
- My star is on at most one open request at a time.

### Ranking
- The line has everyone who asked, and nobody else.
- It goes by star, then by fewest gifts received, then by who asked first.
- It's made only once the closing time has come, and its order never changes.

### Handing over
- An item is offered to one person at a time, and always to the first who is still in line.
- I lose my place only if I give it up, or if I've had the offer for 24 hours and the giver moves on.
- Only the person who has the offer can be recorded as picking the item up. That counts as one gift, from the moment that the giver records it.
- Apart from the giver, only the neighbor who has the offer right now sees the pickup address.
- Only an organizer removes a post.
- A post that's been picked up, withdrawn or removed stays that way.

### What's kept
- A post has a pickup address until it's finished. Its address and messages are erased then.
- Until then, nobody edits or erases a message, and only an organizer dismisses a report.

## Other rules
- The giver and whoever has the offer can message each other while it lasts, up to 100 times each. Nobody else reads those messages.
- A giver can withdraw a post at any time before its pickup.
- An item with nobody left in line can be posted again. That withdraws the old post, and the new one starts with no requests. Any reports that are waiting move to it.
- Asking for a post, keeping it and removing it are stopped once if its words or photo have just changed.
- A post can be reported or removed until it's finished. Only organizers see who reported it.
- A removed or withdrawn post is seen only by its giver and the organizers. Those who asked keep a withdrawn post's title in their list, and the email that ends an offer has the title in either case.
- Disabling an account leaves its posts and requests. An organizer can remove the posts, and a giver can move on from the requests.
- A neighbor can make 300 posts in any 30 days, counting those that are finished or posted again.
- A search has up to 200 characters, and finds the posts that have all of its words.
- A post has at most one photo. The page shrinks it and drops its location before sending it, and its form can't be sent until that's done. Each neighbor has room for 300 MB of them.
- A giver is emailed when their post closes or is removed, and when their offer is turned down. An asker is emailed when they get an offer or lose it. Both are emailed about messages, but not about one that follows the same sender's within 15 minutes. If an email about an offer or a message is held up until that offer has ended, it isn't sent.
