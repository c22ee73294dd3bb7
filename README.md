# Free to a Good Home

A neighborhood giveaway board where each item goes to someone who needs it or has received little, however late they saw the post.

Neighbors post things, with a photo and a closing time, and others ask for them. Everyone has one star for the request that matters most. After closing, the askers are ranked by star, then fewest gifts, then who asked first. Offers count as gifts, so a line moves while it waits for one. Someone who leaves a line while waiting can rejoin it. The giver offers the item down that line, or shares out a whole clear-out with Offer everything, then arranges a time by message and records the pickup. Email tells people when it's their turn, and organizers remove unsuitable posts and strike out wrong pickups. [NOTES.md](NOTES.md) has the rules in full.

## Starting it

    ADMIN_EMAIL=you@example.com ADMIN_PASSWORD=a-long-password stet run --watch

Then open http://127.0.0.1:8081. The two settings are optional. They add an admin, who can appoint organizers on the People screen, and can demote or disable any other admin. `stet run` prints the mail that it would send, including the code to join.

    stet prove --thorough
    stet test --thorough --scripts    # needs Node 22.15 or later, Python 3.9 or later, and Chromium

Start reading at src/post.stet, src/ranking.stet, src/lines.stet and src/state.stet. src/rules.stet says how saved data may change, src/invariants.stet how its tables agree, and src/access.stet who may see it. The screens are in site/src/, and share/ has the types that both sides use.

## Limits
- **A photo** is a PNG, JPEG, GIF or WebP of up to 3 MB, and at most 1,200 pixels wide and high. The page shrinks a larger one to fit.
- **Disabling an account** is refused, with nothing changed, if its unfinished posts have over about 900,000 reports between them, as when 3,000 accounts each report 300. Remove some of those posts first, which ends their reports, and then disable it. With 21,000 reports it takes 0.2 s, and with 300,000 about 2 s, during which other changes wait.
- **A disabling has to fit in one change of 64 MiB.** By estimate, that's some 7,000 of the longest posts, or two years of one account's full share, all left unfinished. Past that, some have to be removed first. Offer everything has the same limit, and reaches it sooner if the lines are long. Past it, some have to be offered singly.
- **Keep** sends back the reports that it dismisses, and is refused if those come to over 2 MB. That's about 1,200 of the longest on one post. Remove still works.
- **Reported** shows ten posts at a time, each with all of its reports. Organize doesn't open if those ten have over about 60,000 of the longest reports, which takes 6,000 accounts. Those posts can still be removed from their own pages, or by disabling their giver on People.
- **All posts** goes through every post that was ever made. With 90,000 of the longest it opens in 0.2 s, and a search or a sort takes up to 2 s. By estimate, searching and sorting by Item or Giver stop working at about 300,000, and the list itself at about a million. Reported doesn't depend on it.
- **The board's search** takes 2 s with 30,000 of the longest posts open, and by estimate is refused past 150,000. The board itself still opens.

## Risks that remain
The rules permit each of these.

- **Anyone can join.** A second account brings a second star and no gifts, and many accounts can bury the board in posts, or the organizers in reports. Organizers can disable them, which removes their posts, or share/joining.stet can make the board invitation-only.
- **A giver can record a pickup that didn't happen.** It counts until an organizer strikes it out, and offers that were made meanwhile stand. If the post has been removed, its recipient can't report it, and has to reach an organizer some other way.
- **A giver can withdraw after seeing the line,** and post the same thing afresh until they like who's first. Removing a withdrawn post doesn't remove a newer one of the same item.
- **A giver chooses when to offer.** They can wait for a line to move their way, or offer their items singly in an order that suits a friend.
- **Leaving a line costs nothing.** Someone can step out until a friend behind them has the offer, or use their star on another post, and then come back with it. Nobody is emailed when they do, so a giver may not notice that an item is wanted again.
- **A total can give a hint.** A post's status is public, so someone who sees a count change just as a post is offered can guess that the two go together. A count that drops may likewise hint at a strike-out.
- **Organizers are trusted.** They see who reported their own post, and can dismiss that. They can strike out a friend's real pickup. A strike-out or a removal can't be undone, so disabling the wrong account ends its posts for good.
- **Names aren't unique.** Organizers can't tell which of two accounts with the same name made a post, so they may disable the wrong one.
- **A disabled account's reports and requests stay.** Each post that it reported needs its own Keep. An offer can still go to it, and the giver then has to wait 24 hours to move on.
- **Room for photos runs out.** Each neighbor has 300 MB, and the photos of their finished posts use that up for good.
- **A giver can send too much mail, or too little.** Every change of address emails the offer's holder, without limit, while a long run of messages, each within 15 minutes of the last, sends just one email.
- **A giver can go quiet.** Stars then stay in their lines until each asker leaves, and whoever has the offer still sees the address, and has it counted as a gift until they pass. So it is with accounts that were disabled before disabling removed posts. An organizer can remove those posts, or enable the account and disable it again.
- **A post can change without a word.** Until closing, a giver can turn a starred post into a different item.
- **Mail can be late.** An offer's 24 hours run while it's down, so someone can lose their place, or go to an old address, without hearing of it.
- **A photo can give its location away.** It's the page that drops that, so a giver who uploads by some other means has their file served as it came.

## What's proved
The proofs take Stet's store, its sign-in and the machine's clock on trust. They're about the server, and not the screens, and say nothing of a call that panics or runs out of time, memory or disk. They go by each account's role, and who may give out roles is only tested. A *plain neighbor* is one who isn't an organizer or an admin.

### Saved data
These hold for every change, whether a person or a job makes it, and are also checked as each one is saved.

- **Stars.** Your star never counts in two lines at once. You can put it only on your own request, before closing or as you rejoin a line that has it, and it comes back if you take that request back. From closing until that request is decided or you leave its line, it can't move.
- **Who is in a line.** It has everyone who asked, once each, and nobody else, with their real star and gift count when it was made. Its people, their stars and who asked first never change.
- **Ranking.** A line goes by star, fewest gifts and request order, in that order. It isn't made before the closing time. Only a new offer changes its saved order or counts, so a running offer and a finished post keep theirs.
- **Requests.** None is added, changed or taken back after the closing time, or once the line is made, even if the clock is set back. Each keeps the time when it was made, and its place in the order of asking.
- **Offers.** Only the giver makes one, and only to the first person who is still waiting in its line. It ends only if its holder is out of the line or its post is finished, so no change in anyone's gifts ends it or changes who sees the address.
- **Your place.** You lose it only by giving it up, or when the giver moves on 24 hours or more after offering you the item. Since rejoining was added, the record says whether you left while waiting, turned down the offer or were moved on from, and only your rejoining changes that.
- **Rejoining.** Only you put yourself back in a line, and only if you left it while waiting and its post is unfinished. If you left before rejoining was added, you're never put back. Rejoining leaves a running offer as it was, with the same holder and time.
- **Gifts.** Only the giver records a pickup, and only by whoever has the offer. Its time is when it was recorded. It's never lost or changed, even if its post is removed. Only an organizer who isn't its recipient strikes it out, and that's never undone or reworded.
- **Reports.** Only an organizer ends one. Posting an item again moves all of its reports to the new post. Withdrawing a post, recording its pickup and striking that out end none, even if an organizer does it.
- **Posts.** Only the giver edits or withdraws one, and only an organizer removes one. It closes between an hour and 30 days after it's made, and that time never changes. A finished post stays finished, though it can still be removed. A removal is never undone or reworded.
- **What's kept.** A post has an address until it's finished, and only its giver sets it. Until then its messages can't be changed or erased. A finished post has no address or messages. Copies can remain in the store's log and in backups, and an edited address is kept for a day, in case the edit is sent again.

A new release checks the rows that it starts with, and won't start if an address is missing, a finished post has an address or messages, or a star counts twice.

### Who is first
These are about the functions that count, rank, offer and rejoin.

- **Your count** has one for each post that you hold the offer of, or picked up and haven't had struck out, even if it's been removed. No other post counts, and none counts twice.
- **A line that's waiting for an offer** has its saved people and stars, in order of the counts as they are now. Any other line is as it was saved.
- **The step that makes an offer,** singly or for Offer everything, succeeds only if nobody who is still waiting outranks that person, by the counts at that moment. It saves those counts in its line, and changes no other post.
- **Confirming Offer everything,** if it succeeds, makes exactly the offers in the list that was confirmed, and changes nothing else on the board. If it fails, the store saves nothing.
- **The step that rejoins a line** puts you back, with your star if it was there at closing, and changes nothing else on the board. Nobody gains or loses any address by it, and if it's refused, nothing changes.

### Secrets
- **The address** is shown only to the giver and to whoever has the offer, and neither is refused it. Only the calls that show it, edit it and post the item again can read it, so no list, job or email can. Posting doesn't copy it into what neighbors read. That it's the address which the giver entered is only tested.
- **Messages** are shown only to the two people in an offer, who see nothing that was said about another post, or during an earlier offer. Only the calls that show and send them can read them.
- **Who has asked.** Only the giver gets a post's list of askers. Its line goes only to the giver and to those in it, whole and in its current order, and an asker sees no name or note there but their own. The giver's other screens also name whoever is next, has the offer or picked the item up. Keeping those names from other neighbors is only tested.
- **Why a pickup was struck out** is shown on its post's page to the giver and the recipient, and to no other plain neighbor. The recipient's name that goes with the button to strike it out is sent to no plain neighbor.
- **A withdrawn or removed post's page** is refused to every plain neighbor but its giver. No other post's page is refused.
- **Looking gives no hint** of an address, a message or a report that you may not see, or of where someone else's star is, apart from the stars that a closed line shows. This is proved of each query's reply or refusal, and not of its timing, or of calls that change something. It leaves out your own conversation, for which see Messages, the organizers' list of people, and two queries that read no rows. A test fails if src/privacy.stet leaves out any other.

### What's accepted
A server that refused everything would keep most of those rules. So these are proved too.

- **Closing** ranks a post whose time has come.
- **A giver is never refused** when they record a pickup by whoever has the offer, or move on after 24 hours. That the pickup is then saved, or the offer ended, is only tested.
- **You can rejoin** a line that you left while waiting, until its post is finished, unless you left before rejoining was added, or the star that you had there is now on another open request.
- **An organizer can strike out** anyone else's pickup, unless that's been done.
- **The step that removes a disabled giver's posts** takes all of their unfinished ones, with their addresses, messages and reports, and changes nothing else on the board. Past the limits above it's refused, and the account then isn't disabled.

## What's only checked or tested
- That only you or an organizer can set your name, and that nobody makes over 300 posts in 30 days, are checked as each change is saved.
- That a new photo fits in 1,200 pixels is checked on every upload, by the sizes in its headers. Reading those is only tested.
- That the counts in an offer's line are true, whichever code made the offer, and that offers made together go in Offer everything's order, are checked as each change is saved.
- Working out Offer everything's list is only tested. So are that the page confirms the list that it showed, that a list which still holds is accepted, and that all of its offers and emails follow or none, with crashes and a race. slow/largest_clear_out.py offers a full share of the longest posts to 200 neighbors, who also leave a line and rejoin it. It takes an hour, so run it by hand.
- That each screen agrees with the line about who is next and how many are ahead, and puts an offer's holder ahead of someone who has rejoined, is only tested.
- That rejoining takes a star back from a post that's still open, once its owner has been shown that, is only tested. So are the button, the warnings, the reasons for a refusal, and that leaving and rejoining send no email.
- That the other valid steps are accepted is tested against a plain model. It covers asking, starring, offering singly and all at once, messaging, passing, rejoining, moving on, picking up, withdrawing, removing, reposting, reporting, dismissing, striking out, and taking back a request or a star. It takes random steps, and also has everyone try each step at each stage. That the closing job runs on time is only tested too.
- That disabling an account takes the step that removes its posts, and that all of it happens or none, are tested, with crashes and a race. test/largest_disabling.py disables a full share of the longest posts, and test/report_flood.py one that has 21,000 reports.
- That a flood doesn't stop organizers is only tested, and so are the pages, order, filter and search of their two lists. slow/post_flood.py cleans up 30,000 of the longest posts, all reported, in Chromium. It takes two minutes, so run it by hand. The compiler also limits which functions can call `to_list` or `get_all`, which copy many rows at once.
- That your last choice of photo wins is only tested. test/photo_choices.py tries each pair of choices in Chromium, and scenes have an upload arrive late.
- That no mutation gives a secret away, and that no route gives away a note, an email address, a strike-out or what makes up someone's count, is tested by playing a scene twice and changing only the secret. For the address, that's done while the post is open, ranked, offered, unclaimed, posted again and picked up, and after the giver has moved on. Each of those tests skips a few writes, and names them when it runs. The photo upload is tried only during an offer, and a password reset not at all.
- That a withdrawn or removed post is kept out of lists and its photo is refused, that a line has the right names, and that a message has the right sender, are only tested.
- So are the limit on messages, the screens, emails and photos, and stale screens, races, lost replies and crashes.

## Stet's parts
The page uses the starter's look, data_table and its pagination, uploads, icons, avatar, dialog, toasts, tabs, menus and relative_time. It leaves out these:

- **data_table** for a line and for Offer everything's list, whose orders mustn't be sortable.
- **uploads' queue**, since it sends every file that's chosen, and a post wants only the last.
- **combobox**, since nine categories fit in a select.
- **zoomable**, since a photo is shrunk and shown whole.
- **tooltips** and **shortcuts**, since the buttons say what they do in words, and many neighbors will be on phones.

## Putting it online
Stet's pages are experimental, and `stet doc KNOWN.pages` lists their known bugs.

For a hosting service, run `stet release --verify --target x86_64-linux-gnu` and then `stet deploy docker`, which adds a Dockerfile and out/backup. Ship everything in out/, and give it these settings. `stet doc DEPLOY BACKUPS` has the rest.
- HOST=0.0.0.0 serves other machines, and PORT is 8080 by default. HOSTS lists the names that people call it by, separated by commas, such as notes.example.com or a router's nas.lan or nas.fritz.box. The server refuses any other, apart from an address or a local name such as localhost.
- STET_BEHIND_PROXY=https says that a proxy in front of it handles TLS. With no proxy, as on a local network, set it to `none`. Passwords and cookies then travel unencrypted.
- DATA is the folder that it saves in, which has to be on a disk that lasts. After the first start, set DATA_THERE=1, so that it won't start empty if that disk is missing. Back it up with `out/backup --from FOLDER --to NEW_FOLDER`, and never with cp.
- ADMIN_EMAIL and ADMIN_PASSWORD add an admin. Use an address that's yours, since its mail can reset the password. If no admin can sign in, a new address adds another.
- SMTP is the mail relay's HOST:PORT, and SMTP_LOGIN is user:password@HOST if it needs a login. MAIL_FROM is the sender's address, and SITE_URL is where a mail's links lead.
