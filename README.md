# Free to a Good Home

This is a web app on which neighbors give away things that they no longer want. Each item goes to someone who needs it or has received little, however late they saw the post.

A giver posts an item with a closing time, and others ask for it until then. Everyone has one star to put on the request that matters most. At closing, the askers form a line, ranked by star, then by fewest gifts, then by who asked first. A *gift* is an item that you've picked up, or an offer that you hold. The giver offers the item down that line, singly or with Offer everything, and records its pickup. Organizers deal with reported posts, and strike out pickups that didn't happen. [NOTES.md](NOTES.md) has the rules in full.

## Giving something away
In this example, Ann gives Bo a lamp. **It takes just over an hour,** since no post can close sooner.

1. Start the server from this folder, and open http://127.0.0.1:8080 once it prints `ready 8080`. It saves its data in data/.

       stet run

2. Press **Create an account**. Enter `ann@example.com`, `Ann` and `a-password`, and press **Join**. The server prints its mail instead of sending it, so look in the terminal for "Your code to join". Enter the code from the next line, and press **Join** again.
3. Press **Give something**. Enter `Lamp` as what it is, and `12 Elm Street` as the pickup address. Set the closing time, with its date, to an hour and five minutes from now, and press **Post it**.
4. In a private window, join in the same way as `bo@example.com` and `Bo`. Open **Lamp**, press **Ask for this**, and then **Put my star here**.
5. Wait until the post closes. Ann's window then says "Bo is next in line".
6. As Ann, press **Offer it to Bo**. His window now shows the address, and the two can arrange a time by message.
7. As Ann, press **Record the pickup**, and then **Yes, they did**. The post says "It found a good home", and Bo's **My requests** shows one gift received.

To add an admin, who can organize and can appoint other organizers on the People screen, start the server like this:

    ADMIN_EMAIL=you@example.com ADMIN_PASSWORD=a-long-password stet run

## What's proved
The proofs are about the server, and not the screens. They trust Stet's store, its sign-in, the clock and each account's role, and say nothing of a call that panics or runs out of time, memory or disk. These are the main results, and the claims beside the code add finer ones.

**Every change to the saved data keeps these rules.**
- Your star never counts in two lines at once, and can't move while it counts in one.
- No request changes after closing. A line has everyone who asked and nobody else, with their real stars, in order of star, fewest gifts and earliest request.
- Only the giver makes an offer, and only to the first person still waiting. It ends only if its holder is out of the line or the post is finished.
- You lose your place only by giving it up, or when the giver moves on after 24 hours. Only you can rejoin, and only if you left while waiting.
- Only the giver records a pickup, and only by whoever has the offer. It stays on record, and only an organizer who isn't its recipient can strike it out.
- Only the giver edits or withdraws a post, and only an organizer removes one or ends a report. Reports follow an item that's posted again.
- A post's closing time never changes. A finished post stays finished, and has no address or messages, though copies can remain in the store's log and in backups. An edited address is also kept for a day, in case the edit is sent again.

**The main steps do just what they should.**
- Your gifts are exactly the offers that you hold and your pickups that aren't struck out.
- The step that makes an offer succeeds only if nobody still waiting outranks that person at that moment.
- If Offer everything succeeds, it makes exactly the offers that were confirmed.
- Rejoining only puts you back, with any star that you had there, and gives nobody an address.
- The step that removes a disabled giver's posts takes all of their unfinished ones, and no others.

**Secrets are kept.**
- The address is shown only to the giver and to whoever has the offer, and messages only to the two people in their offer. No list, job or email can read either.
- A line goes only to its giver and those in it, and an asker sees no name or note there but their own.
- A withdrawn or removed post's page goes only to its giver and the organizers. On a post's page, only they and the recipient see why a pickup was struck out.
- No query's reply hints at an address, a message or a report that you may not see, or at someone else's star until a line shows it. This leaves out timing, calls that change something, your own conversation and the organizers' list of people.

**These valid steps aren't refused.**
- The closing step ranks a post whose time has come.
- A giver can record the pickup by an offer's holder, or move on after 24 hours.
- You can rejoin an unfinished post's line that you're recorded as leaving while waiting, unless the star that you had there is on another open request.
- An organizer can strike out anyone else's pickup, once.

## What's only checked or tested
Three rules aren't proved, but are checked before each change is saved. Nobody makes over 300 posts in 30 days. Offers that are made together go in Offer everything's order, each with true counts. A new photo fits in 1,200 pixels, going by its headers.

The following are only tested.
- A plain model of the rules is played against the server, at random and at every stage of a post. That tests that valid steps are accepted and take effect, that Offer everything works out the right list, and that each list agrees about who is next.
- Scenes run the real page and server on a simulated network and clock. They test the screens, emails, photos, roles and Organize's lists, and that posts close on time. They also try races, lost replies and crashes.
- Some scenes are played twice with only a secret changed, to test that no route gives it away. They cover addresses, messages, stars, notes, reports, email addresses, strike-outs and what makes up someone's gifts. Each skips a few writes, which it names when it runs, and none tries a password reset.
- It's only tested that the address shown is the one that was entered, that names and senders are right, that a hidden post stays out of lists, and that an account is disabled and its posts removed together or not at all.
- Scripts run the built server, to test that a flood doesn't stop organizers, and that your last choice of photo wins.

## Limits
- **A photo** is a PNG, JPEG, GIF or WebP of up to 3 MB, and at most 1,200 pixels wide and high. The page shrinks a larger one to fit.
- **Disabling an account** is refused, with nothing changed, if its unfinished posts have over about 900,000 reports between them. Remove some of those posts first. With 21,000 reports it takes 0.2 s, and with 300,000 about 2 s, during which other changes wait.
- **One change has to fit in 64 MiB.** By estimate, a disabling reaches that at some 7,000 of the longest posts, all unfinished, and some then have to be removed first. Offer everything reaches it sooner if the lines are long, and some then have to be offered singly.
- **Keep** is refused if the reports that it dismisses come to over 2 MB, which is about 1,200 of the longest. Remove still works.
- **Reported** shows ten posts at a time, each with all of its reports. Organize doesn't open if those ten have over about 60,000 of the longest reports. They can still be removed from their own pages, or by disabling their giver.
- **All posts** goes through every post that was ever made. With 90,000 of the longest it opens in 0.2 s, and a search or a sort takes up to 2 s. By estimate, searching and sorting by Item or Giver stop working at about 300,000, and the list itself at about a million. Reported doesn't depend on it.
- **The board's search** takes 2 s with 30,000 of the longest posts open, and by estimate is refused past 150,000. The board itself still opens.

## Risks that remain
The rules permit each of these.

- **Anyone can join.** A second account brings a second star and no gifts, and many accounts can bury the board in posts, or the organizers in reports. Organizers can disable them, or share/joining.stet can make the board invitation-only.
- **Names aren't unique.** Organizers can't tell which of two accounts with the same name made a post.
- **Organizers are trusted.** They see who reported their own post, and can dismiss that. They can strike out a friend's real pickup. A strike-out or a removal can't be undone, so disabling the wrong account ends its posts for good.
- **A disabled account's reports stay,** so each of those posts needs its own Keep. An offer can still go to it, and the giver then has to wait 24 hours to move on.
- **A giver can record a pickup that didn't happen.** It counts until an organizer strikes it out, and offers that were made meanwhile stand. If the post has been removed, its recipient can't report it.
- **A giver can withdraw after seeing the line,** and post the same thing afresh until they like who's first. Removing a withdrawn post doesn't remove a newer one of the same item.
- **A giver chooses when to offer.** They can wait for a line to move their way, or offer their items in an order that suits a friend.
- **A giver can go quiet.** Stars then stay in their lines until each asker leaves. Whoever has the offer still sees the address, and has it counted as a gift until they pass. So it is with accounts that were disabled before disabling removed posts. An organizer can remove such posts.
- **A post can change without a word.** Until closing, a giver can turn a starred post into a different item.
- **Leaving a line costs nothing.** Someone can step out until a friend behind them has the offer, or use their star on another post, and then come back with it. Nobody is emailed, so a giver may not notice that an item is wanted again.
- **A total can give a hint.** Someone who sees a count of gifts change just as a post is offered can guess that the two go together. A count that drops may hint at a strike-out.
- **Mail can be late.** An offer's 24 hours run while it's down, so someone can lose their place, or go to an old address, without hearing of it.
- **Mail can be too much or too little.** Every change of address emails the offer's holder, without limit, while a long run of messages, each within 15 minutes of the last, sends one email.
- **Room for photos runs out.** Each giver has 300 MB, and their finished posts' photos use that up for good.
- **A photo can give its location away.** It's the page that drops that, so a file that's uploaded by other means is served as it came.

## Putting it online
Stet's pages are experimental, and this one has only been tested in Chromium, so try it in your neighbors' browsers first.

Run `stet release --target x86_64-linux-gnu`, copy everything in out/ to the server, and run out/main with these settings.
- HOST=0.0.0.0 serves other machines, and PORT is 8080 by default. HOSTS lists the names that people call it by, separated by commas. It refuses any other, apart from an IP address or a local name such as localhost.
- STET_BEHIND_PROXY=https says that a proxy in front of it handles TLS. With no proxy, set it to `none`. Passwords and cookies then travel unencrypted.
- DATA is the folder that it saves in, on a disk that lasts. After the first start, set DATA_THERE=1, so that it won't start empty if that disk is missing.
- ADMIN_EMAIL and ADMIN_PASSWORD add an admin. Use your own email address, since its mail can reset the password. If no admin can sign in, a new one adds another. Any admin can demote or disable another.
- SMTP is the mail relay's HOST:PORT, and SMTP_LOGIN is user:password@HOST if it needs a login. MAIL_FROM is the sender, and SITE_URL is where a mail's links lead.

To back it up, stop the server, copy the whole DATA folder with `cp -a`, and start it again. Never copy it while the server is running. To restore it, start the server with DATA set to that copy. If you have Stet's extra tools, which are a separate download, `stet deploy docker` writes a Dockerfile and a backup program, which is run as `out/backup --from FOLDER --to NEW_FOLDER`.

## Working on it
The server is in src/, the screens are in site/src/, and share/ has the types that both use. Start reading at src/post.stet, src/ranking.stet and src/state.stet, and see [AGENTS.md](AGENTS.md) for where things go. `stet run --watch` follows your edits, on port 8081. A change has to pass both of these:

    stet prove --thorough
    stet test --thorough --scripts    # needs Node 22.15 or later, Python 3.9 or later, and Chromium

The scripts in slow/ take from a minute to an hour, so run them by hand, as their first lines say.

The page uses Stet's own look and parts, but leaves out a few. A line and Offer everything's list don't use data_table, since they mustn't be sortable. The queue in uploads sends every file, and a post wants only the last. Nine categories need no combobox, a photo that's shown whole needs no zoomable, and buttons that say what they do, often on phones, need no tooltips or shortcuts.
