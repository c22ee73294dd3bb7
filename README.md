# Free to a Good Home

A neighborhood giveaway board where each item goes to someone who needs it or has received little, however late they saw the post.

Neighbors post things, with a photo and a closing time, and others ask for them. Everyone has one star for the request that matters most. At closing, the askers are ranked by star, then fewest gifts received, then who asked first. The giver offers the item down that line, arranges a time by message, and records the pickup. Email tells people when it's their turn, and organizers remove unsuitable posts. [NOTES.md](NOTES.md) has the rules in full.

## Starting it

    ADMIN_EMAIL=you@example.com ADMIN_PASSWORD=a-long-password stet run --watch

Then open http://127.0.0.1:8081. The two settings are optional. They add an admin, who can appoint organizers on the People screen, and can demote or disable any other admin. `stet run` prints the mail that it would send, including the code to join.

    stet prove --thorough
    stet test --thorough --scripts    # needs Node 22.15 or later, and Chromium

Start reading at src/post.stet, src/ranking.stet and src/state.stet. src/rules.stet says how saved data may change, and src/access.stet who may see it. The screens are in site/src/, and share/ has the types that both sides use.

## What's proved
These hold for every mutation and job, taking Stet's store and sign-in on trust.

- **Stars.** The store has room for one star per person. You can put it only on your own request, before closing. From closing until that request is decided, it can't move.
- **Ranking.** A line goes by the stars, gift counts and request order that it records, in that order. It isn't made before the closing time, and it never changes. No request is added, changed or taken back after that time, and none jumps ahead of an earlier one.
- **Offers.** Only the giver makes one, and only to the first who is still in line. You leave a line only by passing, or when the giver moves on after 24 hours. Only whoever has the offer can be recorded as picking the item up.
- **The address.** The query that shows it answers only the giver and whoever has the offer. Only two functions, those for addresses and for messages, can open a private row.
- **Posts.** Only the giver edits or withdraws one, and only an organizer removes one. Its closing time never changes, and a finished post stays finished.

## What's only checked or tested
- That a line has every asker, with their real star and gift count, is checked each time that one is saved. Counting the gifts is only tested, and so is that a post closes on time.
- That no other route gives away an address, a message, a note, a report or a star is tested by playing each scene with and without the secret. Those tests skip a few writes, such as the photo upload, and name them when they run.
- Asking, starring, ranking, offering and picking up are compared with a plain model, on random steps.
- The screens, emails and photos are only tested, as are stale screens, races, lost replies and crashes.

It's the page that drops a photo's location. A giver who uploads by some other means has their file served as it came.

## Stet's parts
The page uses the starter's look, data_table and its pagination, uploads, icons, avatar, dialog, toasts, tabs, menus and relative_time. It leaves out these:

- **data_table** for a line, whose order mustn't be sortable.
- **combobox**, since nine categories fit in a select.
- **zoomable**, since a photo is shrunk and shown whole.
- **tooltips** and **shortcuts**, since the buttons say what they do in words, and many neighbors will be on phones.

## Putting it online
Stet's pages are experimental, and `stet doc KNOWN.pages` lists their known bugs.

For a hosting service, run `stet release --verify --target x86_64-linux-gnu` and then `stet deploy docker`, which adds a Dockerfile and out/backup. Ship everything in out/, and give it these settings. `stet doc DEPLOY BACKUPS` has the rest.
- HOST=0.0.0.0 serves other machines, and PORT is 8080 by default. HOSTS lists the names that people call it by, separated by commas, such as notes.example.com or a router's nas.lan or nas.fritz.box. The server refuses any other, apart from an address or a local name such as localhost.
- STET_BEHIND_PROXY=https says that a proxy in front of it handles TLS. With no proxy, as on a local network, set it to `none`. Passwords and cookies then travel unencrypted.
- DATA is the folder that it saves in, which has to be on a disk that lasts. After the first start, set DATA_THERE=1, so that it won't start empty if that disk is missing. Back it up with `out/backup --from FOLDER --to NEW_FOLDER`, and never with cp.
- ADMIN_EMAIL and ADMIN_PASSWORD add an admin. Use an address that's yours, since its mail can reset the password. If no admin can sign in, a new address adds another.
- SMTP is the mail relay's HOST:PORT, and SMTP_LOGIN is user:password@HOST if it needs a login. MAIL_FROM is the sender's address, and SITE_URL is where a mail's links lead.
