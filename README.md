# Forest Xylophone

A board game for two to six players, on the web. Each gets a secret tune of three notes. On your turn, lay a note on a branching wooden track, or release the ball, which sounds each note that it crosses and flips each fork that it passes. The first player whose tune sounds twice wins.

Invite friends by a link or a code, or play against three forest animals. There are three tracks, a game can be played live or over days, and any run can be replayed. NOTES.md has the rules in full.

It's written in Stet, and needs no settings or data to start. Its tests and `stet run --watch` need Node 22.15 or later, and a few tests need Chromium.

    stet run --watch       # serves it at http://127.0.0.1:8081, and prints the code that it would mail to a new player
    stet test --scripts    # runs the tests
    stet prove             # checks the proofs
    stet release           # writes the server, with the page in it, to out/

A built server also starts with no settings, but nobody can join until it can send mail. To try one out, set SMTP=log, and it prints each mail.

## What's proved
These hold for every change that the server can save (`State.rules`, in src/state.stet):
- Nobody is put in a game by someone else. Only the host can start it, or take someone else out, and once it has started its players are fixed.
- A note is laid or the ball released only on that player's turn, and a note only on a bare step. A move is its player's own, unless they're an animal or their time has run out. No move is taken back.
- A tune never changes once it's dealt.
- A game ends just when and how the referee says, and never changes after that.

These hold for the functions that decide:
- The ball leaves each fork the way that it pointed before the run. The forks on its route then flip, and no others.
- No move disturbs a note that has been laid.
- A tune counts only where its three notes come one after another in a single run's melody.
- If a remaining player's tune has sounded twice, the referee names such a player, and nobody wins by a tune that hasn't.
- What the server sends for a game's screen or the home screen doesn't depend on anyone else's dealt tune. The exception is the copy that's saved with a game's ending.
- A game that has started is refused to everyone but its players, by the function that the routes get it from.

## What's only tested
- The tracks' layouts, and that a run's melody is the notes on its route.
- The order of turns, replaying a game from its moves, and when a game is drawn.
- That the referee is given each player's own tune, and which of two tunes got there first in one run.
- That the players get different tunes.
- That each route turns strangers away, and the replies and refusals that moves get.
- The animals' play, time limits, rematches, and the lists and totals on the home screen.
- Races, lost replies, crashes and restarts.
- All of the page. One test runs the code for sound, but none listens to it.

## Where things are
- share/ has the game itself, which both sides use: music, track, board and position.stet. Only a game's moves are saved, and the rest is replayed from them.
- src/ is the server. state.stet has the data and its rules, access.stet says who may see and do what, and tunes.stet keeps the secrets. The `_page.tests` files drive the page against the server.
- site/ is the page, which starts in site/src/app.stet. It uses Stet's look, icons, dialog, toasts, menus and shortcuts. It leaves extra/data_table, since its lists are short and have no columns to sort, and extra/zoomable, since a whole track fits on a phone.
- After changing a saved type, run `stet accept`.

## Accounts
Anyone can join, with a code that's mailed to their address, unless share/joining.stet says otherwise. Invitations and forgotten passwords go by mail too. Playing needs no admin. If there are any, they give roles, and can demote or disable each other. Staff can invite members and disable them. Neither can see other people's games.

## Putting it online
Stet's pages are experimental, and `stet doc KNOWN.pages` lists their known bugs.

For a hosting service, run `stet release --verify --target x86_64-linux-gnu` and then `stet deploy docker`, which adds a Dockerfile and out/backup. Ship everything in out/, and give it these settings. `stet doc DEPLOY BACKUPS` has the rest.
- HOST=0.0.0.0 serves other machines, and PORT is 8080 by default. HOSTS lists the names that people call it by, separated by commas, such as notes.example.com or a router's nas.lan or nas.fritz.box. The server refuses any other, apart from an address or a local name such as localhost.
- STET_BEHIND_PROXY=https says that a proxy in front of it handles TLS. With no proxy, as on a local network, set it to `none`. Passwords and cookies then travel unencrypted.
- DATA is the folder that it saves in, which has to be on a disk that lasts. After the first start, set DATA_THERE=1, so that it won't start empty if that disk is missing. Back it up with `out/backup --from FOLDER --to NEW_FOLDER`, and never with cp.
- ADMIN_EMAIL and ADMIN_PASSWORD add an admin. Use an address that's yours, since its mail can reset the password. If no admin can sign in, a new address adds another.
- SMTP is the mail relay's HOST:PORT, and SMTP_LOGIN is user:password@HOST if it needs a login. MAIL_FROM is the sender's address, and SITE_URL is where a mail's links lead.
