# Forest Xylophone

A board game for two to six players, on the web. Each gets a secret tune of three notes. On your turn, lay a note on a branching wooden track, or release the ball, which sounds each note that it crosses and flips each fork that it passes. The first player whose tune sounds twice wins. If the host chooses the woodpecker, each player also gets three pecks, which change a note that's already on the track.

Invite friends by a link or a code, or play against three forest animals. There are three tracks, a game can be played live or over days, and any run can be replayed. On your turn, a line says if releasing the ball would play your tune, or is sure to win. NOTES.md has the rules in full.

It's written in Stet, and needs no settings or data to start. Its tests and `stet run --watch` need Node 22.15 or later, and a few tests need Chromium.

    stet run --watch       # serves it at http://127.0.0.1:8081, and prints the code that it would mail to a new player
    stet test --scripts    # runs the tests
    stet prove             # checks the proofs
    stet release           # writes the server, with the page in it, to out/

A built server also starts with no settings, but nobody can join until it can send mail. To try one out, set SMTP=log, and it prints each mail.

## What's proved
The proofs cover the game's rules, and what the server saves and sends. What the page then shows, and which move it sends, is only tested. They trust Stet's store and its sign-in, and don't rule out a panic, or cover data that another release saved.

**Every change that the server can save** (`State.rules`, in src/state.stet).
- Nobody is put in a game by someone else, or takes a second seat. Only the host can start a game, or take someone else out of it. Once it has started, its players are fixed.
- A person whom the host takes out is kept out, and gets no seat. Only the host can let them back in, which doesn't seat them.
- Each player starts with a different tune, which never changes.
- A player can lay, peck or release only on their own turn, and can lay only on a bare step. No move is taken back.
- Nobody moves for another person, except to release the ball once that person's whole time has run out.
- A game never gains or loses the woodpecker. Nobody pecks in a game without it, or more than three times in a game. A peck changes a note to a different one.
- A turn's deadline doesn't move while that turn lasts, even if someone else resigns. That it's two minutes or three days away is only tested.
- A resignation is saved with the time that it was made, which never changes.
- A game ends just when and how the rules below say, going by the tunes that were dealt, and never changes after that.

**The game** (share/ and src/referee.stet).
- A game starts with no notes, and every fork pointing left. Where it stands comes from making each saved move once, in order.
- Laying or pecking puts that one note on that step. A release is exactly one run, which is listed after the earlier ones. Each passes the turn to the next in line. Resigning only takes the player out of the line.
- A note changes only when it's pecked. It's then *fresh*, so nobody can peck it again, until a run crosses its step and sounds it. Nothing else makes a note fresh.
- A peck moves no fork, and changes no earlier run, or how often any tune has sounded. It counts as a new note.
- With the woodpecker, a player has three pecks, less those that they've made.
- The ball leaves each fork the way that it pointed before the run. The forks on its route then flip, and no others.
- A run's melody is the notes on its route, in order, and nothing else.
- A tune counts just where its three notes come one after another in a single run's melody, however many bare steps lie between them.
- A player who hasn't resigned wins when their tune has sounded twice. Failing that, the last player left wins. Failing that, eight runs with no new note are a draw. Nothing else ends a game.
- If two players' tunes sound for the second time in one run, the one that the ball finishes first wins. They can't tie.

**The line by "Release the ball"** (share/forecast.stet and src/referee.stet). Which line fits a game and a tune is proved. Its wording, and when it's shown, are only tested.
- If it says that the run wins, then releasing the ball on that turn wins the game, whatever the rivals' tunes are.
- It says so just when my tune would be the first to sound for the second time in the next run. That's first of all possible tunes, even those that nobody has, so a run can win without being promised.
- Otherwise it says that the run plays my tune, just if it would.

**Moves, and what's sent to a screen** (src/playing.stet, lobby.stet, games.stet and overview.stet).
- A move is accepted just when it's legal and its screen has missed no other move. A resignation needs only to be legal. The move is then saved as it was asked for.
- Once a game has started, its screen is refused to everyone but its players. Each is sent the saved moves and ending, whether there's a woodpecker, the turn's deadline, and the tune that they were dealt.
- A removal that's accepted keeps that person out, even if they've just left. Only the host is sent the list of those who are kept out, and only before the game starts.
- When my list has a game that I've resigned from, it's marked as resigned, and dated by my resignation if that time was saved.

**Secret tunes** (src/secrecy.stet).
- What the server sends for a game's screen or the home screen doesn't depend on anyone else's tune, except that a game's ending reveals all of its tunes.
- No tune affects the answer that a start or a move gets. Nor does one affect what's saved, apart from the tunes themselves and that game's ending.
- An animal's move doesn't depend on any tune but its own, and a time-out depends on none.
- Only the code for a game's screen, its start and its moves, and `State.rules`, can read a saved tune or make one to compare with it. The compiler checks that (see src/main.stet and package.stet).

Rivals can still learn from a player's moves, and from a run that doesn't end the game. These proofs don't cover how long a reply takes, or the log. Nor would they catch new code that compares two saved tunes, a new rule that refuses a change because of a tune, or a new route in src/playing.stet, games.stet or routes.stet that calls one which reads tunes.

## What's checked as it runs
- Only staff can set someone else's name.
- A tune has three different notes, and a game has at most six players.
- A rematch doesn't begin with someone in two seats. The proof about second seats rests on this check.

## What's only tested
- The tracks' layouts, beyond that each fork leads downhill, and that eight runs take each route twice.
- That any tune can come up, and that one player's tune doesn't predict another's.
- That the saved data and the time don't say when an animal bluffs.
- That the parts fit together. src/whole_game.tests plays 60 games of two to six on the server, beside a plain model, and 60 more with the woodpecker.
- That the lobby accepts what it should, that only "Let back in" undoes a removal, that a game starts with the players that its host saw, that the lobby and the home screen show a stranger nothing of a game that has started, and which refusal a call gets.
- That a win goes unpromised only when a tune that a rival could have would take it.
- How well the animals play, and when they peck.
- That a game gets the woodpecker just if its host chose it, or it's the rematch of one that had it.
- That the server takes an overdue turn, rematches, pasted links, the two limits of 20 games, and the home screen's totals, which games it lists and their order.
- Accounts, races, lost replies, crashes and restarts.
- All of the page, including that it shows a run as it's scored, keeps back its end until the ball gets there, and hears a note's letter. Two tests run the code for sound, but none listens to it.
- That a result comes into view, that the controls stay put, that the line shows with them, and that a draw warning does on an upright phone. Those are measured in Chromium, on six sizes of screen.
- What a screen reader is told, and that it gives away no tune. The tests read the status line beside the plain model, and none uses a real screen reader.

## Where things are
- share/ has the game itself, which both sides use: music, track, board and position.stet. forecast.stet works out the line by "Release the ball", on the page, so the server sends nothing for it. Only a game's moves are saved, and the rest is replayed from them.
- src/ is the server. state.stet has the data and its rules, access.stet says who may see and do what, and tunes.stet keeps the secrets. The `_page.tests` files drive the page against the server.
- site/ is the page, which starts in site/src/app.stet. It uses Stet's look, icons, dialog, toasts, menus and shortcuts. It leaves extra/data_table, since its lists are short and have no columns to sort, and extra/zoomable, since a whole track fits on a phone.
- After changing a saved type, run `stet accept`.

## Accounts
Anyone can join, with a code that's mailed to their address, unless share/joining.stet says otherwise. Invitations and forgotten passwords go by mail too. Playing needs no admin. If there are any, they give roles, and can demote or disable each other. Staff can invite members and disable them. Neither can see other people's games.

## Putting it online
Stet's pages are experimental, and `stet doc KNOWN.pages` lists their known bugs.

For a hosting service, run `stet release --verify --target x86_64-linux-gnu` and then `stet deploy docker`, which adds a Dockerfile and out/backup. Ship everything in out/, and give it these settings. `stet doc DEPLOY BACKUPS` has the rest.
- HOST=0.0.0.0 serves other machines, and PORT is 8080 by default. HOSTS lists the names that people call it by, separated by commas, such as notes.example.com or a router's nas.lan or nas.fritz.box. The server refuses any other, apart from an address or a local name such as localhost.
- STET_BEHIND_PROXY=https says that a proxy in front of it handles TLS. With no proxy, as on a local network, set it to `none`. Passwords and cookies then travel unencrypted.
- DATA is the folder that it saves in, which has to be on a disk that lasts. After the first start, set DATA_THERE=1, so that it won't start empty if that disk is missing. Back it up with `out/backup --from FOLDER --to NEW_FOLDER`, and never with cp.
- ADMIN_EMAIL and ADMIN_PASSWORD add an admin. Use an address that's yours, since its mail can reset the password. If no admin can sign in, a new address adds another.
- SMTP is the mail relay's HOST:PORT, and SMTP_LOGIN is user:password@HOST if it needs a login. MAIL_FROM is the sender's address, and SITE_URL is where a mail's links lead.

Whoever runs a server should also know these.
- Clocks run on through an outage. If a turn runs out meanwhile, the ball is released for that player once the server is back, and the next player gets their whole time.
- Finished games stay in memory for good, and one account can make about 20,000 a day.
- An account's calls have no rate limit.
- An older release won't start on data that uses a field which it doesn't have, such as a removal, a resignation's time or the woodpecker. Back up before an upgrade, and see `stet doc STORE-MIGRATIONS.back`.
