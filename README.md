# Forest Xylophone

Forest Xylophone is a board game on the web, for two to six players. You can play it with friends, live or over several days, or alone against three forest animals.

Each player gets a secret tune of three notes. On your turn, you either lay a note on a branching wooden track or release the ball. The ball sounds each note that it crosses and flips each fork that it passes, so the next run goes another way. The first player whose tune sounds twice wins. If the host chooses the woodpecker, each player also gets three pecks, which change a note that's already on the track.

## Playing a first game
You need Stet, and Node 22.15 or later. The game needs no settings or data.

1. Start the server from this folder, and leave it running. It saves accounts and games in data/.

       stet run --watch

2. When it prints `Open http://127.0.0.1:8081`, open that address and press "Create an account". Enter `ann@example.com` as the email, `Ann` as the name and `a-password` as the password, and press "Join".
3. This server sends no mail, and prints it in the terminal instead. Your code will differ from this one. Type it in the "Code" field, and press "Join" again.

       mail: not sent, to "ann@example.com": "Your code to join"
       mail:   r5q3-cctg-rjwu

4. Under "Host a game", choose "Sapling", which is the smallest of the three tracks, and press "Set up the track".
5. Press "Add Owl", and then "Start the game". Your secret tune appears, and it's your turn.
6. Press the note C, then step 15 at the bottom right of the track, and then "Lay C on step 15". The Owl lays a note two seconds later.
7. Press "Release the ball". It follows the dotted line, and "Melodies" then lists what it played. You can press any run there to watch it again.
8. Play on, and try to lay your three notes in order along one route. Bare steps between them don't matter, but any other note does. "Coming runs" shows what each route would play. On your turn, a line by "Release the ball" says if the next run would play your tune, or is sure to win. That line is called the *forecast*.

The game ends when a tune has sounded twice, and everyone's tunes are then shown. To play with friends, host a game and send them its link or its code before you start it. They can reach it once the server is online (see "Putting it online"). "How to play", in the top bar, explains the game, and NOTES.md has the finer rules.

A screen reader is told of each move as it's shown. If an animal moves while the ball is rolling, its announcement can follow the run's within about 0.3 seconds, so a reader that interrupts itself may cut the run's short.

## What's proved
A proof holds for every input, where a test tries only some. The proofs cover the game's rules, and what the server saves and sends. What the page then shows, and which move it sends, is only tested. The proofs trust Stet's store and its sign-in, and don't rule out a panic, or cover data that another release saved.

**Every change that the server can save keeps these rules** (`State.rules`, in src/state.stet).
- Nobody is put in a game by someone else, or takes a second seat. Only the host can start a game, or take someone else out of it. Once it has started, its players are fixed.
- A person whom the host takes out is kept out, and gets no seat. Only the host can let them back in, which doesn't seat them.
- Each player starts with a different tune, which never changes.
- A player can lay, peck or release only on their own turn, and can lay only on a bare step. No move is taken back.
- Nobody moves for another person, except to release the ball once that person's whole time has run out.
- A game never gains or loses the woodpecker. Nobody pecks in a game without it, or more than three times in a game. A peck changes a note to a different one.
- A turn's deadline doesn't move while that turn lasts, even if someone else resigns. That it's two minutes or three days away is only tested.
- A resignation is saved with the time that it was made, which never changes.
- A game ends just when and how the rules below say, going by the tunes that were dealt, and never changes after that.

**The game goes by these rules** (share/ and src/referee.stet).
- A game starts with no notes, and every fork pointing left. Where it stands comes from making each saved move once, in order.
- Laying or pecking puts that one note on that step. A release is exactly one run, which is listed after the earlier ones. Each passes the turn to the next in line. Resigning only takes the player out of the line.
- A note changes only when it's pecked. It's then *fresh*, so nobody can peck it again, until a run crosses its step and sounds it. Nothing else makes a note fresh.
- A peck moves no fork, and changes no earlier run, or how often any tune has sounded. It counts as a new note.
- With the woodpecker, a player has three pecks, less those that they've made.
- The ball leaves each fork the way that it pointed before the run. The forks on its route then flip, and no others.
- A run's melody is the notes on its route, in order, and nothing else.
- A tune counts just where its three notes come one after another in a single run's melody, however many bare steps lie between them.
- A player who hasn't resigned wins when their tune has sounded twice. Failing that, the last player left wins. Failing that, eight runs with no new note are a draw. Nothing else ends a game.
- If two players' tunes sound for the second time in one run, the one that the ball finishes first wins. They can't tie.

**The forecast can be trusted** (share/forecast.stet and src/referee.stet). Which forecast fits a game and a tune is proved. Its wording, and when it's shown, are only tested.
- If it says that the run wins, then releasing the ball on that turn wins the game, whatever the rivals' tunes are.
- It says so just when my tune would be the first to sound for the second time in the next run. That's first of all possible tunes, even those that nobody has, so a run can win without being promised.
- Otherwise it says that the run plays my tune, just if it would.

**The server takes the right moves, and sends the right game** (src/playing.stet, lobby.stet, games.stet and overview.stet).
- A move is accepted just when it's legal and its screen has missed no other move. A resignation needs only to be legal. The move is then saved as it was asked for.
- Once a game has started, its screen is refused to everyone but its players. Each is sent the saved moves and ending, whether there's a woodpecker, the turn's deadline, and the tune that they were dealt.
- A removal that's accepted keeps that person out, even if they've just left. Only the host is sent the list of those who are kept out, and only before the game starts.
- When my list has a game that I've resigned from, it's marked as resigned, and dated by my resignation if that time was saved.

**Tunes stay secret** (src/secrecy.stet).
- What the server sends for a game's screen or the home screen doesn't depend on anyone else's tune, except that a game's ending reveals all of its tunes.
- No tune affects the answer that a start or a move gets. Nor does one affect what's saved, apart from the tunes themselves and that game's ending.
- An animal's move doesn't depend on any tune but its own, and a time-out depends on none.
- Only the code for a game's screen, its start and its moves, and `State.rules`, can read a saved tune or make one to compare with it. The compiler checks that (see src/main.stet and package.stet).

Rivals can still learn from a player's moves, and from a run that doesn't end the game. These proofs don't cover how long a reply takes, or the log. Nor would they catch new code that compares two saved tunes, a new rule that refuses a change because of a tune, or a new route in src/playing.stet, games.stet or routes.stet that calls one which reads tunes.

## What's checked as it runs
- Only staff can set someone else's name.
- A tune has three different notes, and a game has at most six players.
- A rematch doesn't begin with someone in two seats. The proof about second seats rests on this check.

## What's only tested
- Tests check the tracks' layouts, and that eight runs take each route twice. All that's proved of them is that each fork starts by pointing left, and leads downhill.
- Tests check that any tune can come up, that one player's tune doesn't predict another's, and that the saved data and the time don't say when an animal bluffs.
- To check that the parts fit together, src/whole_game.tests plays 60 games of two to six on the server, beside a plain model, and 60 more with the woodpecker.
- Tests check that the lobby accepts what it should, that only "Let back in" undoes a removal, and that a game starts with the players that its host saw. They also check which refusal a call gets, and that the lobby and the home screen show a stranger nothing of a game that has started.
- Tests check that a win goes unpromised only when a tune that a rival could have would take it.
- Tests check how well the animals play, and when they peck.
- Tests check that a game gets the woodpecker just if its host chose it, or it's the rematch of one that had it.
- Tests check that the server takes an overdue turn. They cover rematches, pasted links and the two limits of 20 games, and the home screen's totals, which games it lists and their order.
- Tests cover accounts, races, lost replies, crashes and restarts.
- All of the page is only tested. That includes that it shows a run as it's scored, keeps back its end until the ball gets there, hides a tune that's covered, and hears a note's letter. Some tests run the code for sound, but none listens to it.
- Tests in Chromium measure that a result comes into view, that the controls stay put, that the forecast shows with them, and that a draw warning does on an upright phone. They use seven sizes of screen.
- Tests compare what a screen reader is told with the plain model, and check that it gives away no tune. None uses a real screen reader.

## Working on it
The program is written in Stet. Its tests need Node too, and some of them need Chromium.

    stet test --scripts    # runs the tests
    stet prove             # checks the proofs
    stet accept            # records a saved type, after you've changed one

- share/ has the game itself, which both sides use. Only a game's moves are saved, and position.stet replays the rest from them. The page works out the forecast with forecast.stet, so the server sends nothing for it.
- src/ is the server. state.stet has the data and lists its rules, which game_rules.stet spells out. access.stet says who may see and do what, and tunes.stet keeps the secrets.
- site/ is the page, which starts in site/src/app.stet. A game's screen starts in game_screen.stet. There, playback.stet says how much of the game has been shown, plan.stet what a player's picks come to, and wording.stet how moves and endings are put into words.
- The page uses Stet's look, icons, dialog, toasts, menus and shortcuts. It leaves extra/data_table, since its lists are short and have no columns to sort, and extra/zoomable, since a whole track fits on a phone.
- The `_page.tests` files in src/ drive the page against the server, with one file to a subject. src/helpers/ has the helpers for games that the tests share, and the plain model.

## Accounts
Anyone can join, with a code that's mailed to their address, unless share/joining.stet says otherwise. Invitations and forgotten passwords go by mail too. Playing needs no admin. If there are any, they give roles, and can demote or disable each other. Staff can invite members and disable them. Neither can see other people's games.

## Putting it online
Stet's pages are experimental, and `stet doc KNOWN.pages` lists their known bugs.

`stet release` writes the server, with the page in it, to out/. That starts with no settings, but nobody can join until it can send mail. To try it out, set SMTP=log, and it prints each mail.

For a hosting service, run `stet release --verify --target x86_64-linux-gnu` and then `stet deploy docker`, which adds a Dockerfile and out/backup. Ship everything in out/, and give it these settings. `stet doc DEPLOY BACKUPS` has the rest.
- HOST=0.0.0.0 serves other machines, and PORT is 8080 by default. HOSTS lists the names that people call it by, separated by commas, such as notes.example.com or a router's nas.lan or nas.fritz.box. The server refuses any other, apart from an address or a local name such as localhost.
- STET_BEHIND_PROXY=https says that a proxy in front of it handles TLS. With no proxy, as on a local network, set it to `none`. Passwords and cookies then travel unencrypted.
- DATA is the folder that it saves in, which has to be on a disk that lasts. After the first start, set DATA_THERE=1, so that it won't start empty if that disk is missing. Back it up with `out/backup --from FOLDER --to NEW_FOLDER`, and never with cp.
- ADMIN_EMAIL and ADMIN_PASSWORD add an admin. Use an address that's yours, since its mail can reset the password. If no admin can sign in, a new address adds another.
- SMTP is the mail relay's HOST:PORT, and SMTP_LOGIN is user:password@HOST if it needs a login. MAIL_FROM is the sender's address, and SITE_URL is where a mail's links lead.

Whoever runs a server should also know these.
- Clocks run on through an outage. If a turn runs out meanwhile, the ball is released for that player once the server is back, and the next player gets their whole time.
- Finished games stay in memory for good, at 1 or 2 KB each for the shortest. One account can make tens of thousands in a minute or two.
- Nothing limits how fast an account calls, but there's a limit on its changes in a day. The page sends each change with an Idempotency-Key, and after 100,000 keys in a day the account's changes are refused with 429. That's 25,000 of the shortest games, or about 33,000 rematches. A script that leaves the key out isn't counted, so it can fill the server's memory.
- An older release won't start on data that uses a field which it doesn't have, such as a removal, a resignation's time or the woodpecker. Back up before an upgrade, and see `stet doc STORE-MIGRATIONS.back`.
