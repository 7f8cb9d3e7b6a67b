# Notes

## Open questions
- Should the title of a tab in the background also wait for the ball? For now it says "Your turn" at once, which shows that a run won't end the game. A browser can slow such a tab's ball by minutes, so waiting could cost a player their turn.

## Rules that always hold

### Who may see and do what
- A visitor can read how to play, create an account and sign in.
- Anyone who is signed in can host a game. Anyone who has its code can see who is gathering for it, and join until it starts.
- Only a game's players can see it. Staff and admins look after accounts, and have no special view of games.
- Only the host can start a game, call it off, or take someone else out of it, and only before it has started. Nobody is put in a game by someone else, and nobody has two seats.
- A person whom the host has removed has no seat in that game, by its code, its link or the rematch button, until the host lets them back in and they choose to join. That holds even if they left just before the removal arrived.
- Only the host sees who is being kept out, or can let them back in, and only until the game starts.
- Nobody sees my tune, or how often it has sounded, until the game ends. That holds even if I resign.

### The game
- A game starts with an empty track, and each player gets a different tune of three notes, which never changes.
- Only I can take my turn, unless my time has run out, counted from when the turn began. On it, I lay one note on a bare step, release the ball, or peck.
- A turn's deadline never moves while that turn lasts.
- A move is never taken back, and a step that has a note is never bare again.
- The ball sounds each note that it crosses, in order, and no others.
- The ball leaves a fork the way that it was pointing, and only then does the fork flip. No other fork moves.
- My tune counts only when its notes sound one after another in a single run. Bare steps don't break it. Each sounding counts, so a tune that sounds twice in one run wins.
- The first player whose tune sounds twice wins, and the game ends with that run. Of two tunes that get there in one run, the one that the ball finishes first wins, so there's never a tie.
- After eight runs in a row with no new note and no winner, the game is a draw, even if pecks are left. A peck counts as a new note.
- A game that has ended never changes.
- Once I've resigned, nothing that the others do changes that game's date or standing in my list. It says "You resigned", even if that ended it, and is dated and ordered by when I resigned. The exception is a resignation that an earlier release saved without its time, which is dated by the game's latest turn, or its end.

### The woodpecker
- The host chooses whether a game has the woodpecker. That's fixed for the game, and its rematch keeps it.
- A note changes only by a peck, made by the player whose turn it is, in a game with the woodpecker. Nobody makes more than three in a game.
- A peck is a whole turn. It changes the note on one step into a different note, whoever laid it, and moves no fork.
- A pecked note is fresh, and stays, until the ball next crosses its step and sounds it. Nobody can peck a fresh note. A laid note isn't fresh.
- A peck never changes an earlier run, or how often any tune has sounded.

### The line by "Release the ball"
- If I'm told "This run wins you the game.", and my release is accepted, I win with that run.
- The line goes only by my own tune and what every player can see, so it tells me nothing of a rival's tune.
- The line is only advice. It never moves for me, or keeps me from a move.

### The page
- Nothing shows or announces how a run ends before the ball gets there, apart from the title of a tab in the background.
- While a game is under way, no announcement gives away a rival's tune, or mine while it's covered.
- The note keys and both buttons never shift because a draw warning or the line has come, changed or gone.
- The line is in view whenever both buttons are, whichever way up a phone is held.

## Other rules that a player would notice
- A game has two to six players, who take turns in the order that they joined. The host plays, goes first, and knows no more of the tunes than anyone else.
- "Join a friend" takes a code or a game's link. It ignores everything from a `?` or `#` on, and then a final slash.
- A removal applies to that one game. Leaving by choice keeps nobody out, and a removed animal can be added again.
- Someone who is kept out is told so, even if the game is full. Once it starts, it's hidden from them as from any stranger.
- There are five notes, C, D, E, G and A, and they never run out. A tune has three different ones, so no tune is easier than another.
- Every fork starts by pointing left.
- The host chooses how long a turn may take: two minutes or three days. When that runs out, the ball is released for the player. The countdown goes by the server's clock.
- A turn's clock runs on while the server is down, so an outage can cost a player one turn. It also runs while the page is showing the runs before it.
- A move from a screen that has missed another move is refused. So is a start from one that has missed a change of players.
- A player can cover their tune on the screen. Tunes then stay covered on that device, in every game, until they uncover one.
- A player may resign at any time. Their notes stay, their turns are skipped, and their tune can't win. The last player left wins.
- The "Woodpecker" box is unticked at first. Everyone who can see such a game gathering sees "Woodpecker: 3 pecks each". Games from before the woodpecker don't have it, and a game without it shows nothing of pecks.
- A peck is refused wherever a lay would be, apart from the step being taken. After that, it's refused for the first of these: the game has no woodpecker, I have no pecks left, the step is bare, its note is fresh, or it already has that note. A refused peck costs nothing, and a time-out spends no peck.
- While I have a peck, I can pick a step whose note isn't fresh. A step that I've picked is let go once anyone lays on it or pecks it, so a planned lay never turns into a peck.
- Everyone sees and hears a peck, and whoever made it reads "You pecked…". A fresh note has a mark, and a screen reader says "fresh".
- "Players" shows everyone's pecks left, and "Pecked" beside "Laid". For someone who has resigned, "Resigned" replaces both lists of notes.
- A replay shows and plays the notes that the track had then.
- "The track is full…" is shown only when no remaining player has a peck. Until then, the ordinary warning of a draw applies. Either warning says how many runs are left, on one row under the buttons. On an upright phone it stays in view with them.
- On my turn, the line says "This run wins you the game." if releasing would win whatever tunes my rivals have. Otherwise it says "This run plays your tune." if the run would sound my tune, and otherwise there's no line.
- So a win isn't promised if some other tune would sound for the second time earlier in the run, even if it turns out to be nobody's. A tune that had already sounded twice doesn't count, since no remaining player can have it.
- The line is about the next run on the track as it stands, without a note that I've only picked. There's none while a run or a replay is rolling, or while my tune is covered.
- A screen reader gives the line with the button. It's just under the buttons, or between them where one is above the other. A peck's button keeps "from A to E" on one row.
- The host may give seats to forest animals, which the server plays. An animal knows only what a person in its seat would, and bluffs by chance.
- An animal pecks only when its tune is in no coming run, and a peck would put it in one but no lay would. The Owl then always does, and the others do unless they're bluffing.
- If only animals are left in a game, they play it out. Someone who has left 20 games to them can't host or join another until one of those ends.
- One status line, which stays on a game's screen, tells a screen reader of each move as it's shown. After a run it says who released the ball or ran out of time, and the notes in order or "Silence". Then it says whose turn it is, or gives the ending's headline and reason. A replay isn't announced.
- The tab's title says "Your turn" once the page has shown the moves before it. In the background it doesn't wait for them.
- Typing a note's letter picks it, whichever button on the game's screen was used last. It picks nothing while a dialog or a menu is open, or in a field.
- When a game ends while I have it open, the page scrolls to its headline, clear of the top bar. That happens once, after any last run has finished rolling.
- After a game, any of its players can offer a rematch, which they host. The others choose whether to join. Anyone who has a seat in it sees "Back to the rematch" on the finished game, until it starts.
- A game has one rematch on offer at a time. While that's gathering, the others can't offer another, even if it's full or its host has gone. Someone whose Join arrives just after it has started hosts a new one.
- Nobody can be in more than 20 unfinished games. The home screen lists those, and the 20 that I finished last. A game counts as finished for me once I've resigned from it.
- An account's use of the server has no other cap. Its finished games are kept for good, and its calls have no rate limit.
