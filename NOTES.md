# Notes

## Rules that always hold

### Who may see and do what
- A visitor can read how to play, create an account and sign in.
- Anyone who is signed in can host a game. Anyone who has its code can see who is gathering for it, and join until it starts. After that only its players can see it, and staff and admins have no special view.
- Only the host can start a game or call it off, and only before it has started. Nobody is put in a game by someone else, and nobody has two seats.
- Only the host can remove a person, see who is kept out, or let them back in, and only until the game starts. Whoever is removed has no seat in that game, by its code, its link or the rematch button, until they're let back in and choose to join. That holds even if they had just left, or never had a seat: the page offers to remove only those who are seated, but a call can name any other account, whose name is then listed under "Kept out".
- Until a game ends, nobody else sees or is told my tune, or how often it has sounded. That holds even if I resign.

### The game
- A game starts with an empty track, and each player gets a different tune of three notes, which never changes.
- Only I can take my turn, unless my time has run out, counted from when the turn began. That deadline never moves while the turn lasts. On my turn I lay one note on a bare step, release the ball, or peck.
- A move is never taken back, and a step that has a note is never bare again.
- The ball sounds each note that it crosses, in order, and no others. It leaves a fork the way that it was pointing, and only then does the fork flip. No other fork moves.
- My tune counts only when its notes sound one after another in a single run. Bare steps don't break it. Each sounding counts, so a tune that sounds twice in one run wins.
- The first player whose tune sounds twice wins, and the game ends with that run. Of two tunes that get there in one run, the one that the ball finishes first wins, so there's never a tie.
- After eight runs in a row with no new note and no winner, the game is a draw, even if pecks are left.
- A game that has ended never changes.
- Once I've resigned, nothing that the others do changes that game's date or standing in my list. It says "You resigned", even if that ended it, and is dated and ordered by when I resigned. The exception is a resignation that an earlier release saved without its time, which is dated by the game's latest turn, or its end.

### The woodpecker
- The host chooses whether a game has the woodpecker. That's fixed for the game, and its rematch keeps it.
- A note changes only by a peck, which takes a player's whole turn in a game with the woodpecker. Nobody makes more than three in a game. A peck turns any one note into a different note, whoever laid it, and counts as a new note. It changes no fork, no earlier run, and no count of how often a tune has sounded.
- A pecked note is fresh, and nobody can peck it, until the ball next crosses its step and sounds it. A laid note isn't fresh.

### The page
- The forecast is the line by "Release the ball". If it says "This run wins you the game.", and my release is accepted, I win with that run. It goes only by my own tune and what every player can see, and it never moves for me or keeps me from a move.
- The forecast is in view whenever both buttons are, whichever way up a phone is held. The note keys and both buttons never shift because it or a draw warning has come, changed or gone.
- Nothing shows or announces how a run ends before the ball gets there, apart from the title of a tab in the background. That says "Your turn" at once, since a browser can slow such a tab's ball by minutes.
- While a game is under way, no announcement gives away my tune while it's covered.

## Other rules that a player would notice

### Gathering
- Players take turns in the order that they joined. The host plays, and goes first.
- "Join a friend" takes a code or a game's link. It ignores everything from a `?` or `#` on, and then a final slash.
- A removal keeps a person out of that one game, and they're told so even if it's full. Leaving by choice keeps nobody out, and a removed animal can be added again.
- The "Woodpecker" box is unticked at first. Everyone who can see such a game gathering sees "Woodpecker: 3 pecks each", and a game without it shows nothing of pecks.
- Nobody can be in more than 20 unfinished games. The home screen lists those, and the 20 that I finished last. A game counts as finished for me once I've resigned from it.
- After a game, any of its players can offer a rematch, which they host and the others may join. Anyone who has a seat in it sees "Back to the rematch" on the finished game. Until it starts nobody can offer another, even if it's full or its host has gone. Someone whose Join arrives just after it has started hosts a new one.

### Playing
- There are five notes, C, D, E, G and A, and they never run out.
- The host chooses how long a turn may take: two minutes or three days. When that runs out, the ball is released for the player, which spends no peck. The countdown goes by the server's clock, and runs while the page is still showing the runs before the turn.
- A player may resign at any time. Their notes stay, their turns are skipped, and their tune can't win.
- A peck is refused wherever a lay would be, apart from the step being taken. After that, it's refused for the first of these: the game has no woodpecker, I have no pecks left, the step is bare, its note is fresh, or it already has that note. A refused peck costs nothing.
- An animal knows only what a person in its seat would, and bluffs by chance. It pecks only when its tune is in no coming run, and a peck would put it in one but no lay would. The Owl then always does, and the others do unless they're bluffing.
- If only animals are left in a game, they play it out. Someone who has left 20 games to them can't host or join another until one of those ends.

### A game's screen
- A player can cover their tune. Tunes then stay covered on that device, in every game, until they uncover one. Meanwhile nothing marks where or how often it has sounded, or would.
- I can pick a bare step, and while I have a peck, a step whose note isn't fresh. A step that I've picked is let go once anyone lays on it or pecks it, so a planned lay never turns into a peck.
- Typing a note's letter picks it, whichever button on the game's screen was used last. It picks nothing while a dialog or a menu is open, or in a field.
- Everyone sees and hears a peck, and whoever made it reads "You pecked…". A fresh note has a mark, and a screen reader says "fresh". A peck's button keeps "from A to E" on one row.
- "Players" shows everyone's pecks left, and "Pecked" beside "Laid". For someone who has resigned, "Resigned" replaces both lists of notes.
- A replay shows and plays the notes that the track had then.
- The forecast says "This run wins you the game." or "This run plays your tune.", of the track as it stands, without a note that I've only picked. It shows only on my turn, and not while a run or a replay is rolling or my tune is covered. It's just under the buttons, or between them where one is above the other, and a screen reader gives it with the button.
- A draw warning says how many runs are left, on one row under the buttons, and stays in view with them on an upright phone. It says "The track is full…" only when no remaining player has a peck.
- One status line, which stays on a game's screen, tells a screen reader of each move as it's shown. After a run it says who released the ball or ran out of time, and the notes in order or "Silence". Then it says whose turn it is, or gives the ending's headline and reason. A replay isn't announced.
- The title of a tab that's being watched says "Your turn" once the page has shown the moves before that turn.
- When a game ends while I have it open, the page scrolls to its headline, clear of the top bar. That happens once, after any last run has finished rolling.
