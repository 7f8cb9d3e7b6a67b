# Reviews

## 2027-01-08, of f8502d9
I found one small bug, on the page, and none in the rules, the secrecy of tunes or the saved data.

### What I tried
All of it was on the built server, and the page was in Chromium.
- 300 random games of two to six, beside a model of my own, on every track, with and without the woodpecker. They had illegal moves, resignations, and the same move sent three times at once. Every acceptance, refusal and verdict agreed.
- 12 whole games on the page, comparing the line, the melodies, the next run and the count of soundings on each turn. 12 more were left to the animals, who finished them.
- A stranger, a visitor, odd and huge codes, huge step numbers, long and odd names, 30 games hosted at once, and six players asking for a rematch at once.
- Killing the server just before a winning release, an outage longer than a turn, a time-out, and a move made offline.
- Double clicks in the lobby, being removed or called off while watching, and 13 sizes of screen. A covered tune stayed covered through a slow reload, a second tab, Back and signing out.

I didn't try a real screen reader, the sound, a real mail relay or data from an older release.

### Bugs
1. **Typing a note's letter does nothing after "How to play" or "Mute".** Minor.
   - Input: in a game under way, at 1280 by 800, click "How to play", close it with "Got it" or Escape, and type E.
   - Right answer: E is picked, since that dialog has just said "You can pick a note by typing its letter."
   - What it did: nothing was picked, and the button still said "Pick a note". "Mute" does the same: type C, click step 1, click "Mute" and type E, and the button still says "Lay C on step 1". Letters work again after a click on a note or a step.

### For the owner to decide
1. **Should the draw warning be allowed to move "Release the ball" under a player's finger?** At 390 by 664, Ann and Bo each release twice on an empty Sapling. As Ann's turn begins, the warning lifts the controls by 55 pixels, and "Release the ball" lands where the A key was. A tap on that spot released the ball, which can't be taken back.
2. **Should the line stay in view on a phone that's held sideways?** The ticket says "On a phone, the line is in view whenever the buttons are", and NOTES.md promises that only for an upright one. At 844 by 390, with a winning run next, scroll until both buttons just show. "This run wins you the game." is below the screen's edge, so the win can be overlooked.
3. **Is it right that a real win sometimes goes unannounced?** Say that Ann's tune is C E G. The players lay A, C, E, G and G on the Sapling's steps 1, 2, 3, 4 and 10, and Bo releases. Ann is told only "This run plays your tune.", though releasing wins, since A C E might have been Bo's. The ticket allows that, and promising more would give away something of his tune. She also gets no line while her tune is covered, which is the open question in NOTES.md.

The owner has already accepted three other gaps, which are as the notes say. An outage costs a player a turn. Someone who is kept out of a rematch can't offer another while it gathers. And one account can fill memory with finished games, though faster than "about 20,000 a day" suggests: I made 25,000 in a minute, which took 45 MB, before that account's changes were refused with 429.

## 2027-01-08, of f846a8d
A second review of the same code, which looked where the first didn't. I found one more small bug, on the page, and none in the rules, the accounts or the saved data. The first review's bug and questions still stand.

### What I tried
All of it was on the built server, and the page was in Chromium.
- Upgrades from the builds of 2e8be2c and 4982835, each with 22 games in all stages and its old pages left open. Every game carried over, and an old page that met a peck asked for a reload. Going back after a peck was refused, and lost nothing.
- A mail relay of my own that refused, put off or stalled some addresses, and was down during a crash. Good mail still came. I also tried joining at an address that's taken or invited, a password reset and a disabled account during a game, and someone else signing in on that screen.
- 200 games left to the animals at once, through four crashes. A model of my own checked their 2,693 moves, 179 of them pecks, against the rule in NOTES.md for when an animal pecks. All agreed.
- A journal that was cut short, emptied or altered, a missing data folder, one reached through a link, and two servers on one folder. None lost data without a warning.
- The pitches that the page plays for a lay, a peck and a run, and "Mute" through a reload.
- Back and Forward between games and a rematch, a tab in the background, Tab on a phone's layout, plain HTTP under a local name, and a game ending on a page that's scrolled.

I didn't try a real phone or screen reader, listening to the sound, or mail over TLS. Nor did I try `stet deploy docker` and its backup, since this copy of Stet lacks the tool for them.

### Bugs
1. **On a phone, a game's result lands out of sight if the page is scrolled at all.** Minor, but it can make the loser think that they've won.
   - Input: Ann hosts Bo on the Old Oak. They lay her tune twice on steps 1 to 6, and she lays A on 21. At 390 by 664, Bo scrolls down 110 pixels, which shows the whole track above the buttons. He releases the ball.
   - Right answer: Bo sees "Ann wins!", as he does when the page isn't scrolled. Who won is what a player most needs to be told, and on this screen the lowest steps are behind the buttons until he scrolls.
   - What it did: "Ann wins!" and "Play again" were above the top of the screen. He saw the track, and under it "Run 1 · Bo" beside a green "Winning tune". When Ann releases instead, her screen and his look alike. When she resigns before any move, his buttons vanish, and nothing in view says that he has won. Scrolling up shows the result.
   - A scroll of 5 pixels is enough to hide the headline, even though "Your turn" was in full view. It also happens at 390 by 844 and 844 by 390.

### For the owner to decide
1. **Should a screen reader be told what a run played?** A lay changes the text of the page's status line, which a screen reader announces. A run removes that line, and afterwards adds a new one that already says "Your turn" and who released the ball. Screen readers often skip a status line that arrives with its text, and no status line has the melody. So a blind player could miss that it's their turn. I saw this in the page's elements, and didn't hear it.
