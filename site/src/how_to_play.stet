// The rules, in a dialog that opens from any screen.
import icons { Icon }
import widgets/dialog
import ../../share/music { Note, Tune }
import ../../share/position { pecks_each, runs_to_draw }
import ./melody { Melody }

const example_tune = Tune { first: :c, second: :e, third: :g }

pub view HowToPlayButton() {
  var is_open = false

  <button class="ghost" aria-label="How to play" on.click={@is_open = true}>
    <Icon name={icons.book_open}/><span class="wide-only">"How to play"</span>
  </button>
  if @is_open {
    <dialog.Dialog aria-label="The rules" on.close={@is_open = false}>
      <div class="stack">
        <h2 tabindex="-1" autofocus>"Get the ball to play your tune twice"</h2>
        <Rules/>
        <p class="muted wide-only">"You can pick a note by typing its letter."</p>
        <button class="primary" on.click={@is_open = false}>"Got it"</button>
      </div>
    </dialog.Dialog>
  }
}

view Rules() {
  <ol>
    <li>
      <strong>"You get a secret tune of three notes."</strong>
      " Nobody else sees it, or how often it has sounded, until the game ends."
    </li>
    <li>
      <strong>"On your turn, lay a note or release the ball."</strong>
      " A note can go on any bare step, and then counts for everyone."
    </li>
    <li>
      <strong>"The ball sounds each note that it crosses."</strong>
      " It follows the dotted line. Each fork flips behind it, so the next run goes elsewhere."
    </li>
    <li>
      <strong>"Your notes must sound one after another, in one run."</strong>
      " Bare steps don't matter, until a rival slips a note onto one."
      <div class="examples">
        <Melody notes={[Note.d, :c, :e, :g]} tune={example_tune}/><span>"C E G sounds."</span>
        <Melody notes={[Note.c, :e, :a, :g]} tune={example_tune}/><span>"The A spoils it."</span>
      </div>
    </li>
    <li>
      <strong>"The first tune to sound twice wins."</strong>
      " After {runs_to_draw} runs in a row with no new note, it's a draw."
    </li>
    <li>
      <strong>"If the host chose the woodpecker, you each get {pecks_each} pecks."</strong>
      " A peck takes your turn, and changes any note on the track into a different one."
      " That counts as a new note, and leaves earlier runs as they were."
      " The note is then fresh: the bird sits on it, and nobody can peck it until the ball has sounded it."
    </li>
  </ol>
}
