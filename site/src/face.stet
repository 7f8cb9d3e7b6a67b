import avatar { Avatar }
import ../../src/games { Player }

// A person's initials, or an animal's face.
pub view Face(player: Player) {
  if player.animal is some(animal) {
    <span class="avatar animal" aria-hidden="true"><span>{animal.face}</span></span>
  } else {
    <Avatar name={player.name}/>
  }
}
