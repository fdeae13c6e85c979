// The list of scenes, and the way to puzzles beyond them.
import icons { Icon }
import widgets/dialog
import ./game
import ./navigation { improvise, link_to }
import ./rules/optics { Offset, Wall }
import ./rules/place { SceneNumber }
import ./rules/scenes { Scene, scenes }
import ./rules/setter { Level }

pub view Program(on.close) {
  live solved_count = game.record.solved.count(number => SceneNumber.of(number) is not none)

  <dialog.Dialog class="program" aria-label="Program" on.close={on.close()}>
    <header>
      <h2>"Tonight's program"</h2>
      <p class="muted">"{@solved_count} of {scenes.size} solved"</p>
      <button class="ghost icon" aria-label="Close" on.click={on.close()}>
        <Icon name={icons.x}/>
      </button>
    </header>
    <ol class="tickets">
      for i, scene in scenes key i {
        <li><Ticket number={i + 1} scene={scene} on.choose={on.close()}/></li>
      }
    </ol>
    <Improviser on.choose={on.close()}/>
  </dialog.Dialog>
}

view Ticket(number: SceneNumber, scene: Scene, on.choose) {
  live is_solved = game.record.solved.has(number)

  <a
    href={link_to(:scene(number))}
    aria-current={if game.place == :scene(number) { "page" }}
    on.click={on.choose()}
  >
    if @is_solved { <Poster scene={scene}/> } else { <span class="curtain">"{number}"</span> }
    <b>{scene.title}</b>
    <small>
      "{scene.level.label}, " if @is_solved { "solved" } else { {scene.wall.name} }
    </small>
  </a>
}

// A solved scene shows its picture.
view Poster(scene: Scene) {
  live columns = scene.wall.columns

  <svg
    class="poster"
    viewBox="0 0 {@columns} {scene.wall.rows}"
    aria-hidden="true"
    style.background-image="linear-gradient({scene.gel.top}, {scene.gel.foot})"
  >
    for i, is_dark in scene.panes.silhouette(scene.wall, Offset {}) key i {
      if is_dark {
        <rect x={i % @columns} y={i / @columns} width="1" height="1"/>
      }
    }
  </svg>
}

view Improviser(on.choose) {
  var wall = Wall.medium
  var level = Level.tricky

  <form
    class="improviser"
    on.submit={
      improvise(@wall, @level)
      on.choose()
    }
  >
    <p><b>"Improvise"</b><small>"The setter scatters the paper at random."</small></p>
    <select aria-label="Wall" value={edit @wall}>
      for choice in Wall.all { <option value={choice.name}>{choice.label}</option> }
    </select>
    <select aria-label="Level" value={edit @level}>
      for choice in Level.all { <option value={choice.name}>{choice.label}</option> }
    </select>
    <button>"New puzzle"</button>
  </form>
}
