// The list of scenes, and the way to puzzles beyond them.
import ./game
import ./navigation { improvise, link_to }
import ./notice { Notice }
import ./rules/optics { Offset, Wall }
import ./rules/place { SceneNumber }
import ./rules/scenes { Scene, scenes }
import ./rules/setter { Level }
import ./saving

pub view Program(on.close) {
  live solved_count = saving.record.solved.count(number => SceneNumber.of(number) is not none)

  <Notice class="program" heading="Tonight's program" on.close={on.close()}>
    <p class="muted">"{@solved_count} of {scenes.size} solved"</p>
    <ol class="tickets">
      for i, scene in scenes key i {
        <li><Ticket number={i + 1} scene={scene} on.choose={on.close()}/></li>
      }
    </ol>
    <Improviser on.choose={on.close()}/>
    <div class="extra">
      <p>
        <b>"Cut your own"</b>
        <small>"Make a shadow play, and send it to a friend as a puzzle."</small>
      </p>
      <a class="button" href={link_to(:workshop(:medium))} on.click={on.close()}>
        "Open the workshop"
      </a>
    </div>
  </Notice>
}

view Ticket(number: SceneNumber, scene: Scene, on.choose) {
  live is_solved = saving.record.solved.has(number)

  <a
    href={link_to(:scene(number))}
    aria-current={if game.place == :scene(number) { "page" }}
    on.click={on.choose()}
  >
    if @is_solved { <Poster scene={scene}/> } else { <span class="curtain">"{number}"</span> }
    <b>{scene.title}</b>
    <small>
      "{scene.level.label}, " if @is_solved { "solved" } else { {scene.wall.name} }
    </small>
  </a>
}

// A solved scene shows its picture.
view Poster(scene: Scene) {
  live columns = scene.wall.columns

  <svg
    class="poster"
    viewBox="0 0 {@columns} {scene.wall.rows}"
    aria-hidden="true"
    style.background-image="linear-gradient({scene.gel.top}, {scene.gel.foot})"
  >
    for i, is_dark in scene.panes.silhouette(scene.wall, Offset {}) key i {
      if is_dark {
        <rect x={i % @columns} y={i / @columns} width="1" height="1"/>
      }
    }
  </svg>
}

view Improviser(on.choose) {
  var wall = Wall.medium
  var level = Level.tricky

  <form
    class="extra"
    on.submit={
      improvise(@wall, @level)
      on.choose()
    }
  >
    <p><b>"Improvise"</b><small>"The setter scatters the paper at random."</small></p>
    <select aria-label="Wall" value={edit @wall}>
      for choice in Wall.all { <option value={choice.name}>{choice.label}</option> }
    </select>
    <select aria-label="Level" value={edit @level}>
      for choice in Level.all { <option value={choice.name}>{choice.label}</option> }
    </select>
    <button>"New puzzle"</button>
  </form>
}
