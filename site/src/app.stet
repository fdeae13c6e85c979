import browser
import ./rules/panes { Panes }
import ./rules/scenes { scenes }
import ./rules/setter { set_puzzle }
import ./stage/layout { workbench }
import ./stage/picture { Picture, paint }

fn draw(canvas: HTMLCanvasElement) {
  scene = scenes[0]
  puzzle = set_puzzle(scene.panes, scene.wall, scene.level, 1)
  paint(canvas, Picture {
    layout: workbench(:wide, scene.wall),
    clues: puzzle.clues,
    board: Panes(),
    lamp: :center,
  })
}

view Page() {
  <div class="house dark">
    <header><h1>"Cutouts Near the Lamp"</h1></header>
    <main>
      <div class="stage wide">
        <canvas id="stage" role="img" aria-label="The stage" on.mount={draw(element)}></canvas>
      </div>
    </main>
    <footer></footer>
  </div>
}
