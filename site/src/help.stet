// The rules of the puzzle, and the key to the wall's colors.
import widgets/shortcuts
import ./keyboard
import ./notice { Notice }
import ./rules/optics { Depth }

pub view Help(on.close) {
  <Notice class="help" heading="How to play" on.close={on.close()}>
    <p>
      "Three panes of glass stand between a lamp and a wall. You see parts of the wall with the "
      "lamp in three places. Put paper on the panes so that it casts just those shadows, with the "
      "number of squares that each pane's label asks for."
    </p>
    <div class="shadows">
      for depth in Depth.all { <ShadowSample depth={depth}/> }
    </div>
    <ul>
      <li><b>"A lit spot clears its whole ray."</b>" Press it to rule out a cell on each pane."</li>
      <li>
        <b>"A dark spot has paper somewhere on its ray."</b>" Two squares look the same as one."
      </li>
      <li><b>"No square is hidden."</b>" Each casts a shadow of its own that you can see."</li>
      <li>
        <b>"There's one answer, and you never have to guess."</b>
        " A Fiendish puzzle may take counting. If any other does, its heading says so."
      </li>
    </ul>
    <p>
      "Press or drag on a pane to place paper, and again to take it off. The right mouse button rules "
      "a cell out. Point at a cell to see where its shadow would fall, or at a spot to see its ray."
    </p>
    <p>
      <b>"Stuck on a cell?"</b>
      " Choose Ask and press it, or point at it and press A. The answer rings your cell, and draws "
      "the rays that prove it. If it rests on squares that you haven't placed, your cell gets a “?”, "
      "and Do it leads you through just those. Hint chooses a cell for you, starting with any mark "
      "of yours that it can prove wrong."
    </p>
    <Legend/>
    <details>
      <summary>"Keys"</summary>
      <p>
        "With the focus on the stage, the arrow keys move across the panes and the wall. Space uses "
        "the tool, and X rules a cell out."
      </p>
      <shortcuts.Sheet commands={keyboard.commands}/>
    </details>
  </Notice>
}

// A square's shadow, which shifts as it would if the lamp went to and fro.
view ShadowSample(depth: Depth) {
  <figure class={depth.name}>
    <div class="sample"><span></span></div>
    <figcaption>
      <b>{depth.label}</b>
      match depth {
        :near => "Three cells wide, and shifts by two"
        :middle => "Two cells wide, and shifts by one"
        :far => "One cell, and stays still"
      }
    </figcaption>
  </figure>
}

pub view Legend() {
  <ul class="legend" aria-label="The wall's spots">
    <li><i class="lit"></i>"Lit"</li>
    <li><i class="waiting"></i>"Dark, and needs a shadow"</li>
    <li><i class="covered"></i>"Covered"</li>
    <li><i class="shaded"></i>"Dark, and has your shadow"</li>
  </ul>
}
