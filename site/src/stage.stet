// The canvas, and the labels that lie over it.
import browser
import ./aim
import ./animation
import ./game
import ./help { Legend }
import ./hinting
import ./keyboard
import ./paint/drawn_ray { Ray }
import ./paint/lanes
import ./pointer
import ./scrolling
import ./show
import ./rules/optics { Depth, Lamp }
import ./paint/layout { Shape, workbench }
import ./paint/picture { Performance, Picture, paint }
import ./paint/plane { Point }

var window_size = Window.size()

pub live shape = Shape.for_window(@window_size.0, @window_size.1)
live layout = workbench(@shape, game.scene.wall)

live bright_rays: List<Ray> = if hinting.hint is some(hint) {
  lanes.bright_rays(@layout, hint)
} else {
  []
}

live performance: Performance? = if show.entrance > 0.0 {
  Performance {
    entrance: show.entrance,
    lamp_steps: show.lamp_steps,
    cast: game.cast,
    frame: show.frame,
  }
} else {
  none
}

live picture = Picture {
  layout: @layout,
  clues: game.clues,
  board: game.board,
  doomed: game.doomed,
  lamp: aim.lamp,
  lamp_x: animation.lamp_x,
  pointed: aim.pointed,
  hint: hinting.hint,
  bright_rays: @bright_rays,
  unanswered: hinting.reply?.waiting?.cell,
  hint_progress: animation.hint_progress,
  performance: @performance,
}

task follow_window {
  loop {
    await Window.wait_for(["resize"])
    @window_size = Window.size()
  }
}

pub view Stage() {
  task repaint {
    // The last two can change the canvas's size.
    restart on @picture, @window_size, pointer.held_bar_height

    await next_draw()
    paint(document.element("canvas#stage"), @picture)
  }

  task follow_help {
    restart on hinting.request_count

    await scrolling.show_ring(@layout)
  }

  task follow_play {
    run while show.is_on
    restart on game.place

    await scrolling.show_wall(@layout)
  }

  <div class="stage {@shape.name}" class.playing={show.is_on}>
    <canvas
      id="stage"
      role="application"
      tabindex="0"
      aria-label="The lamp, the three panes and the wall. The arrow keys move, Space uses the tool, and A asks about a cell."
      on.keydown={keyboard.press_on_stage(event)}
      on.pointerdown={pointer.press(event, @layout)}
      on.pointermove={pointer.move(event, @layout)}
      on.pointerup={pointer.release(event)}
      on.pointercancel={pointer.cancel(event)}
      on.pointerleave={pointer.leave(event)}
      on.contextmenu.prevent={}
    ></canvas>
    if @performance is none {
      for lamp in Lamp.all { <LampButton lamp={lamp}/> }
      for depth in Depth.all { <PaneLabel depth={depth}/> }
      if @shape == :wide and not game.is_workshop {
        <Pinned at={Point { x: 905.0, y: 44.0 }}><Legend/></Pinned>
      }
    }
  </div>
}

view LampButton(lamp: Lamp) {
  live plane = @layout.view_from(lamp)

  <Pinned at={@plane.at(F64(@plane.columns) / 2.0, 0.0)}>
    <button class="plain lamp" aria-pressed={aim.lamp == lamp} on.click={aim.move_lamp(lamp)}>
      "{lamp.label} lamp"
    </button>
  </Pinned>
}

view PaneLabel(depth: Depth) {
  live plane = @layout.pane(depth)
  live placed = game.board.paper_count(depth)
  live quota = game.clues.quota(depth)
  live place = match @shape {
    :wide => @plane.at(F64(@plane.columns) / 2.0, F64(@plane.rows)) + Point { y: 30.0 }
    :low => Point { x: @plane.center().x, y: @shape.height - 19.5 }
    :tall => @plane.at(F64(@plane.columns), F64(@plane.rows) / 2.0)
  }

  <Pinned at={@place}>
    <p
      class="tally {depth.name}"
      class.met={@placed == @quota and not game.is_workshop}
      class.over={@placed > @quota}
    >
      <span>{depth.label}</span>
      " "
      <b>
        if game.is_workshop { "{@placed}" } else { "{@placed} of {@quota}" }
      </b>
    </p>
  </Pinned>
}

// Puts its children at a point of the stage, whatever size that's drawn at.
view Pinned(at: Point, children: view()) {
  <div
    class="pinned"
    style.left="{at.x / @shape.width * 100.0}%"
    style.top="{at.y / @shape.height * 100.0}%"
  >
    children()
  </div>
}
