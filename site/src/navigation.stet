// Keeps the stage in step with the page's address, which is what makes every puzzle a link.
import router
import widgets/toasts
import ./game
import ./rules/optics { Wall }
import ./rules/place { Place, new_seeds }
import ./rules/setter { Level }
import ./saving

live code = router.query("play")

task follow_address {
  restart on @code

  if Place.from_code(@code else "") is some(place) {
    game.open(place)
    return
  }

  if @code is not none {
    toasts.show("That link doesn't lead to a puzzle, so here's another.")
  }

  router.replace(link_to(:scene(saving.record.next_unsolved(0) else 1)))
}

pub fn link_to(place: Place) -> Href { "?play={place.code()}" }

pub fn improvise(wall: Wall, level: Level) {
  router.push(link_to(Place.new_improvisation(wall, level, u32(Random.below(new_seeds)))))
}

// An improvisation leads to another, and so does the end of the program.
pub fn go_to_next() {
  after = if game.place is :scene(number) { Int(number) } else { 0 }
  if game.place is not :improvised(_, _, _) and saving.record.next_unsolved(after) is some(next) {
    router.push(link_to(:scene(next)))
  } else {
    improvise(game.scene.wall, game.scene.level)
  }
}
