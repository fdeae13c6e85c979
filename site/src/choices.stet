// The workshop's motion, light and level, which are saved apart from its drafts.
import storage
import ./rules/motion { Motion }
import ./rules/record { WorkshopChoices }
import ./rules/scenes { Gel }
import ./rules/setter { Level }

// The key is from before the level was kept. Changing it would lose what people have saved.
live saved = storage.slot("rehearsal", WorkshopChoices {})

pub live chosen = @saved.value

pub fn choose_motion(motion: Motion) { @saved.change(it => it.motion = motion) }
pub fn choose_gel(gel: Gel) { @saved.change(it => it.gel = gel) }
pub fn choose_level(level: Level) { @saved.change(it => it.level = level) }
