// The address always names the stone, so that it can be shared, and so that Back returns to it.
import router
import ./game
import ./progress { StoneName }
import ./saving

pub live named = router.query("stone").map(slug => StoneName.read(slug)) else none

task follow_address {
  restart on @named

  if @named is some(wanted) and wanted != game.name { game.open(wanted) }
  slug = game.name.slug()
  if @named is none { router.replace("?stone={slug}") }
  saving.save_last_opened(slug)
}

pub fn go_to(wanted: StoneName) {
  if wanted != game.name { router.step("?stone={wanted.slug()}") }
}
