import browser
import icons { Icon }
import site
import widgets/dialog
import widgets/tabs
import widgets/tooltips
import ./chisel { Chisel }
import ./game
import ./glyph { Lighting }
import ./inscription { Inscription }
import ./keyboard
import ./lesson { Lesson }
import ./monument { Monument }
import ./notebook { Notebook }
import ./picker { GradeTabs, StonePicker }
import ./progress
import ./saving
import ./start_over
import ./tool { Tool }
import ./work { Work }

const config = site.Config { base: "./" }

// Nothing puts a blank stone in place of the player's work, unless they've said yes.
claim before start_over.clear_stone(_) { dialog.confirm returned true }
claim never uses Work.new except [start_over.clear_stone, progress.Progress.resume]

// Every move that's saved, the pencil's too, has first read what other tabs saved.
claim before progress.Progress.keep(_, _, _) { saving.hear_other_tabs called }

// The browser scrolls a new dialog to the control that takes the focus, which may be at its foot.
task open_dialogs_at_top {
  loop {
    await Window.wait_for_match("dialog[open]")
    for opened in document.query_selector_all("dialog") { opened.scroll_top = 0 }
  }
}

view Page() {
  <div class="page dark" on.keydown={keyboard.press(event)}>
    <Lighting/>
    <header>
      <hgroup>
        <h1>"The Worn Number Stone"</h1>
        <p>"Recarve the worn digits, so that every row and column adds up in twenties."</p>
      </hgroup>
      <GradeTabs/>
    </header>
    <main>
      // The stone's one Tab stop is its selected digit, while it has one.
      <tabs.Panel id="grades" class="site" tabindex={if game.is_restored { 0 } else { -1 }}>
        <Monument key={game.name.slug()}/><StonePicker/>
      </tabs.Panel>
      <div class="bench">
        <Toolbar/>
        if game.is_restored {
          <Inscription/>
        } else if game.selected is some(spot) and game.stone.face(spot) is some(face) {
          <Chisel spot={spot} face={face}/>
          <Notebook spot={spot}/>
        }
      </div>
    </main>
    <keyboard.Help/>
    <dialog.ConfirmDialog/>
    <tooltips.Tooltips/>
  </div>
}

view Toolbar() {
  live worn = game.stone.worn_spots().size

  <div class="toolbar">
    <p class="count">"{@worn - game.work.missing_spots().size} of {@worn} recarved"</p>
    <LessonButton/>
    <Tool
      label="Undo"
      icon={icons.undo_2}
      disabled={not game.can_undo}
      on.click={game.step_back()}
    />
    <Tool
      label="Redo"
      icon={icons.redo_2}
      disabled={not game.can_redo}
      on.click={game.step_forward()}
    />
    <Tool label="Start over" icon={icons.rotate_ccw} on.click={start_over.ask()}/>
    <Tool label="Keys" icon={icons.keyboard} class="wide-only" on.click={keyboard.show_help()}/>
  </div>
}

view LessonButton() {
  var is_open = false
  var has_been_opened = false
  live is_newcomer = saving.progress.stones.is_empty() and not @has_been_opened

  <button
    class={if @is_newcomer { "invitation" } else { "ghost" }}
    on.click={(@is_open, @has_been_opened) = (true, true)}
  >
    <Icon name={icons.book_open}/>
    if @is_newcomer { "New here? Take the lesson" } else { "Lesson" }
  </button>
  if @is_open { <Lesson on.close={@is_open = false}/> }
}
