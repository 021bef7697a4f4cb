// A short lesson for newcomers, with one thing to try on each page.
import widgets/dialog
import ./exercises

table Topic | title: Str {
  digits    | "Dots, bars and a shell"
  places    | "Places stack upward"
  carrying  | "Sums carry in twenties"
  wear      | "What survives sets limits"
  deducing  | "The sum settles the rest"
}

pub view Lesson(on.close) {
  var page = 0
  live topic = Topic.all[@page]
  live is_last = @page == Topic.all.size - 1

  // Next and Back are at the foot, so a short window has been scrolled down to them.
  task open_page_at_top {
    restart on @page

    Window.scroll("lesson", 0, 0)
  }

  <dialog.Dialog id="lesson" class="lesson paper light" aria-label="Lesson" on.close={on.close()}>
    <header>
      <hgroup><p>"Lesson, {@page + 1} of {Topic.all.size}"</p><h2>{@topic.title}</h2></hgroup>
      <button class="ghost" on.click={on.close()}>"Close"</button>
    </header>
    <div class="exercise">
      match @topic {
        :digits => <exercises.Digits/>
        :places => <exercises.Places/>
        :carrying => <exercises.Carrying/>
        :wear => <exercises.Wear/>
        :deducing => <exercises.Deducing/>
      }
    </div>
    <footer>
      <button class="ghost" disabled={@page == 0} on.click={@page -= 1}>"Back"</button>
      <button class="primary" on.click={if @is_last { on.close() } else { @page += 1 }}>
        if @is_last { "Start carving" } else { "Next" }
      </button>
    </footer>
  </dialog.Dialog>
}
