// Choosing a stone: first its grade, and then its number.
import icons
import widgets/tabs
import ./address
import ./game
import ./progress { StoneName }
import ./saving
import ./setter { Grade }
import ./tool { Tool }

table difficulty(grade: Grade) -> Str {
  :step   => "gentle"
  :lintel => "fair"
  :altar  => "hard"
  :stela  => "fiendish"
}

fn choose(grade: Grade) {
  if grade != game.grade {
    address.go_to(saving.progress.unrestored_from(StoneName { grade, number: 1 }))
  }
}

pub view GradeTabs() {
  <tabs.Tabs
    id="grades"
    class="grades"
    aria-label="Grades"
    items={Grade.all}
    selected={game.grade}
    on.select={choose(value)}
  >
    view label(grade) {
      restored = saving.progress.restored_count(grade)
      <strong>{grade.title}</strong>
      <small>
        {difficulty(grade)} if restored > 0 { " · {restored} done" }
      </small>
    }
  </tabs.Tabs>
}

pub view StonePicker() {
  <nav aria-label="Stones">
    <Neighbor label="Previous stone" icon={icons.chevron_left} name={game.name.plus(-1)}/>
    <h2>{game.name.title()}</h2>
    <Neighbor label="Next stone" icon={icons.chevron_right} name={game.name.plus(1)}/>
  </nav>
}

view Neighbor(label: Str, icon: icons.Drawing, name: StoneName?) {
  <Tool
    label={label}
    icon={icon}
    disabled={name is none}
    on.click={if name is some(other) { address.go_to(other) }}
  />
}
