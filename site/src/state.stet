// The race that's open, and what the person is looking at in it.
import ./cursors
import ./drawing/frame { Frame }
import ./drawing/ground { Ground }
import ./events { Event }
import ./invented/scripts { Invented }
import ./race { Race }
import ./replay
import ./saved { Pasted }

pub var own_race: Race? = race_from(saved.pasted) catch _ { none }

// This is none while the fancier's own race is open.
pub var invented: Invented? = if @own_race is none { :noyon } else { none }
pub var race: Race = @own_race else invent(:noyon)
pub var chosen: Size = last_home(@race)

var magnifies = false
var window_width = Window.size().0

// This follows the layout in style.css, so that the drawings' text keeps its size.
live chart_width = if @window_width >= 1100 {
  min(@window_width, 1560) - 420
} else {
  max(@window_width - 40, 280)
}

pub live frame = Frame(@race, cursors.zoom else @race.whole(), F64(@chart_width), @magnifies)
pub live ground = Ground(@race, @frame)

task place_first_cursors { cursors.reset(@race.whole()) }

task follow_window {
  loop {
    await Window.wait_for(["resize"])
    @window_width = Window.size().0
  }
}

pub fn open_invented(which: Invented) {
  @invented = which
  show(invent(which))
}

pub fn open_pasted(pasted: Pasted) {
  @own_race = race_from(pasted)
  open_own()
}

pub fn open_own() {
  show(@own_race else return)
  @invented = none
}

pub fn choose(bird: Size) { @chosen = bird }

pub fn toggle_magnifying() { @magnifies = not @magnifies }

pub fn examine(moment: Event) {
  choose(moment.bird)
  cursors.place(moment.surroundings(@race))
}

fn show(take next: Race) {
  replay.stop()
  @race = next
  @chosen = last_home(@race)
  cursors.reset(@race.whole())
}

fn race_from(pasted: Pasted) -> Race {
  Race.from_text(pasted.records, pasted.loft, sheet: pasted.sheet)
}

fn invent(which: Invented) -> Race {
  var flown = Race(which.script().fly()) catch _ { panic("an invented race is never refused") }
  flown.add_result(which.distance(), which.clockings())
  flown
}

// The page is about the slower birds, so it opens on the slowest that finished.
fn last_home(of: Race) -> Size {
  of.birds().find_last_where(bird => bird.last_mark() == of.finish) else 0
}
