// The lines of text above and below the map.
import extra/term_ui as ui
import extra/tui { Run, Style }
import ./day { News }
import ./grid
import ./hint
import ./journey { DayNumber }
import ./outlook { Outlook }
import ./palette { paint }
import ./piglet { Name, Nature }
import ./sight { Tail }

const line_width = grid.columns * 2
const roster_column_width = 16

pub fn header(known: Outlook, day_number: DayNumber) {
  count_style = if known.head_count() == known.litter().size {
    palette.good
  } else {
    palette.warning
  }

  squeals = if known.squeals > 0 { " ({known.squeals.with_noun("squeal", "squeals")})" } else { "" }
  ui.styled_text([
    run("Day {day_number} of {journey.day_count}   Head count ", palette.plain),
    run("{known.head_count()} of {known.litter().size}", count_style),
    run(squeals, palette.danger),
    run("   Strength ", palette.plain),
    run("♥".repeat(known.strength), palette.danger),
    run("·".repeat(day.full_strength - known.strength), palette.faint),
    run("   Dark in ", palette.plain),
    run(
      known.daylight_left.with_noun("step", "steps"),
      if known.is_late() { palette.danger } else { palette.plain },
    ),
  ])
}

// A column for each piglet, with its name, its meals, its nature and its status.
pub fn roster(known: Outlook, status_of: fn(Name) -> (Text, Style)) {
  ui.canvas(height: :fixed(3), (edit frame) => {
    for position, name in Name.all {
      column = position * roster_column_width
      (status, style) = status_of(name)
      frame.put(column, 0, " {name.title.pad_end(5)}", style)
      if known.fed.has(name) { frame.put(column + 7, 0, "%%", paint(palette.roots)) }
      if known.watered.has(name) { frame.put(column + 10, 0, "~~", paint(palette.water)) }
      frame.put(column, 1, habit(name.nature), palette.faint)
      frame.put(column, 2, status, palette.plain)
    }
  })
}

// The style is the one that the piglet has on the map, off the red ground.
pub fn whereabouts(known: Outlook, name: Name) -> (Text, Style) {
  if known.in_sight.first_where(piglet => piglet.name == name) is some(seen) {
    return if seen.is_following {
      ("following", palette.following)
    } else {
      ("on its own", palette.alone)
    }
  }

  if known.missing.first_where(piglet => piglet.name == name) is some(missing) {
    return ("unseen for {missing.steps_ago}", palette.remembered)
  }

  ("gone", palette.faint)
}

fn habit(nature: Nature) -> Text {
  match nature {
    :freezes => "freezes"
    :backtracks(steps) => "backtracks {steps}"
    :heads_for_last_sighting => "to last sighting"
  }
}

// How the tail will be held on the next step, and what that does.
pub fn tail_line(tail: Tail) {
  ui.styled_text(match tail {
    :raised => [
      run(" TAIL UP   ", palette.mother),
      run(" Piglets can follow it through long grass. Hunters can see it too.", palette.plain),
    ]
    :lowered => [
      run(" TAIL DOWN ", palette.leaving),
      run(" Long grass hides you from the hunters, and from your piglets.", palette.plain),
    ]
  })
}

// What has just happened, or else what most needs the player's attention.
pub fn news_line(known: Outlook) {
  if not known.news.is_empty() {
    ui.label(report(known.news), style: palette.danger)
  } else if known.has_just_found_lion {
    ui.label(
      "A lion! Lower your tail, creep away, and keep it down until the search is over.",
      style: palette.danger,
    )
  } else if known.threats.any(threat => threat.alarm is :hunting) {
    ui.label("A hunter has seen one of you!", style: palette.danger)
  } else if known.threats.any(threat => threat.alarm is :suspicious) {
    ui.label("A hunter is searching where it last saw one of you.", style: palette.warning)
  } else if known.is_late() {
    ui.label(dusk_warning(known), style: palette.warning)
  } else if known.is_dawn and known.lion_count > 0 {
    lions = if known.lion_count == 1 { "A lion lies" } else { "Two lions lie" }
    ui.label("{lions} somewhere in the long grass.", style: palette.warning)
  } else {
    ui.label(hint.text(known))
  }
}

fn dusk_warning(known: Outlook) -> Text {
  distance = known.steps_to_burrow().with_noun("step", "steps")
  stops = match known.needed_stops() {
    :neither => return "The light is going, and the burrow is {distance} away."
    :roots => "the roots"
    :water => "the water"
    :both => "both stops"
  }

  walk = known.steps_to_finish()
  if known.mother == known.burrow {
    "The light is going. Turn in with Enter, or take {walk} steps by way of {stops}."
  } else {
    "The light is going. The burrow is {distance} away, or {walk} by way of {stops}."
  }
}

// Each pair is a key and what it does.
pub fn keys(bindings: [(Str, Str)]) {
  var runs = List<Run>()
  for (key, action) in bindings {
    runs.push(run(key, Style { bold: true }))
    runs.push(run(" {action}   ", palette.faint))
  }

  ui.styled_text(runs)
}

// A step's news on one line. The more there is, the fewer words each piece gets.
fn report(news: [News]) -> Text {
  if news is [only] { return headline(only) }
  line = news.map(item => brief(item)).join(" ")
  if line.size <= line_width { return line }
  shorter = news.map(item => terse(item)).join(" ")
  if shorter.size <= line_width { shorter } else { digest(news) }
}

fn headline(news: News) -> Text {
  match news {
    :drove_off(species) => "You drive off the {species.name} with your tusks, and it hurts."
    :too_weak_to_charge => "You're too badly hurt to charge."
    :saw_kill(name, species) => "The {species.name} carries off {name.title}."
    :heard_squeal => "A piglet squeals, somewhere out of sight."
    :gave_up(names) => "You can see all the rest, so {listed(names)} must be dead."
  }
}

// Any three of these fit on a line, unless she gives someone up.
fn brief(news: News) -> Text {
  match news {
    :drove_off(species) => "You beat off the {species.name}."
    :too_weak_to_charge => "You can't charge."
    :saw_kill(name, species) => "The {species.name} takes {name.title}."
    :heard_squeal => "A piglet squeals."
    :gave_up(names) => "{listed(names)} must be dead."
  }
}

// These leave room to name the piglets that she gives up, even if three hunters strike.
fn terse(news: News) -> Text {
  match news {
    :drove_off(species) => "Fought {species.name}."
    :too_weak_to_charge => "Can't charge."
    :saw_kill(name, species) => "{species.title} got {name.title}."
    :heard_squeal => "A squeal."
    :gave_up(names) => "{titles(names)} dead."
  }
}

// One sentence for each kind of news, which leaves room even if five hunters strike. The killers
// and their victims are in the same order, as in "Hyena/lion got Fig/Rue."
fn digest(news: [News]) -> Text {
  var (killers, victims, foes, dead) = (List<Text>(), List<Text>(), List<Text>(), List<Text>())
  var squeals = 0
  for item in news {
    match item {
      :drove_off(species) => foes.push(species.name)
      :too_weak_to_charge => panic("a refused charge is the only news of its move")
      :saw_kill(name, species) => {
        killers.push(if killers.is_empty() { species.title } else { species.name })
        victims.push(name.title)
      }
      :heard_squeal => squeals += 1
      :gave_up(names) => dead += names.map(name => name.title)
    }
  }

  var sentences = List<Text>()
  if not foes.is_empty() { sentences.push("Fought {foes.join("/")}.") }
  if not victims.is_empty() {
    sentences.push("{killers.join("/")} got {victims.join("/")}.")
  }

  if squeals > 0 { sentences.push("{squeals.with_noun("squeal", "squeals")}.") }
  if not dead.is_empty() { sentences.push("{dead.join("/")} dead.") }
  sentences.join(" ")
}

// As in "Fig, Moss and Rue".
fn listed(names: [Name]) -> Text {
  if names.size < 2 { return titles(names) }
  "{titles(names[..names.size - 1])} and {names[names.size - 1].title}"
}

fn titles(names: [Name]) -> Text { names.map(name => name.title).join(", ") }

fn run(text: Str, style: Style) -> Run { Run { text, style } }
