// The lines of text above and below the map.
import extra/term_ui as ui
import extra/tui { Run, Style }
import ./day
import ./dusk
import ./hint
import ./journey { DayNumber }
import ./news
import ./outlook { Outlook }
import ./palette { paint }
import ./piglet { Name, Nature }
import ./sight { Tail }

const roster_column_width = 16

pub fn header(known: Outlook, day_number: DayNumber) {
  count_style = if known.head_count() == known.litter().size {
    palette.good
  } else {
    palette.warning
  }

  squeals = if known.squeals > 0 { " ({known.squeals.with_noun("squeal", "squeals")})" } else { "" }
  ui.styled_text([
    run("Day {day_number} of {journey.day_count}   Head count ", palette.plain),
    run("{known.head_count()} of {known.litter().size}", count_style),
    run(squeals, palette.danger),
    run("   Strength ", palette.plain),
    run("♥".repeat(known.strength), palette.danger),
    run("·".repeat(day.full_strength - known.strength), palette.faint),
    run("   Dark in ", palette.plain),
    run(
      known.daylight_left.with_noun("step", "steps"),
      if dusk.is_late(known) { palette.danger } else { palette.plain },
    ),
  ])
}

// A column for each piglet, with its name, its meals, its nature and its status.
pub fn roster(known: Outlook, status_of: fn(Name) -> (Text, Style)) {
  ui.canvas(height: :fixed(3), (edit frame) => {
    for position, name in Name.all {
      column = position * roster_column_width
      (status, style) = status_of(name)
      frame.put(column, 0, " {name.title.pad_end(5)}", style)
      if known.fed.has(name) { frame.put(column + 7, 0, "%%", paint(palette.roots)) }
      if known.watered.has(name) { frame.put(column + 10, 0, "~~", paint(palette.water)) }
      frame.put(column, 1, habit(name.nature), palette.faint)
      frame.put(column, 2, status, palette.plain)
    }
  })
}

// The style is the one that the piglet has on the map, off the red ground.
pub fn whereabouts(known: Outlook, name: Name) -> (Text, Style) {
  if known.in_sight.first_where(piglet => piglet.name == name) is some(seen) {
    return if seen.is_following {
      ("following", palette.following)
    } else {
      ("on its own", palette.alone)
    }
  }

  if known.missing.first_where(piglet => piglet.name == name) is some(missing) {
    return ("unseen for {missing.steps_ago}", palette.remembered)
  }

  ("gone", palette.faint)
}

fn habit(nature: Nature) -> Text {
  match nature {
    :freezes => "freezes"
    :backtracks(steps) => "backtracks {steps}"
    :heads_for_last_sighting => "to last sighting"
  }
}

// How the tail will be held on the next step, and what that does.
pub fn tail_line(tail: Tail) {
  ui.styled_text(match tail {
    :raised => [
      run(" TAIL UP   ", palette.mother),
      run(" Piglets can follow it through long grass. Hunters can see it too.", palette.plain),
    ]
    :lowered => [
      run(" TAIL DOWN ", palette.leaving),
      run(" Long grass hides you from the hunters, and from your piglets.", palette.plain),
    ]
  })
}

// What has just happened, or else what most needs the player's attention.
pub fn news_line(known: Outlook) {
  if known.is_charge_refused {
    ui.label("You're too badly hurt to charge.", style: palette.danger)
  } else if not known.news.is_empty() {
    ui.label(news.report(known.news), style: palette.danger)
  } else if known.has_just_found_lion {
    ui.label(
      "A lion! Lower your tail, creep away, and keep it down until the search is over.",
      style: palette.danger,
    )
  } else if known.threats.any(threat => threat.alarm is :hunting) {
    ui.label("A hunter has seen one of you!", style: palette.danger)
  } else if known.threats.any(threat => threat.alarm is :suspicious) {
    ui.label("A hunter is searching where it last saw one of you.", style: palette.warning)
  } else if dusk.is_late(known) {
    ui.label(dusk.warning(known), style: palette.warning)
  } else if known.is_dawn and known.lion_count > 0 {
    lions = if known.lion_count == 1 { "A lion lies" } else { "Two lions lie" }
    ui.label("{lions} somewhere in the long grass.", style: palette.warning)
  } else {
    ui.label(hint.text(known))
  }
}

// Each pair is a key and what it does.
pub fn keys(bindings: [(Str, Str)]) {
  var runs = List<Run>()
  for (key, action) in bindings {
    runs.push(run(key, Style { bold: true }))
    runs.push(run(" {action}   ", palette.faint))
  }

  ui.styled_text(runs)
}

fn run(text: Str, style: Style) -> Run { Run { text, style } }
