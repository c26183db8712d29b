// The lines of text above and below the map.
import extra/term_ui as ui
import extra/tui { Run, Style }
import ./day { News }
import ./outlook { Outlook }
import ./palette
import ./piglet { Name, Nature }
import ./sight { Tail }

const roster_column_width = 16

pub fn header(known: Outlook) {
  is_complete = known.head_count() == known.litter_size()
  ui.styled_text([
    run("Head count ", palette.plain),
    run(
      "{known.head_count()} of {known.litter_size()}",
      if is_complete { palette.good } else { palette.warning },
    ),
    run("   Strength ", palette.plain),
    run("♥".repeat(known.strength), palette.danger),
    run("·".repeat(day.full_strength - known.strength), palette.faint),
  ])
}

// A column for each piglet, with its name, its nature and what the mother knows of it.
pub fn roster(known: Outlook) {
  ui.canvas(height: :fixed(3), (edit frame) => {
    for position, name in Name.all {
      column = position * roster_column_width
      (status, style) = whereabouts(known, name)
      frame.put(column, 0, " {name.title} ", style)
      frame.put(column, 1, habit(name.nature), palette.faint)
      frame.put(column, 2, status, palette.plain)
    }
  })
}

// The style is the one that the piglet has on the map.
fn whereabouts(known: Outlook, name: Name) -> (Text, Style) {
  if known.in_sight.first_where(piglet => piglet.name == name) is some(seen) {
    return if seen.is_following {
      ("following", palette.following)
    } else {
      ("on its own", palette.alone)
    }
  }

  if known.missing.first_where(piglet => piglet.name == name) is some(missing) {
    return ("unseen for {missing.steps_ago}", palette.remembered)
  }

  ("gone", palette.faint)
}

fn habit(nature: Nature) -> Text {
  match nature {
    :freezes => "freezes"
    :backtracks(steps) => "backtracks {steps}"
    :heads_for_last_sighting => "to last sighting"
  }
}

// How the tail will be held on the next step, and what that does.
pub fn tail_line(tail: Tail) {
  ui.styled_text(match tail {
    :raised => [
      run(" TAIL UP   ", palette.mother),
      run(" Piglets can follow it through long grass. Hunters can see it too.", palette.plain),
    ]
    :lowered => [
      run(" TAIL DOWN ", palette.leaving),
      run(" Long grass hides you from the hunters, and from your piglets.", palette.plain),
    ]
  })
}

// What has just happened, or else what most needs the player's attention.
pub fn news_line(known: Outlook) {
  if not known.news.is_empty() {
    ui.label(known.news.map(news => headline(news)).join(" "), style: palette.danger)
  } else if known.threats.any(threat => threat.alarm is :hunting) {
    ui.label("A hunter has seen one of you!", style: palette.danger)
  } else if known.threats.any(threat => threat.alarm is :suspicious) {
    ui.label("A hunter is searching where it last saw one of you.", style: palette.warning)
  } else if known.threats.any(threat => threat.alarm is :unaware) {
    ui.label("A hunter is about. It can see any warthog on the red ground.")
  } else {
    ui.label("")
  }
}

fn headline(news: News) -> Text {
  match news {
    :drove_off(species) => "You drive off the {species.name} with your tusks, and it hurts."
    :too_weak_to_charge => "You're too badly hurt to charge."
    :saw_kill(name, species) => "The {species.name} carries off {name.title}."
    :heard_squeal => "A piglet squeals, somewhere out of sight."
  }
}

fn run(text: Str, style: Style) -> Run { Run { text, style } }
