// The lines of text above and below the map.
import extra/term_ui as ui
import extra/tui { Run, Style }
import ./outlook { Outlook }
import ./palette
import ./piglet { Name, Nature }

const roster_column_width = 16

pub fn header(known: Outlook) {
  is_complete = known.head_count() == known.litter_size()
  ui.styled_text([
    run("Head count ", palette.plain),
    run(
      "{known.head_count()} of {known.litter_size()}",
      if is_complete { palette.good } else { palette.warning },
    ),
  ])
}

// A column for each piglet, with its name, its nature and what the mother knows of it.
pub fn roster(known: Outlook) {
  ui.canvas(height: :fixed(3), (edit frame) => {
    for position, name in Name.all {
      column = position * roster_column_width
      (status, style) = whereabouts(known, name)
      frame.put(column, 0, " {name.title} ", style)
      frame.put(column, 1, habit(name.nature), palette.faint)
      frame.put(column, 2, status, palette.plain)
    }
  })
}

// The style is the one that the piglet has on the map.
fn whereabouts(known: Outlook, name: Name) -> (Text, Style) {
  if known.in_sight.first_where(piglet => piglet.name == name) is some(seen) {
    return if seen.is_following {
      ("following", palette.following)
    } else {
      ("on its own", palette.alone)
    }
  }

  if known.missing.first_where(piglet => piglet.name == name) is some(missing) {
    return ("unseen for {missing.steps_ago}", palette.remembered)
  }

  ("gone", palette.faint)
}

fn habit(nature: Nature) -> Text {
  match nature {
    :freezes => "freezes"
    :backtracks(steps) => "backtracks {steps}"
    :heads_for_last_sighting => "to last sighting"
  }
}

fn run(text: Str, style: Style) -> Run { Run { text, style } }
