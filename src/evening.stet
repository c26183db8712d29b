// The screen at the end of a day, which reveals where every piglet really was.
import extra/term_ui as ui
import extra/tui { Style }
import ./journey { Journey }
import ./map_view
import ./outlook { Outlook }
import ./palette
import ./panels
import ./piglet { Name }
import ./grid

pub fn show(trip: Journey) {
  known = Outlook.new(trip.today)
  panels.header(known, trip.day_number)
  ui.canvas(
    height: :fixed(grid.rows),
    (edit frame) => map_view.draw_evening(edit frame, trip.today),
  )
  panels.roster(known, name => epitaph(trip, name))
  ui.label(how_the_day_ended(trip), style: palette.warning)
  ui.label(verdict(trip), style: if trip.stage() is :lost { palette.danger } else { palette.good })
}

fn epitaph(trip: Journey, name: Name) -> (Text, Style) {
  match trip.today.fate(name) else return ("gone", palette.faint) {
    :safe => ("safe", palette.following)
    :killed(species) => ("lost to {species.name}", palette.hunter)
    :left_out => ("left out", palette.alone)
    :hungry => ("too hungry", palette.alone)
    :thirsty => ("too thirsty", palette.alone)
  }
}

fn how_the_day_ended(trip: Journey) -> Text {
  match trip.today.ending else panic("the evening comes after the day's end") {
    :in_burrow => "You back into the burrow, with your tusks to the door."
    :benighted => "Night falls while you're still out in the grass."
    :killed(species) => "You have no strength left to fight off the {species.name}."
    :no_piglets => "There's nobody left to follow your tail."
  }
}

fn verdict(trip: Journey) -> Text {
  count = trip.survivors().size
  match trip.stage() {
    :lost => "Journey {trip.seed} ends on day {trip.day_number}, with no piglets left."
    :won if count == Name.all.size =>
      "Journey {trip.seed} is over, and you didn't lose a single piglet!"
    :won => "Journey {trip.seed} is over. You brought {count} of {Name.all.size} piglets through."
    :walking | :evening => "{count.with_noun("piglet", "piglets")} will set out with you tomorrow."
  }
}
