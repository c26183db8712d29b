// Words a step's news, so that all of it fits on one line.
import ./day { News }
import ./grid
import ./piglet { Name }

const line_width = grid.columns * 2

// The more news there is, the fewer words each piece gets.
pub fn report(news: [News]) -> Text {
  if news is [only] { return sentence_if_alone(only) }
  line = news.map(item => sentence_if_several(item)).join(" ")
  if line.size <= line_width { return line }
  shorter = news.map(item => sentence_if_crowded(item)).join(" ")
  if shorter.size <= line_width { shorter } else { line_of_last_resort(news) }
}

fn sentence_if_alone(news: News) -> Text {
  match news {
    :drove_off(species) => "You drive off the {species.name} with your tusks, and it hurts."
    :saw_kill(name, species) => "The {species.name} carries off {name.title}."
    :heard_squeal => "A piglet squeals, somewhere out of sight."
    :gave_up(names) => "You can see all the rest, so {listed(names)} must be dead."
  }
}

// Any three of these fit on a line, unless she gives someone up.
fn sentence_if_several(news: News) -> Text {
  match news {
    :drove_off(species) => "You beat off the {species.name}."
    :saw_kill(name, species) => "The {species.name} takes {name.title}."
    :heard_squeal => "A piglet squeals."
    :gave_up(names) => "{listed(names)} must be dead."
  }
}

// These leave room to name the piglets that she gives up, even if three hunters strike.
fn sentence_if_crowded(news: News) -> Text {
  match news {
    :drove_off(species) => "Fought {species.name}."
    :saw_kill(name, species) => "{species.title} got {name.title}."
    :heard_squeal => "A squeal."
    :gave_up(names) => "{titles(names)} dead."
  }
}

// One sentence for each kind of news, which leaves room even if five hunters strike. The killers
// and their victims are in the same order, as in "Hyena/lion got Fig/Rue."
fn line_of_last_resort(news: [News]) -> Text {
  var (killers, victims, foes, dead) = (List<Text>(), List<Text>(), List<Text>(), List<Text>())
  var squeals = 0
  for item in news {
    match item {
      :drove_off(species) => foes.push(species.name)
      :saw_kill(name, species) => {
        killers.push(if killers.is_empty() { species.title } else { species.name })
        victims.push(name.title)
      }
      :heard_squeal => squeals += 1
      :gave_up(names) => dead += names.map(name => name.title)
    }
  }

  var sentences = List<Text>()
  if not foes.is_empty() { sentences.push("Fought {foes.join("/")}.") }
  if not victims.is_empty() {
    sentences.push("{killers.join("/")} got {victims.join("/")}.")
  }

  if squeals > 0 { sentences.push("{squeals.with_noun("squeal", "squeals")}.") }
  if not dead.is_empty() { sentences.push("{dead.join("/")} dead.") }
  sentences.join(" ")
}

// As in "Fig, Moss and Rue".
fn listed(names: [Name]) -> Text {
  if names.size < 2 { return titles(names) }
  "{titles(names[..names.size - 1])} and {names[names.size - 1].title}"
}

fn titles(names: [Name]) -> Text { names.map(name => name.title).join(", ") }
