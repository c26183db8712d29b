// That the news line tells all of a step's news, in as many words as will fit.
import ./day { Day }
import ./hunter { Hunter, Species }
import ./testing/helpers { at, day_in_long_grass, lurker }
import ./testing/screens { game, news_line, press }

// What one hunter may bring in a step.
fn deeds(species: Species) -> List<List<News>> {
  [[], [:drove_off(species)], [:heard_squeal]] + Name.all.map(name => [:saw_kill(name, species)])
}

// The words that have to be on the line for the player to get a piece of news.
fn key_words(news: News) -> List<Text> {
  match news {
    :drove_off(species) => [species.name]
    :saw_kill(name, species) => [name.name, species.name]
    :heard_squeal => ["squeal"]
    :gave_up(names) => names.map(name => name.name) + ["dead"]
  }
}

test "whatever three hunters do, and whoever she gives up, it's all told in 80 columns" {
  var choices: List<List<News>> = [[]]
  for species in [Species.hyena, Species.leopard, Species.cheetah] {
    choices = choices.flat_map(news => deeds(species).map(deed => news + deed))
  }

  expect_all_told(choices)
}

test "so it is with the last day's five hunters, who can't kill one piglet twice" {
  var choices: List<List<News>> = [[]]
  for species in [Species.cheetah, Species.leopard, Species.hyena, Species.lion, Species.lion] {
    choices = choices.flat_map(news => deeds(species).map(deed => news + deed))
  }

  choices.retain(news => Name.all.all(name => news.count(item => is_kill_of(item, name)) <= 1))
  expect_all_told(choices)
}

fn is_kill_of(news: News, name: Name) -> Bool { news is :saw_kill(victim, _) and victim == name }

// Each choice is what the hunters did in one step.
fn expect_all_told(choices: [List<News>]) {
  for strikes in choices {
    // She can give up any of the piglets that she didn't see killed.
    var groups: List<List<Name>> = [[]]
    for name in Name.all {
      if strikes.any(item => is_kill_of(item, name)) { continue }
      groups += groups.map(group => group + [name])
    }

    for group in groups {
      news = if group.is_empty() { strikes } else { strikes + [:gave_up(group)] }
      line = report(news).lower_ascii()
      expect line.size <= 80
      for word in news.flat_map(item => key_words(item)) { expect line.contains(word) }
    }
  }
}

test "the news is no shorter than it has to be" {
  dead: News = :gave_up([:fig, :burr, :rue])
  expect report([dead]) == "You can see all the rest, so Fig, Burr and Rue must be dead."
  expect report([:heard_squeal, dead]) == "A piglet squeals. Fig, Burr and Rue must be dead."
  expect report([:drove_off(:hyena), :saw_kill(:moss, :cheetah), :heard_squeal, dead])
    == "Fought hyena. Cheetah got Moss. A squeal. Fig, Burr, Rue dead."
  kills: List<News> = [:saw_kill(:moss, :cheetah), :saw_kill(:dash, :leopard)]
  expect report(kills + [:heard_squeal, :drove_off(:lion), :heard_squeal, dead])
    == "Fought lion. Cheetah/leopard got Moss/Dash. 2 squeals. Fig/Burr/Rue dead."
}

test "a fight and a kill in one step are both reported" {
  var state = game(day_in_long_grass([:fig, :moss]))
  state.journey.today.hunters = [
    lurker(at(6, 8)),
    Hunter { ..lurker(at(2, 7)), species: :cheetah, mood: :searching(3) },
  ]
  news = news_line(press(edit state, "d")).lower_ascii()
  [kill] = state.journey.today.kills else panic("the cheetah was in reach")
  expect news.contains("leopard") and news.contains(kill.victim.name)
}

test "a refused charge takes the place of the last step's news, until she takes another step" {
  var state = game(Day { ..day_in_long_grass([:fig]), strength: 0, news: [:heard_squeal] })
  state.journey.today.land.set(at(5, 7), :thorns)
  state.journey.today.hunters = [lurker(at(6, 8))]
  expect news_line(press(edit state, "d")) == "You're too badly hurt to charge."
  expect news_line(press(edit state, "w_")) == "You're too badly hurt to charge."
  expect news_line(press(edit state, ".")) == "A hunter has seen one of you!"
}
