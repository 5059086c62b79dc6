// What must hold of every competition that's saved.
import error
import ./model { Competition }

// Every change to a competition goes through here, so these claims are proved of each route.
pub fn keep(edit competition: Competition, change: pure fn(edit Competition) fails error.Error) {
  claim if succeeds and hold(old competition) { hold(competition) }

  change(edit competition)
}

pub fn hold(competition: Competition) -> Bool { categories_exist(competition) }

fn categories_exist(competition: Competition) -> Bool {
  settings = competition.settings
  every _, entry in competition.entries { settings.has_category(entry.category) }
    and every _, judge in competition.judges {
      judge.entered.value.all(category => settings.has_category(category))
    }
}
