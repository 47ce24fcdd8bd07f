// What happened, in words. The driver prints these sentences, and the comic uses them as captions.
import ./game { Game }
import ./rules { Refusal }
import ./turns
import ./village { Corner, Village, villager_count }

pub fn caption(game: Game, number: Size) -> Text {
  village = game.village
  if number == 0 {
    return "The pot boils over! Only {village.name(village.old_woman)} knows the word."
  }

  before = game.panels[number - 1].position
  panel = game.panels[number]
  holder = village.name(before.word)
  eaters = turns.eaters(panel.moves)
  meal = match eaters.size {
    0 => ""
    1 => "{names(village, eaters)} tucks in. "
    else => "{names(village, eaters)} tuck in. "
  }

  if panel.position.word != before.word {
    "{meal}{holder} tells {village.name(panel.position.word)}."
  } else if panel.position.houses[before.word].is_chewing() {
    "{meal}{holder} has the word, and a mouthful."
  } else if before.houses[before.word].is_chewing() {
    "{meal}{holder} swallows at last."
  } else {
    "{meal}{holder} waits."
  }
}

pub fn par(game: Game) -> Text { "Par is {game.par} of {villager_count} villagers saved." }

// Returns none while the game goes on.
pub fn ending(game: Game) -> Text? {
  holder = game.village.name(game.position().word)
  match game.position().outcome {
    :playing => none
    :won => "The pot stops. Nobody wants supper."
    :smothered => "The porridge swallows {holder}, word and all."
    :cut_off => "{holder} has the word, but no way to the pot."
  }
}

pub fn explain(village: Village, refusal: Refusal) -> Text {
  match refusal {
    :game_over => "The game is over."
    :pot_cannot_eat => "The pot only cooks."
    :buried(corner) => "{village.name(corner)} is under the porridge."
    :mouth_full(corner) => "Not with your mouth full, {village.name(corner)}!"
    :nothing_to_eat(corner) => "The porridge isn't at {village.name(corner)}'s door yet."
    :no_spoon => "Both spoons are in use."
    :no_street(from, to) => "No street leads from {village.name(from)} to {village.name(to)}."
  }
}

fn names(village: Village, corners: [Corner]) -> Text {
  corners.map(corner => village.name(corner)).join(" and ")
}
