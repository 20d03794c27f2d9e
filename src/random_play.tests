// The steps that the tests of random play are made of, and what a player types for each.
import ./journey { Journey }
import ./position { Move, Position }
import ./progress { Progress }
import ./solver { shortest_win }
import ./villages

pub type QuickVillage = Int where 1 <= it <= 9  // These have the quickest searches.
type Destination = Int where 1 <= it <= 3       // With so few, a player often comes back to a game.

// Picks from a list, going round it if it's short.
pub type Choice = Int where 0 <= it <= 26

pub type Step =
  | best_move
  | rest_of_win
  | allowed_move(Choice)
  | any_move(Choice)  // The rules may refuse it.
  | serve_by_name(Choice)
  | take_hint  // Types back whatever the hint says, even if it has no move to give.
  | undo
  | restart
  | next
  | visit(Destination)

// Enough for each test to pick out the kinds that it's about. A `where` on Step would be shorter,
// but long games are then generated far less often.
pub type Steps = List<Step> where it.size >= 24

pub fn first_wanted(count: Int, steps: [Step], is_wanted: fn(Step) -> Bool) -> List<Step> {
  copy steps.filter(is_wanted).first_items(count)
}

fn pick<T: Copy>(items: [T], choice: Choice) -> List<T> {
  if items.is_empty() { [] } else { [items[choice % items.size]] }
}

pub fn allowed_moves(position: Position) -> List<Move> {
  position.candidate_moves().filter(move => position.refusal(move) is none)
}

// The moves for one of the first four kinds of step. There are none if the position has no such
// move.
pub fn moves_for(step: Step, position: Position) -> List<Move> {
  match step {
    :best_move => copy moves_for(:rest_of_win, position).first_items(1)
    :rest_of_win => shortest_win(position) else []
    :allowed_move(choice) => pick(allowed_moves(position), choice)
    :any_move(choice) => pick(position.candidate_moves(), choice)
    else => panic("this kind of step can only be typed")
  }
}

// What to type for the step, as the game now stands.
pub fn lines_for(step: Step, journey: Journey) -> List<Text> {
  village = villages.numbered(journey.progress.number)
  match step {
    :best_move | :rest_of_win | :allowed_move(_) | :any_move(_) =>
      moves_for(step, position_in(journey.progress)).map(move => village.spelling(move))
    :serve_by_name(choice) =>
      pick(village.vessel_names + village.villager_names, choice).map(name => "serve {name}")
    :take_hint => {
      var asked = copy journey
      ["{asked.respond("hint").trim_prefix("Try: ").cut('.').0}"]
    }
    :undo => ["undo"]
    :restart => ["restart"]
    :next => ["next"]
    :visit(number) => ["village {number}"]
  }
}

// Unlike Progress.game_in_hand, this takes no search.
fn position_in(progress: Progress) -> Position {
  var position = copy villages.numbered(progress.number).start
  for move in progress.moves_in(progress.number) {
    position = position.after(move) else panic("each game can be played")
  }

  position
}

test "a Choice can pick any move in any village" {
  moves = villages.all[each(0..villages.count)].start.candidate_moves()
  expect Choice.of(moves.size - 1) is not none
}
