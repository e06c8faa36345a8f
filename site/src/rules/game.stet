// One attempt at one seal, from the first impression to the verdict.
import json { Json }
import ./changes { Change, Changes }
import ./curator
import ./evidence { Possibilities }
import ./figures { Figure, is_same_cast }
import ./ring
import ./seal { Seal, Strip, is_fair_press, shortest }
import ./sketches { Admission, Forecast, Row, Sketches, Trial, Verdict, most_sketches }
import ./wheel { Laid, Reading }

part hints
part promises
part proofs/sketching
part secrecy
part sketching
part undoing

// A win keeps the parade as the player turned it, so that it rolls out in their order.
pub type Outcome = playing | won(List<Figure>) | given_up
pub Outcome is Json

pub type Game {
  pub readonly seal: Seal,
  // Where each impression starts on the wheel, by its index. The others are still in the tray.
  starts: Map<Int, Int> = Map(),
  // The player's own guesses, by place.
  pencil: Map<Int, Figure> = Map(),
  pub readonly wrong_answers: List<List<Figure>> = [],
  pub readonly was_hinted: Bool = false,
  pub readonly outcome: Outcome = :playing,
  pub readonly sketches: Sketches = Map(),
}
  // No game is ever won with a wrong parade.
  claim if @outcome is :won(answer) { ring.is_rotation(answer, @seal.parade) }
  // There are at most four sketches, and each has the seal's exact cast.
  claim every number, sketch in @sketches {
    1 <= number <= most_sketches and is_same_cast(sketch, @seal.parade)
  }

pub Game is Json

pub fn Game.new(take carving: Seal) -> Game {
  claim identical(result.seal, carving) and result.outcome == :playing
  claim result.wrong_answers.is_empty() and not result.was_hinted
  claim result.starts.size == 0 and result.pencil.size == 0 and result.sketches.size == 0

  Game { seal: carving }
}

pub fn Game.size(self) -> Size { @seal.parade.size }

pub fn Game.is_over(self) -> Bool {
  claim result == (@outcome is :won(_) | :given_up)

  @outcome != :playing
}

// The parade, once the game is over.
pub fn Game.revealed(self) -> List<Figure>? {
  claim (result is none) == (@outcome == :playing)
  claim if result is some(parade) { ring.is_recut(parade, @seal.parade) }

  match @outcome {
    :playing => none
    :won(answer) => answer
    :given_up => @seal.parade
  }
}

// Two games have a strip in the same place, the same pencil mark, or the same sketch.
spec fn same_strip(one: Game, other: Game, index: Int) -> Bool {
  one.starts.get(index) == other.starts.get(index)
}

spec fn same_mark(one: Game, other: Game, place: Int) -> Bool {
  one.pencil.get(place) == other.pencil.get(place)
}

spec fn same_sketch(one: Game, other: Game, number: Int) -> Bool {
  one.sketches.get(number) == other.sketches.get(number)
}

pub type Move =
  | press(first: Figure, length: Int)
  | lay(index: Int, start: Int)
  | lift(index: Int)
  | pencil(place: Int, figure: Figure)
  | erase(place: Int)
  | sketch
  | rub_out(number: Int)
  | put_back(number: Int)
  | undo(changed: Changes)
  | take_hint
  | roll_out
  | give_up

// Every change to a game is a move. One that isn't allowed changes nothing. promises.stet says what
// each one does.
pub fn Game.play(edit self, move: Move) {
  claim if old @is_over() { identical(self, old self) } else { keeps_promise(old self, self, move) }
  claim @seal.parade == old @seal.parade and @seal.lump == old @seal.lump

  // A sketch stays as it was made until it's rubbed out, or its making is undone. The promises take
  // `can_undo` at its word, so they don't cover this.
  claim every number, sketch in old @sketches {
    move == :rub_out(number)
      or (move is :undo(changed) and changed.sketches.get(number)?.now == sketch)
      or @sketches.get(number) == sketch
  }

  if @is_over() { return }
  match move {
    :press(first, length) => @press(first, length)
    :lay(index, start) => if 0 <= index < @seal.impressions.size {
      @starts[index] = start.floor_mod(@size())
    }
    :lift(index) => _ = @starts.swap_remove(index)
    :pencil(place, figure) => if 0 <= place < @size() { @pencil[place] = figure }
    :erase(place) => _ = @pencil.swap_remove(place)
    :sketch => @sketch()
    :rub_out(number) => _ = @sketches.swap_remove(number)
    :put_back(number) => @put_back(number)
    :undo(changed) => @undo(changed)
    :take_hint => @take_hint()
    :roll_out => @roll_out()
    :give_up => @outcome = :given_up
  }
}

// The game as a move would leave it.
internal fn Game.after(take self, move: Move) -> Game {
  @play(move)
  self
}

fn Game.press(edit self, first: Figure, length: Int) {
  @seal.press(first, length) catch _ { return }

  // Any rotation wins, so the first strip can't be laid wrongly, and it goes straight on the wheel.
  if @seal.impressions.size == 1 { @starts[0] = (-length / 2).floor_mod(@size()) }
}

fn Game.roll_out(edit self) {
  answer = @answer() else return
  if ring.is_rotation(answer, @seal.parade) {
    @outcome = :won(answer)
  } else if not @has_ruled_out(answer) {
    proof ring.recut_is_reflexive(answer)
    @wrong_answers.push(answer)
  }
}

pub fn Game.has_ruled_out(self, answer: [Figure]) -> Bool {
  @wrong_answers.any(wrong => ring.is_rotation(answer, wrong))
}

// The page won't roll out a ring that's been ruled out, so no move may rule out the right one.
pub proof fn the_parade_is_never_ruled_out(was: Game, move: Move, answer: [Figure]) {
  require ring.is_recut(answer, was.seal.parade) and not was.has_ruled_out(answer)
  claim if was.after(move) returns now { not now.has_ruled_out(answer) }

  if was.answer() is some(tried) and ring.is_recut(answer, tried) {
    ring.recut_is_symmetric(answer, tried)
    ring.recut_is_transitive(tried, answer, was.seal.parade)
  }
}

pub fn Game.start_of(self, index: Int) -> Int? { @starts.get(index) }

pub fn Game.laid(self) -> List<Laid> {
  claim every piece in result {
    0 <= piece.index < @seal.impressions.size
      and piece.strip == @seal.impressions[piece.index].strip
      and @starts.get(piece.index) == piece.start
  }

  claim every index in 0..@seal.impressions.size {
    if @starts.has(index) {
      any piece in result { piece.index == index }
    }
  }

  claim result.map(piece => piece.index)
    == range_list(0, @seal.impressions.size).filter(at => @starts.has(at))

  var laid = List<Laid>()
  for index, made in @seal.impressions {
    invariant laid.map(piece => piece.index) == range_list(0, index).filter(at => @starts.has(at))

    if @start_of(index) is some(start) { laid.push(Laid { index, start, strip: made.strip }) }
  }

  laid
}

// A strip that the player has laid has this figure over this place, counting clockwise from where
// they laid its first figure.
pub spec fn Game.lies_over(self, place: Int, figure: Figure) -> Bool {
  any index, made in @seal.impressions {
    @starts.get(index) is some(start) and any step, impressed in made.strip.figures {
      impressed == figure and (start + step).floor_mod(@seal.parade.size) == place
    }
  }
}

// The player has put this figure at this place, by strips that agree or else by the pencil.
pub spec fn Game.has_put(self, place: Int, figure: Figure) -> Bool {
  (@lies_over(place, figure) or @pencil.get(place) == figure)
    and every other: Figure { other == figure or not @lies_over(place, other) }
}

pub fn Game.readings(self) -> List<Reading> {
  claim result.size == @seal.parade.size
  claim every place, reading in result {
    every figure: Figure { (reading.figure() == figure) == @has_put(place, figure) }
  }

  claim every place, reading in result {
    (reading is :shown(_) | :clash) == any figure: Figure { @lies_over(place, figure) }
  }

  laid = @laid()
  prove every piece in laid { piece.strip.figures.size <= @size() }
  prove every place in 0..@size() {
    every figure: Figure {
      @lies_over(place, figure) == any piece in laid { piece.puts(figure, place, @size()) }
    }
  }

  List.filled_by(@size(), place => wheel.reading(laid, place, @size(), @pencil.get(place)))
}

// The figures that the wheel shows, in order, without its blanks and clashes.
pub fn Game.placed(self) -> List<Figure> { @readings().filter_map(reading => reading.figure()) }

// The player has put these figures round the whole wheel, from place 0.
pub spec fn Game.spells(self, answer: [Figure]) -> Bool {
  answer.size == @seal.parade.size and every place, figure in answer { @has_put(place, figure) }
}

// This is none until every place has a figure.
pub fn Game.answer(self) -> List<Figure>? {
  claim (result is none) == any reading in @readings() { reading is :blank | :clash }
  claim if result is some(answer) {
    every place, reading in @readings() { reading.figure() == answer[place] }
  }

  claim if result is some(answer) { @spells(answer) }
  claim every answer: List<Figure> {
    if @spells(answer) { result == answer }
  }

  placed = @placed()
  if placed.size == @size() { placed } else { none }
}
