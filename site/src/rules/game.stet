// One attempt at one seal, from the first impression to the verdict.
import json { Json }
import ./changes { Changes }
import ./curator
import ./evidence { Possibilities }
import ./figures { Figure, is_same_cast }
import ./ring
import ./seal { Seal, Strip, is_fair_press, shortest }
import ./sketches { Admission, Forecast, Row, Sketches, Trial, Verdict, most_sketches }
import ./wheel { Laid, Reading }

part hints
part proofs/sketching
part secrecy
part sketching
part undoing

// A win keeps the parade as the player turned it, so that it rolls out in their order.
pub type Outcome = playing | won(List<Figure>) | given_up
pub Outcome is Json

pub type Game {
  pub readonly seal: Seal,
  // Where each impression starts on the wheel, by its index. The others are still in the tray.
  starts: Map<Int, Int> = Map(),
  // The player's own guesses, by place.
  pencil: Map<Int, Figure> = Map(),
  pub readonly wrong_answers: List<List<Figure>> = [],
  pub readonly was_hinted: Bool = false,
  pub readonly outcome: Outcome = :playing,
  pub readonly sketches: Sketches = Map(),
}
  // No game is ever won with a wrong parade.
  claim if @outcome is :won(answer) { ring.is_rotation(answer, @seal.parade) }
  // There are at most four sketches, and each has the seal's exact cast.
  claim every number, sketch in @sketches {
    1 <= number <= most_sketches and is_same_cast(sketch, @seal.parade)
  }

pub Game is Json

pub fn Game.new(take carving: Seal) -> Game {
  claim identical(result.seal, carving) and result.outcome == :playing
  claim result.wrong_answers.is_empty() and not result.was_hinted
  claim result.starts.size == 0 and result.pencil.size == 0 and result.sketches.size == 0

  Game { seal: carving }
}

pub fn Game.size(self) -> Size { @seal.parade.size }

pub fn Game.is_over(self) -> Bool {
  claim result == (@outcome is :won(_) | :given_up)

  @outcome != :playing
}

// The parade, once the game is over.
pub fn Game.revealed(self) -> List<Figure>? {
  claim (result is none) == (@outcome == :playing)
  claim if result is some(parade) { ring.is_recut(parade, @seal.parade) }

  match @outcome {
    :playing => none
    :won(answer) => answer
    :given_up => @seal.parade
  }
}

// Two games have a strip in the same place, the same pencil mark, or the same sketch.
spec fn same_strip(one: Game, other: Game, index: Int) -> Bool {
  one.starts.get(index) == other.starts.get(index)
}

spec fn same_mark(one: Game, other: Game, place: Int) -> Bool {
  one.pencil.get(place) == other.pencil.get(place)
}

spec fn same_sketch(one: Game, other: Game, number: Int) -> Bool {
  one.sketches.get(number) == other.sketches.get(number)
}

pub type Move =
  | press(first: Figure, length: Int)
  | lay(index: Int, start: Int)
  | lift(index: Int)
  | pencil(place: Int, figure: Figure)
  | erase(place: Int)
  | sketch
  | rub_out(number: Int)
  | put_back(number: Int)
  | undo(changed: Changes)
  | take_hint
  | roll_out
  | give_up

// Every change to a game is a move. One that isn't allowed changes nothing.
pub fn Game.play(edit self, move: Move) {
  claim if old @is_over() { identical(self, old self) }
  claim @seal.parade == old @seal.parade and @seal.lump == old @seal.lump
  claim if move is not :press(_, _) { identical(@seal, old @seal) }
  claim if not old @is_over() and move is :press(first, length) {
    is_fair_press(old @seal, @seal, first, length)
  }

  // Rolling out wins with any rotation of the parade, and nothing else wins.
  claim if not old @is_over() {
    (@outcome is :won(_))
      == (move == :roll_out
        and old @answer() is some(answer)
        and ring.is_recut(answer, @seal.parade))
  }

  // The same, going by where the player laid each strip and what they penciled in.
  claim if not old @is_over() and move == :roll_out {
    (@outcome is :won(_)) == any cut in 0..@seal.parade.size {
      (old self).spells(@seal.parade[cut..] + @seal.parade[..cut])
    }
  }

  claim if not old @is_over() and @outcome is :won(answer) { (old self).spells(answer) }
  claim if not old @is_over() { (@outcome == :given_up) == (move == :give_up) }

  // A strip lies where the player last laid it. Only a hint, or the first press, lays one for them.
  claim if not old @is_over() and move != :take_hint {
    every index: Int {
      match move {
        :lay(moved, start) if moved == index and 0 <= index < @seal.impressions.size =>
          @starts.get(index) == start.floor_mod(@seal.parade.size)
        :lift(moved) if moved == index => not @starts.has(index)
        :press(_, _)
          if index == 0 and old @seal.impressions.size == 0 and @seal.impressions.size == 1 =>
            @starts.has(index)
        :put_back(number) if (old self).is_displaced(index, number) => not @starts.has(index)
        :undo(changed) if (old self).can_undo(changed) and changed.starts.has(index) =>
          @starts.get(index) == changed.starts[index].was
        else => @starts.get(index) == (old @starts).get(index)
      }
    }
  }

  claim if not old @is_over() {
    every place in 0..@seal.parade.size {
      match move {
        :pencil(marked, figure) if marked == place => @pencil.get(place) == figure
        :erase(marked) if marked == place => not @pencil.has(place)
        :put_back(number) if (old self).stands(number) =>
          @sketches.get(number) is some(sketch) and @pencil.get(place) == sketch[place]
        :undo(changed) if (old self).can_undo(changed) and changed.pencil.has(place) =>
          @pencil.get(place) == changed.pencil[place].was
        else => @pencil.get(place) == (old @pencil).get(place)
      }
    }
  }

  // A hint moves just the strip that it names.
  claim if not old @is_over() and move == :take_hint {
    every index: Int {
      match old @hint() {
        :slide(slide) if slide.index == index => @starts.get(index) == slide.start
        else => @starts.get(index) == (old @starts).get(index)
      }
    }
  }

  // A hint never spoils a ring that would win.
  claim if move == :take_hint
      and old @answer() is some(answer)
      and ring.is_recut(answer, @seal.parade) {
    @spells(answer)
  }

  // Only a hint counts as one, and only rolling out a full ring that doesn't win is a wrong try.
  claim if not old @is_over() { @was_hinted == (old @was_hinted or move == :take_hint) }
  claim if move == :roll_out and old @answer() is not none and @outcome == :playing {
    not @wrong_answers.is_empty()
  } else {
    @wrong_answers == old @wrong_answers
  }

  // No wrong try is forgotten.
  claim if move == :roll_out and old @answer() is some(tried) and @outcome == :playing {
    any wrong in @wrong_answers { ring.is_recut(tried, wrong) }
  }

  claim every tried in old @wrong_answers { @wrong_answers.has(tried) }

  // A sketch stays as it was made until it's rubbed out, or its making is undone.
  claim every number, sketch in old @sketches {
    move == :rub_out(number)
      or (move is :undo(changed) and changed.sketches.get(number)?.now == sketch)
      or @sketches.get(number) == sketch
  }

  claim if not old @is_over() {
    every number: Int {
      match move {
        :sketch if old @admission() == :numbered(number) => @sketches.get(number) == old @answer()
        :rub_out(rubbed) if rubbed == number => not @sketches.has(number)
        :undo(changed) if (old self).can_undo(changed) and changed.sketches.has(number) =>
          @sketches.get(number) == changed.sketches[number].was
        else => @sketches.get(number) == (old @sketches).get(number)
      }
    }
  }

  // After a standing sketch is put on the wheel, the ring reads as that sketch.
  claim if not old @is_over() and move is :put_back(number) and (old self).stands(number) {
    @sketches.get(number) is some(sketch) and @spells(sketch)
  }

  if @is_over() { return }
  match move {
    :press(first, length) => @press(first, length)
    :lay(index, start) => if 0 <= index < @seal.impressions.size {
      @starts[index] = start.floor_mod(@size())
    }
    :lift(index) => _ = @starts.swap_remove(index)
    :pencil(place, figure) => if 0 <= place < @size() { @pencil[place] = figure }
    :erase(place) => _ = @pencil.swap_remove(place)
    :sketch => @sketch()
    :rub_out(number) => _ = @sketches.swap_remove(number)
    :put_back(number) => @put_back(number)
    :undo(changed) => @undo(changed)
    :take_hint => @take_hint()
    :roll_out => @roll_out()
    :give_up => @outcome = :given_up
  }
}

// The game as a move would leave it.
internal fn Game.after(take self, move: Move) -> Game {
  @play(move)
  self
}

fn Game.press(edit self, first: Figure, length: Int) {
  @seal.press(first, length) catch _ { return }

  // Any rotation wins, so the first strip can't be laid wrongly, and it goes straight on the wheel.
  if @seal.impressions.size == 1 { @starts[0] = (-length / 2).floor_mod(@size()) }
}

fn Game.roll_out(edit self) {
  answer = @answer() else return
  if ring.is_rotation(answer, @seal.parade) {
    @outcome = :won(answer)
  } else if not @has_ruled_out(answer) {
    proof ring.recut_is_reflexive(answer)
    @wrong_answers.push(answer)
  }
}

pub fn Game.has_ruled_out(self, answer: [Figure]) -> Bool {
  @wrong_answers.any(wrong => ring.is_rotation(answer, wrong))
}

// The page won't roll out a ring that's been ruled out, so no move may rule out the right one.
pub proof fn the_parade_is_never_ruled_out(was: Game, move: Move, answer: [Figure]) {
  require ring.is_recut(answer, was.seal.parade) and not was.has_ruled_out(answer)
  claim if was.after(move) returns now { not now.has_ruled_out(answer) }

  if was.answer() is some(tried) and ring.is_recut(answer, tried) {
    ring.recut_is_symmetric(answer, tried)
    ring.recut_is_transitive(tried, answer, was.seal.parade)
  }
}

pub fn Game.start_of(self, index: Int) -> Int? { @starts.get(index) }

pub fn Game.laid(self) -> List<Laid> {
  claim every piece in result {
    0 <= piece.index < @seal.impressions.size
      and piece.strip == @seal.impressions[piece.index].strip
      and @starts.get(piece.index) == piece.start
  }

  claim every index in 0..@seal.impressions.size {
    if @starts.has(index) {
      any piece in result { piece.index == index }
    }
  }

  claim result.map(piece => piece.index)
    == range_list(0, @seal.impressions.size).filter(at => @starts.has(at))

  var laid = List<Laid>()
  for index, made in @seal.impressions {
    invariant laid.map(piece => piece.index) == range_list(0, index).filter(at => @starts.has(at))

    if @start_of(index) is some(start) { laid.push(Laid { index, start, strip: made.strip }) }
  }

  laid
}

// A strip that the player has laid has this figure over this place, counting clockwise from where
// they laid its first figure.
pub spec fn Game.lies_over(self, place: Int, figure: Figure) -> Bool {
  any index, made in @seal.impressions {
    @starts.get(index) is some(start) and any step, impressed in made.strip.figures {
      impressed == figure and (start + step).floor_mod(@seal.parade.size) == place
    }
  }
}

// The player has put this figure at this place, by strips that agree or else by the pencil.
pub spec fn Game.has_put(self, place: Int, figure: Figure) -> Bool {
  (@lies_over(place, figure) or @pencil.get(place) == figure)
    and every other: Figure { other == figure or not @lies_over(place, other) }
}

pub fn Game.readings(self) -> List<Reading> {
  claim result.size == @seal.parade.size
  claim every place, reading in result {
    every figure: Figure { (reading.figure() == figure) == @has_put(place, figure) }
  }

  claim every place, reading in result {
    (reading is :shown(_) | :clash) == any figure: Figure { @lies_over(place, figure) }
  }

  laid = @laid()
  prove every piece in laid { piece.strip.figures.size <= @size() }
  prove every place in 0..@size() {
    every figure: Figure {
      @lies_over(place, figure) == any piece in laid { piece.puts(figure, place, @size()) }
    }
  }

  List.filled_by(@size(), place => wheel.reading(laid, place, @size(), @pencil.get(place)))
}

// The figures that the wheel shows, in order, without its blanks and clashes.
pub fn Game.placed(self) -> List<Figure> { @readings().filter_map(reading => reading.figure()) }

// The player has put these figures round the whole wheel, from place 0.
pub spec fn Game.spells(self, answer: [Figure]) -> Bool {
  answer.size == @seal.parade.size and every place, figure in answer { @has_put(place, figure) }
}

// This is none until every place has a figure.
pub fn Game.answer(self) -> List<Figure>? {
  claim (result is none) == any reading in @readings() { reading is :blank | :clash }
  claim if result is some(answer) {
    every place, reading in @readings() { reading.figure() == answer[place] }
  }

  claim if result is some(answer) { @spells(answer) }
  claim every answer: List<Figure> {
    if @spells(answer) { result == answer }
  }

  placed = @placed()
  if placed.size == @size() { placed } else { none }
}
