// What a game does with its sketches.
part of game

// What sketching the ring would do.
pub fn Game.admission(self) -> Admission { sketches.admission(@sketches, @answer(), @seal.cast()) }

fn Game.sketch(edit self) {
  if @admission() is :numbered(number) and @answer() is some(full) { @sketches[number] = full }
}
