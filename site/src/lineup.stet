// The twelve tables: one has the player's record, and the other eleven have shuffled copies.
import random
import ./record { DrawRule, Outcome, longest_streak, mix_of, worst_streak }

pub const table_count = 12

// A table's position in the room. The number on its card is one more.
pub type Seat = Int where 0 <= it < table_count

pub type Lineup {
  pub readonly record: List<Outcome>,
  pub readonly tables: List<List<Outcome>>,
  pub readonly own_seat: Seat,
}
  claim @tables.size == table_count and @tables[@own_seat] == @record
  claim every served in @tables { mix_of(served) == mix_of(@record) }
  // No slice is lost, added or turned over. This doesn't rely on the functions that count them.
  claim every served in @tables { is_permutation(served, @record) }

pub fn Lineup.new(record: [Outcome], seed: Int) -> Lineup {
  claim result.record == record

  var rng = random.new(seed)
  own_seat = Seat(rng.below(table_count))
  var tables = List<List<Outcome>>()
  for seat in 0..table_count {
    invariant tables.size == seat and if own_seat < seat { tables[own_seat] == record }

    var served: List<Outcome> = record
    if seat != own_seat { rng.shuffle(edit served) }
    tables.push(served)
  }

  Lineup { record, tables, own_seat }
}

// A shuffle can land in the very same order as the record, and then nobody could tell them apart.
pub type Guess = right | identical_copy | wrong

pub fn Lineup.judge(self, picked: Seat) -> Guess {
  claim (result == :right) == (picked == @own_seat)
  claim (result == :wrong) == (@tables[picked] != @record)

  if picked == @own_seat { return :right }
  if @tables[picked] == @record { :identical_copy } else { :wrong }
}

// The longest streak on each table.
pub fn Lineup.streaks(self, rule: DrawRule) -> List<Int> {
  claim result.size == table_count
  claim every seat, served in @tables { result[seat] == longest_streak(served, rule) }

  @tables.map(served => Int(worst_streak(served, rule).length))
}

pub fn Lineup.own_streak(self, rule: DrawRule) -> Int { worst_streak(@record, rule).length }

// How many of the eleven copies have a streak at least as long as the player's.
pub fn Lineup.copies_as_bad(self, rule: DrawRule) -> Int {
  spec copies = @tables[..@own_seat] + @tables[@own_seat + 1..]
  claim result
    == copies.count(served => longest_streak(served, rule) >= longest_streak(@record, rule))

  own_streak = @own_streak(rule)
  @streaks(rule).count(streak => streak >= own_streak) - 1
}
