// A number that's kept in some of the bits of a word.
import ./group

// The bits hold how far the number is above `least`.
pub type Field {
  pub readonly word: Size = 0,
  pub readonly shift: Shift = 0,
  pub readonly width: Shift = 0,
  pub readonly least: Int = 0,
  mask: u64 = 0,
}
  claim @mask == (u64(1) <<% @width) -% 1, @shift + @width <= 64

type Shift = Int where 0 <= it < 64

// It takes no bits, and always holds 0.
pub fn Field.empty() -> Field {
  claim result.width == 0, result.word == 0, every word: u64 { result.value_in(word) == 0 }

  Field {}
}

pub spec fn Field.start(self) -> Int { 64 * @word + @shift }

pub spec fn Field.end(self) -> Int { @start() + @width }

pub spec fn Field.bits_in(self, word: u64) -> u64 {
  claim if @width == 0 { result == 0 }

  (word >> @shift) & @mask
}

pub spec fn Field.value_in(self, word: u64) -> Int { Int(@bits_in(word)) + @least }

pub spec fn Field.can_hold(self, value: Int) -> Bool { @least <= value <= @least + Int(@mask) }

// Returns how many bits it takes to hold any number from `least` to `most`.
pub fn width_for(least: Int, most: Int) -> Int {
  claim 1 <= result < 64, most - least <= Int((u64(1) <<% result) -% 1)

  max(u64(most - least).bit_width(), 1)
}

// The next bit that's free, as fields are laid out one after another.
pub data Cursor { word: Size = 0, shift: Size = 0 }

pub spec fn Cursor.at(self) -> Int { 64 * @word + min(@shift, 64) }

// Returns a field at the next place that has room for it, and doesn't pass over it.
pub fn Cursor.peek(edit self, width: Int, least: Int) -> Field {
  require 0 < width < 64
  claim result.width == width, result.least == least, result.word == @word, result.shift == @shift
  claim @at() >= (old self).at()
  claim if old @shift + width <= 64 { self == old self }
  claim every value: Int {
    if least <= value <= least + Int((u64(1) <<% width) -% 1) { result.can_hold(value) }
  }

  if @shift + width > 64 { (@word, @shift) = (@word + 1, 0) }
  Field { word: @word, shift: @shift, width, least, mask: (u64(1) << width) - 1 }
}

// Returns a field for the numbers from `least` up that fit in this width, and passes over it.
pub fn Cursor.place(edit self, width: Int, least: Int) -> Field {
  claim result.width == width, result.start() >= (old self).at(), result.end() == @at()
  claim if old @shift + width <= 64 { result.word == old @word and result.shift == old @shift }
  claim @word == result.word, @shift == result.shift + width
  claim every value: Int {
    if least <= value <= least + Int((u64(1) <<% width) -% 1) { result.can_hold(value) }
  }

  field = @peek(width, least)
  @shift += width
  field
}

pub inline fn Field.read(self, word: u64) -> Int {
  claim result == @value_in(word)

  Int((word >> @shift) & @mask) + @least
}

// Returns the word with the field set. The field has to have been clear.
pub fn Field.written(self, word: u64, value: Int) -> u64 {
  claim if @bits_in(word) == 0 { @value_in(result) == value }
  claim every other: Field {
    if are_apart(self, other) and other.word == @word {
      other.bits_in(result) == other.bits_in(word)
    }
  }

  bits = u64(value - @least)
  if bits > @mask { panic("a position with no free group fits its fields") }
  filled = word | (bits << @shift)
  proof field_bits(self, filled)
  proof group.same_members(@bits_in(filled), bits)
  prove every other: Field {
    if are_apart(self, other) and other.word == @word {
      other.bits_in(filled) == other.bits_in(word)
    }
  } by {
    same_bits_same_value(other, filled, word)
  }

  filled
}

pub spec fn are_apart(first: Field, second: Field) -> Bool {
  first.width == 0
    or second.width == 0
    or first.end() <= second.start()
    or second.end() <= first.start()
}

// Adding this to the word adds one to the field.
pub fn Field.unit(self) -> u64 { u64(1) <<% @shift }

// If the sum fits, nothing carries into another field or borrows from one.
pub proof fn adding_stays_inside(field: Field, other: Field, word: u64, amount: Int) {
  spec sum = word +% field.unit() *% u64.wrap(amount)

  require field.can_hold(field.value_in(word) + amount),
    Int.min_value() <= amount <= Int.max_value()

  claim field.value_in(sum) == field.value_in(word) + amount
  claim if are_apart(field, other) and other.word == field.word {
    other.value_in(sum) == other.value_in(word)
  }

  bits = u64(field.value_in(word) + amount - field.least)
  small_numbers_fit(field.width, bits)
  adding_replaces_bits(word, field.shift, field.mask, bits)
  prove every k in 0..64 {
    if k < field.shift or k >= field.shift + field.width { has_bit(sum, k) == has_bit(word, k) }
  }

  same_bits_same_value(other, sum, word)
  group.same_members(field.bits_in(sum), bits)
}

// The field is at most 32 bits wide.
pub inline fn Field.place_in_word(self, word: u64) -> u32 { u32.wrap((word >> @shift) & @mask) }

pub inline fn Field.with_place(self, word: u64, place: u32) -> u64 {
  (word & ~(@mask <<% @shift)) | (u64(place) <<% @shift)
}

pub spec fn Field.contains(self, part: Field) -> Bool {
  part.width == 0 or (@word == part.word and @shift <= part.shift and part.end() <= @end())
}

pub proof fn place_decides_part(place: Field, part: Field, first: u64, second: u64) {
  require place.contains(part), place.width <= 32
  claim if place.place_in_word(first) == place.place_in_word(second) {
    part.bits_in(first) == part.bits_in(second)
  }

  if place.place_in_word(first) == place.place_in_word(second) {
    same_bits_same_value(part, first, second)
  }
}

pub proof fn bits_fit_width(field: Field, word: u64) {
  claim field.bits_in(word) < 1 << field.width
}

proof fn field_bits(field: Field, word: u64) {
  claim every k in 0..64 { has_bit(field.mask, k) == (k < field.width) }
  claim every k in 0..64 {
    has_bit(field.bits_in(word), k) == (k < field.width and has_bit(word, k + field.shift))
  }
}

proof fn same_bits_same_value(field: Field, first: u64, second: u64) {
  claim if every k in field.shift..field.shift + field.width {
    has_bit(first, k) == has_bit(second, k)
  } {
    field.bits_in(first) == field.bits_in(second)
  }

  field_bits(field, first)
}

proof fn adding_replaces_bits(word: u64, shift: Shift, mask: u64, bits: u64) {
  require bits & ~mask == 0
  claim word +% (u64(1) <<% shift) *% (bits -% ((word >> shift) & mask))
    == (word & ~(mask <<% shift)) | (bits <<% shift)

  before = (word >> shift) & mask
  prove (bits -% before) <<% shift == (bits <<% shift) -% (before <<% shift)
  prove before <<% shift == word & (mask <<% shift)
  prove (bits <<% shift) & ~(mask <<% shift) == 0
  replacing_is_adding(word, mask <<% shift, bits <<% shift)
}

proof fn replacing_is_adding(word: u64, mask: u64, bits: u64) {
  claim if bits & ~mask == 0 { word +% (bits -% (word & mask)) == (word & ~mask) | bits } by bits
}

proof fn small_numbers_fit(width: Shift, bits: u64) {
  spec mask = (u64(1) <<% width) -% 1
  claim if bits <= mask { bits & ~mask == 0 } by bits
}
