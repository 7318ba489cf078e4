// Numbers the characters without a gap. Code points skip the 2,048 surrogates, so arithmetic on
// them can land on something that isn't a character. Arithmetic on ranks can't.

const first_surrogate = 0xd800
const surrogate_count = 0x800

pub const char_count = 0x11_0000 - surrogate_count

// How many characters come before a character.
pub type Rank = Int where 0 <= it < char_count

// A place between characters, where a range starts or ends.
pub type Bound = Int where 0 <= it <= char_count

pub fn rank(char: Char) -> Rank {
  claim result == chars_before(Int(char))

  if Int(char) < first_surrogate { Int(char) } else { Int(char) - surrogate_count }
}

spec fn chars_before(code: Int) -> Int {
  claim result == max(code, 0) - min(max(code - 0xd800, 0), 0x800)

  if code <= 0 {
    0
  } else {
    chars_before(code - 1) + Int(not (0xd800 <= code - 1 <= 0xdfff))
  }
}

pub fn char_at(at: Rank) -> Char {
  claim never panics
  claim rank(result) == at

  code = if at < first_surrogate { at } else { at + surrogate_count }
  Char.of(u32(code)) else panic("every rank has a character")
}

// What a text is to the proofs: the ranks of its characters.
pub spec fn spelling(text: [u8]) -> [Int] {
  utf8_chars(text).map(code => if code < first_surrogate { code } else { code - surrogate_count })
}

pub fn ranks_of(text: Str) -> List<Rank> {
  claim result == spelling(text)

  text.char_list().map(char => rank(char))
}

pub fn text_of(ranks: [Rank]) -> Text {
  claim spelling(result) == ranks

  var text = ""
  write_all(edit text, ranks)
  text
}

pub fn write_all(edit text: Text, ranks: [Rank]) {
  claim spelling(text) == spelling(old text) + ranks

  for at in ranks { write(edit text, at) }
}

// Inlining this more than doubles the speed of applying a table to ASCII.
pub inline fn write(edit text: Text, at: Rank) {
  claim spelling(text) == spelling(old text) + [at]

  proof utf8_push(text, Int(char_at(at)))
  text.push_char(char_at(at))
}

// This is what lets a fact about ranks stand for a fact about text.
pub proof fn spelling_tells_texts_apart(a: Str, b: Str) {
  claim (spelling(a) == spelling(b)) == (a == b)

  utf8_back(a, b)
}

pub proof fn spelling_has_ranks(text: Str) {
  claim every at in spelling(text) { 0 <= at < char_count }
}

pub proof fn spelling_of_one(char: Char) { claim spelling("{char}") == [Int(rank(char))] }
