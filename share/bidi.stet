// Works out which way a browser runs each character of a line, by Unicode's bidirectional algorithm
// (UAX #9). Names such as W4 are those of its rules.
import unicode
import ./pasted_marks { OpenMarks }

// These are named as HTML's `dir` names them.
pub type Direction = ltr | rtl

pub fn Direction.opposite(self) -> Direction {
  if self is :ltr { :rtl } else { :ltr }
}

// The algorithm's classes, in this order: L, R, AL, EN, AN, ES, CS, ET, NSM or BN, and the rest.
type Class =
  | left
  | right
  | arabic
  | digit
  | arabic_digit
  | sign
  | separator
  | unit
  | attached
  | neutral

// Says of each character whether it's in a run of its own, inside a line that has this direction.
// That's a run of the opposite direction, or a number among right-to-left words.
pub fn inner_chars(line: Str, direction: Direction) -> List<Bool> {
  chars = line.chars.list()
  var classes = classes_in_context(chars, direction)
  join_numbers(edit classes, direction)

  var sides = classes.map(class => side_of(class))
  side_brackets(edit sides, chars, direction)
  side_neutrals(edit sides, direction)
  List.filled_by(chars.size, at => {
    sides[at] == direction.opposite() or classes[at] is :digit | :arabic_digit
  })
}

// It has a character that a browser runs this way wherever it stands: a letter, an Arabic-Indic
// digit or an invisible direction mark. One word can have both kinds.
pub fn has_char_running(text: Str, direction: Direction) -> Bool {
  text.chars.any(c => {
    class = class_of(c)
    class is not :digit and side_of(class) == direction
  })
}

// W1 and W2. All that's wrapped in pasted marks counts as one block, and is left to the browser.
fn classes_in_context(chars: [Char], direction: Direction) -> List<Class> {
  var classes = List<Class>(), marks = OpenMarks(), is_after_arabic = false
  for c in chars {
    class = match class_of(c) {
      _ if not marks.is_empty() => classes[classes.size - 1]
      :attached => classes.last() else if direction is :ltr { :left } else { :right }
      :digit if is_after_arabic => :arabic_digit
      own => own
    }

    marks.read_char(c)
    if class is :left | :right | :arabic { is_after_arabic = class is :arabic }
    classes.push(class)
  }

  classes
}

// W4, W5 and W7. A number takes in its punctuation, and goes with a left-to-right word before it.
fn join_numbers(edit classes: List<Class>, direction: Direction) {
  for at in 1..classes.size - 1 {
    around = classes[at - 1]
    is_inside = match classes[at] {
      :sign => around is :digit
      :separator => around is :digit | :arabic_digit
      else => false
    }

    if is_inside and classes[at + 1] == around { classes[at] = around }
  }

  for at in 1..classes.size {
    if classes[at] is :unit and classes[at - 1] is :digit { classes[at] = :digit }
  }

  for at in reverse 1..classes.size {
    if classes[at - 1] is :unit and classes[at] is :digit { classes[at - 1] = :digit }
  }

  var is_after_left = direction is :ltr
  for edit class in classes {
    if class is :left | :right | :arabic { is_after_left = class is :left }
    if class is :digit and is_after_left { class = :left }
  }
}

// The side that a character takes in ordering the spaces and punctuation beside it.
table side_of(class: Class) -> Direction? {
  :left                                        => :ltr
  :right or :arabic or :digit or :arabic_digit => :rtl
  else                                         => none
}

// N0. A pair of brackets only runs against the line if its contents and what's before it all do.
fn side_brackets(edit sides: List<Direction?>, chars: [Char], direction: Direction) {
  for (open, close) in bracket_pairs(chars, sides) {
    inside = sides[open..close].filter_map(side => side)
    if inside.is_empty() { continue }
    before = sides[..open].last_where(side => side is not none) else some(direction)
    side = if inside.has(direction) { some(direction) } else { before }
    (sides[open], sides[close]) = (side, side)
  }
}

const max_open_brackets = 63  // The algorithm looks no further.

// BD16. The pairs are in the order in which they open.
fn bracket_pairs(chars: [Char], sides: [Direction?]) -> List<(Int, Int)> {
  var pairs = List<(Int, Int)>(), open = List<Int>()
  for at, c in chars {
    if sides[at] is not none { continue }
    category = unicode.category(c)
    if category is :open_punctuation {
      if open.size == max_open_brackets { break }
      open.push(at)
    } else if category is :close_punctuation {
      // A closing bracket comes one or two places after its opening one, as in ( ) and [ \ ].
      depth = open.find_last_where(from => Int(c) - Int(chars[from]) is 1 | 2) else continue
      pairs.push((open[depth], at))
      open.truncate(depth)
    }
  }

  pairs.sorted()
}

// N1 and N2. Anything else only runs against the line if both of its neighbors do.
fn side_neutrals(edit sides: List<Direction?>, direction: Direction) {
  var before = direction, from = 0
  for at in 0..sides.size {
    side = sides[at] else continue
    sides[from..at].fill(if side == before { side } else { direction })
    (before, from) = (side, at + 1)
  }
}

// Stet has no table of these classes, so the rarer characters go by their category and script.
fn class_of(c: Char) -> Class {
  match Int(c) {
    0x41..=0x5a | 0x61..=0x7a => :left
    0x964 | 0x965 | 0x249c..=0x24e9 | 0x1f1e6..=0x1f1ff => :left  // dandas, circled letters, flags
    0x200e | 0x202a | 0x202d => :left                             // invisible marks
    0x200f | 0x202b | 0x202e => :right
    0x61c => :arabic
    0x20 | 0x2066..=0x2068 => :neutral
    0x30..=0x39 | 0xb2 | 0xb3 | 0xb9 | 0x6f0..=0x6f9 | 0x2070 | 0x2074..=0x2079 | 0x2080..=0x2089
      | 0xff10..=0xff19 | 0x1d7ce..=0x1d7ff => :digit
    0x660..=0x669 | 0x66b | 0x66c => :arabic_digit
    0x2b | 0x2d | 0x2212 => :sign
    0x2c | 0x2e | 0x2f | 0x3a | 0x60c => :separator
    0x23 | 0x25 | 0xb0 | 0xb1 | 0x66a | 0x2030..=0x2034 => :unit
    else => match unicode.category(c) {
      :nonspacing_mark | :enclosing_mark | :format | :control => :attached
      :currency_symbol => :unit
      _ if Int(c) is 0x600..=0x7bf | 0x860..=0x8ff | 0xfb50..=0xfdff | 0xfe70..=0xfeff => :arabic
      _ if is_in_rtl_block(c) => :right
      _ if unicode.is_letter(c) or unicode.script(c) is not :common => :left
      else => :neutral
    }
  }
}

// Unicode sets these aside for Hebrew, Arabic and the other scripts that run from the right.
pub fn is_in_rtl_block(c: Char) -> Bool {
  Int(c) is 0x590..=0x8ff | 0xfb1d..=0xfdff | 0xfe70..=0xfeff | 0x10800..=0x10fff
    | 0x1e800..=0x1efff
}
