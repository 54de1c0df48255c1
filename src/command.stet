// The commands that a builder types, and how they're read.
import masks
import unicode
import ./bridge { Limit }
import ./golden { Golden }
import ./kit { Axis, Kind, Piece, PieceIndex }
import ./reading
import ./route
import ./sculpture { Name }
import ./space { Overflow, Point, Vector }
import ./symmetry { BlueAxis, Group }

// Why a command wasn't carried out, in words for the builder.
pub data Refusal { message: Text }

pub fn Refusal.new(take message: Text) -> Refusal { Refusal { message } }

// A ball's name or number, as it was typed.
pub type Label = Str

// What the last strut of a chain ends in.
pub type Ending = free | named(Name) | aimed(Label)

// What to search for between two balls. A route may use only these kinds.
pub type Sought = bridge | route(List<Kind>)

pub data Request { sought: Sought, from: Label, to: Label, limit: Limit }
  where sought is :bridge or limit <= route.max_limit

// Where a `repeat` puts its copies.
pub type Pattern = symmetric(Group, center: Label?) | row(Piece, copies: Int)

pub type Command =
  | ball(Point, Name?)
  | strut(from: Label, List<Piece>, Ending)
  | name(Label, Name)
  | move(Label, Point)
  | remove_ball(Label)
  | remove_struts(Label, Label)
  | repeat(Pattern)
  | undo
  | check(is_full: Bool)
  | suggest(Request)  // `bridge` or `route`
  | build(Request)    // `join` or `connect`
  | view(Axis?)
  | draw(Text, Axis?)
  | list
  | tally
  | save(Text)
  | load(Text)
  | sample(Text?)
  | clear
  | kit
  | help
  | quit

table Verb | operands: Str                            | purpose: Str {
  ball     | "X Y Z [as NAME]"                        | "place a ball, as in: ball 0 1 -1+2phi"
  strut    | "BALL STRUT... [as NAME | to BALL]"      | "build a chain; `to` says where it's meant to end"
  name     | "BALL NAME"                              | "name a ball"
  move     | "BALL X Y Z"                             | "move a ball; struts that landed in it stay behind"
  remove   | "BALL [BALL]"                            | "remove a ball, or the struts between two"
  repeat   | "GROUP [about BALL] | along STRUT COUNT" | "copy everything by symmetry, or in a row"
  undo     | ""                                       | "take back the last change"
  check    | "[all]"                                  | "prove that every loop closes, or show the gaps"
  bridge   | "BALL BALL [LIMIT]"                      | "suggest the fewest struts between two balls"
  join     | "BALL BALL [LIMIT]"                      | "find that bridge, and build it"
  route    | "BALL BALL [LIMIT] [using KIND...]"      | "suggest the fewest with nothing in their way"
  connect  | "BALL BALL [LIMIT] [using KIND...]"      | "find that route, and build it"
  view     | "[AXIS]"                                 | "show a projection, from an angle or along an axis"
  draw     | "FILE [AXIS]"                            | "save that projection as FILE.svg"
  list     | ""                                       | "list the balls and struts"
  tally    | ""                                       | "count the struts of each kind, to lay them out"
  save     | "FILE"                                   | "save the sculpture as FILE.struts"
  load     | "FILE"                                   | "replace it with a saved one"
  sample   | "[NAME]"                                 | "replace it with a sample, or list the samples"
  clear    | ""                                       | "start again with nothing"
  kit      | ""                                       | "list the struts that you can build with"
  help     | ""                                       | "show this"
  quit     | ""                                       | "leave, without saving"
}

const group_choices = "icosahedral, full (with mirrors), around AXIS, mirror AXIS or inversion"
const kind_choices = "a color and a size, from blue1 to red4, or a color alone for all its sizes"

fn Verb.usage(self) -> Text { "{@name} {@operands}".trim() }

pub fn help() -> Text {
  unicode.format_table(Verb.all.map(verb => [verb.usage(), copy verb.purpose]), [])
    + "A BALL is a number or a name. A STRUT is like r2+3, and an AXIS is like r3: see `kit`.\n"
    + "A GROUP is {group_choices}.\n"
    + "A LIMIT is up to {bridge.max_limit} struts, and is {bridge.default_limit} if you leave it out.\n"
    + "For a route it's up to {route.max_limit}, and is {route.max_limit} if you leave it out.\n"
    + "A KIND is {kind_choices}.\n"
    + "A bridge reaches farther, but ignores what's there. Use a route for one that you can really build.\n"
}

// Returns none for a line that's blank or only a comment. A comment starts at the first word that
// begins with #.
pub fn Command.parse(line: Str) -> Command? {
  // Most lines are short and have few words, which then need no list.
  var edges = if line.size < 64 { word_edges(line.bytes) } else { u64.max_value() }
  var words: [Str; 8] = [""; 8]
  count = edges.count_ones() / 2
  if count > words.size { return parse_words(words_of(line)) }
  for index in 0..count {
    start = edges.trailing_zeros()
    edges &= edges - 1
    words[index] = line[start..edges.trailing_zeros()]
    edges &= edges - 1
  }

  parse_words(words[..count])
}

fn words_of(line: Str) -> List<Str> {
  var words = List<Str>()
  for word in line.words() {
    if word.starts_with("#") { break }
    words.push(word)
  }

  words
}

// Returns a bit for each place where a word begins or ends, up to any comment.
simd fn word_edges(line: [u8]) -> u64 {
  require line.size < 64

  var padded = [u8(' '); 64]
  padded[..line.size].copy_from(line)
  spaces = masks.bitmask_x64(k => padded[k].is_space())
  comments = masks.bitmask_x64(k => padded[k] == '#') & ((spaces <<% 1) | 1)
  letters = ~spaces & ~comments & (comments -% 1)
  letters ^ (letters <<% 1)
}

// A long script is mostly lines of this form, with a number, one strut and single spaces. They mean
// the same to `Command.parse`, but this is much quicker.
pub inline fn parse_step(line: [u8]) -> (Int, PieceIndex)? {
  var at: Size = 0
  if not reading.skip(line, edit at, "strut ") { return none }
  var number = 0
  while at < min(line.size, 16) and line[at].is_digit() {
    number = 10 * number + (line[at] - '0')
    at += 1
  }

  if not reading.skip(line, edit at, " ") { return none }
  (number, try kit.index_named(line[at..]))
}

fn parse_words(words: [Str]) -> Command? {
  first = try words.first()
  verb = Verb.from_name(first) else fail Refusal("there's no command `{first}`: try `help`")
  match (verb, words[1..]) {
    (:ball, [x, y, z]) => :ball(parse_point(x, y, z), none)
    (:ball, [x, y, z, "as", name]) => :ball(parse_point(x, y, z), parse_name(name))
    (:strut, [from, _, ..]) => parse_chain(from, words[2..])
    (:name, [ball, name]) => :name(ball, parse_name(name))
    (:move, [ball, x, y, z]) => :move(ball, parse_point(x, y, z))
    (:remove, [ball]) => :remove_ball(ball)
    (:remove, [a, b]) => :remove_struts(a, b)
    (:repeat, [_, ..]) => :repeat(parse_pattern(words[1..]))
    (:undo, []) => :undo
    (:check, []) => :check(false)
    (:check, ["all"]) => :check(true)
    (:bridge, [_, _] | [_, _, _]) => :suggest(parse_bridge(words[1..]))
    (:join, [_, _] | [_, _, _]) => :build(parse_bridge(words[1..]))
    (:route, [_, _, ..]) => :suggest(parse_route(verb, words[1..]))
    (:connect, [_, _, ..]) => :build(parse_route(verb, words[1..]))
    (:view, []) => :view(none)
    (:view, [axis]) => :view(parse_axis(axis))
    (:draw, [file]) => :draw(file, none)
    (:draw, [file, axis]) => :draw(file, parse_axis(axis))
    (:list, []) => :list
    (:tally, []) => :tally
    (:save, [file]) => :save(file)
    (:load, [file]) => :load(file)
    (:sample, []) => :sample(none)
    (:sample, [name]) => :sample(name)
    (:clear, []) => :clear
    (:kit, []) => :kit
    (:help, _) => :help
    (:quit, []) => :quit
    else => fail misuse(verb)
  }
}

fn misuse(verb: Verb) -> Refusal { Refusal("usage: {verb.usage()}") }

fn parse_bridge(words: [Str]) -> Request {
  limit = if words.get(2) is some(word) { parse_limit(word) } else { bridge.default_limit }
  Request { sought: :bridge, from: words[0], to: words[1], limit }
}

// The first two words are balls, even if one is named `using`.
fn parse_route(verb: Verb, words: [Str]) -> Request {
  options = words[2..]
  (limit, rest) = if options.first() is some(word) and word != "using" {
    (parse_limit(word, route.max_limit), options[1..])
  } else {
    (route.max_limit, options)
  }

  kinds = match rest {
    [] => copy kit.kinds
    ["using", _, ..] => rest[1..].flat_map(word => parse_kinds(word))
    else => fail misuse(verb)
  }

  Request { sought: :route(kinds), from: words[0], to: words[1], limit }
}

fn parse_kinds(word: Str) -> List<Kind> {
  kinds = kit.kinds_named(word)
  if kinds.is_empty() {
    fail Refusal("`{word}` isn't a kind: a kind is {kind_choices}")
  }

  kinds
}

fn parse_chain(from: Str, words: [Str]) -> Command {
  ending: Ending = match words.last_items(3) {
    [_, "as", name] => :named(parse_name(name))
    [_, "to", ball] => :aimed(ball)
    else => :free
  }

  struts = if ending is :free { words } else { words[..words.size - 2] }
  :strut(from, struts.map(word => parse_piece(word)), ending)
}

fn parse_pattern(words: [Str]) -> Pattern {
  match words {
    ["along", piece, count] => :row(parse_piece(piece), parse_count(count))
    [_, .., "about", ball] => :symmetric(parse_group(words[..words.size - 2]), ball)
    ["along", ..] => fail misuse(:repeat)
    else => :symmetric(parse_group(words), none)
  }
}

fn parse_group(words: [Str]) -> Group {
  match words {
    ["icosahedral"] => :icosahedral
    ["full"] => :full
    ["around", axis] => :around(parse_axis(axis))
    ["mirror", axis] => :mirror(
      BlueAxis.of(parse_axis(axis)) else fail Refusal("only a blue axis has a mirror across it")
    )
    ["inversion"] => :inversion
    else => fail Refusal("a group is {group_choices}")
  }
}

fn parse_point(x: Str, y: Str, z: Str) -> Point {
  Vector(parse_number(x), parse_number(y), parse_number(z)).to_point()
}

fn parse_number(word: Str) -> Golden {
  Golden.parse(word) catch error {
    match error {
      :malformed => fail Refusal("`{word}` isn't a number like 3, -phi or 1+2phi")
      :too_large => fail Overflow {}
    }
  }
}

fn parse_piece(word: Str) -> Piece {
  Piece.parse(word) else fail Refusal("`{word}` isn't a strut like r2+3: see `kit`")
}

fn parse_name(word: Str) -> Name {
  Name.of(word) else fail Refusal("a name is a letter, and then letters, digits or underscores")
}

fn parse_axis(word: Str) -> Axis {
  Axis.parse(word) else fail Refusal("`{word}` isn't an axis like r3: see `kit`")
}

fn parse_count(word: Str) -> Int {
  if word.to_int() is some(count) and count >= 1 { return count }
  fail Refusal("`{word}` isn't a count from 1 up")
}

fn parse_limit(word: Str, most: Limit = bridge.max_limit) -> Limit {
  if word.to_int() is some(limit) and 1 <= limit <= most { return limit }
  fail Refusal("a search limit is from 1 to {most} struts")
}
