// The commands that a builder types, and how they're read.
import unicode
import ./golden { Golden }
import ./kit { Piece }
import ./sculpture { Name }
import ./space { Overflow, Point, Vector }

// Why a command wasn't carried out, in words for the builder.
pub data Refusal { message: Text }

pub fn Refusal.new(take message: Text) -> Refusal { Refusal { message } }

// A ball's name or number, as it was typed.
pub type Label = Text

// What the last strut of a chain ends in.
pub type Ending = free | named(Name) | aimed(Label)

pub type Command =
  | ball(Point, Name?)
  | strut(from: Label, List<Piece>, Ending)
  | name(Label, Name)
  | remove_ball(Label)
  | remove_struts(Label, Label)
  | undo
  | check(is_full: Bool)
  | list
  | kit
  | help
  | quit

table Verb | operands: Str                       | purpose: Str {
  ball     | "X Y Z [as NAME]"                   | "place a ball, as in: ball 0 1 -1+2phi"
  strut    | "BALL STRUT... [as NAME | to BALL]" | "build a chain; `to` says where it's meant to end"
  name     | "BALL NAME"                         | "name a ball"
  remove   | "BALL [BALL]"                       | "remove a ball, or the struts between two"
  undo     | ""                                  | "take back the last change"
  check    | "[all]"                             | "prove that every loop closes, or show the gaps"
  list     | ""                                  | "list the balls and struts"
  kit      | ""                                  | "list the struts that you can build with"
  help     | ""                                  | "show this"
  quit     | ""                                  | "leave, without saving"
}

fn Verb.usage(self) -> Text { "{@name} {@operands}".trim() }

pub fn help() -> Text {
  unicode.format_table(Verb.all.map(verb => [verb.usage(), copy verb.purpose]), [])
    + "A BALL is a number or a name. A STRUT is like r2+3, and an AXIS is like r3: see `kit`.\n"
}

// Returns none for a line that's blank or only a comment.
pub fn Command.parse(line: Str) -> Command? {
  words = line.cut('#').0.words().list()
  first = try words.first()
  verb = Verb.from_name(first) else fail Refusal("there's no command `{first}`: try `help`")
  match (verb, words[1..]) {
    (:ball, [x, y, z]) => :ball(parse_point(x, y, z), none)
    (:ball, [x, y, z, "as", name]) => :ball(parse_point(x, y, z), parse_name(name))
    (:strut, [from, _, ..]) => parse_chain(from, words[2..])
    (:name, [ball, name]) => :name(ball, parse_name(name))
    (:remove, [ball]) => :remove_ball(ball)
    (:remove, [a, b]) => :remove_struts(a, b)
    (:undo, []) => :undo
    (:check, []) => :check(false)
    (:check, ["all"]) => :check(true)
    (:list, []) => :list
    (:kit, []) => :kit
    (:help, _) => :help
    (:quit, []) => :quit
    else => fail Refusal("usage: {verb.usage()}")
  }
}

fn parse_chain(from: Str, words: [Str]) -> Command {
  ending: Ending = match words.last_items(3) {
    [_, "as", name] => :named(parse_name(name))
    [_, "to", ball] => :aimed(ball)
    else => :free
  }

  struts = if ending is :free { words } else { words[..words.size - 2] }
  :strut(from, struts.map(word => parse_piece(word)), ending)
}

fn parse_point(x: Str, y: Str, z: Str) -> Point {
  Vector(parse_number(x), parse_number(y), parse_number(z)).to_point()
}

fn parse_number(word: Str) -> Golden {
  Golden.parse(word) catch error {
    match error {
      :malformed => fail Refusal("`{word}` isn't a number like 3, -phi or 1+2phi")
      :too_large => fail Overflow {}
    }
  }
}

fn parse_piece(word: Str) -> Piece {
  Piece.parse(word) else fail Refusal("`{word}` isn't a strut like r2+3: see `kit`")
}

fn parse_name(word: Str) -> Name {
  Name.of(word) else fail Refusal("a name is a letter, and then letters, digits or underscores")
}
