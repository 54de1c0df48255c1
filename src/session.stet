// Carries out a builder's commands on a sculpture.
import ./bridge { Outcome }
import ./buffer { Buffer }
import ./closure
import ./command { Command, Ending, Refusal, Request, Span }
import ./drawing
import ./history { History, NothingToUndo }
import ./inspection
import ./kit { Axis, Piece }
import ./projection { Scene, Viewport }
import ./report
import ./route
import ./samples
import ./sculpture { Ball, Name, NameTaken, PointTaken, Sculpture, Strut, TooLarge }
import ./sketch { Screen }
import ./space { Overflow, Point }
import ./storage
import ./survey { Survey }
import ./symmetry { Group, OffLattice }

pub type Session {
  pub readonly history: History,
  pub readonly has_quit: Bool = false,
  pub readonly is_last_check_open: Bool = false,
  max_size: Size = sculpture.max_size,  // Only tests choose another.
  last_survey: Survey? = none,          // Of this sculpture, at its last check.
}

// Whether the sculpture is within the largest size, or else has at least not grown.
spec fn Session.has_kept_to_size(self, before: Session) -> Bool {
  @model().size() <= before.max_size or @model().size() <= before.model().size()
}

pub fn Session.new(take model: Sculpture = Sculpture.new()) -> Session {
  Session { history: History(model) }
}

pub inline fn Session.model(self) -> read Sculpture { @history.model }

// Runs one line, and adds what to print to `out`. A command that's refused changes nothing.
pub fn Session.answer(edit self, line: Str, edit out: Buffer, screen: fn() -> Screen) {
  claim if fails { @history.is_unchanged(old @history) }
  claim @history.is_unchanged(old @history)
    or @history.is_one_change_on(old @history)
    or @history.is_one_change_back(old @history)

  size = out.size
  {
    @perform(Command.parse(line) else return, edit out, screen)
  } catch error {
    out.truncate(size)
    fail match error {
      Refusal(refusal) => refusal
      NothingToUndo(_) => Refusal("there's nothing to undo")
      NameTaken(taken) => Refusal("ball {taken.owner} is already named {taken.name}")
      PointTaken(taken) => Refusal("ball {@model().label(taken.owner)} is already at {taken.point}")
      OffLattice(off) => Refusal(
        "no struts could join ball {@model().label(off.ball)} to the center, so its copies would need halves"
      )
      TooLarge(_) => Refusal(
        "too large: a sculpture can have up to {@max_size.with_commas()} balls and struts in all"
      )
      Overflow(_) => Refusal(
        "overflow: each part of a coordinate has to be within ±{space.max_part.with_commas()}"
      )
    }
  }
}

// Does what `answer` would for a line that `command.parse_step` reads. For any other, or one that
// might be refused, it does nothing and returns false.
pub fn Session.answer_step(edit self, line: [u8], edit out: Buffer) -> Bool {
  claim @history.is_unchanged(old @history) or (result and @history.is_one_change_on(old @history))
  claim @has_kept_to_size(old self)

  (from, piece) = command.parse_step(line) else return false
  if not @model().has_ball(from) or @model().size() + 2 > @max_size { return false }
  ball_count = @model().ball_count()
  (to, is_new) = @history.grow(from, piece) catch _ { return false }
  report.add_growth(edit out, @model(), from, to, piece, is_new, @model().ball_count() > ball_count)
  true
}

// A long script is mostly balls and struts, so their replies are written straight to `out`.
fn Session.perform(edit self, order: Command, edit out: Buffer, screen: fn() -> Screen) {
  claim if fails {
    @history.is_unchanged(old @history)
  } else if order is :undo {
    @history.is_one_change_back(old @history)
  } else {
    @history.is_unchanged(old @history) or @history.is_one_change_on(old @history)
  }

  // These three bring back a whole sculpture, and the rest are all that can add to one.
  claim fails or order is :load(_) | :sample(_) | :undo or @has_kept_to_size(old self)

  allowed = @allowed_size()
  reply: Text = match order {
    :ball(point, name) =>
      return @change((edit model) => place_ball(edit model, point, name, edit out))
    :strut(from, pieces, ending) => return @change((edit model) => {
      build_chain(edit model, find_ball(model, from), pieces, ending, allowed, edit out)
    })
    :join(span) => return @change((edit model) => {
      build_found(edit model, span, "bridge", find_bridge(model, span), allowed, edit out)
    })
    :connect(request) => return @change((edit model) => {
      build_found(edit model, request.span, "route", find_route(model, request), allowed, edit out)
    })
    :name(label, name) => @change((edit model) => name_ball(edit model, label, name))
    :move(label, point) => @change((edit model) => move_ball(edit model, label, point))
    :remove_ball(label) => @change((edit model) => remove_ball(edit model, label))
    :remove_struts(first, second) =>
      @change((edit model) => remove_struts(edit model, first, second))
    :repeat(group, center) => @change((edit model) => repeat(edit model, group, center, allowed))
    :repeat_along(step, copies) => @change((edit model) => {
      size = model.size()
      symmetry.repeat_along(edit model, step, copies, allowed)
      repeated_text(model, size)
    })
    :undo => @undo()
    :check(is_full) => @check(is_full)
    :bridge(span) => suggest(@model(), span, "bridge", find_bridge(@model(), span))
    :route(request) => suggest(@model(), request.span, "route", find_route(@model(), request))
    :view(axis) =>
      sketch.draw(@model(), Viewport.of(@model(), axis) else fail nothing_to_see(), screen())
    :draw(name, axis) => {
      file = storage.picture_file(name)
      storage.write(file, drawing.svg(Scene.of(@model(), axis) else fail nothing_to_see()))
      "Drew {report.totals(@model())} in {file}.\n"
    }
    :list => report.listing(@model())
    :tally => report.tally(@model())
    :save(name) => {
      file = storage.sculpture_file(name)
      storage.save(file, @model())
      "Saved {report.totals(@model())} in {file}.\n"
    }
    :load(name) => {
      @free_memory()
      @start_over(storage.load(storage.sculpture_file(name)))
    }
    :sample(none) => samples.catalog()
    :sample(some(name)) => @start_over(build_sample(name))
    :clear => @start_over(Sculpture.new())
    :kit => report.kit_guide()
    :help => command.help()
    :quit => {
      @has_quit = true
      ""
    }
  }

  out.add(reply)
}

fn Session.check(edit self, is_full: Bool) -> Text {
  claim @history.is_unchanged(old @history)
  claim @is_last_check_open != closure.is_closed(@model())

  changes = @history.take_news()
  var found = survey.refreshed(@last_survey.take(), @model().frame, changes)
  findings = inspection.inspect(@model(), edit found, is_full)
  @last_survey = found
  @is_last_check_open = not findings.closes
  findings.text
}

// The size that a change may leave. A sculpture that was loaded with more can stay so, but not
// grow.
fn Session.allowed_size(self) -> Size { max(@max_size, @model().size()) }

inline fn Session.change<T: Owned, E>(edit self, make: fn(edit Sculpture) -> T fails E) -> T
    fails E | TooLarge {
  @history.change(@allowed_size(), make)
}

fn Session.start_over(edit self, take model: Sculpture) -> Text {
  claim @history.is_one_change_on(old @history) and identical(@model(), model)

  @last_survey = none
  @history.start_over(model)
  "Starting from {report.totals(@model())}.\n"
}

fn Session.free_memory(edit self) {
  @last_survey = none
  @history.shrink()
}

fn Session.undo(edit self) -> Text {
  if @history.undo() is :restore { @last_survey = none }
  "Undone, leaving {report.totals(@model())}.\n"
}

fn find_ball(model: Sculpture, label: Str) -> Ball {
  if label.to_int() is some(number) and model.has_ball(number) { return number }
  model.ball_named(label) else fail Refusal("there's no ball {label}")
}

fn place_ball(edit model: Sculpture, point: Point, name: Name?, edit out: Buffer) {
  ball_count = model.ball_count()
  ball = model.place_ball(point)
  if name is some(given) { model.rename(ball, given) }
  out.add("Ball ")
  report.add_label(edit out, model, ball)
  out.add(if model.ball_count() > ball_count { " is at " } else { " is already at " })
  out.add_vector(point)
  out.add(".\n")
}

// Puts a ball at the tip of each strut, unless one is there or the strut is aimed at another.
fn build_chain(
  edit model: Sculpture,
  start: Ball,
  pieces: [Piece],
  ending: Ending,
  allowed: Size,
  edit out: Buffer,
) {
  claim model.goes_on_from(old model)

  target: Ball? = if ending is :aimed(label) { find_ball(model, label) } else { none }
  var from = start
  for index, piece in pieces {
    is_last = index == pieces.size - 1
    if is_last and target is some(ball) {
      return aim_strut(edit model, from, piece, ball, edit out)
    }

    ball_count = model.ball_count()
    (to, is_new) = model.grow(from, piece.index())
    model.check_size(allowed)
    if is_last and ending is :named(name) { model.rename(to, name) }
    report.add_growth(
      edit out,
      model,
      from,
      to,
      piece.index(),
      is_new,
      model.ball_count() > ball_count,
    )
    from = to
  }
}

fn aim_strut(edit model: Sculpture, from: Ball, piece: Piece, to: Ball, edit out: Buffer) {
  if from == to {
    fail Refusal("{piece} can't begin and end in ball {model.label(to)}")
  }

  strut = Strut { from, to, piece }
  is_new = model.add_strut(strut)
  if is_new and not model.is_seated(strut) {
    gap = report.offset_text(model.point(to).minus(model.tip(strut)))
    out.add("{report.strut_text(model, strut)} misses by {gap}.\n")
  } else {
    report.add_growth(edit out, model, from, to, piece.index(), is_new, false)
  }
}

fn name_ball(edit model: Sculpture, label: Str, name: Name) -> Text {
  ball = find_ball(model, label)
  model.rename(ball, name)
  "Ball {ball} is named {name}.\n"
}

fn move_ball(edit model: Sculpture, label: Str, point: Point) -> Text {
  ball = find_ball(model, label)
  model.move_ball(ball, point)
  struts = model.struts_at(ball)
  landing = struts.count(strut => model.is_seated(strut))
  "Moved {model.label(ball)} to {point}. Struts that land: {landing} of {struts.size}.\n"
}

fn remove_ball(edit model: Sculpture, label: Str) -> Text {
  model.remove_ball(find_ball(model, label))
  "Removed, leaving {report.totals(model)}.\n"
}

fn remove_struts(edit model: Sculpture, first: Str, second: Str) -> Text {
  count = model.remove_struts(find_ball(model, first), find_ball(model, second))
  if count == 0 {
    fail Refusal("there's no strut between {first} and {second}")
  }

  "Removed, leaving {report.totals(model)}.\n"
}

fn repeat(edit model: Sculpture, group: Group, center: Str?, allowed: Size) -> Text {
  point = if center is some(label) { model.point(find_ball(model, label)) } else { space.origin }
  size = model.size()
  symmetry.repeat(edit model, group, point, allowed)
  repeated_text(model, size)
}

fn repeated_text(model: Sculpture, size_before: Size) -> Text {
  if model.size() == size_before { return "Nothing changed: every copy is already there.\n" }
  "Repeated, making {report.totals(model)}.\n"
}

fn find_ends(model: Sculpture, span: Span) -> (Point, Point) {
  (from, to) = (find_ball(model, span.from), find_ball(model, span.to))
  if from == to { fail Refusal("a bridge needs two different balls") }
  (model.point(from), model.point(to))
}

fn find_bridge(model: Sculpture, span: Span) -> Outcome {
  (from, to) = find_ends(model, span)
  bridge.find(from, to, span.limit)
}

fn find_route(model: Sculpture, request: Request) -> Outcome {
  (from, to) = find_ends(model, request.span)
  route.find(model.frame, from, to, request.span.limit, request.kinds)
}

// The noun says what was searched for, which is a bridge or a route.
fn suggest(model: Sculpture, span: Span, noun: Str, outcome: Outcome) -> Text {
  (from, to) = find_ends(model, span)
  heading = "From {span.from} to {span.to} is {report.offset_text(to.minus(from))}.\n"
  :found(pieces) = outcome else return heading + "There's {none_found(span, noun, outcome)}.\n"
  heading + """
    The shortest {noun} has {pieces.size.with_noun("strut", "struts")}:
      strut {span.from} {pieces.map(piece => "{piece}").join(" ")} to {span.to}

    """
}

fn build_found(
  edit model: Sculpture,
  span: Span,
  noun: Str,
  outcome: Outcome,
  allowed: Size,
  edit out: Buffer,
) {
  :found(pieces) = outcome else fail Refusal("there's {none_found(span, noun, outcome)}")
  build_chain(edit model, find_ball(model, span.from), pieces, :aimed(span.to), allowed, edit out)
}

fn none_found(span: Span, noun: Str, outcome: Outcome) -> Text {
  if outcome is :impossible {
    return "no bridge of any length: struts never add up to that"
  }

  "no {noun} within the limit of {span.limit.with_noun("strut", "struts")}"
}

fn nothing_to_see() -> Refusal { Refusal("there's nothing to see yet") }

fn build_sample(name: Str) -> Sculpture {
  script = samples.script(name) else fail Refusal("there's no sample {name}: try `sample`")
  var scratch = Session.new(), replies = Buffer()
  for line in script.lines() { scratch.answer(line, edit replies, default_screen) }
  scratch.history.model
}

fn default_screen() -> Screen { Screen {} }
