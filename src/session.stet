// Carries out a builder's commands on a sculpture.
import ./bridge { Outcome }
import ./buffer { Buffer }
import ./closure
import ./command { Command, Ending, Refusal, Request, Span }
import ./drawing
import ./inspection
import ./kit { Axis, Piece }
import ./projection { Scene, Viewport }
import ./report
import ./route
import ./samples
import ./sculpture { Ball, Name, NameTaken, PointTaken, Sculpture, Strut, TooLarge }
import ./sketch { Screen }
import ./snapshot { Snapshot }
import ./space { Overflow, Point }
import ./storage
import ./survey { Survey }
import ./symmetry { Group, OffLattice }

// How to take back one command.
type Undo = rewind(mark: Size) | restore

pub type Session {
  pub readonly model: Sculpture = Sculpture.new(),
  pub readonly has_quit: Bool = false,
  pub readonly is_last_check_open: Bool = false,
  max_size: Size = sculpture.max_size,  // Only tests choose another.
  last_survey: Survey? = none,          // Of this sculpture, at its last check.
  history: List<Undo> = [],
  replaced: List<Sculpture> = [],  // One for each `restore` in the history.
}

// The states that `undo` would go back through, with the next one last.
spec fn Session.past(self) -> [Snapshot] { past_of(@history, @replaced, @model.journal.states) }

spec fn past_of(history: [Undo], replaced: [Sculpture], states: [Snapshot]) -> [Snapshot] {
  last = history.last() else return []
  (others, earlier) = match last {
    :rewind(mark) => (replaced, states[..min(mark + 1, states.size)])
    :restore if replaced.size > 0 =>
      (replaced[..replaced.size - 1], replaced[replaced.size - 1].journal.states[..])
    :restore => (replaced, states)
  }

  past_of(history[..history.size - 1], others, earlier) + earlier[max(earlier.size - 1, 0)..]
}

spec fn Session.is_unchanged(self, before: Session) -> Bool {
  @model.now().is_same(before.model.now()) and identical(@past(), before.past())
}

// Whether there's one more thing to undo, which leads back to the sculpture as it was.
spec fn Session.is_one_change_on(self, before: Session) -> Bool {
  count = before.past().size
  @past().size == count + 1
    and identical(@past()[..count], before.past())
    and @past()[count].is_same(before.model.now())
}

spec fn Session.is_one_change_back(self, before: Session) -> Bool { before.is_one_change_on(self) }

// Whether the sculpture is within the largest size, or else has at least not grown.
spec fn Session.has_kept_to_size(self, before: Session) -> Bool {
  @model.size() <= before.max_size or @model.size() <= before.model.size()
}

pub fn Session.new() -> Session { Session {} }

// Runs one line, and adds what to print to `out`. A command that's refused changes nothing.
pub fn Session.answer(edit self, line: Str, edit out: Buffer, screen: fn() -> Screen) {
  claim if fails { @is_unchanged(old self) }
  claim @is_unchanged(old self) or @is_one_change_on(old self) or @is_one_change_back(old self)

  size = out.size
  {
    @perform(Command.parse(line) else return, edit out, screen)
  } catch error {
    out.truncate(size)
    fail match error {
      Refusal(refusal) => refusal
      NameTaken(taken) => Refusal("ball {taken.owner} is already named {taken.name}")
      PointTaken(taken) => Refusal("ball {@model.label(taken.owner)} is already at {taken.point}")
      OffLattice(off) => Refusal(
        "no struts could join ball {@model.label(off.ball)} to the center, so its copies would need halves"
      )
      TooLarge(_) => Refusal(
        "too large: a sculpture can have up to {@max_size.with_commas()} balls and struts in all"
      )
      Overflow(_) => Refusal(
        "overflow: each part of a coordinate has to be within ±{space.max_part.with_commas()}"
      )
    }
  }
}

// Does what `answer` would for a line that `command.parse_step` reads. For any other, or one that
// might be refused, it does nothing and returns false.
pub fn Session.answer_step(edit self, line: [u8], edit out: Buffer) -> Bool {
  claim @is_unchanged(old self) or (result and @is_one_change_on(old self))
  claim @has_kept_to_size(old self)

  (from, piece) = command.parse_step(line) else return false
  if not @model.has_ball(from) or @model.size() + 2 > @max_size { return false }
  (mark, ball_count) = (@model.mark(), @model.ball_count())
  (to, is_new) = @model.grow(from, piece) catch _ { return false }
  @keep_change(mark, proof_only(old self))
  report.add_growth(edit out, @model, from, to, piece, is_new, @model.ball_count() > ball_count)
  true
}

// A long script is mostly balls and struts, so their replies are written straight to `out`.
fn Session.perform(edit self, order: Command, edit out: Buffer, screen: fn() -> Screen) {
  claim if fails {
    @is_unchanged(old self)
  } else if order is :undo {
    @is_one_change_back(old self)
  } else {
    @is_unchanged(old self) or @is_one_change_on(old self)
  }

  // These three bring back a whole sculpture, and the rest are all that can add to one.
  claim fails or order is :load(_) | :sample(_) | :undo or @has_kept_to_size(old self)

  allowed = @allowed_size()
  reply: Text = match order {
    :ball(point, name) =>
      return @change((edit model) => place_ball(edit model, point, name, edit out))
    :strut(from, pieces, ending) => return @change((edit model) => {
      build_chain(edit model, find_ball(model, from), pieces, ending, allowed, edit out)
    })
    :join(span) => return @change((edit model) => {
      build_found(edit model, span, "bridge", find_bridge(model, span), allowed, edit out)
    })
    :connect(request) => return @change((edit model) => {
      build_found(edit model, request.span, "route", find_route(model, request), allowed, edit out)
    })
    :name(label, name) => @change((edit model) => name_ball(edit model, label, name))
    :move(label, point) => @change((edit model) => move_ball(edit model, label, point))
    :remove_ball(label) => @change((edit model) => remove_ball(edit model, label))
    :remove_struts(first, second) =>
      @change((edit model) => remove_struts(edit model, first, second))
    :repeat(group, center) => @change((edit model) => repeat(edit model, group, center, allowed))
    :repeat_along(step, copies) => @change((edit model) => {
      size = model.size()
      symmetry.repeat_along(edit model, step, copies, allowed)
      repeated_text(model, size)
    })
    :undo => @undo()
    :check(is_full) => @check(is_full)
    :bridge(span) => suggest(@model, span, "bridge", find_bridge(@model, span))
    :route(request) => suggest(@model, request.span, "route", find_route(@model, request))
    :view(axis) =>
      sketch.draw(@model, Viewport.of(@model, axis) else fail nothing_to_see(), screen())
    :draw(name, axis) => {
      file = storage.picture_file(name)
      storage.write(file, drawing.svg(Scene.of(@model, axis) else fail nothing_to_see()))
      "Drew {report.totals(@model)} in {file}.\n"
    }
    :list => report.listing(@model)
    :tally => report.tally(@model)
    :save(name) => {
      file = storage.sculpture_file(name)
      storage.save(file, @model)
      "Saved {report.totals(@model)} in {file}.\n"
    }
    :load(name) => {
      @free_memory()
      @start_over(storage.load(storage.sculpture_file(name)))
    }
    :sample(none) => samples.catalog()
    :sample(some(name)) => @start_over(build_sample(name))
    :clear => @start_over(Sculpture.new())
    :kit => report.kit_guide()
    :help => command.help()
    :quit => {
      @has_quit = true
      ""
    }
  }

  out.add(reply)
}

fn Session.check(edit self, is_full: Bool) -> Text {
  claim @is_unchanged(old self)
  claim @is_last_check_open != closure.is_closed(@model)

  var found = survey.refreshed(@last_survey.take(), edit @model)
  findings = inspection.inspect(@model, edit found, is_full)
  @last_survey = found
  @is_last_check_open = not findings.closes
  findings.text
}

// The size that a change may leave. A sculpture that was loaded with more can stay so, but not
// grow.
fn Session.allowed_size(self) -> Size { max(@max_size, @model.size()) }

// Makes a change as one step to undo. If it fails partway, or leaves too much, it's taken back.
// One that could add a great deal should also check the size itself, before memory runs out.
inline fn Session.change<T: Owned, E>(edit self, make: fn(edit Sculpture) -> T fails E) -> T
    fails E | TooLarge {
  spec before = self
  (mark, allowed) = (@model.mark(), @allowed_size())
  reply = {
    made = make(edit @model)
    @model.check_size(allowed)
    made
  } catch error {
    @take_back_change(mark, proof_only(before))
    fail error
  }

  @keep_change(mark, proof_only(before))
  reply
}

// Whether all that has happened since the mark is edits of the sculpture.
spec fn Session.is_editing(self, before: Session, mark: Int) -> Bool {
  @model.goes_on_from(before.model)
    and mark == before.model.journal.states.size - 1
    and identical(@history, before.history)
    and identical(@replaced, before.replaced)
}

fn Session.take_back_change(edit self, mark: Size, before: ProofOnly<Session>) {
  proved require @is_editing(before, mark)
  claim @is_unchanged(before)

  @model.rewind(mark)
  prove identical(@model.journal.states, before.model.journal.states)
}

inline fn Session.keep_change(edit self, mark: Size, before: ProofOnly<Session>) {
  proved require @is_editing(before, mark)
  claim @is_unchanged(before) or @is_one_change_on(before)
  claim identical(@model, old @model)

  if @model.mark() == mark { return }
  @history.push(:rewind(mark))
  prove identical(@past(), before.past() + [before.model.journal.latest()])
}

fn Session.start_over(edit self, take model: Sculpture) -> Text {
  claim @is_one_change_on(old self) and identical(@model, model)

  @free_memory()
  @history.push(:restore)
  @replaced.push(replace(edit @model, model))
  "Starting from {report.totals(@model)}.\n"
}

fn Session.free_memory(edit self) {
  @last_survey = none
  @model.shrink()
}

fn Session.undo(edit self) -> Text {
  claim if (old self).past().is_empty() {
    fails and @is_unchanged(old self)
  } else {
    succeeds and @is_one_change_back(old self)
  }

  match @history.pop() else fail Refusal("there's nothing to undo") {
    :rewind(mark) => @model.rewind(mark)
    :restore => {
      @last_survey = none
      @model = @replaced.pop() else panic("it was kept")
    }
  }

  // The sculpture is now in the state that was next to go back to.
  prove identical((old self).past(), @past() + [@model.journal.latest()])
  "Undone, leaving {report.totals(@model)}.\n"
}

fn find_ball(model: Sculpture, label: Str) -> Ball {
  if label.to_int() is some(number) and model.has_ball(number) { return number }
  model.ball_named(label) else fail Refusal("there's no ball {label}")
}

fn place_ball(edit model: Sculpture, point: Point, name: Name?, edit out: Buffer) {
  ball_count = model.ball_count()
  ball = model.place_ball(point)
  if name is some(given) { model.rename(ball, given) }
  out.add("Ball ")
  report.add_label(edit out, model, ball)
  out.add(if model.ball_count() > ball_count { " is at " } else { " is already at " })
  out.add_vector(point)
  out.add(".\n")
}

// Puts a ball at the tip of each strut, unless one is there or the strut is aimed at another.
fn build_chain(
  edit model: Sculpture,
  start: Ball,
  pieces: [Piece],
  ending: Ending,
  allowed: Size,
  edit out: Buffer,
) {
  claim model.goes_on_from(old model)

  target: Ball? = if ending is :aimed(label) { find_ball(model, label) } else { none }
  var from = start
  for index, piece in pieces {
    is_last = index == pieces.size - 1
    if is_last and target is some(ball) {
      return aim_strut(edit model, from, piece, ball, edit out)
    }

    ball_count = model.ball_count()
    (to, is_new) = model.grow(from, piece.index())
    model.check_size(allowed)
    if is_last and ending is :named(name) { model.rename(to, name) }
    report.add_growth(
      edit out,
      model,
      from,
      to,
      piece.index(),
      is_new,
      model.ball_count() > ball_count,
    )
    from = to
  }
}

fn aim_strut(edit model: Sculpture, from: Ball, piece: Piece, to: Ball, edit out: Buffer) {
  if from == to {
    fail Refusal("{piece} can't begin and end in ball {model.label(to)}")
  }

  strut = Strut { from, to, piece }
  is_new = model.add_strut(strut)
  if is_new and not model.is_seated(strut) {
    gap = report.offset_text(model.point(to).minus(model.tip(strut)))
    out.add("{report.strut_text(model, strut)} misses by {gap}.\n")
  } else {
    report.add_growth(edit out, model, from, to, piece.index(), is_new, false)
  }
}

fn name_ball(edit model: Sculpture, label: Str, name: Name) -> Text {
  ball = find_ball(model, label)
  model.rename(ball, name)
  "Ball {ball} is named {name}.\n"
}

fn move_ball(edit model: Sculpture, label: Str, point: Point) -> Text {
  ball = find_ball(model, label)
  model.move_ball(ball, point)
  struts = model.struts_at(ball)
  landing = struts.count(strut => model.is_seated(strut))
  "Moved {model.label(ball)} to {point}. Struts that land: {landing} of {struts.size}.\n"
}

fn remove_ball(edit model: Sculpture, label: Str) -> Text {
  model.remove_ball(find_ball(model, label))
  "Removed, leaving {report.totals(model)}.\n"
}

fn remove_struts(edit model: Sculpture, first: Str, second: Str) -> Text {
  count = model.remove_struts(find_ball(model, first), find_ball(model, second))
  if count == 0 {
    fail Refusal("there's no strut between {first} and {second}")
  }

  "Removed, leaving {report.totals(model)}.\n"
}

fn repeat(edit model: Sculpture, group: Group, center: Str?, allowed: Size) -> Text {
  point = if center is some(label) { model.point(find_ball(model, label)) } else { space.origin }
  size = model.size()
  symmetry.repeat(edit model, group, point, allowed)
  repeated_text(model, size)
}

fn repeated_text(model: Sculpture, size_before: Size) -> Text {
  if model.size() == size_before { return "Nothing changed: every copy is already there.\n" }
  "Repeated, making {report.totals(model)}.\n"
}

fn find_ends(model: Sculpture, span: Span) -> (Point, Point) {
  (from, to) = (find_ball(model, span.from), find_ball(model, span.to))
  if from == to { fail Refusal("a bridge needs two different balls") }
  (model.point(from), model.point(to))
}

fn find_bridge(model: Sculpture, span: Span) -> Outcome {
  (from, to) = find_ends(model, span)
  bridge.find(from, to, span.limit)
}

fn find_route(model: Sculpture, request: Request) -> Outcome {
  (from, to) = find_ends(model, request.span)
  route.find(model.frame, from, to, request.span.limit, request.kinds)
}

// The noun says what was searched for, which is a bridge or a route.
fn suggest(model: Sculpture, span: Span, noun: Str, outcome: Outcome) -> Text {
  (from, to) = find_ends(model, span)
  heading = "From {span.from} to {span.to} is {report.offset_text(to.minus(from))}.\n"
  :found(pieces) = outcome else return heading + "There's {none_found(span, noun, outcome)}.\n"
  heading + """
    The shortest {noun} has {pieces.size.with_noun("strut", "struts")}:
      strut {span.from} {pieces.map(piece => "{piece}").join(" ")} to {span.to}

    """
}

fn build_found(
  edit model: Sculpture,
  span: Span,
  noun: Str,
  outcome: Outcome,
  allowed: Size,
  edit out: Buffer,
) {
  :found(pieces) = outcome else fail Refusal("there's {none_found(span, noun, outcome)}")
  build_chain(edit model, find_ball(model, span.from), pieces, :aimed(span.to), allowed, edit out)
}

fn none_found(span: Span, noun: Str, outcome: Outcome) -> Text {
  if outcome is :impossible {
    return "no bridge of any length: struts never add up to that"
  }

  "no {noun} within the limit of {span.limit.with_noun("strut", "struts")}"
}

fn nothing_to_see() -> Refusal { Refusal("there's nothing to see yet") }

fn build_sample(name: Str) -> Sculpture {
  script = samples.script(name) else fail Refusal("there's no sample {name}: try `sample`")
  var scratch = Session.new(), replies = Buffer()
  for line in script.lines() { scratch.answer(line, edit replies, default_screen) }
  scratch.model
}

fn default_screen() -> Screen { Screen {} }
