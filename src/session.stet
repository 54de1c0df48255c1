// Carries out a builder's commands on a sculpture. What `undo` needs is in history.stet, and the
// wording of the replies is in replies.stet.
import ./bridge { Outcome }
import ./buffer { Buffer }
import ./closure
import ./command { Command, Ending, Label, Pattern, Refusal, Request }
import ./drawing
import ./history { History, NothingToUndo }
import ./inspection
import ./kit { Axis, Piece }
import ./projection { Scene, Viewport }
import ./replies
import ./report
import ./route
import ./samples
import ./sculpture { Ball, Name, NameTaken, PointTaken, Sculpture, Strut, TooLarge }
import ./sketch { Screen }
import ./space { Overflow, Point }
import ./storage
import ./survey { Survey }
import ./symmetry { OffLattice }

pub type Session {
  pub readonly history: History,
  pub readonly has_quit: Bool = false,
  pub readonly is_last_check_open: Bool = false,
  max_size: Size,
  last_survey: Survey? = none,  // Of this sculpture, at its last check.
}

// Whether the sculpture is within the largest size, or else has at least not grown.
spec fn Session.has_kept_to_size(self, before: Session) -> Bool {
  @model().size() <= before.max_size or @model().size() <= before.model().size()
}

// Only tests start from another sculpture, or choose another size.
pub fn Session.new(
  take model: Sculpture = Sculpture.new(),
  max_size: Size = sculpture.max_size,
) -> Session {
  Session { history: History(model), max_size }
}

pub inline fn Session.model(self) -> read Sculpture { @history.model }

// Runs one line, and adds what to print to `out`. A command that's refused changes nothing.
pub fn Session.run_line(edit self, line: [u8], edit out: Buffer, screen: fn() -> Screen) {
  if @answer_step(line, edit out) { return }
  if line.utf8() is some(text) {
    @answer(text, edit out, screen)
  } else {
    @answer(line.utf8_lossy(), edit out, screen)
  }
}

// The general way to run a line, which suits any.
fn Session.answer(edit self, line: Str, edit out: Buffer, screen: fn() -> Screen) {
  claim if fails { @history.is_unchanged(old @history) }
  claim @history.is_unchanged(old @history)
    or @history.is_one_change_on(old @history)
    or @history.is_one_change_back(old @history)

  size = out.size
  {
    @perform(Command.parse(line) else return, edit out, screen)
  } catch error {
    out.truncate(size)
    fail match error {
      Refusal(refusal) => refusal
      NothingToUndo(_) => replies.nothing_to_undo()
      NameTaken(taken) => replies.name_taken(taken)
      PointTaken(taken) => replies.point_taken(@model(), taken)
      OffLattice(off) => replies.off_lattice(@model(), off.ball)
      TooLarge(_) => replies.too_large(@max_size)
      Overflow(_) => replies.overflow()
    }
  }
}

// Does what `answer` would for a line that `command.parse_step` reads. For any other, or one that
// might be refused, it does nothing and returns false.
fn Session.answer_step(edit self, line: [u8], edit out: Buffer) -> Bool {
  claim @history.is_unchanged(old @history) or (result and @history.is_one_change_on(old @history))
  claim @has_kept_to_size(old self)

  (from, piece) = command.parse_step(line) else return false
  if not @model().has_ball(from) or @model().size() + 2 > @max_size { return false }
  ball_count = @model().ball_count()
  (to, is_new) = @history.grow(from, piece) catch _ { return false }
  has_new_ball = @model().ball_count() > ball_count
  replies.add_growth(edit out, @model(), from, to, piece, is_new, has_new_ball)
  true
}

// Every command adds its own reply to `out`.
fn Session.perform(edit self, order: Command, edit out: Buffer, screen: fn() -> Screen) {
  claim if fails {
    @history.is_unchanged(old @history)
  } else if order is :undo {
    @history.is_one_change_back(old @history)
  } else {
    @history.is_unchanged(old @history) or @history.is_one_change_on(old @history)
  }

  // These three bring back a whole sculpture, and the rest are all that can add to one.
  claim fails or order is :load(_) | :sample(_) | :undo or @has_kept_to_size(old self)

  allowed = @allowed_size()
  match order {
    :ball(point, name) => @change((edit model) => place_ball(edit model, point, name, edit out))
    :strut(label, pieces, ending) =>
      @change((edit model) => build_chain(edit model, label, pieces, ending, allowed, edit out))
    :build(request) => @change((edit model) => build_found(edit model, request, allowed, edit out))
    :name(label, name) => @change((edit model) => name_ball(edit model, label, name, edit out))
    :move(label, point) => @change((edit model) => move_ball(edit model, label, point, edit out))
    :remove_ball(label) => @change((edit model) => remove_ball(edit model, label, edit out))
    :remove_struts(first, second) =>
      @change((edit model) => remove_struts(edit model, first, second, edit out))
    :repeat(pattern) => @change((edit model) => repeat(edit model, pattern, allowed, edit out))
    :undo => @undo(edit out)
    :check(is_full) => @check(is_full, edit out)
    :suggest(request) => suggest(@model(), request, edit out)
    :view(axis) => view(@model(), axis, screen, edit out)
    :draw(name, axis) => draw(@model(), name, axis, edit out)
    :list => out.add(report.listing(@model()))
    :tally => out.add(report.tally(@model()))
    :save(name) => save(@model(), name, edit out)
    :load(name) => {
      @free_memory()
      @start_over(storage.load(storage.sculpture_file(name)), edit out)
    }
    :sample(none) => out.add(samples.catalog())
    :sample(some(name)) => @start_over(build_sample(name), edit out)
    :clear => @start_over(Sculpture.new(), edit out)
    :kit => out.add(report.kit_guide())
    :help => out.add(command.help())
    :quit => @has_quit = true
  }
}

fn Session.check(edit self, is_full: Bool, edit out: Buffer) {
  claim @history.is_unchanged(old @history)
  claim @is_last_check_open != closure.is_closed(@model())

  changes = @history.take_news()
  var found = survey.refreshed(@last_survey.take(), @model().frame, changes)
  findings = inspection.inspect(@model(), edit found, is_full)
  @last_survey = found
  @is_last_check_open = not findings.closes
  out.add(findings.text)
}

// The size that a change may leave. A sculpture that was loaded with more can stay so, but not
// grow.
fn Session.allowed_size(self) -> Size { max(@max_size, @model().size()) }

inline fn Session.change<E>(edit self, make: fn(edit Sculpture) fails E) fails E | TooLarge {
  @history.change(@allowed_size(), make)
}

fn Session.start_over(edit self, take model: Sculpture, edit out: Buffer) {
  claim @history.is_one_change_on(old @history) and identical(@model(), model)

  @last_survey = none
  @history.start_over(model)
  out.add(replies.started(@model()))
}

fn Session.free_memory(edit self) {
  @last_survey = none
  @history.shrink()
}

fn Session.undo(edit self, edit out: Buffer) {
  if @history.undo() is :restore { @last_survey = none }
  out.add(replies.undone(@model()))
}

fn find_ball(model: Sculpture, label: Label) -> Ball {
  if label.to_int() is some(number) and model.has_ball(number) { return number }
  model.ball_named(label) else fail replies.no_ball(label)
}

fn place_ball(edit model: Sculpture, point: Point, name: Name?, edit out: Buffer) {
  ball_count = model.ball_count()
  ball = model.place_ball(point)
  if name is some(given) { model.rename(ball, given) }
  replies.add_placement(edit out, model, ball, point, model.ball_count() > ball_count)
}

fn build_chain(
  edit model: Sculpture,
  label: Label,
  pieces: [Piece],
  ending: Ending,
  allowed: Size,
  edit out: Buffer,
) {
  start = find_ball(model, label)
  match ending {
    :free => _ = grow_chain(edit model, start, pieces, none, allowed, edit out)
    :named(name) => _ = grow_chain(edit model, start, pieces, name, allowed, edit out)
    :aimed(to) => aim_chain(edit model, start, pieces, find_ball(model, to), allowed, edit out)
  }
}

// Puts a ball at the tip of each strut, unless one is there. Returns the last, which gets the name.
fn grow_chain(
  edit model: Sculpture,
  start: Ball,
  pieces: [Piece],
  name: Name?,
  allowed: Size,
  edit out: Buffer,
) -> Ball {
  claim model.goes_on_from(old model)

  var from = start
  for index, piece in pieces {
    ball_count = model.ball_count()
    (to, is_new) = model.grow(from, piece.index())
    model.check_size(allowed)
    if index == pieces.size - 1 and name is some(given) { model.rename(to, given) }
    has_new_ball = model.ball_count() > ball_count
    replies.add_growth(edit out, model, from, to, piece.index(), is_new, has_new_ball)
    from = to
  }

  from
}

// The last strut is meant for the ball `to`, and may miss it.
fn aim_chain(
  edit model: Sculpture,
  start: Ball,
  pieces: [Piece],
  to: Ball,
  allowed: Size,
  edit out: Buffer,
) {
  claim model.goes_on_from(old model)

  last = pieces.size - 1
  from = grow_chain(edit model, start, pieces[..last], none, allowed, edit out)
  if from == to { fail replies.strut_to_itself(model, to, pieces[last]) }

  strut = Strut { from, to, piece: pieces[last] }
  is_new = model.add_strut(strut)
  if is_new and not model.is_seated(strut) {
    out.add(replies.missed(model, strut))
  } else {
    replies.add_growth(edit out, model, from, to, strut.piece.index(), is_new, false)
  }
}

fn name_ball(edit model: Sculpture, label: Label, name: Name, edit out: Buffer) {
  ball = find_ball(model, label)
  model.rename(ball, name)
  out.add(replies.named(ball, name))
}

fn move_ball(edit model: Sculpture, label: Label, point: Point, edit out: Buffer) {
  ball = find_ball(model, label)
  model.move_ball(ball, point)
  struts = model.struts_at(ball)
  out.add(replies.moved(model, ball, struts))
}

fn remove_ball(edit model: Sculpture, label: Label, edit out: Buffer) {
  model.remove_ball(find_ball(model, label))
  out.add(replies.removed(model))
}

fn remove_struts(edit model: Sculpture, first: Label, second: Label, edit out: Buffer) {
  count = model.remove_struts(find_ball(model, first), find_ball(model, second))
  if count == 0 { fail replies.no_strut(first, second) }
  out.add(replies.removed(model))
}

fn repeat(edit model: Sculpture, pattern: Pattern, allowed: Size, edit out: Buffer) {
  size = model.size()
  match pattern {
    :symmetric(group, none) => symmetry.repeat(edit model, group, space.origin, allowed)
    :symmetric(group, some(center)) =>
      symmetry.repeat(edit model, group, model.point(find_ball(model, center)), allowed)
    :row(step, copies) => symmetry.repeat_along(edit model, step, copies, allowed)
  }

  out.add(replies.repeated(model, size))
}

// Returns the request's two balls, and what was found between them.
fn search(model: Sculpture, request: Request) -> (Ball, Ball, Outcome) {
  (from, to) = (find_ball(model, request.from), find_ball(model, request.to))
  if from == to { fail replies.bridge_to_itself() }
  (start, end) = (model.point(from), model.point(to))
  outcome = match request.sought {
    :bridge => bridge.find(start, end, request.limit)
    :route(kinds) => route.find(model.frame, start, end, request.limit, kinds)
  }

  (from, to, outcome)
}

fn suggest(model: Sculpture, request: Request, edit out: Buffer) {
  (from, to, outcome) = search(model, request)
  out.add(replies.suggestion(request, model.point(to).minus(model.point(from)), outcome))
}

fn build_found(edit model: Sculpture, request: Request, allowed: Size, edit out: Buffer) {
  (from, to, outcome) = search(model, request)
  :found(pieces) = outcome else fail replies.nothing_to_build(request, outcome)
  aim_chain(edit model, from, pieces, to, allowed, edit out)
}

fn view(model: Sculpture, axis: Axis?, screen: fn() -> Screen, edit out: Buffer) {
  viewport = Viewport.of(model, axis) else fail replies.nothing_to_see()
  out.add(sketch.render(model, viewport, screen()))
}

fn draw(model: Sculpture, name: Str, axis: Axis?, edit out: Buffer) {
  file = storage.picture_file(name)
  storage.write(file, drawing.svg(Scene.of(model, axis) else fail replies.nothing_to_see()))
  out.add(replies.drawn(model, file))
}

fn save(model: Sculpture, name: Str, edit out: Buffer) {
  file = storage.sculpture_file(name)
  storage.save(file, model)
  out.add(replies.saved(model, file))
}

fn build_sample(name: Str) -> Sculpture {
  script = samples.script(name) else fail replies.no_sample(name)
  var scratch = Session.new(), unread = Buffer()
  for line in script.lines() { scratch.answer(line, edit unread, default_screen) }
  scratch.history.model
}

fn default_screen() -> Screen { Screen {} }
