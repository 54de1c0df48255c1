// Reads a file that's all in memory, from its start to its end. It's the second of the three
// readers that storage.stet describes.
part of loading

// Returns none unless the file is just as it could have been saved.
pub fn decode(contents: [u8]) -> Sculpture? {
  claim if result is some(loaded) { is_file_of(contents, loaded) }
  claim every saved: Sculpture {
    if file_format.is_saved_file_of(contents, saved) {
      result is some(loaded) and file_format.looks_the_same(loaded, saved)
    }
  }

  bytes = contents + List.filled(reading.padding, u8(0))
  loaded = try decode_padded(bytes)
  prove every saved: Sculpture {
    if is_file_of(contents, saved) { file_format.looks_the_same(loaded, saved) }
  } by {
    file_format.a_file_has_one_sculpture(contents, loaded, saved)
  }

  loaded
}

spec fn unpadded(bytes: [u8]) -> [u8] { bytes[..max(bytes.size - reading.padding, 0)] }

spec fn are_loadable(records: Records) -> Bool {
  opaque
  file_format.are_usual(records) and any model: Sculpture { file_format.describes(records, model) }
}

spec fn is_saved_from(bytes: [u8], records: Records) -> Bool {
  unpadded(bytes) == file_format.file_text(records) and are_loadable(records)
}

fn decode_padded(bytes: [u8]) -> Sculpture? {
  claim if result is some(loaded) { is_file_of(unpadded(bytes), loaded) }
  claim every saved: Records {
    if is_saved_from(bytes, saved) { result is not none }
  }

  prove every saved: Records {
    if is_saved_from(bytes, saved) {
      has_parts(bytes, balls_text(saved.balls), struts_text(saved.struts))
        and file_format.are_usual(saved)
    }
  } by {
    parts_are_there(bytes, balls_text(saved.balls), struts_text(saved.struts))
  }

  var at: Size = 0
  if not reading.skip(bytes, edit at, file_format.opening) { return none }
  balls = try all_balls(bytes, edit at)
  spec ball_records = balls.records
  (numbered, names) = balls.into_parts()
  prove every saved: Records {
    if is_saved_from(bytes, saved) {
      saved.balls == ball_records and fit_together(saved, numbered)
    }
  } by {
    saved_records_fit(saved, numbered, names)
  }

  placed = try Sites.of(numbered)
  if not reading.skip(bytes, edit at, file_format.middle) { return none }
  prove every saved: Records {
    if is_saved_from(bytes, saved) {
      reading.can_list(saved.struts, placed.points)
        and reading.is_list_next(bytes, at, struts_text(saved.struts))
    }
  }

  struts = try all_struts(bytes, edit at, placed.points)
  if not reading.skip(bytes, edit at, file_format.closing) { return none }
  if at != bytes.size - reading.padding { return none }
  spec records = Records { balls: ball_records, struts: struts.records }
  assemble(placed, names, struts, proof_only(records)) catch _ { return none }
}

// This and `all_struts` are kept apart, unlike the lists in `read_list`, because they also claim to
// succeed on a saved file. That takes different conditions and lemmas for each kind of record.
fn all_balls(bytes: [u8], edit at: Size) -> Balls? {
  require at <= bytes.size
  claim if result is some(found) {
    reading.has_read(bytes, old at, file_format.without_first(balls_text(found.records)), at)
  }

  claim every records: List<BallRecord?> {
    if file_format.are_within_limit(records)
        and reading.is_list_next(bytes, old at, balls_text(records)) {
      result is some(found) and found.records == records
    }
  } by {
    file_format.ball_lists_begin(records)
  }

  if bytes.get(at) == ']' { return Balls(0) }
  (found, end) = try reading.balls(bytes, at, bytes.size)
  at = end
  found
}

fn all_struts(bytes: [u8], edit at: Size, placed: Points) -> Struts? {
  require at <= bytes.size
  claim if result is some(found) {
    found.are_among(placed)
      and found.seated.first == 0
      and reading.has_read(bytes, old at, file_format.without_first(struts_text(found.records)), at)
  }

  claim every saved: Records {
    if reading.can_list(saved.struts, placed)
        and reading.is_list_next(bytes, old at, struts_text(saved.struts)) {
      result is some(found)
        and found.records == saved.struts
        and sculpture.are_in_order(found.misses)
    }
  } by {
    file_format.strut_lists_begin(saved.struts)
    struts_take_room(saved.struts)
  }

  var all = Struts(0, 0)
  if bytes.get(at) == ']' { return all }
  (found, end) = try reading.struts(bytes, at, bytes.size, placed)
  at = end
  if all.append(found, proof_only(placed)) { all } else { none }
}

proof fn struts_take_room(struts: [Strut]) {
  claim struts.size <= struts_text(struts).size

  if struts.size > 0 { struts_take_room(struts[1..]) }
}

// Whether each of a file's five parts is where it should be, given the texts of its lists.
spec fn has_parts(bytes: [u8], balls: [u8], struts: [u8]) -> Bool {
  middle = file_format.opening.size + file_format.without_first(balls).size
  after = middle + file_format.middle.size
  reading.is_next(bytes, 0, file_format.opening)
    and reading.is_list_next(bytes, file_format.opening.size, balls)
    and reading.is_next(bytes, middle, file_format.middle)
    and reading.is_list_next(bytes, after, struts)
    and reading.is_next(bytes, after + file_format.without_first(struts).size, file_format.closing)
}

proof fn parts_are_there(bytes: [u8], balls: [u8], struts: [u8]) {
  require unpadded(bytes)
    == file_format.opening
      + file_format.without_first(balls)
      + file_format.middle
      + file_format.without_first(struts)
      + file_format.closing
  claim has_parts(bytes, balls, struts)
}

spec fn have_own_names(balls: [BallRecord?]) -> Bool {
  every first: Int {
    every second: Int {
      first == second
        or reading.name_in(balls, first) is none
        or reading.name_in(balls, first) != reading.name_in(balls, second)
    }
  }
}

// What's tested of a file's records, beyond how they're written.
spec fn fit_together(records: Records, placed: Points) -> Bool {
  placed.are_distinct()
    and have_own_names(records.balls)
    and reading.can_list(records.struts, placed)
}

// Those tests pass because the sculpture that was saved kept the same rules.
proof fn saved_records_fit(records: Records, placed: Points, names: [(Int, Name)]) {
  require are_loadable(records), reading.are_balls_of(records.balls, placed, names)
  claim fit_together(records, placed)

  prove every model: Sculpture {
    if file_format.describes(records, model) { fit_together(records, placed) }
  } by {
    records_of_one_fit(records, model, placed, names)
  }
}

proof fn records_of_one_fit(
  records: Records,
  model: Sculpture,
  placed: Points,
  names: [(Int, Name)],
) {
  require file_format.describes(records, model), file_format.are_usual(records)
  require reading.are_balls_of(records.balls, placed, names)
  claim fit_together(records, placed)

  prove every ball: Int {
    placed.is_ball(ball) == model.points().is_ball(ball)
      and (not placed.is_ball(ball) or placed.at(ball) == model.points().at(ball))
      and reading.name_in(records.balls, ball) == model.names.given_to(ball)
  }

  prove placed.are_distinct()
  prove have_own_names(records.balls)
  prove every strut in records.struts { model.holds(strut) }
}
