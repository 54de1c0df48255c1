// Lists a sculpture's balls and struts.
part of sculpture

// The balls, in order.
pub fn Sculpture.balls(self) -> List<Ball> {
  var balls = List<Ball>()
  @frame.sites.each(ball => balls.push(ball))
  balls
}

// The struts, in an order that doesn't depend on how the sculpture was built.
pub fn Sculpture.struts(self) -> List<Strut> {
  claim every strut: Strut { result.has(strut) == @holds(strut) }

  @struts_from(1, @frame.sites.end(), @sorted_misses())
}

pub fn Sculpture.sorted_misses(self) -> List<Strut> {
  claim @are_sorted_misses(result)

  in_order(@misses.keys())
}

pub spec fn Sculpture.are_sorted_misses(self, struts: [Strut]) -> Bool {
  (every strut: Strut { struts.has(strut) == @misses.has(strut) }) and are_in_order(struts)
}

// Struts are listed by their balls, and then by their pieces.
pub spec fn Strut.is_before(self, other: Strut) -> Bool {
  (@from, @to, @piece.index()) < (other.from, other.to, other.piece.index())
}

// Whether they're in order, with none there twice.
pub spec fn are_in_order(struts: [Strut]) -> Bool {
  opaque
  every later in 0..struts.size {
    every earlier in 0..later { struts[earlier].is_before(struts[later]) }
  }
}

fn in_order(take unsorted: List<Strut>) -> List<Strut> {
  claim every strut: Strut { result.has(strut) == (old unsorted).has(strut) }
  claim if (old unsorted).all_distinct(strut => strut) { are_in_order(result) }

  var struts = unsorted
  struts.sort_by(strut => (strut.from, strut.to, strut.piece.index()))
  struts
}

// The struts that the balls in `first..end` hold, in order.
pub fn Sculpture.struts_from(self, first: Ball, end: Int, sorted_misses: [Strut]) -> List<Strut> {
  claim if @are_sorted_misses(sorted_misses) {
    are_in_order(result) and every strut: Strut {
      result.has(strut) == (first <= strut.from < end and @holds(strut))
    }
  }

  misses = held_by(sorted_misses, first, end)
  seated = @seated_from(first, end)
  if misses.is_empty() { return seated }
  proof if @are_sorted_misses(sorted_misses) {
    // No strut is in both lists, since those in one land and those in the other don't.
    prove every strut in misses { @misses.has(strut) and not lands(@points(), strut) }
    prove (seated + misses).all_distinct(strut => strut)
  }

  in_order(seated + misses)
}

fn held_by(struts: [Strut], first: Int, end: Int) -> [Strut] {
  claim if are_in_order(struts) {
    are_in_order(result) and every strut: Strut {
      result.has(strut) == (first <= strut.from < end and struts.has(strut))
    }
  }

  low = struts.partition_point(strut => strut.from < first)
  high = struts.partition_point(strut => strut.from < end)
  struts[low..max(low, high)]
}

fn Sculpture.seated_from(self, first: Ball, end: Int) -> List<Strut> {
  claim are_in_order(result)
  claim every strut: Strut {
    result.has(strut) == (first <= strut.from < end and @is_linked_by(strut))
  }

  var struts = List<Strut>()
  struts.reserve(min(@frame.links.size, 2 * max(end - first, 0)))
  for from in first..max(first, end) {
    invariant every strut: Strut {
      struts.has(strut) == (first <= strut.from < from and @is_linked_by(strut))
    }

    row = @frame.links.row(from)
    for done, to in row {
      invariant are_in_order(struts)
      invariant every strut: Strut {
        struts.has(strut)
          == (@is_linked_by(strut)
            and (first <= strut.from < from
              or (strut.from == from and row[..done].any(item => item == strut.to))))
      }

      seated = @frame.strut(from, Int(to))
      prove every strut: Strut {
        if strut.from == from and strut.to == to and lands(@points(), strut) { strut == seated }
      } by {
        kit.struts_differ(strut.piece.index(), seated.piece.index())
      }

      prove every item in row[..done] { item < to }
      prove every strut in struts { strut.is_before(seated) }
      struts.push(seated)
    }
  }

  struts
}

spec fn Sculpture.is_linked_by(self, strut: Strut) -> Bool {
  @frame.links.has(strut.from, strut.to) and lands(@points(), strut)
}

// The struts that start from a ball or are meant for it. One that lands starts from its other ball.
pub fn Sculpture.struts_at(edit self, ball: Ball) -> List<Strut> {
  claim @is_untouched(old self)
  claim every strut: Strut { result.has(strut) == (old self).holds_at(ball, strut) }

  var struts = @misses_at(ball)
  point = @point(ball)
  for index in 0..kit.piece_count {
    invariant @is_untouched(old self)
    invariant every strut: Strut {
      struts.has(strut)
        == ((old self).holds_at(ball, strut)
          and (@misses.has(strut) or strut.piece.index() < index))
    }

    from = @frame.find(point.minus(kit.vector_of(index))) else continue
    if @frame.has_link(from, ball) {
      struts.push(Strut { from, to: ball, piece: kit.piece_at(index) })
    }
  }

  struts
}

// Whether it has a strut that starts from a ball or is meant for it. One that lands is counted from
// its other ball.
pub spec fn Sculpture.holds_at(self, ball: Int, strut: Strut) -> Bool {
  if lands(@points(), strut) {
    strut.to == ball and @frame.links.has(min(strut.from, ball), max(strut.from, ball))
  } else {
    @misses.has(strut) and (strut.from == ball or strut.to == ball)
  }
}

fn Sculpture.misses_at(self, ball: Ball) -> List<Strut> {
  claim every strut: Strut {
    result.has(strut) == (@misses.has(strut) and (strut.from == ball or strut.to == ball))
  }

  @misses.filter(strut => strut.from == ball or strut.to == ball).keys()
}
