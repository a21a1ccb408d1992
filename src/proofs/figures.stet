// Why a total adds up, if each of its lines does.
part of figures

pub proof fn same_lines(a: ExactFigures, b: ExactFigures, c: ExactFigures) {
  require a.same(b), b.same(c)
  claim a.same(c)

  // Column by column.
  same_is_transitive(a.before, b.before, c.before)
  same_is_transitive(a.after, b.after, c.after)
  same_is_transitive(a.volume, b.volume, c.volume)
  same_is_transitive(a.mix, b.mix, c.mix)
  same_is_transitive(a.price, b.price, c.price)
  same_is_transitive(a.new, b.new, c.new)
  same_is_transitive(a.lost, b.lost, c.lost)
  same_is_transitive(a.other, b.other, c.other)
}

proof fn same_effects(a: ExactFigures, b: ExactFigures) {
  require a.same(b)
  claim a.effects().same(b.effects())

  (a2, b2) = (a.volume.plus(a.mix), b.volume.plus(b.mix))
  (a3, b3) = (a2.plus(a.price), b2.plus(b.price))
  (a4, b4) = (a3.plus(a.new), b3.plus(b.new))
  (a5, b5) = (a4.plus(a.lost), b4.plus(b.lost))

  // One effect at a time.
  same_sum(a2, a.volume, a.mix, b.volume, b.mix)
  same_sum(a3, a2, a.price, b2, b.price)
  same_sum(a4, a3, a.new, b3, b.new)
  same_sum(a5, a4, a.lost, b4, b.lost)
  same_sum(a.effects(), a5, a.other, b5, b.other)
}

pub proof fn same_line_adds_up(a: ExactFigures, b: ExactFigures) {
  require a.same(b), b.adds_up()
  claim a.adds_up()

  same_effects(a, b)
  same_is_transitive(a.effects(), b.effects(), b.movement())
  same_difference(a.effects(), b.after, b.before, a.after, a.before)
}

spec fn ExactFigures.plus(self, line: ExactFigures) -> ExactFigures {
  ExactFigures {
    before: @before.plus(line.before),
    after: @after.plus(line.after),
    volume: @volume.plus(line.volume),
    mix: @mix.plus(line.mix),
    price: @price.plus(line.price),
    new: @new.plus(line.new),
    lost: @lost.plus(line.lost),
    other: @other.plus(line.other),
  }
}

proof fn two_lines_add_up(a: ExactFigures, b: ExactFigures) {
  require a.adds_up(), b.adds_up()
  claim a.plus(b).adds_up()

  (a2, b2) = (a.volume.plus(a.mix), b.volume.plus(b.mix))
  (a3, b3) = (a2.plus(a.price), b2.plus(b.price))
  (a4, b4) = (a3.plus(a.new), b3.plus(b.new))
  regroup(a.volume, b.volume, a.mix, b.mix)
  regroup(a2, b2, a.price, b.price)
  regroup(a3, b3, a.new, b.new)
  regroup(a4, b4, a.lost, b.lost)
  regroup(a4.plus(a.lost), b4.plus(b.lost), a.other, b.other)
  prove a.plus(b).movement() == a.movement().plus(b.movement())

  same_sum(a.effects().plus(b.effects()), a.effects(), b.effects(), a.movement(), b.movement())
}

proof fn regroup(a: Rational, b: Rational, x: Rational, y: Rational) {
  claim a.plus(b).plus(x.plus(y)) == a.plus(x).plus(b.plus(y))
}

proof fn one_more_line(lines: [Figures], column: fn(Figures) -> Fraction) {
  spec last = lines.size - 1

  require lines.size > 0

  claim exact_sum(lines.map(column))
    == exact_sum(lines[..last].map(column)).plus(column(lines[last]).value())
}

pub proof fn the_total_adds_up(lines: [Figures]) {
  require every line in lines { line.value().adds_up() }
  claim exact_total(lines).adds_up()

  if lines.last() is some(last) {
    earlier = lines[..lines.size - 1]
    the_total_adds_up(earlier)
    one_more_line(lines, line => line.before)
    one_more_line(lines, line => line.after)
    one_more_line(lines, line => line.volume)
    one_more_line(lines, line => line.mix)
    one_more_line(lines, line => line.price)
    one_more_line(lines, line => line.new)
    one_more_line(lines, line => line.lost)
    one_more_line(lines, line => line.other)
    two_lines_add_up(exact_total(earlier), last.value())
  }
}

pub proof fn movements_add(lines: [Figures], movements: [Fraction]) {
  require movements.size == lines.size
  require every i, line in lines { movements[i].value().same(line.value().movement()) }
  claim exact_sum(movements).same(exact_total(lines).movement())

  if lines.size > 0 {
    last = lines.size - 1
    (earlier, latest) = (exact_total(lines[..last]), lines[last].value())
    movements_add(lines[..last], movements[..last])
    one_more_line(lines, line => line.before)
    one_more_line(lines, line => line.after)
    prove exact_total(lines).movement() == earlier.movement().plus(latest.movement())
    same_sum(
      exact_sum(movements),
      exact_sum(movements[..last]),
      movements[last].value(),
      earlier.movement(),
      latest.movement(),
    )
  }
}
