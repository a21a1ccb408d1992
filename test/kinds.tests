// Checks that a user can't add changes or shares, or use one kind of percentage for another.
//
// A test can't hold code that doesn't compile, so these check the facts that make the compiler
// reject it. Stet has no overloads, never converts or compares one record to another, and gives a
// record `+` and `-` only if it says `is vector`.
import percentages {
  Amount, Bridge, Change, Driver, Fraction, Group, IndexSeries, Points, Row, Share,
}
import /src/change as changes
import /src/fraction as fractions
import /src/points as differences
import /src/share as shares

type Kind = share | points | change | number

// A type can have only one line for a trait, so these also show that the four types are distinct.
trait HasKind {
  const kind: Kind
  sample() -> Self
}

shares.Share is HasKind {
  kind = :share
  fn sample() -> Share {
    Share(1, 2) catch _ { panic("that's a share") }
  }
}

differences.Points is HasKind {
  kind = :points
  fn sample() -> Points { Points(5) }
}

changes.Change is HasKind {
  kind = :change
  fn sample() -> Change { Change.from_percent(5) }
}

fractions.Fraction is HasKind {
  kind = :number
  fn sample() -> Fraction { Fraction(5, 1) }
}

// An argument for a place that should take just this kind. T is inferred from that place, so the
// call doesn't compile if the place takes more than one type.
fn only<T: HasKind>(kind: Kind) -> T {
  expect T.kind == kind
  T.sample()
}

test "only a share goes where a share belongs" {
  share = Share(1, 2)
  _ = Share.pool([only(:share)])
  _ = share.points_to(only(:share))
  _ = share.change_to(only(:share))
  _ = share.compare(only(:share))
  _ = Group { name: "a", before: some(only(:share)), after: some(only(:share)) }
}

test "only points go where points belong" {
  points = Points(5)
  _ = points.plus(only(:points))
  _ = points.minus(only(:points))
  _ = points.compare(only(:points))
  _ = Driver { name: "a", within: only(:points), mix: only(:points) }
}

test "only a change goes where a change belongs" {
  change = Change.from_percent(5)
  _ = change.then(only(:change))
  _ = Change.chain([only(:change)])
  _ = change.compare(only(:change))

  var series = IndexSeries([(1, 100)])
  series.add_change(2, only(:change))
}

test "only a plain number goes into arithmetic" {
  number = Fraction(5, 1)
  _ = number.plus(only(:number))
  _ = number.minus(only(:number))
  _ = number.times(only(:number))
  _ = number.over(only(:number))
  _ = number.compare(only(:number))
}

test "only a plain number goes into a row" {
  _ = Row { name: "a", quantity: only(:number), amount: only(:number) }
}

fn kind_of<T: HasKind>(_value: T) -> Kind { T.kind }

test "a bridge's growth is a change, its contributions are points, and its effects are numbers" {
  bridge = Bridge([Row("a", 1, 5)], [])
  total = bridge.total
  expect kind_of(total.growth()) == :change
  expect kind_of(bridge.contribution(total.lost)) == :points

  effects = [total.volume, total.mix, total.price, total.new, total.lost, total.other]
  expect kind_of(each(effects)) == :number and kind_of(total.movement()) == :number
}

// Amount is the one trait that gives this type a value, so a place that takes it asks for Amount.
type JustAnAmount {}

JustAnAmount is Amount {
  fn to_fraction(self) -> Fraction { Fraction(5, 1) }
}

test "a place that takes several types of number asks for an Amount" {
  five = JustAnAmount {}
  expect Points(five) == Points(5)
  expect Change.between(five, five) == Change.unchanged()
  expect Change.from_percent(five).apply(five) == Fraction(21, 4)

  var series = IndexSeries([(1, five)])
  series.add(2, five)
  expect series == IndexSeries([(1, 5), (2, 5)])

  expect Fraction.sum([five, five]) == Fraction(10, 1)
  expect Row("a", five, five) == Row("a", 5, 5)
  expect Bridge([Row("a", 1, 50)], []).contribution(five) == Points(10)
}

// Code can't ask what a type lacks, so the other tests read its declarations from the source.

const top_file: Str = embed "../percentages.stet"
const other_files: [(Str, Str)] = embed "../src/"

// The first line of each declaration in the package.
fn declarations() -> List<Text> {
  var source: Text = top_file
  for (path, text) in other_files {
    if path.ends_with(".stet") { source += text }
  }

  var found = List<Text>()
  for line in source.lines() {
    if line.get(0) is some(first) and first.is_letter() { found.push(line) }
  }

  found
}

test "each kind is a record whose fields a user can't write" {
  expect declarations().has(
    each(
      `pub type Share { pub readonly part: Int, pub readonly whole: Int }`,
      `pub type Points { pub readonly amount: Fraction }`,
      `pub type Change { pub readonly factor: Fraction }`,
    )
  )
}

test "no kind is an Amount, or gets arithmetic from a trait" {
  name = each("Share", "Points", "Change")
  lines = declarations()
  expect lines.filter_map(line => line.cut_text("{name} is ").1) == ["Equal", `Shown {`]
}

// A way to add could have any name, so a new method fails this test until it's listed here. If it
// takes a value, give it a line in one of the tests above too.
test "no kind has a method that these tests don't know of" {
  (name, known) = each(
    ("Share", "new pool complement points_to change_to percent compare format"),
    ("Points", "new plus minus negated compare format"),
    ("Change", "unchanged from_percent between apply then chain reversed percent compare format"),
  )

  callable =
    declarations().filter(line => not line.starts_with("fn ") and not line.contains("spec fn "))
  signatures = callable.filter_map(line => line.cut_text("fn {name}.").1)
  expect signatures.map(signature => signature.cut('(').0).join(" ") == known
}
