// Why adding up each product's rows, and then the products, counts every row once.
part of ledger

spec fn row_total(rows: [Row]) -> ExactSales {
  ExactSales {
    quantity: exact_sum(rows.map(row => row.quantity)),
    amount: exact_sum(rows.map(row => row.amount)),
  }
}

proof fn filtering_is_adding_up(rows: [Row], name: Text) {
  claim row_total(rows.filter(row => row.name == name)) == added_up(rows, [name])

  if rows.size > 0 { filtering_is_adding_up(rows[..rows.size - 1], name) }
}

proof fn groups_add_up(rows: [Row], groups: Map<Text, List<Row>>) {
  require every row in rows { groups.has(row.name) }
  require every name, group in groups {
    group.size > 0 and identical(group, rows.filter(row => row.name == name))
  }

  claim every name: Text {
    row_total(groups.get(name) else []) == added_up(rows, [name])
  } by {
    filtering_is_adding_up(rows, name)
    if not groups.has(name) { filter_none(rows, row => row.name == name) }
  }
}

proof fn same_sales_sum(a: ExactSales, b: ExactSales, x: ExactSales, y: ExactSales) {
  require a.same(x), b.same(y)
  claim a.plus(b).same(x.plus(y))
}

pub proof fn nothing_is_sold_without_rows(rows: [Row], name: Text) {
  claim appears(name, rows)
    or added_up(rows, [name]) == ExactSales { quantity: exact(0), amount: exact(0) }

  if rows.size > 0 { nothing_is_sold_without_rows(rows[..rows.size - 1], name) }
}

pub proof fn names_are_a_set(rows: [Row], names: [Text], others: [Text]) {
  require every name: Text { names.has(name) == others.has(name) }
  claim added_up(rows, names) == added_up(rows, others)

  if rows.size > 0 { names_are_a_set(rows[..rows.size - 1], names, others) }
}

proof fn one_more_name(rows: [Row], names: [Text], name: Text) {
  require not names.has(name)
  claim added_up(rows, names + [name]) == added_up(rows, names).plus(added_up(rows, [name]))

  if rows.last() is some(last) {
    earlier = rows[..rows.size - 1]
    one_more_name(earlier, names, name)
    prove (names + [name]).has(last.name) == (names.has(last.name) or last.name == name)
    addition_has_no_order(added_up(earlier, names), added_up(earlier, [name]), last.sales())
  }
}

proof fn addition_has_no_order(a: ExactSales, b: ExactSales, c: ExactSales) {
  claim a.plus(b).plus(c) == a.plus(b.plus(c)) and a.plus(b).plus(c) == a.plus(c).plus(b)
}

proof fn no_names(rows: [Row]) {
  claim added_up(rows, []) == ExactSales { quantity: exact(0), amount: exact(0) }

  if rows.size > 0 { no_names(rows[..rows.size - 1]) }
}

pub proof fn pooling_is_adding_up(rows: [Row], names: [Text], sales: [Sales]) {
  require names.size == sales.size, names.all_distinct(name => name)
  require every i, name in names { sales[i].value().same(added_up(rows, [name])) }
  claim exact_pool(sales).same(added_up(rows, names))

  if names.size == 0 {
    no_names(rows)
  } else {
    last = names.size - 1
    pooling_is_adding_up(rows, names[..last], sales[..last])
    one_more_name(rows, names[..last], names[last])
    prove names[..last] + [names[last]] == names
    prove exact_pool(sales) == exact_pool(sales[..last]).plus(sales[last].value())
    same_sales_sum(
      exact_pool(sales[..last]),
      sales[last].value(),
      added_up(rows, names[..last]),
      added_up(rows, [names[last]]),
    )
  }
}

// Why it makes no difference how the rows are split or ordered.

pub proof fn alike_for_any_names(a: [Row], b: [Row], names: [Text]) {
  require every name in names { added_up(a, [name]).same(added_up(b, [name])) }
  claim added_up(a, names).same(added_up(b, names))

  if names.last() is some(last) {
    earlier = names[..names.size - 1]
    alike_for_any_names(a, b, earlier)
    if earlier.has(last) {
      // A name that's repeated adds nothing to either list.
      names_are_a_set(a, names, earlier)
      names_are_a_set(b, names, earlier)
    } else {
      one_more_name(a, earlier, last)
      one_more_name(b, earlier, last)
      same_sales_sum(
        added_up(a, earlier),
        added_up(a, [last]),
        added_up(b, earlier),
        added_up(b, [last]),
      )
    }
  } else {
    no_names(a)
    no_names(b)
  }
}

proof fn joined_rows_add(a: [Row], b: [Row], names: [Text]) {
  claim added_up(a + b, names) == added_up(a, names).plus(added_up(b, names))

  if b.last() is some(last) {
    earlier = b[..b.size - 1]
    joined_rows_add(a, earlier, names)
    addition_has_no_order(added_up(a, names), added_up(earlier, names), last.sales())
  }
}

proof fn the_middle_can_go_last(a: [Row], middle: [Row], b: [Row], names: [Text]) {
  claim added_up(a + middle + b, names) == added_up(a + b, names).plus(added_up(middle, names))

  joined_rows_add(a + middle, b, names)
  addition_has_no_order(added_up(a, names), added_up(middle, names), added_up(b, names))
}

pub proof fn order_is_ignored(a: [Row], b: [Row], names: [Text]) {
  require is_permutation(a, b)
  claim added_up(a, names) == added_up(b, names)
  decreases a.size

  if a.last() is some(last) {
    earlier = a[..a.size - 1]
    if b.find_where(row => identical(row, last)) is some(at) {
      rest = b[..at] + b[at + 1..]
      order_is_ignored(earlier, rest, names)
      the_middle_can_go_last(b[..at], [last], b[at + 1..], names)
      joined_rows_add(earlier, [last], names)
    }
  }
}

pub proof fn splitting_is_ignored(early: [Row], row: Row, pieces: [Row], late: [Row], name: Text) {
  require every piece in pieces { piece.name == row.name }
  require added_up(pieces, [row.name]).same(added_up([row], [row.name]))
  claim added_up(early + pieces + late, [name]).same(added_up(early + [row] + late, [name]))

  // Both sums are those of the other rows, plus the row or its pieces.
  the_middle_can_go_last(early, pieces, late, [name])
  the_middle_can_go_last(early, [row], late, [name])
  nothing_is_sold_without_rows(pieces, name)
  rest = added_up(early + late, [name])
  same_sales_sum(rest, added_up(pieces, [name]), rest, added_up([row], [name]))
}

pub proof fn sold_apart_is_sold_together(rows: [Row], names: [Text]) {
  require names.size > 0, every name in names { added_up(rows, [name]).quantity.top > 0 }
  claim added_up(rows, names).quantity.top > 0

  (earlier, last) = (names[..names.size - 1], names[names.size - 1])
  if earlier.size > 0 {
    sold_apart_is_sold_together(rows, earlier)
    if earlier.has(last) {
      names_are_a_set(rows, names, earlier)
    } else {
      one_more_name(rows, earlier, last)
    }
  }
}
