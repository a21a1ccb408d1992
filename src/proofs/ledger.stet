// Why adding up each product's rows, and then the products, counts every row once.
part of ledger

spec fn row_total(rows: [Row]) -> ExactSales {
  ExactSales {
    quantity: exact_sum(rows.map(row => row.quantity)),
    amount: exact_sum(rows.map(row => row.amount)),
  }
}

proof fn filtering_is_adding_up(rows: [Row], name: Text) {
  claim row_total(rows.filter(row => row.name == name)) == added_up(rows, [name])

  if rows.size > 0 { filtering_is_adding_up(rows[..rows.size - 1], name) }
}

proof fn groups_add_up(rows: [Row], groups: Map<Text, List<Row>>) {
  require every row in rows { groups.has(row.name) }
  require every name, group in groups {
    group.size > 0 and identical(group, rows.filter(row => row.name == name))
  }

  claim every name: Text {
    row_total(groups.get(name) else []) == added_up(rows, [name])
  }

  prove every name: Text {
    row_total(groups.get(name) else []) == added_up(rows, [name])
  } by {
    filtering_is_adding_up(rows, name)
    if not groups.has(name) { filter_none(rows, row => row.name == name) }
  }
}
