// Why figures that are worked out from each product's sums are those of the rows.
part of bridge

spec fn trade(before: Sales, after: Sales) -> Trade {
  Trade { before: before.value(), after: after.value() }
}

spec fn Overall.trade(self) -> Trade { trade(@before, @after) }

spec fn trade_or_nothing(overall: Overall?) -> Trade { overall?.trade() else trade_of([], [], []) }

spec fn pooled(products: [Product]) -> Trade {
  Trade {
    before: exact_pool(products.map(product => product.before)),
    after: exact_pool(products.map(product => product.after)),
  }
}

proof fn pooling_continues(products: [Product]) {
  require every product in products { product.continues() }
  claim products.is_empty() or pooled(products).continues()

  // Without these steps, a caller's release gives up on this proof.
  if products.size > 0 {
    positive_sum(products.map(product => product.before).map(each => each.quantity))
    positive_sum(products.map(product => product.after).map(each => each.quantity))
  }
}

proof fn continuing_make_the_overall(
  before: [Row],
  after: [Row],
  ledger: [Product],
  continuing: [Product],
  overall: Overall?,
) {
  require ledger.all_distinct(product => product.name)
  require every name: Text {
    has_product(ledger, name) == (appears(name, before) or appears(name, after))
  }

  require every product in ledger { product.is_from(before, after) }
  require identical(continuing, ledger.filter(product => product.continues()))
  require if overall is some(all) { all.trade().same(pooled(continuing)) }
  claim if overall is some(all) { all.trade().same(overall_trade(before, after)) }

  names = continuing.map(product => product.name)
  prove every product in ledger {
    product.continues() == trade_of([product.name], before, after).continues()
  }

  prove every name: Text { names.has(name) == continuing_names(before, after).has(name) } by {
    nothing_is_sold_without_rows(before, name)
  }

  names_are_a_set(before, names, continuing_names(before, after))
  names_are_a_set(after, names, continuing_names(before, after))
  pooling_is_adding_up(before, names, continuing.map(product => product.before))
  pooling_is_adding_up(after, names, continuing.map(product => product.after))
}

proof fn figures_follow_from_the_rows(
  before: [Row],
  after: [Row],
  product: Product,
  overall: Overall?,
  line: Figures,
) {
  spec mine = trade(product.before, product.after)

  require product.is_from(before, after)
  require if overall is some(all) {
    all.trade().same(overall_trade(before, after))
  } else {
    not product.continues()
  }

  require line.value().same(mine.figures(trade_or_nothing(overall)))

  claim line.value().same(figures_for(product.name, before, after))
  claim line.value().adds_up()

  the_formulas_add_up(mine, trade_or_nothing(overall))
  same_line_adds_up(line.value(), mine.figures(trade_or_nothing(overall)))
  same_figures(
    mine,
    trade_or_nothing(overall),
    trade_of([product.name], before, after),
    overall_trade(before, after),
  )
  same_lines(
    line.value(),
    mine.figures(trade_or_nothing(overall)),
    figures_for(product.name, before, after),
  )
}
