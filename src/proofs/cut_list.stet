// Why a part that no piece at hand can give is really missing.
part of cut_list

proof fn nothing_was_left(
  item: Size,
  steps: [Step],
  items: [Item],
  stock: Stock,
  candidates: [Candidate],
  way: Way,
) {
  require item < items.size and count_for(steps, item) <= items[item].count
  require shortlist.are_all_of(stock, candidates)
  require every step in steps { not goes_before(items, item, step.item) }
  require every piece: Piece, spot: Rect {
    if is_at_hand(piece, candidates, steps) { not way.gives(piece.panel, spot, items[item].part) }
  }

  claim had_its_turn(item, steps, items, stock, way)
}

proof fn later_step_changes_no_turn(
  item: Size,
  steps: [Step],
  step: Step,
  items: [Item],
  stock: Stock,
  way: Way,
) {
  require had_its_turn(item, steps, items, stock, way) and goes_before(items, item, step.item)
  claim had_its_turn(item, steps + [step], items, stock, way)
}
