// Shows that naming and sorting a round's sheets loses no answer, and adds none.
part of results

spec fn are_named(db: State, key: RoundKey, sheets: [NamedSheet]) -> Bool {
  sheets.size == db.sheets_in(key).size and every i, stored in db.sheets_in(key) {
    sheets[i].reader_id == stored.owner
      and sheets[i].name == (db.names.row(stored.owner) else "")
      and identical(sheets[i].sheet, unlock(stored))
  }
}

proof fn votes_are_the_rounds(db: State, key: RoundKey, sheets: [NamedSheet], case: Int) {
  require are_named(db, key, sheets)
  claim sheets.filter_map(it => it.vote(case)) == db.votes_in(key, case)

  filter_map_same(sheets, it => it.vote(case), db.sheets_in(key), stored => vote_on(stored, case))
}

proof fn responses_are_the_rounds(
  db: State,
  key: RoundKey,
  sheets: [NamedSheet],
  in_order: [NamedSheet],
  case: Int,
) {
  require are_named(db, key, sheets), is_permutation(in_order, sheets)
  claim is_permutation(responses(in_order, case), responses_in(db, key, case))

  spec shown = in_order.map(it => it.response(case))
  spec saved = db.sheets_in(key).map(it => response_on(db, it, case))
  permutation_map(in_order, sheets, it => it.response(case))
  prove identical(sheets.map(it => it.response(case)), saved)
  prove identical(responses(in_order, case), shown.filter(says_something))
  permutation_filter(shown, saved, says_something)
}

proof fn filter_map_same<A: Exact, B: Exact, U: Exact>(
  a: [A],
  f: fn(A) -> U?,
  b: [B],
  g: fn(B) -> U?,
) {
  require a.size == b.size, every i in 0..a.size { identical(f(a[i]), g(b[i])) }
  claim identical(a.filter_map(f), b.filter_map(g))

  if a.size > 0 { filter_map_same(a[..a.size - 1], f, b[..b.size - 1], g) }
}
