// Lemmas that carry what a trace found in a prize's books back to the saved rows.
part of access

proof fn fits_add_up(state: State, prize: Str, books: [Book], ids: [Text], excerpt: Excerpt) {
  require books.size == ids.size
    and every i, book in books { book.id == ids[i] and is_as_saved(state, prize, book) }

  claim books.sum(book => book.fitting(excerpt).size)
    == ids.sum(id => fit_count(state, prize, id, excerpt))

  if books.size > 0 {
    last = books.size - 1
    fits_add_up(state, prize, books[..last], ids[..last], excerpt)
    fits_of_book(state, prize, books[last], books[last].loans.size, excerpt)
  }
}

proof fn fits_of_book(state: State, prize: Str, book: Book, count: Int, excerpt: Excerpt) {
  require is_as_saved(state, prize, book), 0 <= count <= book.loans.size
  claim book.loans[..count].filter(
    loan => tracing.explains(book.template.copy_text(loan.combination), excerpt)
  ).size
    == state.borrowers(prize, book.id)[..count]
      .count(judge => copy_fits(state, prize, book.id, judge, excerpt))

  if count > 0 { fits_of_book(state, prize, book, count - 1, excerpt) }
}
