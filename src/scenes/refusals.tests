// Which refusal comes first, where several apply.
import server/scenarios
import ../main { with_server }
import ../samples { salt }
import ./helpers { prize_with, sign_up, status_and_code }

test "a body that isn't valid is refused before its sender's seat is checked" with scenarios {
  with_server(() => {
    book = prize_with(salt)
    jury = book.jury
    seven_spots = salt.cut_last('[').0
    for (member, status) in [(jury.add("ann", "judge"), 403), (sign_up("eve"), 404)] {
      expect jury.upload(member, seven_spots).status() == 400
      expect book.correct_as(member, "", "x").status() == 400
      expect jury.trace_as(member, "\u{a0}\u{200b}").status() == 400

      expect jury.upload(member, salt).status() == status
      expect book.correct_as(member, "ferry", "x").status() == status
      expect jury.trace_as(member, "ferry").status() == status
    }
  })
}

test "declining the notice leaves a loan alone, and a withdrawal is refused first" with scenarios {
  with_server(() => {
    book = prize_with(salt)
    ann = book.add_reader("ann")
    (text, path, decline) = (book.text_for(ann), "{book.path}/copy", `{"accept_tracing":false}`)
    expect status_and_code(ann.post(path, decline)) == "400 tracing_not_accepted"
    expect book.text_for(ann) == text

    book.withdraw()
    expect ann.post(path, decline).status() == 410
  })
}
