// Signing up, and logging in and out.
import server/scenarios { anonymous }
import ../main { with_server }
import ../samples { salt }
import ./helpers { log_in, prize_with, sign_up, status_and_code }

test "logging out ends just that session" with scenarios {
  with_server(() => {
    book = prize_with(salt)
    first = book.add_reader("ann")
    (text, second) = (book.text_for(first), log_in("ann"))
    expect first.post("/logout", "").status() == 204
    expect book.download(first).status() == 401
    expect book.text_for(second) == text
  })
}

test "a login needs the right password, and a name is taken whatever its case" with scenarios {
  with_server(() => {
    _ = sign_up("ann")
    expect status_and_code(
      anonymous().post("/login", `{"name":"ann","password":"another password"}`)
    ) == "401 bad_password"
    expect status_and_code(
      anonymous().post("/join", `{"name":"Ann","password":"another password"}`)
    ) == "409 taken"
  })
}
