import server/scenarios
import ./main { try_login, with_server }

with scenarios

test "the first admin signs in with the password from the settings" {
  with_server(() => {
    expect try_login("admin", "a guess").status() == 401
    expect try_login("nobody", "admin's password").status() == 401
    expect not try_login("admin", "admin's password").text_at("token").is_empty()
  })
}
