import server/scenarios
import ./lab { try_login, password_of, with_server }

with scenarios

test "the first admin logs in with the right password alone" {
  with_server(() => {
    expect not try_login("root", password_of("root")).text_at("token").is_empty()
    expect try_login("root", "a wrong password").status() == 401
    expect try_login("nobody", password_of("root")).status() == 401
  })
}
