// Logging in and out, and deleting an account.
import server/scenarios { day, wait }
import ../main { with_server }
import ./helpers { log_in, sign_up }

test "logging out ends just that session" with scenarios {
  with_server(() => {
    _ = sign_up("ann")
    (phone, laptop) = (log_in("ann"), log_in("ann"))
    expect phone.post("/logout", "").status() == 204
    expect phone.get("/leagues").status() == 401 and laptop.get("/leagues").status() == 200
  })
}

test "an old session needs the password to delete the account" with scenarios {
  with_server(() => {
    ann = sign_up("ann")
    wait(day)
    expect ann.delete("/me").status() == 403
    expect ann.call("DELETE", "/me", `{"password":"ann password"}`).status() == 204
  })
}
