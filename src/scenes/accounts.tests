// Logging in and out, and deleting an account.
import server/scenarios { day, wait }
import ../main { with_server }
import ./helpers { sign_up }

test "an old session needs the password to delete the account" with scenarios {
  with_server(() => {
    ann = sign_up("ann")
    wait(day)
    expect ann.delete("/me").status() == 403
    expect ann.call("DELETE", "/me", `{"password":"ann password"}`).status() == 204
  })
}
