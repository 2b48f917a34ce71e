import server/scenarios { anonymous }
import ./main

with scenarios

const code = "sixteen-bytes-ok"

test "with a join code set, a stranger can't sign up" {
  scenarios.run(main.main, settings: ["JOIN_CODE={code}"], () => {
    expect anonymous().post("/join", `{"name":"bob","password":"bob password"}`).status() == 403
  })
}
