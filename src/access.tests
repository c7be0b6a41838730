// Who may call the real server.
import server/scenarios { anonymous, checkpoint, start_command }
import ./client { analyst_token, billing_token, get, post, save, with_server, with_token }
import ./main
import ./samples { declined, march }

with scenarios

test "only the billing system can post events" {
  with_server(() => {
    body = `{"events":[]}`
    expect anonymous().post("/events", body).status() == 401
    expect with_token("a-token-that-nobody-was-given").post("/events", body).status() == 401
    expect with_token(analyst_token).post("/events", body).status() == 403
    expect with_token(billing_token).post("/events", body).status() == 200
  })
}

test "only analysts and the billing system can read" {
  with_server(() => {
    save([declined("a1", march(1))])
    for path in [
      "/episodes", "/episodes/b1", "/reports/summary", "/reports/retries",
      "/reports/unprofitable-retries", "/reports/stopping",
    ] {
      expect anonymous().get(path).status() == 401
      expect with_token("a-token-that-nobody-was-given").get(path).status() == 401
      expect get(path).status() == 200 and with_token(billing_token).get(path).status() == 200
    }
  })
}

test "the server won't start if an analyst has one of billing's tokens" {
  name = each("ada", "billing")
  tokens = [
    "BILLING_TOKENS=spare:a-spare-token-for-billing,billing:{billing_token}",
    "ANALYST_TOKENS=bo:{analyst_token},{name}:{billing_token}",
  ]

  scenarios.run(main.main, autostart: false, settings: tokens, () => {
    since = checkpoint()
    expect start_command("").wait_for_exit(10s) == 2
    expect since.was_logged("can't share a token")
  })
}

test "an analyst who has billing's name still can't post" {
  tokens = ["BILLING_TOKENS=billing:{billing_token}", "ANALYST_TOKENS=billing:{analyst_token}"]
  scenarios.run(main.main, settings: tokens, () => {
    expect post([]).status() == 200
    expect with_token(analyst_token).post("/events", `{"events":[]}`).status() == 403
  })
}
