// Starting the server. The tests of a server that's running are in src/scenes/, a file to a topic.
import keys { KeyChecks }
import server/scenarios
import server/test_db
import ./scenes/sandbox { fake_keys }

with scenarios

test "the server won't start with an admin's token that could be guessed"
    with Keys, KeyChecks = fake_keys("just 15 letters") {
  test_db.run(main, database.Migrations.steps, autostart: false, () => {
    ended = scenarios.run_command("")
    expect ended.exit_code == 2 and ended.stderr.contains("ADMIN_TOKEN")
  })
}
