// Scenes of starting the program.
import server/db { Schema }
import server/scenarios { run_command }
import server/test_db

with scenarios

test "the program doesn't start without an ADMIN_TOKEN of 16 bytes" {
  settings = each<List<Str>>(["ADMIN_TOKEN=15-bytes-of-key"], ["ADMIN_TOKEN="], [])
  test_db.run(main, database.Migrations.steps, autostart: false, settings: settings, scene: () => {
    ended = run_command("")
    expect ended.exit_code == 2 and ended.stderr.contains("ADMIN_TOKEN")
  })
}
