// Runs the real server on a simulated network, disk and clock, for the tests in src/scenes/.
import server/scenarios { start }

pub fn with_server(scenario: fn()) { scenarios.run(main, scenario) }

pub fn with_settings(variables: [Str], scenario: fn()) {
  scenarios.run(main, settings: variables, scenario)
}

// The scenario has to start the server itself.
pub fn with_stopped_server(scenario: fn()) { scenarios.run(main, autostart: false, scenario) }

pub fn saved_files() -> Map<Text, List<u8>> {
  scenarios.main_host().edit_disk(disk => copy disk.files)
}

// Counts the rows of cues, even any that no route would show. The server is stopped meanwhile.
pub fn saved_cue_count() -> Int {
  scenarios.kill()
  count = scenarios.main_host().run_function(() => {
    opened = saved_state_disk.open_in(database, "data") catch _ { panic("the data doesn't open") }
    with saved_state.Store = take opened { database.state().cues.size() }
  })

  start([])
  count
}
