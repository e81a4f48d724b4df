// Runs the real main on a simulated network, disk and clock, for the tests in scenes/.
import server/scenarios

pub fn with_server(scenario: fn()) { scenarios.run(main, settings: ["--port", "8090"], scenario) }

pub fn with_call_memory(mebibytes: Int, scenario: fn()) {
  scenarios.run(main, settings: ["--port", "8090", "--call-memory", "{mebibytes}"], scenario)
}
