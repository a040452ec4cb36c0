// What the other tests share to replay a port, and to read the result.
import ./dispatch { Replay }
import ./scenario { Scenario }
import ./traffic { Passage }
import ./water { Water }

// The water by the tide table, before any surge.
pub fn predicted_water(scenario: Scenario) -> Water {
  Water.from_table(scenario.tides, scenario.charted)
}

// What the new scheduler does.
pub fn replayed(scenario: Scenario) -> Replay {
  dispatch.replay(scenario, predicted_water(scenario))
}

// Lists passages as in "Tern 40 Ada, Gull 50 Ben".
pub fn turns(scenario: Scenario, passages: [Passage]) -> Text {
  log = scenario.log
  passages
    .map(each => "{log.calls[each.ship.id].name} {each.enters} {log.pilots[each.pilot].name}")
    .join(", ")
}
