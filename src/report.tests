import ./samples { varied }

test "any value at the end of its range is refused, or gives a report of plain numbers" {
  (name, value) = each(
    ("rated_mva", "12.5"),
    ("inertia_s", "4"),
    ("max_mw", "10"),
    ("droop_percent", "4"),
    ("governor_lag_s", "0.2"),
    ("turbine_lag_s", "0.3"),
    ("steam_t_per_mwh", "5"),
    ("relief_bar", "66"),
    ("storage_kg_per_bar", "1000"),
    ("firing_lag_s", "20"),
    ("max_t_per_h", "200"),
    ("process_steam_t_per_h", "36"),
    ("mw", "3"),
    ("weight", "5"),
    ("min_hz", "56"),
    ("max_hz", "63"),
    ("min_bar", "50"),
    ("below_hz", "59"),
    ("delay_ms", "100"),
    ("breaker_ms", "50"),
  )
  extreme = each("0", "0.001", "1000000")
  mill = varied([("\"{name}\": {value}", "\"{name}\": {extreme}")]) catch study.Invalid(_) {
    return
  }

  text = of_findings(mill, search.explore(mill, 5)).text.lower_ascii()
  expect not text.contains("nan") and not text.contains("inf")
}

test "accented names line up, and control characters aren't printed" {
  mill = varied([(`"crush"`, `"safra úmida\u001b"`)])
  text = of_table(mill, "Table", mill.tables[0].table).text
  expect text.contains("  Case          Trip") and text.contains("  safra úmida�  A ")
  expect not text.bytes.has(27)
}
