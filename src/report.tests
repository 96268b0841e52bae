// Runs the real main to see who overrides whom.
import server/scenarios
import ./games { report_of_both, with_game }
import ./machine { output_of }

test "the report shows who overrides whom" with scenarios {
  with_game(() => {
    expect output_of("report game mods both") == report_of_both
    expect output_of("report game mods none") == "No mods are enabled.\n"
  })
}
