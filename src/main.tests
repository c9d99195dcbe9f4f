// Helpers for running the whole command. Its tests are in command/, with a file for each subject.
import server/scenarios { read_file, run_command }
import ./drawing { Drawing }
import ./samples { Change }

pub const plot_names = ["body_rates.svg", "total_rate.svg", "coil_commands.svg"]
pub const sweep_names = ["releases.csv", "settled.svg"]

// Of its first seven releases, three don't settle, and four settle and go back to damping.
pub const mixed_fortunes: [Change] = [
  (:step_s, "2"),
  (:pointing_gain, "0.2"),
  (:hold_s, "120"),
  (:resume_above_deg_s, "0.7"),
  (:duration_s, "3100"),
]

// Plays a scene on a simulated machine that has this mission in sat.json.
pub fn with_mission(source: Str, scene: fn()) {
  scenarios.run(main, autostart: false, files: [("sat.json", source)], scene)
}

// Runs a mission that should succeed, and returns its report.
pub fn printed_for(source: Str, options: Str = "") -> Text {
  var printed = ""
  with_mission(source, () => {
    result = run_command("sat.json {options}")
    expect result.exit_code == 0 and result.stderr == ""
    printed = result.stdout
  })

  printed
}

pub fn saved_text(name: Str, folder: Str = "plots") -> Text {
  read_file("{folder}/{name}") else panic("{name} is missing")
}

pub fn saved_plot(name: Str) -> Drawing { drawing.read_plot(saved_text(name)) }

pub fn is_saved(name: Str) -> Bool { read_file("plots/{name}") is not none }
