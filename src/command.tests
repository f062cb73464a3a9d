// Helpers that run the real main on a simulated machine.
import server/scenarios { run_command, write_file }
import ./main

// A score as the command should print it, with one voice for each hand.
pub data Tune {
  number: Int = 1,
  title: Text = "x",
  key: Text = "C",
  meter: Text = "4/4",
  click: Text = "1/4",
  tempo: Int = 60,
  right_clef: Text = "treble",
  left_clef: Text = "bass",
  right: Text,
  left: Text = "z8",
}

pub fn Tune.abc(self) -> Text {
  """
    X:{@number}
    T:{@title}
    M:{@meter}
    L:1/8
    Q:{@click}={@tempo}
    %%score \{(RH1) | (LH1)}
    V:RH1 clef={@right_clef}
    V:LH1 clef={@left_clef}
    K:{@key}
    [V:RH1] {@right} |]
    [V:LH1] {@left} |]


    """
}

// Saves a recording. Its lines may have commas between them, and start on line 3.
pub fn record(path: Str, lines: Str, tempo: Int = 60, time_signature: Str = "4/4") {
  write_file(path, "tempo: {tempo}\nmeter: {time_signature}\n{lines.replace(", ", "\n")}\n")
}

// Records these lines at a tune's tempo and meter, and expects the command to print that tune.
// Returns the report below its title.
pub fn check_score(lines: Str, tune: Tune, options: Str = "") -> Text {
  var report = ""
  scenarios.run(main.main, autostart: false, () => {
    record("x.txt", lines, tune.tempo, tune.meter)
    ran = run_command("--reach 12 {options} x.txt")
    expect ran.exit_code == 0 and ran.stdout == tune.abc()
    report = ran.stderr.trim_prefix("{tune.title}\n").trim_suffix("\n\n")
    expect ran.stderr == "{tune.title}\n{report}\n\n"
  })

  report
}
