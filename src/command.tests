// Helpers that run the real main on a simulated machine.
import server/scenarios { run_command, write_file }
import ./main

// A score as the command should print it. `lower_right` is the right hand's second voice.
pub data Tune {
  number: Int = 1,
  title: Text = "x",
  key: Text = "C",
  meter: Text = "4/4",
  click: Text = "1/4",
  tempo: Int = 60,
  right_clef: Text = "treble",
  left_clef: Text = "bass",
  right: Text,
  lower_right: Text? = none,
  left: Text = "z8",
}

pub fn Tune.abc(self) -> Text {
  var voices: List<(Text, Text, Text)> = [("RH1", @right_clef, @right)]
  if @lower_right is some(music) { voices.push(("RH2", @right_clef, music)) }
  right_names = voices.map(((name, _, _)) => name).join(" ")
  voices.push(("LH1", @left_clef, @left))
  """
    X:{@number}
    T:{@title}
    M:{@meter}
    L:1/8
    Q:{@click}={@tempo}
    %%score \{({right_names}) | (LH1)}
    {voices.map(((name, clef, _)) => "V:{name} clef={clef}").join("\n")}
    K:{@key}
    {voices.map(((name, _, music)) => "[V:{name}] {music} |]").join("\n")}


    """
}

// Saves a recording. Its lines may have commas between them, and start on line 3.
pub fn record(path: Str, lines: Str, tempo: Int = 60, time_signature: Str = "4/4") {
  write_file(path, "tempo: {tempo}\nmeter: {time_signature}\n{lines.replace(", ", "\n")}\n")
}

// Records these lines at a tune's tempo and meter, and expects the command to print that tune.
// Returns the report below its title.
pub fn check_score(lines: Str, tune: Tune, options: Str = "") -> Text {
  var report = ""
  scenarios.run(main.main, autostart: false, () => {
    record("x.txt", lines, tune.tempo, tune.meter)
    ran = run_command("--reach 12 {options} x.txt")
    expect ran.exit_code == 0 and ran.stdout == tune.abc()
    report = ran.stderr.trim_prefix("{tune.title}\n").trim_suffix("\n\n")
    expect ran.stderr == "{tune.title}\n{report}\n\n"
  })

  report
}
