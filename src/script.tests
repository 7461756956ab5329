import ./helpers { cast }

fn command_of(line: Str) -> Command { parse("regions east west\n{line}").steps[0].command }

fn error_in(text: Str) -> Text {
  _ = parse(text) catch e { return "{e.line_number}: {e.message}" }
  "no error"
}

test "an edit's names are trimmed, and may repeat or be left out" {
  page = cast(["Ada Voss", "Zoë"])
  expect command_of(" edit\twest  Harbor Lights| Ada Voss ,Zoë, Ada Voss |")
    == :write(Write { region: 1, show: "Harbor Lights", page })
  expect command_of("crashing delete east Love, Again")
    == :write(Write { region: 0, show: "Love, Again", page: cast([]), crashes: true })
}

test command_of {
  "lookup west genre science fiction"    => :look_up(1, Term { field: :genre, value: "science fiction" })
  "hold east genres"                     => :block(:held, :region(0), :index(:genre))
  "cut performers west"                  => :block(:cut, :index(:performer), :region(1))
  "network loss 99 repeats 0 delay 1000" => :faults(Faults { loss: 99, repeats: 0, max_delay: 1000 })
  "catchup on"                           => :catchup(true)
  "catchup  off"                         => :catchup(false)
  "wait 1000000"                         => :wait(1_000_000)
}

test "comments, blank lines, CR LF and a byte-order mark are passed over" {
  expect parse("\u{feff}# hello\r\n\r\nregions east\r\n  # sweep\r\nsettle\r\n")
    == Script { regions: ["east"], steps: [Step { line: "settle", command: :settle }] }
}

test error_in {
  ""                                  => "1: a script begins with its regions, as in: regions east west"
  "\nsweep"                           => "2: a script begins with its regions, as in: regions east west"
  "regions a a"                       => "1: there's already a node named a"
  "regions genres"                    => "1: there's already a node named genres"
  "regions a\nregions b"              => "2: expected: regions NAME..., once, at the top"
  "regions a\ndance"                  => "2: there's no command named dance"
  "regions a\ncrash b"                => "2: there's no node named b"
  "regions a\ndelete genres X"        => "2: there's no region named genres"
  "regions a\ndelete a X | Ada"       => "2: expected: delete REGION SHOW"
  "regions a\nedit a X | Ada"         => "2: expected: edit REGION SHOW | PERFORMER, ... | GENRE, ..."
  "regions a\nedit a | Ada |"         => "2: expected: edit REGION SHOW | PERFORMER, ... | GENRE, ..."
  "regions a\nedit a X | Ada,, Ben |" => "2: a list has an empty name in it"
  "regions a\ncrashing sweep"         => "2: expected: crashing edit ..., or crashing delete ..."
  "regions a\ncatchup"                => "2: expected: catchup on, or catchup off"
  "regions a\nbacklog a"              => "2: expected: backlog"
  "regions a\nwait -1"                => "2: expected 0 to 1000000 ticks, not -1"
  "regions a\nnetwork loss 100 repeats 0 delay 1" => "2: expected a percentage from 0 to 99, not 100"
  "regions a\nnetwork loss 0 repeats 0 delay 0" => "2: expected a delay from 1 to 1000 ticks, not 0"
}

// A script with each kind of line.
const every_form: List<Text> = [
  "regions east west",
  "edit east Night Ferry | Ada Voss , Ben | drama",
  "delete east Night Ferry",
  "crashing delete east Night Ferry",
  "lookup east performer Ada Voss",
  "sweep",
  "crash east",
  "restart east",
  "cut east west",
  "hold east west",
  "heal east west",
  "network loss 1 repeats 1 delay 1",
  "catchup on",
  "wait 1",
  "settle",
  "check",
  "backlog",
]

const spaces: List<Text> = [" ", "\t", "\u{a0}", " \u{3000}"]

test "a # that's a word by itself is a mistake, wherever it is after a line's first word" {
  expect error_in(every_form.join("\n")) == "no error"
  expect forms.all(form => every_form.any(line => line.words().first() == form.words().first()))

  at = each(0..every_form.size)
  words = every_form[at].words().list()
  place = each(1..=words.size)
  (before, after) = (spaces[each(0..spaces.size)], spaces[each(0..spaces.size)])
  var lines = copy every_form
  lines[at] = "{words[..place].join(" ")}{before}#{after}{words[place..].join(" ")}"
  expect error_in(lines.join("\n")) == "{at + 1}: a comment needs a line of its own"
}

test "a # that touches anything else is part of a name" {
  name = each("#9", "C#", "##", "a#b", "Apartment #9", "C# Minor")
  expect command_of("edit east {name} | {name},# |")
    == :write(Write { region: 0, show: name, page: cast([copy name, "#"]) })
  expect command_of("lookup east genre {name}") == :look_up(0, Term { field: :genre, value: name })
  expect parse("regions C# #9").regions == ["C#", "#9"]
}

const name_pieces: List<Text> = ["Ada", "Jr.", "C#", ",", "|", ";", "/", "\u{ff0c}", " ", "\u{a0}"]

type Piece = Int where 0 <= it < name_pieces.size

test "a lookup takes exactly the names that an edit can give a show" (
  field: Field,
  first: Piece,
  rest: List<Piece>,
) {
  written = name_pieces[first] + rest.first_items(4).map(at => copy name_pieces[at]).join("")
  name = unicode.trim(written)
  if name.is_empty() { return }
  lists = if field == :performer { "{written} |" } else { "| {written}" }
  can_be_saved = error_in("regions east\nedit east Harbor | {lists}") == "no error"
    and command_of("edit east Harbor | {lists}") is :write(write)
    and (write.page.performers.has(name) or write.page.genres.has(name))

  lookup = "lookup east {field.name} {written}"
  if can_be_saved {
    expect command_of(lookup) == :look_up(0, Term { field, value: name })
  } else {
    culprit = name.chars.first_where(char => char is ',' | '|') else panic("only those part names")
    expect error_in("regions east\n{lookup}") == "2: a name can't hold '{culprit}'"
  }
}
