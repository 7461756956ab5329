// Reads a script, which names the regions and then has a command on each line.
import unicode
import ./answer { Term }
import ./cluster { Command, Ticks, Write }
import ./messages { NodeId }
import ./network { Blockage, Delay, Faults, Percent }
import ./records { Field, Page, RegionId }

pub data Step { line: Text, command: Command }
pub data Script { regions: List<Text>, steps: List<Step> }
pub data ScriptError { line_number: Int, message: Text }

// What's wrong with one line.
type Mistake { message: Text }

const missing_regions = "a script begins with its regions, as in: regions east west"

pub fn parse(text: Str) -> Script {
  var regions = Set<Text>(), steps = List<Step>()
  for index, raw_line in text.trim_prefix("\u{feff}").lines() {
    line = unicode.trim(raw_line)
    if line.is_empty() or line.starts_with("#") { continue }
    {
      if has_comment(line) {
        fail Mistake { message: "a comment needs a line of its own" }
      }

      if regions.is_empty() {
        regions = parse_regions(line)
      } else {
        steps.push(Step { line, command: parse_command(line, regions) })
      }
    } catch e {
      fail ScriptError { line_number: index + 1, message: e.message }
    }
  }

  if regions.is_empty() {
    fail ScriptError { line_number: 1, message: missing_regions }
  }

  Script { regions: regions.keys(), steps }
}

// A `#` that touches anything else is part of a name, as in `Apartment #9` or `C#`.
fn has_comment(line: Str) -> Bool { line.has('#') and unicode.words(line).has("#") }

fn parse_regions(line: Str) -> Set<Text> {
  words = line.words().list()
  if words is not ["regions", _, ..] { fail Mistake { message: missing_regions } }
  var regions = Set<Text>()
  for name in words[1..] {
    if index_named(name) is not none or not regions.add(name) {
      fail Mistake { message: "there's already a node named {name}" }
    }
  }

  regions
}

fn parse_command(line: Str, regions: Set<Text>) -> Command {
  match line.words().list() {
    ["edit" | "delete", ..] => :write(parse_write(line, regions))
    ["crashing", "edit" | "delete", ..] =>
      :write(Write { ..parse_write(after_words(line, 1), regions), crashes: true })
    ["lookup", region, field_name, _, ..] if Field.from_name(field_name) is some(field) =>
      :look_up(parse_region(region, regions), parse_term(field, after_words(line, 3)))
    ["sweep"] => :sweep
    ["crash", node] => :crash(parse_node(node, regions))
    ["restart", node] => :restart(parse_node(node, regions))
    ["cut", a, b] => :block(:cut, parse_node(a, regions), parse_node(b, regions))
    ["hold", from, to] => :block(:held, parse_node(from, regions), parse_node(to, regions))
    ["heal", a, b] => :heal(parse_node(a, regions), parse_node(b, regions))
    ["network", "loss", loss, "repeats", repeats, "delay", delay] => :faults(Faults {
      loss: parse_percent(loss),
      repeats: parse_percent(repeats),
      max_delay: parse_delay(delay),
    })
    ["catchup", "on"] => :catchup(true)
    ["catchup", "off"] => :catchup(false)
    ["wait", ticks] => :wait(parse_ticks(ticks))
    ["settle"] => :settle
    ["check"] => :check
    ["backlog"] => :backlog
    else => fail usage(line)
  }
}

fn parse_write(line: Str, regions: Set<Text>) -> Write {
  [verb, region, _, ..] = line.words().list() else fail usage(line)
  parts = after_words(line, 2).split('|').list()
  page = match parts {
    [_] if verb == "delete" => Page {}
    [_, performers, genres] if verb == "edit" => Page {
      performers: parse_names(performers),
      genres: parse_names(genres),
    }
    else => fail usage(line)
  }

  show = unicode.trim(parts[0])
  if show.is_empty() { fail usage(line) }
  Write { region: parse_region(region, regions), show, page: Frozen.of(page) }
}

fn parse_names(list: Str) -> Set<Text> {
  var names = Set<Text>()
  if unicode.trim(list).is_empty() { return names }
  for part in list.split(',') {
    name = unicode.trim(part)
    if name.is_empty() { fail Mistake { message: "a list has an empty name in it" } }
    names.add(name)
  }

  names
}

// An edit splits its names at these characters, so no show has a name that holds one.
fn parse_term(field: Field, name: Str) -> Term {
  if name.chars.first_where(char => char is ',' | '|') is some(separator) {
    fail Mistake { message: "a name can't hold '{separator}'" }
  }

  Term { field, value: name }
}

fn parse_region(name: Str, regions: Set<Text>) -> RegionId {
  regions.position(name) else fail Mistake { message: "there's no region named {name}" }
}

fn parse_node(name: Str, regions: Set<Text>) -> NodeId {
  if index_named(name) is some(field) { return :index(field) }
  :region(regions.position(name) else fail Mistake { message: "there's no node named {name}" })
}

fn index_named(name: Str) -> Field? { Field.all.first_where(field => field.index_name == name) }

fn parse_percent(word: Str) -> Percent {
  if word.to_int() is some(number) and Percent.of(number) is some(percent) { return percent }
  fail Mistake { message: "expected a percentage from 0 to 99, not {word}" }
}

fn parse_delay(word: Str) -> Delay {
  if word.to_int() is some(number) and Delay.of(number) is some(delay) { return delay }
  fail Mistake { message: "expected a delay from 1 to 1000 ticks, not {word}" }
}

fn parse_ticks(word: Str) -> Ticks {
  if word.to_int() is some(number) and Ticks.of(number) is some(ticks) { return ticks }
  fail Mistake { message: "expected 0 to 1000000 ticks, not {word}" }
}

// The rest of a line that has more than `count` words.
fn after_words(line: Str, count: Int) -> Str {
  var rest = line
  for word in line.words().list().first_items(count) { rest = rest[word.size..].trim_start() }
  unicode.trim(rest)
}

const forms: List<Text> = [
  "regions NAME..., once, at the top",
  "edit REGION SHOW | PERFORMER, ... | GENRE, ...",
  "delete REGION SHOW",
  "crashing edit ..., or crashing delete ...",
  "lookup REGION performer NAME, or lookup REGION genre NAME",
  "sweep",
  "crash NODE",
  "restart NODE",
  "cut NODE NODE",
  "hold FROM TO",
  "heal NODE NODE",
  "network loss PERCENT repeats PERCENT delay TICKS",
  "catchup on, or catchup off",
  "wait TICKS",
  "settle",
  "check",
  "backlog",
]

// Says how the line's command is written.
fn usage(line: Str) -> Mistake {
  verb = line.words().first() else panic("blank lines are skipped")
  form = forms.first_where(form => form.words().first() == verb)
    else return Mistake { message: "there's no command named {verb}" }
  Mistake { message: "expected: {form}" }
}
