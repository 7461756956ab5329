import ./generate { Day }

// A write, as the transcript tells of it.
data Saved { show: Text, version: Text, region: Text, values: List<Text> }

// Says whether the version is a write without the value, and another region wrote the value.
fn could_have_replaced(writes: [Saved], version: Str, show: Str, value: Str) -> Bool {
  same_show = writes.filter(write => write.show == show)
  winner = same_show.first_where(write => write.version == version) else return false
  not winner.values.has(value)
    and same_show.any(write => write.region != winner.region and write.values.has(value))
}

// Checks the reason for each stray that a region cleared unasked, and returns how many there were.
fn check_reasons(seed: Int) -> Int {
  var text = "", lines = List<Text>()
  generate.write_script(Day { seed, regions: 3, shows: 3, steps: 300 }, piece => text.add(piece))
  play(script.parse(text), seed, line => lines.push(line.trim()))

  var writes = List<Saved>(), count = 0
  for at, line in lines {
    if line.cut_text(": saved ") is (_, some(saved)) {
      (show, some(version)) = saved.trim_suffix(")").cut_text(" (") else panic("no version")
      (_, some(region)) = version.cut('@') else panic("no region")
      page = lines[at - 1].cut('|').1 else ""
      values = page.replace("|", ",").split(',').map(value => copy value.trim())
      writes.push(Saved { show, version, region, values })
    } else if line.cut_text(": cleared stray ") is (_, some(stray)) {
      (entry, some(reason)) = stray.cut_text(", ") else panic("no reason")
      (value, some(show)) = entry.cut_text(" / ") else panic("no show")
      if reason == "found by a lookup" { continue }
      version = reason.trim_prefix("left by a write that ").trim_suffix(" replaced")
      expect reason == "left by a write that {version} replaced"
      expect could_have_replaced(writes, version, show, value)
      count += 1
    }
  }

  count
}

test "a stray is put down to a version that replaced its write" (seed: Int) {
  _ = check_reasons(seed)
}

expect check_reasons(1) > 0
