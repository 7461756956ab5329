import ./helpers { east, harbor, version, west }
import ./index { Entry }
import ./messages { Message }

fn cast(take names: List<Text>) -> Page { Page { performers: Set.of(names) } }

fn update(name: Str, version: Version, is_live: Bool) -> Update {
  Update { value: name, show: "Harbor", entry: Entry { version, is_live } }
}

fn Region.reply(edit self, message: ToRegion) -> ignorable List<Message> {
  var out = Outbox {}
  @receive(message, edit out)
  out.messages
}

fn Region.retried(edit self) -> List<Message> {
  var out = Outbox {}
  @retry(edit out)
  out.messages
}

// The east region, after edits whose messages were all lost.
fn east_after(casts: [List<Text>]) -> Region {
  var region = Region(east, 2), lost = Outbox {}
  for names in casts { region.write("Harbor", cast(names), edit lost) }
  region
}

test "an edit renews the entries that stay, clears the rest, and goes to the other regions" {
  var region = east_after([["Ada", "Ben"]]), out = Outbox {}
  expect region.write("Harbor", cast(["Ben"]), edit out) == version(2)
  updates: List<Update> = [update("Ben", version(2), true), update("Ada", version(2), false)]
  expect out.messages == [
    :to_index(:performer, :update(:new_edit, updates)),
    :to_region(west, :replicate(east, harbor(version(2), ["Ben"]))),
  ]
}

test "a region clears what its own losing write left" {
  var region = east_after([["Ada", "Ben"]])
  winner = harbor(version(1, west), ["Ben", "Cy"])
  expect region.reply(:replicate(west, winner)) == [
    :to_index(:performer, :update(:lost_write, [update("Ada", winner.version, false)])),
    :to_region(west, :stored(east, "Harbor", winner.version)),
  ]
  expect region.catalog.get("Harbor") == winner
}

test "a record that loses is confirmed, and changes nothing" {
  var region = east_after([["Ada"], ["Ben"]])
  expect region.reply(:replicate(west, harbor(version(1, west), ["Cy"])))
    == [:to_region(west, :stored(east, "Harbor", version(1, west)))]
  expect region.catalog.get("Harbor") == harbor(version(2), ["Ben"])
}

test "a record is sent again until its latest version is confirmed" {
  var region = east_after([["Ada"], ["Ben"]])
  region.reply(:stored(west, "Harbor", version(1)))
  expect region.retried() == [:to_region(west, :replicate(east, harbor(version(2), ["Ben"])))]
  region.reply(:stored(west, "Harbor", version(2)))
  expect region.is_idle() and region.retried().is_empty()
}
