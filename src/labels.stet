// What the report and the summary call their own rows and blocks. No species or layer may have one
// of these names, since its rows would look like a second, wrong set.
import ./names { Name }

// The message that refuses such a name says that it "can't be a name", and then why.
pub table Label | text: Str     | why: Str {
  total         | "(total)"     | ": leave out totals, since the report works them out"
  any_plant     | "(any plant)" | ", since the site summary uses it"
  any_layer     | "(any layer)" | ", since the site summary uses it"
}

const by_key: Map<Text, Label> =
  Map.of(Label.all, label => (Name.read(label.text)?.key else panic("it has letters"), label))

// The label that a name could pass for, however it was typed.
pub fn matching(name: Name) -> Label? { by_key.get(name.key) }
