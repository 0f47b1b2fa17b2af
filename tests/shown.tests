import interrupts { Change }

// Returns changes as they print, which is how the example tests give them.
pub fn shown<Kind: Key + Copy + Owned + Shown>(changes: [Change<Kind>]) -> List<Text> {
  changes.map(change => "{change}")
}
