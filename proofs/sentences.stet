// Lemmas for the law that a sentence leaves nobody out.

part of interrupts

proof fn adding_text_keeps_a_name(first: [u8], second: [u8], name: [u8]) {
  claim if first.contains(name) or second.contains(name) { (first + second).contains(name) }

  prove every at in 0..first.size + 1 {
    if appears_at(first, name, at) { appears_at(first + second, name, at) }
  }

  prove every at in 0..second.size + 1 {
    if appears_at(second, name, at) { appears_at(first + second, name, first.size + at) }
  }
}

proof fn joining_keeps_a_name(names: [[u8]], separator: [u8], at: Int) {
  require 0 <= at < names.size
  decreases names.size
  claim names.join(separator).contains(names[at])

  spec last = names.size - 1
  prove appears_at(names[at], names[at], 0)
  if at < last { joining_keeps_a_name(names[..last], separator, at) }
  adding_text_keeps_a_name(names[..last].join(separator), separator, names[at])
  adding_text_keeps_a_name(names[..last].join(separator) + separator, names[last], names[at])
}

proof fn names_of_has_each<Kind: Key + Copy + Owned + Shown>(activities: [Activity<Kind>]) {
  claim every at, activity in activities { names_of(activities).contains(name_of(activity)) } by {
    joining_keeps_a_name(activities.map(it => name_of(it)), " and ", at)
  }
}

proof fn sentence_names<Kind: Key + Copy + Owned + Shown>(
  explanation: Explanation<Kind>,
  restraint: Restraint<Kind>,
) {
  require explanation.restraints.has(restraint)
  require (explanation.state, restraint.how) is (:dimmed, :dims)
    | (:suspended, :dims | :suspends)
    | (:waiting, :keeps_waiting)
  claim explanation.sentence().contains(name_of(restraint.by))

  spec name = name_of(restraint.by)
  spec holders = explanation.restraints.filter(it => it.how == restraint.how).map(it => it.by)
  prove holders.has(restraint.by)
  names_of_has_each(holders)
  prove explanation.names(restraint.how).contains(name)

  spec dimmers = explanation.names(:dims)
  spec suspended = " is suspended by ".bytes + explanation.names(:suspends)
  adding_text_keeps_a_name(" is dimmed by ", dimmers, name)
  adding_text_keeps_a_name(" is waiting for ", explanation.names(:keeps_waiting), name)
  adding_text_keeps_a_name(" is suspended by ", explanation.names(:suspends), name)
  adding_text_keeps_a_name(suspended, ", and dimmed by ", name)
  adding_text_keeps_a_name(suspended + ", and dimmed by ".bytes, dimmers, name)
  adding_text_keeps_a_name(name_of(explanation.activity), explanation.predicate(), name)
}
