// What the printed sentences have to say. These are only for claims.

part of interrupts

spec fn name_of<Kind: Key + Copy + Owned + Shown>(activity: Activity<Kind>) -> [u8] {
  "{activity.kind} #{activity.number}".bytes
}

spec fn names_of<Kind: Key + Copy + Owned + Shown>(activities: [Activity<Kind>]) -> [u8] {
  activities.map(activity => name_of(activity)).join(" and ")
}

spec fn Explanation.names<Kind: Key + Copy + Owned + Shown>(self, how: How) -> [u8] {
  names_of(@restraints.filter(it => it.how == how).map(it => it.by))
}

spec fn Explanation.sentence<Kind: Key + Copy + Owned + Shown>(self) -> [u8] {
  name_of(@activity) + match @state {
    :full => " is at full strength".bytes
    :dimmed => " is dimmed by ".bytes + @names(:dims)
    :suspended if @restraints.any(it => it.how == :dims) =>
      " is suspended by ".bytes + @names(:suspends) + ", and dimmed by ".bytes + @names(:dims)
    :suspended => " is suspended by ".bytes + @names(:suspends)
    :waiting if not @restraints.any(it => it.how == :keeps_behind) =>
      " is waiting for ".bytes + @names(:keeps_waiting)
    :waiting if @restraints.any(it => it.how == :keeps_waiting) => " is waiting for ".bytes
      + @names(:keeps_waiting)
      + ", and behind ".bytes
      + @names(:keeps_behind)
    :waiting => " is waiting behind ".bytes + @names(:keeps_behind)
    :ended => " has ended".bytes
  }
}
